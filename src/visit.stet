// A tune that's open, and the match in it that's being looked at.
import ./chord { Detail }
import ./library { Library }
import ./progression { Sound }
import ./tune { Stretch }

pub type Visit {
  pub readonly tune: Size,
  pub readonly detail: Detail,
  // This is empty if the tune was opened with no chords typed.
  pub readonly matches: List<Stretch>,
  pub readonly current: Size = 0,
  // The chart's first row on the screen, once the user has scrolled away from the match.
  pub top_row: Size? = none,
}

pub fn Visit.new(library: Library, tune: Size, pattern: [Sound], detail: Detail) -> Visit {
  Visit { tune, detail, matches: library.tunes[tune].find(pattern, detail) }
}

pub fn Visit.stretch(self) -> Stretch? { @matches.get(@current) }

// Goes to a later or an earlier match, and around from the last to the first.
pub fn Visit.move_by(edit self, count: Int) {
  if @matches.is_empty() { return }
  @current = (@current + count).floor_mod(@matches.size)
  @top_row = none
}
