// A tune that's open, the match in it that's being looked at, and where that can lead. It also
// keeps how far the tune is scrolled, since that lasts for as long as the match does, even behind a
// later tune.
import ./chord { Detail }
import ./library { Library }
import ./links { Link }
import ./progression { Sound }
import ./slide { Direction }
import ./tune { Stretch }

pub type Visit {
  pub readonly tune: Size,
  pub readonly detail: Detail,
  // The change where a medley comes in, which is the first that the link to this tune shared.
  pub readonly entry: Size = 0,
  // This is empty if the tune was opened with no chords typed, until the match is slid.
  pub readonly matches: List<Stretch>,
  pub readonly current: Size = 0,
  pub readonly links: List<Link> = [],
  pub selected_link: Size = 0,
  pub scroll: Scroll = Scroll {},
}

// The views set these, and a new match clears them.
pub data Scroll {
  // The chart's first row on the screen, once the user has scrolled away from the match.
  top_row: Size? = none,
  // The first link on the screen, while the medley is shown in the tune's place.
  top_link: Size? = none,
}

pub fn Visit.new(library: Library, tune: Size, pattern: [Sound], detail: Detail) -> Visit {
  var visit = Visit { tune, detail, matches: library.tunes[tune].find(pattern, detail) }
  if not visit.matches.is_empty() { visit.go_to(library, 0) }
  visit
}

// Opens the selected link's tune, in which the shared chords become the match.
pub fn Visit.follow_link(self, library: Library) -> Visit? {
  link = try @links.get(@selected_link)
  var next = Visit { tune: link.tune, detail: @detail, entry: link.sharing.first, matches: [] }
  next.make_match(library, link.sharing.stretch())
  next
}

// Slides the match by one chord, if it can go further. With no match, it takes the first chord.
pub fn Visit.slide_match(edit self, library: Library, direction: Direction) {
  line = library.tunes[@tune].changes(@detail)
  place = if @stretch() is some(from) {
    slide.next_place(line, from, direction)
  } else {
    slide.first_chord(line)
  }

  @make_match(library, place else return)
}

// The other matches become the tune's other places with these chords.
fn Visit.make_match(edit self, library: Library, stretch: Stretch) {
  tune = library.tunes[@tune]
  @matches = tune.find(tune.changes(@detail)[stretch.first..stretch.end], @detail)
  @go_to(library, @matches.find(stretch) else panic("a run of chords matches itself"))
}

pub fn Visit.stretch(self) -> Stretch? { @matches.get(@current) }

// Returns the chords after the match that the selected link shares.
pub fn Visit.shared_stretch(self) -> Stretch? {
  first = (try @stretch()).end
  Stretch { first, end: first + (try @links.get(@selected_link)).sharing.count }
}

// Goes to a later or an earlier match, and around from the last to the first.
pub fn Visit.move_by(edit self, library: Library, count: Int) {
  if not @matches.is_empty() { @go_to(library, (@current + count).floor_mod(@matches.size)) }
}

fn Visit.go_to(edit self, library: Library, index: Size) {
  @current = index
  @links = links.find(library.tunes, @tune, @matches[index], @detail)
  @selected_link = 0
  @scroll = Scroll {}
}
