// A chord chart as it's written. splitting.stet finds a file's charts, and reading.stet reads one.
import ./chord { Chord }

// A time through a repeat. The limit keeps a slip such as x4000000000 from using up the memory.
pub type Pass = Int where 1 <= it <= 99

// A form and a % each multiply a repeat, so a tune's length needs a limit too. At a chord to each
// beat of a fast tempo, this is over five hours.
pub const max_chords_played = 100_000

pub type Slot =
  | chord(Chord)
  | no_chord
  | hold      // `/`: the chord before goes on.
  | last_bar  // `%`: the bar that was just played, again. It's alone in its bar.

pub data Bar {
  slots: List<Slot>,
  line: Size,
  opens_repeat: Bool = false,
  closes_repeat: Bool = false,
  // How often the repeat that closes here is played, if the chart says.
  times: Pass? = none,
  // If an ending begins here, these are the passes that take it.
  ending: List<Pass> = [],
}

// A section runs from its first bar to the next section.
pub data Section { name: Text, first_bar: Size, line: Size }

// The names of the sections, in the order that they're played.
pub data Form { names: List<Text>, line: Size }

pub data Chart {
  title: Text = "",
  composer: Text = "",
  key: Chord? = none,
  form: Form? = none,
  bars: List<Bar> = [],
  sections: List<Section> = [],
  // The line that ended the chart, if that may be a mistake of its own and no title at all.
  doubtful_end: Size? = none,
}

pub fn Chart.warning(self) -> Text? {
  "This chart may be cut short: it was read only up to line {try @doubtful_end}."
}

pub data Mistake { line: Size, message: Text }

pub fn too_long(line: Size) -> Mistake {
  Mistake { line, message: "this plays more than {max_chords_played.with_commas()} chords" }
}
