// Helpers that the tests of several modules share.
import ./chart { Chart }
import ./chord { Detail }
import ./excerpt
import ./library { ChartFile, Library }
import ./progression { Progression, Sound }
import ./reading
import ./splitting
import ./tune { Tune }

pub fn chart_of(bars: Str) -> Chart { reading.parse(splitting.split("Title: Test\n" + bars)[0]) }

pub fn tune_of(bars: Str) -> Tune { Tune.new(chart_of(bars)) }

pub fn library_of(text: Str) -> Library { Library.new([ChartFile { name: "set.chart", text }]) }

pub fn titles(library: Library) -> List<Text> { library.tunes.map(tune => tune.chart.title) }

pub fn pattern_of(symbols: Str, detail: Detail = :exact) -> List<Sound> {
  Progression.new(symbols.words().map(symbol => chord.parse(symbol)?.harmony()), detail).changes
}

// Returns the title and the bars of each match.
pub fn matches(library: Library, symbols: Str, detail: Detail = :exact) -> List<Text> {
  library.tunes.flat_map(tune => {
    tune.find(pattern_of(symbols, detail), detail)
      .map(stretch => "{tune.chart.title} {excerpt.bar_numbers(tune, stretch, detail)}")
  })
}

// Returns how many bars the only tune has, which has to have loaded with no problem or warning.
pub fn sound_bars(library: Library) -> Size {
  expect library.problems.is_empty() and library.tunes.size == 1
  expect library.tunes[0].chart.warning() is none
  library.tunes[0].chart.bars.size
}

// Its form is at its foot, to show that the chart isn't cut short.
pub const opener = "Title: Opener\nKey: C\n[A] | C | F |\nForm: A A\n"

// Checks that a chart is left out for this mistake, and that the chart below it still loads.
pub fn expect_refused(title: Str, bars: Str, line: Size, message: Str) {
  library = library_of("Title: {title}\n{bars}\n{opener}")
  expect titles(library) == ["Opener"]
  expect library.problems == ["set.chart:{line}: {message} (in {title})"]
}

pub const line_endings = ["\n", "\r\n", "\r", "\u{b}", "\u{c}", "\u{85}", "\u{2028}", "\u{2029}"]

// Three tunes that link to each other.
pub const three_tunes = """
  Title: One
  Key: C
  | C6 | Am7 | Dm7 | G7 | Em7 | A7 | Dm7 G7 | C6 |

  Title: Two
  Key: F
  |: F6 | Gm7 | C7 |1. Am7b5 | D7 :|2. Bbmaj7 | Eb9 | F6 |

  Title: Three
  Key: Em
  | Em7 | B7 | Am7 Cmaj7 | F9 | % | Em6 |
  """

pub const suspensions = """
  Title: Minor
  | Dm7 | Dm7sus4 | G7 | C |

  Title: Dominant
  | D7sus4 | G7 | C |
  """

pub const with_a_break = """
  Title: Break
  | C6 | F7 | NC | G7 | C6 |

  Title: Other
  | Ebm | Adim |
  """

// Reads "3-5, 1" as the indexes 2, 3, 4 and 0.
pub fn bars_named(numbers: Str) -> List<Int> {
  numbers.split(',').list().flat_map(run => {
    ends = run.trim().split('-').map(number => number.to_int() else panic("not a number"))
    List.filled_by(ends[ends.size - 1] - ends[0] + 1, index => ends[0] - 1 + index)
  })
}
