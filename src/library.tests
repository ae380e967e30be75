import random
import ./arranger { arrange }
import ./chart
import ./chord { Detail }
import ./excerpt
import ./fixtures { library_of, line_endings, pattern_of, suspensions, titles }

test "a mistake is named with its line, and costs only its own chart" {
  text = "Title: b\n| C |\nTitle: Wrong\n|: C |\nTitle: C\n| H |\nTitle: A\n| C |"
  library = library_of(text)
  expect titles(library) == ["A", "b"]
  expect library.problems == [
    "set.chart:4: this repeat has no :| to close it (in Wrong)",
    "set.chart:6: H isn't a chord (in C)",
  ]
}

test "a chart with no title is named by the one above it, if that has one" {
  text = "| C |\nTitle: A\n| C |\nTitle:\n| C |"
  expect library_of(text).problems == [
    "set.chart:1: a chart begins with Title: and a name (in a chart with no title)",
    "set.chart:4: a chart begins with Title: and a name (in the chart after A)",
  ]
}

test "a copy of a chart is loaded once, but another arrangement is kept" {
  texts = ["Title: A\n| C |", "\u{feff}# From Windows\r\nTitle: A\r\n| C |\r\n", "Title: A\n| D |"]
  library = Library.new(texts.map(text => ChartFile { name: "a.chart", text }))
  expect titles(library) == ["A", "A"] and library.problems.is_empty()
}

test "the sample charts are all read" {
  library = Library.sample()
  expect library.tunes.size == 14 and library.problems.is_empty()
}

test "no damage to a chart costs its neighbors" (choices: List<u8>, junk: Text) {
  pieces = [
    "|",
    "|",
    ":",
    " ",
    "\n",
    "C",
    "Bb7 ",
    "%",
    "/",
    "1. ",
    "2. ",
    "x3",
    "[A]",
    "Form: A",
    junk,
  ]
  damaged = choices.map(choice => pieces[choice % pieces.size]).join("")
  text = "Title: Before\n| C |\nTitle: Damaged\n{damaged}\nTitle: Past\n| C |"
  library = library_of(text)
  expect titles(library).has("Before") and titles(library).has("Past")
  expect titles(library).has("Damaged") or not library.problems.is_empty()
}

// Its form is at its foot, to show that the chart isn't cut short.
const opener = "Title: Opener\nKey: C\n[A] | C | F |\nForm: A A\n"

fn opener_and_past(title: Str) -> Library {
  library = library_of(
    opener + title + each("", "\n| G |", "\nComposer: X\n[B] | G |") + "\nTitle: Past\n| D |"
  )
  expect titles(library) == ["Opener", "Past"]
  library
}

const no_title = "a chart begins with Title: and a name"

test "a damaged title costs only its own chart" {
  library = opener_and_past(
    each(
      "Titel: Next",
      "Title Next",
      "Title : Next",
      "Title; Next",
      "Titel: This | That",
      "Title This | That",
      "[Title: Next]",
      "Titel: A B C",
    )
  )
  expect library.tunes[0].chart == library_of(opener).tunes[0].chart
  expect library.problems == ["set.chart:5: {no_title} (in the chart after Opener)"]
}

test "a line that may or may not be a title keeps the chart above, with a warning" {
  library = opener_and_past(
    each(
      "Song: Next",
      ": Next",
      "A Foggy Day",
      "A Fine Romance",
      "25 or 6 to 4",
      "Eb Blues",
      "-----",
      "Solos here",
    )
  )
  expect library.tunes[0].chart
    == chart.Chart { ..library_of(opener).tunes[0].chart, doubtful_end: 5 }
  expect library.problems
    == ["set.chart:5: {no_title} (in the chart after Opener, unless this line cuts Opener short)"]
}

test "a second key ends a chart, at the first of the headings with it if bars follow them" {
  (rest, line) = each(("", 5), ("\n| G |", 4), ("\nComposer: X\n[B] | G |", 4))
  library = library_of("{opener}Key: F{rest}\nTitle: Past\n| D |")
  expect titles(library) == ["Opener", "Past"]
  expect library.tunes[0].chart == opener_cut_at(line)
  expect library.problems == [
    "set.chart:{line}: {no_title} (in the chart after Opener, unless this line cuts Opener short)",
  ]
}

fn opener_cut_at(line: Size) -> chart.Chart {
  above = opener.lines()[..line - 1].join("\n")
  chart.Chart { ..library_of(above).tunes[0].chart, doubtful_end: line }
}

// Returns each text that one slip of a key at `at` can make of this one.
fn slips(text: Str, at: Size) -> List<Text> {
  var rests: List<Text> = [copy text[at + 1..]]
  for key in 32..127 {
    typed = "{Char(u8(key))}"
    rests += [typed + text[at..], typed + text[at + 1..]]
  }

  rests.map(rest => text[..at] + rest)
}

test "no slip of one key in Title: costs the chart above" {
  for slip in slips("Title: " + each("Next", "This | That", "A B C"), each(0..6)) {
    library = library_of("{opener}{slip}\nKey: G\n| G |")

    // A # hides the title, which leaves the opener's form between two bars.
    expected = if slip.starts_with("#") {
      opener_cut_at(4)
    } else {
      library_of(opener).tunes[0].chart
    }

    expect library.tunes.any(tune => tune.chart == expected)
    expect library.tunes.size + library.problems.size == 2
  }
}

test "a section may be called Title" {
  library = library_of(
    "Title: A\n| C |\n" + each("[Title]", "[Title theme]", "[Title theme: reprise]") + " |: G :|"
  )
  expect library.tunes[0].chart.bars.size == 2 and library.problems.is_empty()
}

test "a stray line of music or a direction doesn't load half of a chart" {
  stray = each(
    "C F / G",
    "D.S. al Coda",
    "Fine",
    "Tempo: 120",
    "Time: 3/4",
    "Bridge: | D |",
    "Dm7 G7 Cmja7",
    "(D.C. al Fine)",
    "x3",
  )
  library = library_of("Title: Opener\n| C |\n{stray}\n| G |")
  expect library.tunes.is_empty() and library.problems.size == 1
  expect library.problems[0].starts_with("set.chart:3: ")
    and library.problems[0].ends_with("(in Opener)")
}

test "files that were joined may each have a byte order mark" {
  library = library_of("\u{feff}Title: A\n| C |\n\u{feff}Title: B\n| C |")
  expect titles(library) == ["A", "B"] and library.problems.is_empty()
}

test "a line that only looks blank doesn't end a chart" {
  library = library_of("Title: A\n| C |\n" + each("\u{a0}", "\u{3000}# A comment") + "\n| G |")
  expect library.tunes[0].chart.bars.size == 2 and library.problems.is_empty()
}

test "a damaged form doesn't load its chart in the wrong order" {
  library = library_of("Title: Opener\n[A] | C |\n[B] | F |\nFomr: B A")
  expect library.tunes.is_empty() and library.problems[0].ends_with("(in Opener)")
}

test "no slip of one key in a line of chords, a direction or a form passes for a title" {
  line = each("Dm7 G7 / Cmaj7 A7", "D.S. al Coda x2 Fine", "Form: Solo Head Solo Head Solo")
  for slip in slips(line, each(0..line.size)) {
    library = library_of("Title: Opener\n[Head] | C |\n[Solo] | F |\n{slip}\n| G |")
    plain = slip.trim().lower_ascii()
    if plain.starts_with("form:") and not plain.starts_with("form:|") {
      // This is still a heading, and it's between two bars.
      expect library.tunes.map(tune => tune.chart.doubtful_end) == [4]
        and library.problems.size == 1
    } else {
      expect library.tunes.size + library.problems.size == 1
      expect library.tunes.all(tune => tune.chart.bars.last()?.line == 5)
    }
  }
}

test "a direction is no title, however it's written" {
  words =
    each("D.C. al Fine", "DS al coda", "Da Capo", "To Coda", "FINE", "x3", "4x", "Repeat 3 times")
  (before, after) = each(("", ""), ("(", ")"), ("", "."), ("-- ", " --"))
  library = library_of("Title: Opener\n| C |\n{before}{words}{after}" + each("", "\n| G |"))
  expect library.tunes.is_empty() and library.problems[0].ends_with("(in Opener)")
}

test "a chart that a stray line may have cut short is named" {
  library = library_of("Title: Opener\nKey: C\n| C |\n" + each("Solos here", "Key: D") + "\n| D |")
  expect library.problems == [
    "set.chart:4: a chart begins with Title: and a name"
      + " (in the chart after Opener, unless this line cuts Opener short)",
  ]
}

// Checks that a chart is left out for this mistake, and that the chart below it still loads.
fn expect_refused(title: Str, bars: Str, line: Size, message: Str) {
  library = library_of("Title: {title}\n{bars}\n{opener}")
  expect titles(library) == ["Opener"]
  expect library.problems == ["set.chart:{line}: {message} (in {title})"]
}

test "a short chart that would take days to play is left out, and named" {
  (text, line) = each(
    ("Form: {"A ".repeat(100)}\n[A] |: {"C | D | ".repeat(10)} E :| x99", 2),
    ("\n|: {"C D ".repeat(25)} {"| % ".repeat(50)} :| x99", 3),
  )
  expect_refused("Long", text, line, "this plays more than 100,000 chords")
}

// Returns a line for each heading that's chosen, once, in the order that they're chosen.
fn headings(choices: [u8], composer: Str, key: Str, form: Str) -> Text {
  all = ["Composer: {composer}\n", "Key: {key}\n", "Form: {form}\n"]
  var lines = List<Text>()
  for choice in choices.first_items(3) { lines.push_unique(all[choice % 3]) }
  lines.join("")
}

test "whatever headings a tune with no title has, the one above is as it would be alone" (
  own: List<u8>,
  first: u8,
  more: List<u8>,
) {
  above = "Title: Opener\n{headings(own, "X", "C", "A A")}[A] "
    + each("| C | F |\n", "|: C | F |\n:| x3\n")
  lead_in = each("", "[B]\n", "[B] |:\n")
  below = headings([first] + more, "Y", "G", "B B") + each("| G :|", "[B]\n| H |", "Time: 3/4\nG |")
  library = library_of("{above}{lead_in}{below}\nTitle: Past\n| D |")
  line = (above + lead_in).count("\n") + 1
  expect titles(library) == ["Opener", "Past"]
  expect library.tunes[0].chart
    == chart.Chart { ..library_of(above).tunes[0].chart, doubtful_end: line }
  expect library.problems.size == 1 and library.problems[0].starts_with("set.chart:{line}: ")
}

test "a heading is a chart's own, unless it has bars on both sides" {
  lines = ["[A]", "|:", "| C | F |", "| G |", ":| x3"]
  at = each(0..=lines.size)
  heading = each("Composer: X", "Key: C", "Form: A A")
  library = library_of(
    "Title: Opener\n{lines[..at].join("\n")}\n{heading}\n{lines[at..].join("\n")}\n"
      + "Title: Past\n| D |"
  )
  expect (titles(library) == ["Opener", "Past"] and library.problems.is_empty()) == (at != 3)
}

test "a blank bar beside a repeat sign is refused, and costs only its own chart" {
  bars = each(
    "|: C6 | F7 |   :|",
    "|:    | C6 | F7 :|",
    "|: | C6 | F7 | :|",
    "| C6 | F7 |   |: G7 | C6 :|",
    "|: C6 | F7 :|   | G7 | C6 |",
  )
  expect_refused("Blank", bars, 2, "a bar is empty: write / to hold the chord, or N.C.")
}

test "a chord outside the bar lines is refused, and costs only its own chart" {
  before = "has no bar line before it: begin the line with |, or name a section as in [A]"
  after = "has no bar line after it: end the line with |"
  (bars, message) = each(
    ("A | Dm7 | G7 |", "A {before}"),
    ("| Dm7 | G7 | C", "C {after}"),
    ("Dm7 | G7 | C", "Dm7 {before}"),
    ("[A] Dm7 | G7 |", "Dm7 {before}"),
    ("|: Dm7 | G7 :| x3 C", "C {after}"),
    ("| Dm7 | G7 | %", "% {after}"),
  )
  expect_refused("Margin", bars, 2, message)
}

// Returns the title and the bars of each match.
fn matches(library: Library, symbols: Str, detail: Detail = :exact) -> List<Text> {
  library.tunes.flat_map(tune => {
    tune.find(pattern_of(symbols, detail), detail)
      .map(stretch => "{tune.chart.title} {excerpt.bar_numbers(tune, stretch, detail)}")
  })
}

// Returns how many bars the only tune has, which has to have loaded with no problem or warning.
fn sound_bars(library: Library) -> Size {
  expect library.problems.is_empty() and library.tunes.size == 1
  expect library.tunes[0].chart.warning() is none
  library.tunes[0].chart.bars.size
}

test "a section's name, a count and a repeat sign may be outside the bar lines" {
  library = library_of("""
    Title: Sound
    [Intro] |: F6 | D7 :| x3
    [A]
    |:
    | Dm7 | G7 |
    |1. A7 :|
    |2. Cmaj7 |]
    """)
  expect sound_bars(library) == 6
  expect matches(library, "Dm7 G7 Cmaj7") == ["Sound 3-4, 6 (2nd time)"]
}

fn with_endings(first: Str, second: Str) -> Text {
  "|: Dm7 | G7 |\n[{first}] | A7 :|\n[{second}] | Cmaj7 |"
}

test "an ending's number in brackets is refused, and costs only its own chart" {
  (first, second) = each(("1.", "2."), ("1,2.", "3."))
  message = "an ending's number goes inside its first bar, as in |{first} G7 |, and not in brackets"
  expect_refused("Endings", with_endings(first, second), 3, message)
}

test "any other name with a number in it is a section" {
  (first, second) = each(("1", "2"), ("1st ending", "2nd ending"))
  library = library_of("Title: Endings\n{with_endings(first, second)}\n")
  expect sound_bars(library) == 4 and matches(library, "G7 A7").size == 2
}

test "a line of bars in brackets is refused, and costs only its own chart" {
  bars = each("[Intro | Dm7 | G7 | Cmaj7 |]", "[| Dm7 | G7 | Cmaj7 |]", "[ Dm7 | G7 | Cmaj7 ]")
  message = "a section's name can't have a | in it: bars go after its ]"
  expect_refused("Brackets", "{bars}\n| F | Bb7 | F |", 2, message)
}

test "a section's line may end in a final bar line" {
  library = library_of("Title: Brackets\n[Intro] | Dm7 | G7 | Cmaj7 |]\n| F | Bb7 | F |")
  expect sound_bars(library) == 6 and matches(library, "Dm7 G7 Cmaj7") == ["Brackets 1-3"]
}

test "a file that begins with a comment is read, however its lines end" {
  text = "# Ballads\nTitle: Lost\n| Dm7 | G7 | C |\n".replace("\n", each(line_endings))
  library = library_of(text)
  expect sound_bars(library) == 3 and matches(library, "Dm7 G7 C") == ["Lost 1-3"]
  expect library_of(text.replace("G7", "H7")).problems
    == ["set.chart:3: H7 isn't a chord (in Lost)"]
}

test "a comment ends with its line, even if the other lines end another way" {
  library = library_of("Title: Mixed\n| C | F |\n# bridge{each(line_endings)}| Dm7 | G7 |\n| C |\n")
  expect sound_bars(library) == 5 and matches(library, "Dm7 G7 C") == ["Mixed 3-5"]
}

test "a library reads the same, whichever way each of its lines ends" (seed: u64) {
  var rng = random.new(seed), lines = List<Text>()
  for number in 0..3 {
    lines += "Title: {number}\n{arrange(edit rng).text}".lines().map(line => copy line)
  }

  for _ in 0..rng.below(8) {
    others = ["", "", "# A comment", "\u{feff}# Another", "| H |", "Solos here", "Key: C"]
    lines.insert(rng.below(lines.size + 1), others[rng.below(others.size)])
  }

  var text = ""
  for line in lines {
    text.add(line)
    ending = line_endings[rng.below(line_endings.size)]

    // Right after a carriage return, a line feed isn't an ending of its own.
    text.add(if text.ends_with("\r") and ending == "\n" { "\r\n" } else { ending })
  }

  (mixed, plain) = (library_of(text), library_of(lines.join("\n")))
  expect mixed.problems == plain.problems
  expect mixed.tunes.map(tune => tune.chart) == plain.tunes.map(tune => tune.chart)
}

test "no other character ends a line" {
  for code in 0..=0xffff {
    char = Char.of(u32(code)) else continue
    bars = sound_bars(library_of("Title: A\n| C |\n# A comment{char}| D |"))
    expect (bars == 2) == line_endings.has("{char}")
  }
}

test "a minor seventh with a sus is found as a minor chord, and not as a dominant" {
  library = library_of(suspensions)
  expect matches(library, "Dm7 G7 C", :simple) == ["Minor 1-4"]
  expect matches(library, "D7 G7 C", :simple) == ["Dominant 1-3"]
  expect matches(library, each("Dm7add11 G7 C", "Em7sus4 A7 D")) == ["Minor 2-4"]
  expect matches(library, "D7sus4 G7 C") == ["Dominant 1-3"]
}

test "a triad with a sus is found as minor just when it's written with an m" {
  library = library_of("""
    Title: Fourth
    | Dmsus4 | G7 | C |
    Title: Second
    | Dmsus2 | G7 | C |
    Title: Major
    | Dsus4 | G7 | C |
    """)
  expect matches(library, "Dm G7 C", :simple) == ["Fourth 1-3", "Second 1-3"]
  expect matches(library, "D G7 C", :simple) == ["Major 1-3"]
}

test "an empty file holds no chart, and isn't reported" {
  library = library_of("")
  expect library.tunes.is_empty() and library.problems.is_empty()
}

test "a For: or a lettered line below the bars is a stray line, and changes none of them" {
  library = library_of(opener + each("For: Bb instruments", "B: Dm7 | G7 |"))
  expect library.tunes.map(tune => tune.chart) == [opener_cut_at(5)] and library.problems.size == 1
}
