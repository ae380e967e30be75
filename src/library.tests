import ./fixtures { expect_refused, library_of, matches, sound_bars, suspensions, titles }

test "a mistake is named with its line, and costs only its own chart" {
  text = "Title: b\n| C |\nTitle: Wrong\n|: C |\nTitle: C\n| H |\nTitle: A\n| C |"
  library = library_of(text)
  expect titles(library) == ["A", "b"]
  expect library.problems == [
    "set.chart:4: this repeat has no :| to close it (in Wrong)",
    "set.chart:6: H isn't a chord (in C)",
  ]
}

test "a chart with no title is named by the one above it, if that has one" {
  text = "| C |\nTitle: A\n| C |\nTitle:\n| C |"
  expect library_of(text).problems == [
    "set.chart:1: a chart begins with Title: and a name (in a chart with no title)",
    "set.chart:4: a chart begins with Title: and a name (in the chart after A)",
  ]
}

test "a copy of a chart is loaded once, but another arrangement is kept" {
  texts = ["Title: A\n| C |", "\u{feff}# From Windows\r\nTitle: A\r\n| C |\r\n", "Title: A\n| D |"]
  library = Library.new(texts.map(text => ChartFile { name: "a.chart", text }))
  expect titles(library) == ["A", "A"] and library.problems.is_empty()
}

test "the sample charts are all read" {
  library = Library.sample()
  expect library.tunes.size == 14 and library.problems.is_empty()
}

test "no damage to a chart costs its neighbors" (choices: List<u8>, junk: Text) {
  pieces = [
    "|",
    "|",
    ":",
    " ",
    "\n",
    "C",
    "Bb7 ",
    "%",
    "/",
    "1. ",
    "2. ",
    "x3",
    "[A]",
    "Form: A",
    junk,
  ]
  damaged = choices.map(choice => pieces[choice % pieces.size]).join("")
  text = "Title: Before\n| C |\nTitle: Damaged\n{damaged}\nTitle: Past\n| C |"
  library = library_of(text)
  expect titles(library).has("Before") and titles(library).has("Past")
  expect titles(library).has("Damaged") or not library.problems.is_empty()
}

test "a short chart that would take days to play is left out, and named" {
  (text, line) = each(
    ("Form: {"A ".repeat(100)}\n[A] |: {"C | D | ".repeat(10)} E :| x99", 2),
    ("\n|: {"C D ".repeat(25)} {"| % ".repeat(50)} :| x99", 3),
  )
  expect_refused("Long", text, line, "this plays more than 100,000 chords")
}

test "a blank bar beside a repeat sign is refused, and costs only its own chart" {
  bars = each(
    "|: C6 | F7 |   :|",
    "|:    | C6 | F7 :|",
    "|: | C6 | F7 | :|",
    "| C6 | F7 |   |: G7 | C6 :|",
    "|: C6 | F7 :|   | G7 | C6 |",
  )
  expect_refused("Blank", bars, 2, "a bar is empty: write / to hold the chord, or N.C.")
}

test "a chord outside the bar lines is refused, and costs only its own chart" {
  before = "has no bar line before it: begin the line with |, or name a section as in [A]"
  after = "has no bar line after it: end the line with |"
  (bars, message) = each(
    ("A | Dm7 | G7 |", "A {before}"),
    ("| Dm7 | G7 | C", "C {after}"),
    ("Dm7 | G7 | C", "Dm7 {before}"),
    ("[A] Dm7 | G7 |", "Dm7 {before}"),
    ("|: Dm7 | G7 :| x3 C", "C {after}"),
    ("| Dm7 | G7 | %", "% {after}"),
  )
  expect_refused("Margin", bars, 2, message)
}

test "a section's name, a count and a repeat sign may be outside the bar lines" {
  library = library_of("""
    Title: Sound
    [Intro] |: F6 | D7 :| x3
    [A]
    |:
    | Dm7 | G7 |
    |1. A7 :|
    |2. Cmaj7 |]
    """)
  expect sound_bars(library) == 6
  expect matches(library, "Dm7 G7 Cmaj7") == ["Sound 3-4, 6 (2nd time)"]
}

fn with_endings(first: Str, second: Str) -> Text {
  "|: Dm7 | G7 |\n[{first}] | A7 :|\n[{second}] | Cmaj7 |"
}

test "an ending's number in brackets is refused, and costs only its own chart" {
  (first, second) = each(("1.", "2."), ("1,2.", "3."))
  message = "an ending's number goes inside its first bar, as in |{first} G7 |, and not in brackets"
  expect_refused("Endings", with_endings(first, second), 3, message)
}

test "any other name with a number in it is a section" {
  (first, second) = each(("1", "2"), ("1st ending", "2nd ending"))
  library = library_of("Title: Endings\n{with_endings(first, second)}\n")
  expect sound_bars(library) == 4 and matches(library, "G7 A7").size == 2
}

test "a line of bars in brackets is refused, and costs only its own chart" {
  bars = each("[Intro | Dm7 | G7 | Cmaj7 |]", "[| Dm7 | G7 | Cmaj7 |]", "[ Dm7 | G7 | Cmaj7 ]")
  message = "a section's name can't have a | in it: bars go after its ]"
  expect_refused("Brackets", "{bars}\n| F | Bb7 | F |", 2, message)
}

test "a section's line may end in a final bar line" {
  library = library_of("Title: Brackets\n[Intro] | Dm7 | G7 | Cmaj7 |]\n| F | Bb7 | F |")
  expect sound_bars(library) == 6 and matches(library, "Dm7 G7 Cmaj7") == ["Brackets 1-3"]
}

test "a minor seventh with a sus is found as a minor chord, and not as a dominant" {
  library = library_of(suspensions)
  expect matches(library, "Dm7 G7 C", :simple) == ["Minor 1-4"]
  expect matches(library, "D7 G7 C", :simple) == ["Dominant 1-3"]
  expect matches(library, each("Dm7add11 G7 C", "Em7sus4 A7 D")) == ["Minor 2-4"]
  expect matches(library, "D7sus4 G7 C") == ["Dominant 1-3"]
}

test "a triad with a sus is found as minor just when it's written with an m" {
  library = library_of("""
    Title: Fourth
    | Dmsus4 | G7 | C |
    Title: Second
    | Dmsus2 | G7 | C |
    Title: Major
    | Dsus4 | G7 | C |
    """)
  expect matches(library, "Dm G7 C", :simple) == ["Fourth 1-3", "Second 1-3"]
  expect matches(library, "D G7 C", :simple) == ["Major 1-3"]
}

test "an empty file holds no chart, and isn't reported" {
  library = library_of("")
  expect library.tunes.is_empty() and library.problems.is_empty()
}
