import ./desk { Desk, escape }
import ./fixtures { chart_of, expect_refused, library_of, matches, sound_bars }
import ./splitting { split }

fn first_chords(chart: Chart) -> Text {
  chart.bars.map(bar => if bar.slots[0] is :chord(first) { first.name() } else { "?" }).join(" ")
}

// Returns every run of one to five of these words.
fn runs_of(words: [Str]) -> List<List<Str>> {
  var all = List<List<Str>>(), longest: List<List<Str>> = [[]]
  for _ in 0..5 {
    longest = longest.flat_map(run => words.map(word => run + [word]))
    all += longest
  }

  all
}

// ## A whole chart

test "a chart has headings, sections and bars" {
  chart = chart_of(
    "composer: A. Writer\r\nKey: Gm\n\n# A comment\n[A]\n| Gm / D7 | % |\n[Tag 2] | N.C. |]"
  )
  expect chart.title == "Test" and chart.composer == "A. Writer" and chart.key?.name() == "Gm"
  expect chart.sections.map(section => "{section.name}@{section.first_bar}") == ["A@0", "Tag 2@2"]
  expect chart.bars[0].slots is [:chord(_), :hold, :chord(_)]
  expect chart.bars[1].slots == [:last_bar] and chart.bars[2].slots == [:no_chord]
  expect chart.bars.map(bar => bar.line) == [7, 7, 8]
}

test "each title begins a chart, whose lines are counted from the top of the file" {
  sources = split("# Two charts\nTitle: One\n| H |\nTitle: Two: A Sequel\n| C |")
  expect sources.size == 2 and parse(sources[1]).title == "Two: A Sequel"
  expect parse(sources[0]) fails Mistake { line: 3, message: "H isn't a chord" }
}

test "a chart needs a title" {
  expect parse(split(each("| C |", "Title:\n| C |"))[0]) fails Mistake { line: 1, .. }
}

test "a mistake is explained" {
  (bars, message) = each(
    ("Key: C", "this chart has no bars"),
    ("Key: C major", "write a key as in Bb or Gm"),
    ("Tempo: 120", "the headings are Title, Composer, Key and Form, not tempo"),
    ("For: H instruments", "the headings are Title, Composer, Key and Form, not for"),
    ("Key: C\nKey: D", "this chart already has a key"),
    ("C F G", "bars go between | signs"),
    ("| C |  | G |", "a bar is empty: write / to hold the chord, or N.C."),
    ("| C % |", "% stands for a whole bar"),
    ("[A | C |", "this section's name has no ]"),
    ("[ ] | C |", "this section has no name"),
    ("[A]\n[B] | C |", "section A has no bars"),
    ("| C |\n[B]", "section B has no bars"),
    ("| C |:", "no bar follows this |:"),
    ("| C |: :|", "a bar is empty: write / to hold the chord, or N.C."),
    ("|: C :| :|", "a bar is empty: write / to hold the chord, or N.C."),
    ("| C |:\n:|", "this repeat has no bars"),
    ("|: C :|\n:|", "this repeat is closed twice"),
    ("| C | x3", "x3 has to follow a :|"),
    ("|: C :| x100", "a count runs from x1 to x99, unlike x100"),
    ("|: C |1.D :|", "write an ending as in 1. or 1,2. with a space after it, not 1.D"),
    ("|: C |1. | D :|", "an ending's number goes inside its first bar"),
  )
  _ = chart_of(bars) catch e {
    expect e.message == message
    return
  }

  panic("{bars} was accepted")
}

// ## Bar lines and margins

test "line breaks and double bars add no bars" {
  expect first_chords(chart_of("| C | D |\n| E || F |\n| G | A |]")) == "C D E F G A"
}

test "a chord outside the bar lines is refused, and costs only its own chart" {
  before = "has no bar line before it: begin the line with |, or name a section as in [A]"
  after = "has no bar line after it: end the line with |"
  (bars, message) = each(
    ("A | Dm7 | G7 |", "A {before}"),
    ("| Dm7 | G7 | C", "C {after}"),
    ("Dm7 | G7 | C", "Dm7 {before}"),
    ("[A] Dm7 | G7 |", "Dm7 {before}"),
    ("|: Dm7 | G7 :| x3 C", "C {after}"),
    ("| Dm7 | G7 | %", "% {after}"),
  )
  expect_refused("Margin", bars, 2, message)
}

test "a section's name, a count and a repeat sign may be outside the bar lines" {
  library = library_of("""
    Title: Sound
    [Intro] |: F6 | D7 :| x3
    [A]
    |:
    | Dm7 | G7 |
    |1. A7 :|
    |2. Cmaj7 |]
    """)
  expect sound_bars(library) == 6
  expect matches(library, "Dm7 G7 Cmaj7") == ["Sound 3-4, 6 (2nd time)"]
}

const bar_lines = ["|", "|:", ":|", "|]"]
const slot_words = ["C", "/", "%", "N.C."]

// Returns the bars that a player sees in a line, or none if some of its music is in no bar.
fn bars_seen(line: [Str]) -> List<Text>? {
  // A name in brackets is no music, but only if it's closed before the first bar line.
  name_end = line.find_where(word => word.ends_with("]") or bar_lines.has(word)) else 0
  has_name = line[0] == "[" and not bar_lines.has(line[name_end])
  gaps = line[if has_name { name_end } else { 0 }..]
    .split_where(word => bar_lines.has(word))
    .map(gap => gap.filter(word => slot_words.has(word)).join(" "))
  if gaps[0] != "" or gaps[gaps.size - 1] != "" { return none }
  gaps.filter(gap => gap != "")
}

fn is_misread(line: [Str]) -> Bool {
  chart = chart_of("| F |\n{line.join(" ")}\n| F |") catch e { return e.line != 3 }
  bars = chart.bars
    .filter(bar => bar.line == 3)
    .map(bar => bar.slots.map(slot => notation.slot_name(slot, chord => chord.name())).join(" "))
  bars_seen(line) != bars
}

test "a line that's read has just the bars between its bar lines, and no music outside them" {
  // Below a chart's bars, a line with no bar line may be the next chart's damaged title.
  lines = runs_of(bar_lines[..] + slot_words[..] + ["[A]", "[", "]", "x3", "1."])
    .filter(line => line.any(word => bar_lines.has(word)))
  misread = lines.filter(line => is_misread(line)).map(line => line.join(" "))
  expect misread.first_items(3) == []
}

// ## Blank bars

test "a gap between two repeats, a count and a double bar are no bars" {
  var desk = Desk.new("Title: Alpha\n|: C6 | F7 :| |: G7 | C6 :| x3 | D7 || G7 |]")
  expect desk.library.tunes[0].chart.bars.size == 6
  expect desk.press("G7 C6").has("Alpha 3 3-4 (1st time) G7 | C6")
  _ = desk.press(escape)
  expect desk.press("D7 G7").has("Alpha 1 5-6 D7 | G7")
}

test "a blank bar beside a repeat sign is refused, and costs only its own chart" {
  bars = each(
    "|: C6 | F7 |   :|",
    "|:    | C6 | F7 :|",
    "|: | C6 | F7 | :|",
    "| C6 | F7 |   |: G7 | C6 :|",
    "|: C6 | F7 :|   | G7 | C6 |",
  )
  expect_refused("Blank", bars, 2, "a bar is empty: write / to hold the chord, or N.C.")
}

test "a blank between any two bar lines is an empty bar, unless two repeats meet there" {
  lines = ["|", "||", "|]", "|:", ":|", ":|:", "||:", ":||", ":|]"]
  (left, right) = (each(lines), each(lines))
  blank = each(" ", "     ", "\t", "\u{a0}")
  (before, after) = each(("|: C ", " D :|"), ("|: C |\n", " D :|"), ("|: C ", "\n| D :|"))
  answer = first_chords(chart_of(before + left + blank + right + after)) catch e { e.message }
  expect answer
    == if left == ":|" and right == "|:" {
      "C D"
    } else {
      "a bar is empty: write / to hold the chord, or N.C."
    }
}

// ## Repeats and counts

test "repeats may meet in any of the usual ways" {
  chart = chart_of("|: C " + each(":|:", ":||:", ":| |:", ":|\n|:", ":|:\n|", "|\n:|:") + " D :|")
  expect first_chords(chart) == "C D"
  expect chart.bars.all(bar => bar.opens_repeat and bar.closes_repeat)
}

test "a repeat sign may be alone at either end of a line" {
  chart = chart_of(each("| C |:\n| D | E :|", "| C |\n|:\n| D | E |\n:|", "| C |: D | E |\n:| x2"))
  expect chart.bars.map(bar => (bar.opens_repeat, bar.closes_repeat))
    == [(false, false), (true, false), (false, true)]
}

test "counts and endings belong to their bars" {
  chart = chart_of("|: C :| x4 |: D |1,2. E :|3. F |")
  expect chart.bars.map(bar => bar.times) == [4, none, none, none]
  expect chart.bars.map(bar => bar.ending) == [[], [], [1, 2], [3]]
}

test "a count at the start of a repeat isn't given to the repeat before" {
  expect chart_of(
    "|: C | F :|\n" + each("|: x4 Dm7 | G7 :|", "[Solos] x4 |: Dm7 | G7 :|")
  ) fails Mistake { line: 3, message: "x4 has to follow a :|" }
}

test "a repeat takes a count just when that's right after its closing bar line" {
  signs = ["", "|", ":", "|:", "\n", "\n|", "\n[B]", "2.", " D |"]
  between = each(signs) + each(signs) + each(signs)
  rest = each("E |", "| E |")
  times = chart_of("|: C :|{between} x4 {rest}").bars[0].times catch _ { none }
  expect (times == 4) == between.trim_chars("|").is_empty()
}

// ## Sections' names

test "a section's line may end in a final bar line" {
  library = library_of("Title: Brackets\n[Intro] | Dm7 | G7 | Cmaj7 |]\n| F | Bb7 | F |")
  expect sound_bars(library) == 6 and matches(library, "Dm7 G7 Cmaj7") == ["Brackets 1-3"]
}

test "a line of bars in brackets is refused, and costs only its own chart" {
  bars = each("[Intro | Dm7 | G7 | Cmaj7 |]", "[| Dm7 | G7 | Cmaj7 |]", "[ Dm7 | G7 | Cmaj7 ]")
  message = "a section's name can't have a | in it: bars go after its ]"
  expect_refused("Brackets", "{bars}\n| F | Bb7 | F |", 2, message)
}

fn with_endings(first: Str, second: Str) -> Text {
  "|: Dm7 | G7 |\n[{first}] | A7 :|\n[{second}] | Cmaj7 |"
}

test "an ending's number in brackets is refused, and costs only its own chart" {
  (first, second) = each(("1.", "2."), ("1,2.", "3."))
  message = "an ending's number goes inside its first bar, as in |{first} G7 |, and not in brackets"
  expect_refused("Endings", with_endings(first, second), 3, message)
}

test "any other name with a number in it is a section" {
  (first, second) = each(("1", "2"), ("1st ending", "2nd ending"))
  library = library_of("Title: Endings\n{with_endings(first, second)}\n")
  expect sound_bars(library) == 4 and matches(library, "G7 A7").size == 2
}

fn numbers_an_ending(word: Str) -> Bool {
  chart = chart_of("| C |\n|{word} D |") catch _ { return false }
  not chart.bars[1].ending.is_empty()
}

test "a word may name a section just when it can't number an ending" {
  padding = each("", " ")
  bars = each(" | D |", "\n| D |")
  for word in runs_of(["0", "1", "2", "9", ",", ".", "A"]).map(run => run.join("")) {
    answer = chart_of("| C |\n[{padding}{word}{padding}]{bars}").sections[0].name catch e {
      "refused at line {e.line}"
    }

    expect answer == if numbers_an_ending(word) { "refused at line 3" } else { word }
  }
}
