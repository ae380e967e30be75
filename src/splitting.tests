import random
import ./arranger { arrange }
import ./chart { Chart }
import ./desk { Desk, escape }
import ./fixtures { library_of, line_endings, matches, opener, sound_bars, titles }
import ./library { Library }

const no_title = "a chart begins with Title: and a name"

fn opener_and_past(title: Str) -> Library {
  library = library_of(
    opener + title + each("", "\n| G |", "\nComposer: X\n[B] | G |") + "\nTitle: Past\n| D |"
  )
  expect titles(library) == ["Opener", "Past"]
  library
}

fn opener_cut_at(line: Size) -> Chart {
  above = opener.lines()[..line - 1].join("\n")
  Chart { ..library_of(above).tunes[0].chart, doubtful_end: line }
}

// Returns each text that one slip of a key at `at` can make of this one.
fn slips(text: Str, at: Size) -> List<Text> {
  var rests: List<Text> = [copy text[at + 1..]]
  for key in 32..127 {
    typed = "{Char(u8(key))}"
    rests += [typed + text[at..], typed + text[at + 1..]]
  }

  rests.map(rest => text[..at] + rest)
}

// ## Damaged titles

test "a damaged title costs only its own chart" {
  library = opener_and_past(
    each(
      "Titel: Next",
      "Title Next",
      "Title : Next",
      "Title; Next",
      "Titel: This | That",
      "Title This | That",
      "[Title: Next]",
      "Titel: A B C",
    )
  )
  expect library.tunes[0].chart == library_of(opener).tunes[0].chart
  expect library.problems == ["set.chart:5: {no_title} (in the chart after Opener)"]
}

test "no slip of one key in Title: costs the chart above" {
  for slip in slips("Title: " + each("Next", "This | That", "A B C"), each(0..6)) {
    library = library_of("{opener}{slip}\nKey: G\n| G |")

    // A # hides the title, which leaves the opener's form between two bars.
    expected = if slip.starts_with("#") {
      opener_cut_at(4)
    } else {
      library_of(opener).tunes[0].chart
    }

    expect library.tunes.any(tune => tune.chart == expected)
    expect library.tunes.size + library.problems.size == 2
  }
}

test "a section may be called Title" {
  library = library_of(
    "Title: A\n| C |\n" + each("[Title]", "[Title theme]", "[Title theme: reprise]") + " |: G :|"
  )
  expect library.tunes[0].chart.bars.size == 2 and library.problems.is_empty()
}

// ## Stray lines that may be titles

test "a line that may or may not be a title keeps the chart above, with a warning" {
  library = opener_and_past(
    each(
      "Song: Next",
      ": Next",
      "A Foggy Day",
      "A Fine Romance",
      "25 or 6 to 4",
      "Eb Blues",
      "-----",
      "Solos here",
    )
  )
  expect library.tunes[0].chart == Chart { ..library_of(opener).tunes[0].chart, doubtful_end: 5 }
  expect library.problems
    == ["set.chart:5: {no_title} (in the chart after Opener, unless this line cuts Opener short)"]
}

test "a chart that a stray line may have cut short is named" {
  library = library_of("Title: Opener\nKey: C\n| C |\n" + each("Solos here", "Key: D") + "\n| D |")
  expect library.problems == [
    "set.chart:4: a chart begins with Title: and a name"
      + " (in the chart after Opener, unless this line cuts Opener short)",
  ]
}

test "a For: or a lettered line below the bars is a stray line, and changes none of them" {
  library = library_of(opener + each("For: Bb instruments", "B: Dm7 | G7 |"))
  expect library.tunes.map(tune => tune.chart) == [opener_cut_at(5)] and library.problems.size == 1
}

test "whatever line strays into a chart, it never opens as whole without its last bars" (
  choices: List<u8>,
) {
  pieces = ["Solos", "Key:", "Arranger:", "D", "Fine", "|", "(", "-"]
  stray = choices.first_items(5).map(choice => pieces[choice % pieces.size]).join(" ")
  var desk = Desk.new("Title: Alpha\nKey: C\n| C |\n{stray}\n| Gaug |")
  if desk.library.tunes.is_empty() { return }
  screen = desk.press("\r")
  is_whole = screen.any(line => line.contains("Gaug"))
  expect screen.has("This chart may be cut short: it was read only up to line 4.") != is_whole
}

// ## Stray lines that are a chart's own mistakes

test "a stray line of music or a direction doesn't load half of a chart" {
  stray = each(
    "C F / G",
    "D.S. al Coda",
    "Fine",
    "Tempo: 120",
    "Time: 3/4",
    "Bridge: | D |",
    "Dm7 G7 Cmja7",
    "(D.C. al Fine)",
    "x3",
  )
  library = library_of("Title: Opener\n| C |\n{stray}\n| G |")
  expect library.tunes.is_empty() and library.problems.size == 1
  expect library.problems[0].starts_with("set.chart:3: ")
    and library.problems[0].ends_with("(in Opener)")
}

test "a damaged form doesn't load its chart in the wrong order" {
  library = library_of("Title: Opener\n[A] | C |\n[B] | F |\nFomr: B A")
  expect library.tunes.is_empty() and library.problems[0].ends_with("(in Opener)")
}

test "no slip of one key in a line of chords, a direction or a form passes for a title" {
  line = each("Dm7 G7 / Cmaj7 A7", "D.S. al Coda x2 Fine", "Form: Solo Head Solo Head Solo")
  for slip in slips(line, each(0..line.size)) {
    library = library_of("Title: Opener\n[Head] | C |\n[Solo] | F |\n{slip}\n| G |")
    plain = slip.trim().lower_ascii()
    if plain.starts_with("form:") and not plain.starts_with("form:|") {
      // This is still a heading, and it's between two bars.
      expect library.tunes.map(tune => tune.chart.doubtful_end) == [4]
        and library.problems.size == 1
    } else {
      expect library.tunes.size + library.problems.size == 1
      expect library.tunes.all(tune => tune.chart.bars.last()?.line == 5)
    }
  }
}

test "a direction is no title, however it's written" {
  words =
    each("D.C. al Fine", "DS al coda", "Da Capo", "To Coda", "FINE", "x3", "4x", "Repeat 3 times")
  (before, after) = each(("", ""), ("(", ")"), ("", "."), ("-- ", " --"))
  library = library_of("Title: Opener\n| C |\n{before}{words}{after}" + each("", "\n| G |"))
  expect library.tunes.is_empty() and library.problems[0].ends_with("(in Opener)")
}

// ## Headings, and titles that are missing

test "a heading is a chart's own, unless it has bars on both sides" {
  lines = ["[A]", "|:", "| C | F |", "| G |", ":| x3"]
  at = each(0..=lines.size)
  heading = each("Composer: X", "Key: C", "Form: A A")
  library = library_of(
    "Title: Opener\n{lines[..at].join("\n")}\n{heading}\n{lines[at..].join("\n")}\n"
      + "Title: Past\n| D |"
  )
  expect (titles(library) == ["Opener", "Past"] and library.problems.is_empty()) == (at != 3)
}

test "the headings below a chart's last bar are its own" {
  var desk = Desk.new(
    "Title: Last\n[A]\n| C6 | Am7 |\n[B]\n| Dm7 | G7 |\nKey: C\nForm: A B A\n\n"
      + "Title: Third\n| Eb6 | Ab7 |"
  )
  expect desk.library.problems.is_empty()
  expect desk.library.tunes.map(tune => tune.chart.doubtful_end) == [none, none]
  expect desk.press("").has("Last C")
  expect desk.press("G7 C6").has("Last 1 4, 1 G7 | C6")
}

test "a tune doesn't take the bars and headings of one whose title is missing" {
  headings = each("Composer: B. Writer\nKey: F", "Key: F\nComposer: B. Writer", "Form: A\nKey: F")
  var desk = Desk.new(
    "Title: First\n| C6 | Am7 | Dm7 | G7 |\n\n{headings}\n| F6 | D7 | Gm7 | C7 |\n\n"
      + "Title: Third\n| Eb6 | Ab7 |"
  )
  expect desk.library.tunes.map(tune => tune.chart.title) == ["First", "Third"]
  first = desk.library.tunes[0].chart
  expect first.bars.size == 4 and first.composer == "" and first.key is none
  expect desk.library.problems.size == 1 and desk.library.problems[0].starts_with("set.chart:4: ")
  expect desk.press("\r").has("This chart may be cut short: it was read only up to line 4.")
  _ = desk.press(escape)
  expect desk.press("G7 F6").any(line => line.starts_with("0 of 2 tunes"))
}

test "a second key ends a chart, at the first of the headings with it if bars follow them" {
  (rest, line) = each(("", 5), ("\n| G |", 4), ("\nComposer: X\n[B] | G |", 4))
  library = library_of("{opener}Key: F{rest}\nTitle: Past\n| D |")
  expect titles(library) == ["Opener", "Past"]
  expect library.tunes[0].chart == opener_cut_at(line)
  expect library.problems == [
    "set.chart:{line}: {no_title} (in the chart after Opener, unless this line cuts Opener short)",
  ]
}

// Returns a line for each heading that's chosen, once, in the order that they're chosen.
fn headings(choices: [u8], composer: Str, key: Str, form: Str) -> Text {
  all = ["Composer: {composer}\n", "Key: {key}\n", "Form: {form}\n"]
  var lines = List<Text>()
  for choice in choices.first_items(3) { lines.push_unique(all[choice % 3]) }
  lines.join("")
}

test "whatever headings a tune with no title has, the one above is as it would be alone" (
  own: List<u8>,
  first: u8,
  more: List<u8>,
) {
  above = "Title: Opener\n{headings(own, "X", "C", "A A")}[A] "
    + each("| C | F |\n", "|: C | F |\n:| x3\n")
  lead_in = each("", "[B]\n", "[B] |:\n")
  below = headings([first] + more, "Y", "G", "B B") + each("| G :|", "[B]\n| H |", "Time: 3/4\nG |")
  library = library_of("{above}{lead_in}{below}\nTitle: Past\n| D |")
  line = (above + lead_in).count("\n") + 1
  expect titles(library) == ["Opener", "Past"]
  expect library.tunes[0].chart == Chart { ..library_of(above).tunes[0].chart, doubtful_end: line }
  expect library.problems.size == 1 and library.problems[0].starts_with("set.chart:{line}: ")
}

// ## Lines and their endings

test "files that were joined may each have a byte order mark" {
  library = library_of("\u{feff}Title: A\n| C |\n\u{feff}Title: B\n| C |")
  expect titles(library) == ["A", "B"] and library.problems.is_empty()
}

test "a line that only looks blank doesn't end a chart" {
  library = library_of("Title: A\n| C |\n" + each("\u{a0}", "\u{3000}# A comment") + "\n| G |")
  expect library.tunes[0].chart.bars.size == 2 and library.problems.is_empty()
}

test "a file that begins with a comment is read, however its lines end" {
  text = "# Ballads\nTitle: Lost\n| Dm7 | G7 | C |\n".replace("\n", each(line_endings))
  library = library_of(text)
  expect sound_bars(library) == 3 and matches(library, "Dm7 G7 C") == ["Lost 1-3"]
  expect library_of(text.replace("G7", "H7")).problems
    == ["set.chart:3: H7 isn't a chord (in Lost)"]
}

test "a comment ends with its line, even if the other lines end another way" {
  library = library_of("Title: Mixed\n| C | F |\n# bridge{each(line_endings)}| Dm7 | G7 |\n| C |\n")
  expect sound_bars(library) == 5 and matches(library, "Dm7 G7 C") == ["Mixed 3-5"]
}

test "a library reads the same, whichever way each of its lines ends" (seed: u64) {
  var rng = random.new(seed), lines = List<Text>()
  for number in 0..3 {
    lines += "Title: {number}\n{arrange(edit rng).text}".lines().map(line => copy line)
  }

  for _ in 0..rng.below(8) {
    others = ["", "", "# A comment", "\u{feff}# Another", "| H |", "Solos here", "Key: C"]
    lines.insert(rng.below(lines.size + 1), others[rng.below(others.size)])
  }

  var text = ""
  for line in lines {
    text.add(line)
    ending = line_endings[rng.below(line_endings.size)]

    // Right after a carriage return, a line feed isn't an ending of its own.
    text.add(if text.ends_with("\r") and ending == "\n" { "\r\n" } else { ending })
  }

  (mixed, plain) = (library_of(text), library_of(lines.join("\n")))
  expect mixed.problems == plain.problems
  expect mixed.tunes.map(tune => tune.chart) == plain.tunes.map(tune => tune.chart)
}

test "no other character ends a line" {
  for code in 0..=0xffff {
    char = Char.of(u32(code)) else continue
    bars = sound_bars(library_of("Title: A\n| C |\n# A comment{char}| D |"))
    expect (bars == 2) == line_endings.has("{char}")
  }
}
