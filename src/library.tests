import ./fixtures { expect_refused, library_of, titles }

test "a mistake is named with its line, and costs only its own chart" {
  text = "Title: b\n| C |\nTitle: Wrong\n|: C |\nTitle: C\n| H |\nTitle: A\n| C |"
  library = library_of(text)
  expect titles(library) == ["A", "b"]
  expect library.problems == [
    "set.chart:4: this repeat has no :| to close it (in Wrong)",
    "set.chart:6: H isn't a chord (in C)",
  ]
}

test "a chart with no title is named by the one above it, if that has one" {
  text = "| C |\nTitle: A\n| C |\nTitle:\n| C |"
  expect library_of(text).problems == [
    "set.chart:1: a chart begins with Title: and a name (in a chart with no title)",
    "set.chart:4: a chart begins with Title: and a name (in the chart after A)",
  ]
}

test "a copy of a chart is loaded once, but another arrangement is kept" {
  texts = ["Title: A\n| C |", "\u{feff}# From Windows\r\nTitle: A\r\n| C |\r\n", "Title: A\n| D |"]
  library = Library.new(texts.map(text => ChartFile { name: "a.chart", text }))
  expect titles(library) == ["A", "A"] and library.problems.is_empty()
}

test "the sample charts are all read" {
  library = Library.sample()
  expect library.tunes.size == 14 and library.problems.is_empty()
}

test "no damage to a chart costs its neighbors" (choices: List<u8>, junk: Text) {
  pieces = [
    "|",
    "|",
    ":",
    " ",
    "\n",
    "C",
    "Bb7 ",
    "%",
    "/",
    "1. ",
    "2. ",
    "x3",
    "[A]",
    "Form: A",
    junk,
  ]
  damaged = choices.map(choice => pieces[choice % pieces.size]).join("")
  text = "Title: Before\n| C |\nTitle: Damaged\n{damaged}\nTitle: Past\n| C |"
  library = library_of(text)
  expect titles(library).has("Before") and titles(library).has("Past")
  expect titles(library).has("Damaged") or not library.problems.is_empty()
}

test "a short chart that would take days to play is left out, and named" {
  (text, line) = each(
    ("Form: {"A ".repeat(100)}\n[A] |: {"C | D | ".repeat(10)} E :| x99", 2),
    ("\n|: {"C D ".repeat(25)} {"| % ".repeat(50)} :| x99", 3),
  )
  expect_refused("Long", text, line, "this plays more than 100,000 chords")
}

test "an empty file holds no chart, and isn't reported" {
  library = library_of("")
  expect library.tunes.is_empty() and library.problems.is_empty()
}
