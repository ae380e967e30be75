import random
import ./arranger { arrange }
import ./desk { Desk, charts, down, escape, left, right }
import ./fixtures { suspensions, three_tunes, with_a_break }
import ./model

// ## Opening a tune at its matches

test "opening a match highlights its bars, across a repeat" {
  var desk = Desk.new()
  screen = desk.press("Dm7 G7 Cmaj7\r")
  expect screen.first_items(3)
    == ["Alpha A. Writer", "Match 1 of 1, in bars 3-4, 1", "Fm7 | Bb7 | Ebmaj7"]
  expect screen[3].contains("Concert pitch, in Eb")
  expect desk.highlighted("") == "Ebmaj7 Fm7 Bb7"
}

test "a match into the second ending leaves the first unmarked" {
  var desk = Desk.new()
  expect desk.highlighted("Am7 D7 Db7\r") == "Cm7 F7 E7"
}

test "a simplified match is highlighted past chords that became one" {
  var desk = Desk.new("Title: Alpha\n| C6 | Cmaj7 | Dm9 | G7sus G13 | C |")
  expect desk.highlighted("Dm G7\t\r") == "Dm9 G7sus G13"
}

test "Left and Right go around the matches, and Escape goes back to the list as it was" {
  var desk = Desk.new()
  expect desk.highlighted("Dm7 G7 Cmaj7{down}\r") == "Am7 D7 Gmaj7"
  expect desk.highlighted(right) == "C#m7 F#7 Bmaj7"
  expect desk.highlighted(right) == "Am7 D7 Gmaj7"
  expect desk.press(left).has("Match 2 of 2, in bars 6-7")
  expect desk.titles(escape) == "Alpha Beta" and desk.app.selected == 1
}

test "each match in a generated chart is highlighted where a plain model has it" (
  seed: u64,
  simplifies: Bool,
) {
  var rng = random.new(seed)
  arrangement = arrange(edit rng)
  query = model.draw_query(arrangement, edit rng)
  matches = model.matches(arrangement, query, if simplifies { :simple } else { :exact })
  var desk = Desk.new("Title: Alpha\n{arrangement.text}", (120, 40))
  keys = model.typed(query, edit rng) + if simplifies { "\t" } else { "" }
  expect desk.titles(keys) == if matches.is_empty() { "" } else { "Alpha" }
  for index, played in matches.first_items(3) {
    var slots = played.map(one => (one.bar, one.slot)).sorted()
    slots.dedup()
    expect desk.highlighted(if index == 0 { "\r" } else { right })
      == slots.map(((bar, slot)) => arrangement.words[bar][slot]).join(" ")
    expect desk.press("")[1].starts_with("Match {index + 1} of {matches.size}, ")
  }
}

test "a tune opens with no chords typed, and an empty list opens nothing" {
  var desk = Desk.new()
  expect desk.highlighted("\r") == "" and desk.press("").any(line => line.contains("|2. F7"))
  _ = desk.press(escape)
  expect desk.press("Caug\r").any(line => line.starts_with("0 of 3 tunes"))
}

test "NC is shown as N.C." {
  var desk = Desk.new(with_a_break)
  expect desk.library.problems.is_empty()
  expect desk.sheet("C6 F7\r") == ["1 | C6 | F7 | N.C. | G7 |", "5 | C6 |"]
}

// ## Instruments

test "the match and the chart are written for the chosen instrument, in later tunes too" {
  var desk = Desk.new()
  screen = desk.press("Dm7 G7 Cmaj7\ri{down}\r")
  expect screen.has("Gm7 | C7 | Fmaj7")
    and screen[3].contains("For Bb instruments, in F (concert Eb)")
  expect desk.highlighted("") == "Fmaj7 Gm7 C7"
  expect desk.highlighted("i{down}\r") == "Cmaj7 Dm7 G7"
  _ = desk.press(escape)
  expect desk.highlighted("{down}\r") == "F#m7 B7 Emaj7"
}

test "a minor chord with a sus is shown as it's written, for any instrument" {
  var desk = Desk.new(suspensions)
  expect desk.highlighted("dm7add11 g7 c\r") == "Dm7sus4 G7 C"
  expect desk.highlighted("i{down}\r") == "Em7sus4 A7 D"
}

test "a chart for C instruments keeps its spelling" {
  var desk = Desk.new("Title: Piano\nFor: C instruments\nKey: Cb\n| Cb7 | E#m |")
  expect desk.library.problems.is_empty() and desk.press("").has("Piano Cb")
  expect desk.sheet("\r") == ["1 | Cb7 | E#m |"]
}

// ## Sliding the match

test "a full stop slides the match later, and a comma earlier, as far as the tune goes" {
  var desk = Desk.new(three_tunes)
  expect desk.press("Dm7 G7\r")[1] == "Match 1 of 3, in bars 3-4"
  expect desk.press(".")[1] == "Match 1 of 1, in bars 4-5"
  for bars in ["3-4", "2-3", "1-2"] { expect desk.press(",")[1].ends_with("in bars {bars}") }
  at_top = desk.press("")
  expect desk.press(",") == at_top
  expect desk.press(".".repeat(20))[1].ends_with("in bars 7-8")
  expect desk.press(escape).any(line => line.contains("Dm7 G7")) and desk.app.typed == "Dm7 G7"
}

test "the chords that were slid to are the match, for the links and for Left and Right" {
  var desk = Desk.new(three_tunes)
  _ = desk.press("C6 Am7\r")
  screen = desk.press("..")
  expect screen[1] == "Match 1 of 3, in bars 3-4"
  expect screen.any(line => line.contains("Two 2 chords 2-3 (1st time) up 3"))
  expect desk.highlighted(right) == "Em7 A7"
}

test "a match slides past N.C., and keeps its number of chords" {
  var desk = Desk.new("Title: Alpha\n| C6 | F7 | N.C. | G7 | % | C6 |")
  expect desk.press("C6 F7\r.")[1].ends_with("in bars 4-6")
  expect desk.press(",")[1].ends_with("in bars 1-2")
}

test "in a tune opened with no chords, either key first takes the first chord" {
  var desk = Desk.new("Title: Alpha\n| C6 | F7 | N.C. | G7 | % | C6 |")
  expect desk.press("\r{each(".", ",")}")[1].ends_with("in bar 1")
  expect desk.press(".")[1].ends_with("in bar 2")
  expect desk.press(".")[1].ends_with("in bars 4-5")
}

test "N.C. is never the first chord" {
  var desk = Desk.new("Title: Alpha\n| N.C. | C6 |\nTitle: Beta\n| N.C. |")
  expect desk.highlighted("\r,") == "C6"
  _ = desk.press(escape)
  expect desk.highlighted("{down}\r.") == ""
}

test "a simplified match slides by simplified chords" {
  var desk = Desk.new("Title: Alpha\n| C6 | Cmaj7 | Dm9 | G7sus G13 | C |")
  expect desk.highlighted("C Dm\t\r.") == "Dm9 G7sus G13"
}

test "a match that can't slide keeps the link that was chosen" {
  var desk = Desk.new("Title: Along\n| Cdim | Dm7 | G7 |\n{charts}")
  expect desk.highlighted("Cdim\r{down},\r") == "Am7 D7"
}

// ## The help

test "the help in a tune gives the keys that slide" {
  var desk = Desk.of_samples((80, each(12, 24)))
  expect desk.press("dm7 g7 cmaj7\t\r").any(line => line.contains(", . slide"))
}

test "the help in a tune has all of its keys, in one row if the window is short" {
  var desk = Desk.of_samples((80, 12))
  expect desk.press("dm7 g7 cmaj7\t\r").last()
    == "right next , . slide enter follow m medley i part escape back ctrl+q quit"
}
