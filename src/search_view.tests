import ./desk { Desk, charts, ctrl_o, ctrl_q, escape }
import ./fixtures { with_a_break }

test "every tune is listed at first" {
  var desk = Desk.new()
  expect desk.press("").has("Alpha Eb A. Writer") and desk.titles("") == "Alpha Beta Gamma"
}

test "the list narrows with each chord, and says where and how each tune has them" {
  var desk = Desk.new()
  screen = desk.press("dm7 g7 cmaj7")
  expect screen.has("2 of 3 tunes. Up and Down choose, and Enter opens.")
  expect screen.has("Alpha 1 3-4, 1 Fm7 | Bb7 | Ebmaj7")
    and screen.has("Beta 2 1-3 Am7 | D7 | Gmaj7")
  expect desk.titles(" am7 d7 db7") == "Alpha"
  expect desk.titles(escape) == "Alpha Beta Gamma"
}

test "Tab treats ornamented chords as their simpler forms, and back" {
  var desk = Desk.new()
  expect desk.titles("Dm G7 C") == ""
  expect desk.titles("\t") == "Alpha Beta Gamma"
  expect desk.titles("\t") == ""
}

test "an empty list suggests Tab only while the chords are exact" {
  var desk = Desk.new(with_a_break)
  expect desk.press("F7 G7").has("0 of 2 tunes. Tab also looks for chords with other ornaments.")
  expect desk.press("\t").has("0 of 2 tunes.")
}

test "a word that isn't a chord is pointed out" {
  var desk = Desk.new()
  expect desk.press("Dm9 G1").has("1 of 3 tunes, ignoring G1, which isn't a chord yet.")
  expect desk.press(" ").has("G1 isn't a chord.") and desk.titles("") == ""
}

test "the selected tune stays selected while the list changes around it" {
  var desk = Desk.new()
  expect desk.titles("Dm9") == "Gamma"
  expect desk.titles("\t") == "Alpha Beta Gamma"
  expect desk.app.listed[desk.app.selected] == 2
}

test "charts that were left out are counted, and Ctrl-O says why" {
  var desk = Desk.new(charts + "\nTitle: Delta\n| H |")
  expect desk.press("").has("1 chart or file left out. Ctrl-O says why.")
  expect desk.press(ctrl_o).any(line => line.contains("set.chart:12: H isn't a chord (in Delta)"))
  expect desk.titles(escape) == "Alpha Beta Gamma"
}

test "each copy of a faulty chart is reported, and Ctrl-Q quits from the reasons" {
  var desk = Desk.new("Title: Wrong\n| H7 |\nTitle: Sound\n| C |\n".repeat(2))
  list = desk.press("")
  expect list.count(line => line == "Sound") == 1
  expect list.has("2 charts or files left out. Ctrl-O says why.")
  reasons = desk.press(ctrl_o)
  for number in [2, 6] {
    expect reasons.any(line => line.contains("set.chart:{number}: H7 isn't a chord (in Wrong)"))
  }

  _ = desk.press(ctrl_q)
  expect desk.session.has_quit()
}
