import ./desk { Desk, charts, down, escape, page_down, right, up }
import ./fixtures { with_a_break }

test "a match lists the tunes that share what follows, and underlines it in the chart" {
  var desk = Desk.new()
  screen = desk.press("Dm7 G7 Cmaj7{down}\r")
  expect screen.any(line => line.contains("Alpha 2 chords + match 2, 5 (2nd time) down 4"))
  underlined = desk.frame()
    .runs()
    .flat_map(row => row.filter(run => run.style.underline and run.style.color == :cyan))
  expect underlined.map(run => run.text).join("").words().list() == ["Em7", "A7"]
  expect desk.press(right).any(line => line.contains("The tune ends here."))
}

test "if a break comes next, or no other tune has what follows, the panel says so" {
  (typed, bars, reason) = each(
    ("C6 F7", "bars 1-2", "A break (N.C.) comes next."),
    ("C6", "bar 1", "No other tune has them."),
  )
  var desk = Desk.new(with_a_break)
  screen = desk.press("{typed}\r")
  expect screen[1].ends_with("in {bars}") and screen.any(line => line.contains(reason))
}

test "a link says how far the other tune is from this one, by the shorter way" {
  (chords, distance) =
    each(("C7 F", "same"), ("D7 G", "up 2"), ("F#7 B", "up 6"), ("G7 C", "down 5"))
  var desk = Desk.new("Title: Alpha\n| Gm7 | C7 F |\nTitle: Beta\n| {chords} |")
  expect desk.press("Dm7\r").any(line => line.contains("Beta 2 chords 1 {distance}"))
}

test "a link opens its tune at the shared bars, and Escape retraces the way" {
  var desk = Desk.new()
  expect desk.highlighted("Dm7 G7 Cmaj7{down}\r\r") == "Cm7 F7"
  expect desk.press("").first_items(2)
    == ["Alpha after Beta · A. Writer", "Match 2 of 2, in bars 2, 5 (2nd time)"]
  expect desk.highlighted(escape) == "Am7 D7 Gmaj7"
  expect desk.titles(escape) == "Alpha Beta"
}

test "Down chooses another link, and Page Down still scrolls the chart" {
  filler = "| Caug ".repeat(200)
  var desk = Desk.new("Title: Along\n| Cdim | Dm7 | G7 {filler}|\n{charts}")
  expect desk.highlighted("Cdim\r") == "Cdim"
  expect desk.highlighted(page_down) == ""
  expect desk.highlighted("{down}\r") == "Am7 D7"
}

test "a link that was followed is still the chosen one after Escape" {
  var desk = Desk.of_samples((80, 24))
  linked = desk.press("dm7 g7 cmaj7\t\r{down}\r")
  expect linked[0].starts_with("Ain't Misbehavin' after")
  expect desk.press(escape)[0].starts_with("After You've Gone")
  expect desk.press("\r") == linked
}

test "a list of links that was scrolled is as it was after the medley" {
  var text = "Title: Alpha\n| Cdim | F7 | G6 |\n"
  for number in 10..30 { text.add("Title: Tune {number}\n| F7 | G6 |\n") }
  var desk = Desk.new(text)
  tune = desk.press("Cdim\r{down.repeat(each(0, 12, 19))}{up.repeat(each(0, 2, 9))}")
  _ = desk.press("m")
  expect desk.press(escape) == tune
}
