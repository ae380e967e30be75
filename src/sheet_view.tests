import ./desk { Desk, ctrl_q, down, escape, medley_of_three, page_down, page_up, too_small_message }
import ./instrument { Instrument }
import ./transposition { Transposition }

// ## Scrolling

test "a long chart opens at the match, and can be scrolled" {
  filler = "| C ".repeat(200)
  var desk = Desk.new("Title: Long\n{filler}| Fm7 | Bb7 {filler}|")
  expect desk.highlighted("Dm7 G7\r") == "Fm7 Bb7"
  expect desk.highlighted(page_down) == ""
  expect desk.highlighted(page_up) == "Fm7 Bb7"
  expect desk.press(page_down.repeat(30)).any(line => line.contains("-402 of 402"))
}

test "a medley scrolls, and counts only the bars that are on the page" {
  var desk = Desk.at_three((80, 8))
  expect desk.sheet("m") == medley_of_three[..3] + ["Bars 1-4 of 15. Page Up and Page Down scroll."]
  expect desk.sheet(page_down)
    == medley_of_three[3..6] + ["Bars 5-11 of 15. Page Up and Page Down scroll."]
  expect desk.sheet(page_up)[0] == medley_of_three[0]
}

// ## Wide bars

const wide = """
  Title: Wide
  [Saxophone soli]
  | Cmaj7(#11) C#dim7 Dm7(b5) G7(b9,#11) Em7(b5) A7(b9,b13) Ebm9 Ab13(#11) | Dbmaj7 |
  """

test "a bar that's too wide goes on in the next row, with its highlights and its one number" {
  var desk = Desk.new(wide)
  rows = desk.chart_rows("Ebm9 Ab13#11\r").filter(row => not row.is_empty())
  expect rows.map(row => row.join(" ")) == [
    "Saxophone s… 1 | Cmaj7(#11) C#dim7 Dm7(b5) G7(b9,#11) Em7(b5) A7(b9,b13) Ebm9",
    "Ab13(#11) |",
    "2 | Dbmaj7 |",
  ]
  expect desk.highlighted("") == "Ebm9 Ab13(#11)"
}

test "a wide bar can be read whole for every instrument" {
  var desk = Desk.new(wide)
  desk.app.instrument = each(Instrument.all)
  chart = desk.library.tunes[0].chart
  transposition = Transposition.new(chart, desk.app.instrument)
  names = chart.bars[0].slots.map(slot => if slot is :chord(chord) {
    transposition.name_of(chord)
  } else {
    ""
  })

  expect desk.chart_rows("Ebm9 Ab13#11\r")
    .map(row => row.join(" "))
    .join(" ")
    .contains("1 | {names.join(" ")} | 2 |")
  expect desk.highlighted("") == names[6..].join(" ")
}

test "a bar that fills several pages opens at the match" {
  var desk = Desk.new("Title: Long\n| {"C D ".repeat(300)} Fm7 Bb7 {"C D ".repeat(300)} | E |")
  expect desk.highlighted("Dm7 G7\r") == "Fm7 Bb7"
  expect desk.press("").any(line => line.contains("Bars 1-1 of 2."))
}

// ## Small windows

test "a window that's too small says so, follows no link, and has the tune again once enlarged" {
  var desk = Desk.of_samples(each((60, 6), (60, 10)))
  expect desk.press("dm7 g7 cmaj7\t\r").has(too_small_message)
  expect not desk.press("\r").any(line => line.contains("follow"))
  desk.session.resize((80, 24))
  screen = desk.press("")
  expect screen[0].starts_with("After You've Gone")
    and screen[1] == "Match 1 of 2, in bars 15-16, 1-2"
  expect ui.highlighted_text(desk.frame()).contains("Avalon")
  expect desk.press("{down}\r")[0].starts_with("Ain't Misbehavin' after After You've Gone")
}

test "Escape and Ctrl-Q work in a window that's too small" {
  var desk = Desk.of_samples((60, 6))
  expect desk.press("dm7 g7 cmaj7\t\r").has(too_small_message)
  expect not desk.press(escape).has(too_small_message) and desk.app.trail.is_empty()
  expect desk.press("\r").has(too_small_message)
  _ = desk.press(ctrl_q)
  expect desk.session.has_quit()
}

test "a short window has a row of the chart and a link" {
  var desk = Desk.of_samples((80, each(12, 16)))
  expect desk.highlighted("dm7 g7 cmaj7\t\r").contains("Fm7 Bb7")
  expect desk.press("").any(line => line.contains("Avalon 3 chords"))
}

// Nine columns are the fewest that can say "too small".
type Columns = Int where 9 <= it <= 90
type Rows = Int where 1 <= it <= 20

data Opened {
  section: u8,
  bar_lengths: [u8; 3],
  instrument: Instrument,
  has_query: Bool,
  has_link: Bool,
  is_cut_short: Bool,
}

// Opens a tune whose chords all differ, in a large window.
fn Opened.desk(self) -> Desk {
  section = ["", "[A]", "[Saxophone soli]", "[A\tB\tC]", "[間奏 \x07\x07]"][@section % 5]
  var text = "Title: Alpha\n{section} |: Dm7 | G7 C6 |1,2,3,4.", count = 0
  for index, length in @bar_lengths {
    for _ in 0..=length % 12 {
      root = "C Db D Eb E F Gb G Ab A Bb B".words().list()[count % 12]
      text.add(" {root}{["13(b9,#11)/F", "ø", "m(maj7)"][count / 12]}")
      count += 1
    }

    text.add([" :| x5 |5.", " |", " |"][index])
  }

  if @is_cut_short { text.add("\nSolos here") }
  if @has_link { text.add("\nTitle: Bee\n| G7 | C6 |") }
  var desk = Desk.new(text)
  desk.app.instrument = @instrument
  _ = desk.press(if @has_query { "Dm7\r" } else { "\r" })
  desk
}

test "in any window, every chord and a link can be seen, or it says that it's too small" (
  opened: Opened,
  columns: Columns,
  rows: Rows,
) {
  var desk = opened.desk()
  desk.session.resize((columns, rows))
  screen = desk.press("")
  if screen.join(" ").lower_ascii().contains("too small") {
    expect columns < 80 or rows < 16
    _ = desk.press("\r")
    expect desk.app.trail.size == 1
    return
  }

  expect (desk.highlighted("") == "") != opened.has_query
  expect screen.any(line => line.contains("Bee ")) == (opened.has_query and opened.has_link)
  var seen = Set<Text>(), page = desk.chart_rows(page_up.repeat(5))
  loop {
    for row in page { seen.extend(row) }
    next = desk.chart_rows(page_down)
    if next == page { break }
    page = next
  }

  chart = desk.library.tunes[0].chart
  transposition = Transposition.new(chart, opened.instrument)
  for slot in chart.bars.flat_map(bar => bar.slots) {
    expect slot is :chord(chord) and seen.has(transposition.name_of(chord))
  }
}

test "in any window, all of a medley can be seen, or it says that it's too small" (
  opened: Opened,
  columns: Columns,
  rows: Rows,
) {
  var desk = opened.desk()
  desk.session.resize((200, 60))
  whole = desk.chart_rows("\rm").flat_map(row => row)
  desk.session.resize((columns, rows))
  if desk.press("").join(" ").lower_ascii().contains("too small") {
    expect columns < 40 or rows < 8
    return
  }

  var seen = ""
  loop {
    seen.add(desk.chart_rows("").flat_map(row => row).join(""))
    top_row = desk.app.medley?.top_row
    _ = desk.press(page_down)
    if desk.app.medley?.top_row == top_row { break }
  }

  // A row's bar number depends on the width.
  for word in whole { expect word.to_int() is not none or seen.contains(word) }
}
