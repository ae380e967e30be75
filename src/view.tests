import system { FakeDisk }
import ./desk { Desk, charts, ctrl_q, down, escape, page_down }

with Fs, Disk, FileInfo, FileControl = FakeDisk.new()

test "Escape closes the list of instruments and keeps the choice, and Ctrl-Q quits from it" {
  var desk = Desk.of_samples((80, 24))
  expect desk.press("dm7 g7 cmaj7\t\ri{down}").any(line => line.contains("Write the chords for"))
  screen = desk.press(escape)
  expect not screen.any(line => line.contains("Write the chords for"))
  expect screen[0].starts_with("After You've Gone")
  expect screen[3].contains("For Bb instruments, in C (concert Bb)")
  _ = desk.press("i{ctrl_q}")
  expect desk.session.has_quit()
}

test "no keys or clicks cause a panic, on a screen of any size" (
  choices: List<u8>,
  columns: u8,
  rows: u8,
) {
  var desk = Desk.new(charts + "\nTitle: Unread", (Int(columns), Int(rows) % 40))
  _ = desk.press("Dm7 G7")
  typed = ["\r", "\r", down, page_down, " C", "\x7f"]
  for choice in choices.first_items(30) {
    events = desk.session.active_events()
    if choice % 2 == 0 or events.is_empty() {
      desk.session.send_keys(typed[choice / 2 % typed.size])
    } else {
      desk.session.send_event(events[choice / 2 % events.size])
    }

    _ = desk.frame()
  }
}

test "a tune doesn't take the bars and headings of one whose title is missing" {
  headings = each("Composer: B. Writer\nKey: F", "Key: F\nComposer: B. Writer", "Form: A\nKey: F")
  var desk = Desk.new(
    "Title: First\n| C6 | Am7 | Dm7 | G7 |\n\n{headings}\n| F6 | D7 | Gm7 | C7 |\n\n"
      + "Title: Third\n| Eb6 | Ab7 |"
  )
  expect desk.library.tunes.map(tune => tune.chart.title) == ["First", "Third"]
  first = desk.library.tunes[0].chart
  expect first.bars.size == 4 and first.composer == "" and first.key is none
  expect desk.library.problems.size == 1 and desk.library.problems[0].starts_with("set.chart:4: ")
  expect desk.press("\r").has("This chart may be cut short: it was read only up to line 4.")
  _ = desk.press(escape)
  expect desk.press("G7 F6").any(line => line.starts_with("0 of 2 tunes"))
}

test "the headings below a chart's last bar are its own" {
  var desk = Desk.new(
    "Title: Last\n[A]\n| C6 | Am7 |\n[B]\n| Dm7 | G7 |\nKey: C\nForm: A B A\n\n"
      + "Title: Third\n| Eb6 | Ab7 |"
  )
  expect desk.library.problems.is_empty()
  expect desk.library.tunes.map(tune => tune.chart.doubtful_end) == [none, none]
  expect desk.press("").has("Last C")
  expect desk.press("G7 C6").has("Last 1 4, 1 G7 | C6")
}

test "a gap between two repeats, a count and a double bar are no bars" {
  var desk = Desk.new("Title: Alpha\n|: C6 | F7 :| |: G7 | C6 :| x3 | D7 || G7 |]")
  expect desk.library.tunes[0].chart.bars.size == 6
  expect desk.press("G7 C6").has("Alpha 3 3-4 (1st time) G7 | C6")
  _ = desk.press(escape)
  expect desk.press("D7 G7").has("Alpha 1 5-6 D7 | G7")
}

test "whatever line strays into a chart, it never opens as whole without its last bars" (
  choices: List<u8>,
) {
  pieces = ["Solos", "Key:", "Arranger:", "D", "Fine", "|", "(", "-"]
  stray = choices.first_items(5).map(choice => pieces[choice % pieces.size]).join(" ")
  var desk = Desk.new("Title: Alpha\nKey: C\n| C |\n{stray}\n| Gaug |")
  if desk.library.tunes.is_empty() { return }
  screen = desk.press("\r")
  is_whole = screen.any(line => line.contains("Gaug"))
  expect screen.has("This chart may be cut short: it was read only up to line 4.") != is_whole
}
