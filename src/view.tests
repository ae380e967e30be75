import system { FakeDisk }
import ./desk { Desk, charts, ctrl_q, down, escape, page_down }

with Fs, Disk, FileInfo, FileControl = FakeDisk.new()

test "Escape closes the list of instruments and keeps the choice, and Ctrl-Q quits from it" {
  var desk = Desk.of_samples((80, 24))
  expect desk.press("dm7 g7 cmaj7\t\ri{down}").any(line => line.contains("Write the chords for"))
  screen = desk.press(escape)
  expect not screen.any(line => line.contains("Write the chords for"))
  expect screen[0].starts_with("After You've Gone")
  expect screen[3].contains("For Bb instruments, in C (concert Bb)")
  _ = desk.press("i{ctrl_q}")
  expect desk.session.has_quit()
}

test "no keys or clicks cause a panic, on a screen of any size" (
  choices: List<u8>,
  columns: u8,
  rows: u8,
) {
  var desk = Desk.new(charts + "\nTitle: Unread", (Int(columns), Int(rows) % 40))
  _ = desk.press("Dm7 G7")
  typed = ["\r", "\r", down, page_down, " C", "\x7f"]
  for choice in choices.first_items(30) {
    events = desk.session.active_events()
    if choice % 2 == 0 or events.is_empty() {
      desk.session.send_keys(typed[choice / 2 % typed.size])
    } else {
      desk.session.send_event(events[choice / 2 % events.size])
    }

    _ = desk.frame()
  }
}
