// Saves medleys and parts from the built program, which alone has the limits in package.stet.
import file_details
import io
import ./driver

fn save_beside_other_files() {
  io.save("medley-1.chart", "one")
  io.make_folders("medley-2.chart")
  file_details.make_symlink("gone", "medley-3.chart")
  io.save("medley-5.chart", "five")
  driver.run(none, [
    ("", "14 tunes"),
    ("dm7 g7 cmaj7\t\r\rm", "Avalon · bars 15-24 · up 5 · in Bb"),
    ("w", "Saved medley-4.chart."),
    ("w", "Saved medley-6.chart."),
  ])
  if io.read_text("medley-1.chart") != "one" or io.read_text("medley-5.chart") != "five" {
    panic("a file was changed")
  }

  if io.list_names(".").size != 6 { panic("it left {io.list_names(".")}") }
  driver.run("medley-4.chart", [("", "Medley: After You've Gone / Avalon"), ("\r", "27 | Bb6")])
}

// A part is shown in concert pitch when it's loaded, and as it was saved for its own instrument.
fn save_parts() {
  io.save("medley-Bb-1.chart", "mine")
  driver.run(none, [
    ("", "14 tunes"),
    ("dm7 g7 cmaj7\t\r\rmi\x1b[B\rp", "Saved medley-Bb-2.chart."),
    ("i\x1b[B\rp", "Saved medley-Eb-1.chart."),
  ])
  if io.read_text("medley-Bb-1.chart") != "mine" { panic("a file was changed") }
  driver.run("medley-Bb-2.chart", [
    ("", "Medley: After You've Gone / Avalon"),
    ("\r", "27 | Bb6"),
    ("i\x1b[B\r", "27 | C6"),
  ])
}

// The longest medley has 100,000 chords, and here each is a bar.
fn save_the_longest() {
  vamp = "| Am | Bm |\n".repeat(24_999)
  io.save("long.chart", "Title: A\n{vamp}| C | Cdim | F7 | G6 |\nTitle: B\n| F7 | G6 |\n{vamp}")
  driver.run("long.chart", [
    ("", "2 tunes"),
    ("Cdim\r\rm", "of 100000."),
    ("+", "up 1"),
    ("w", "Saved medley-7.chart."),
    ("i\x1b[B\rp", "Saved medley-Bb-3.chart."),
  ])
  for name in ["medley-7.chart", "medley-Bb-3.chart"] {
    driver.run(name, [("", "Medley: A / B"), ("\r", "of 100000.")])
  }
}

fn main() {
  save_beside_other_files()
  save_parts()
  save_the_longest()
}
