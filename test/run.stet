// Takes README.md's tour of the sample library in the built program.
import ./driver

fn main() {
  driver.run(none, [
    ("", "14 tunes"),
    ("dm7 g7 cmaj7", "6 of 14 tunes"),
    ("\t", "11 of 14 tunes"),
    ("\r", "Match 1 of 2, in bars 15-16, 1-2"),
    ("i", "Write the chords for"),
    ("\x1b[B", "For Bb instruments, in C (concert Bb)"),
    ("\r", "Tunes that share the chords that follow"),
    ("\r", "Avalon  after After You've Gone"),
    ("m", "Medley: After You've Gone / Avalon"),
    ("w", "Saved medley-1.chart."),
    ("p", "Saved medley-Bb-1.chart."),
  ])
}
