// Takes README.md's tour of the sample library in the built program.
import ./driver

fn main() {
  driver.run(none, [
    ("", "14 tunes"),
    ("dm7 g7 cmaj7", "6 of 14 tunes"),
    ("\t", "11 of 14 tunes"),
    ("\r", "Match 1 of 2, in bars 15-16, 1-2"),
    ("i\x1b[B\r", "For Bb instruments, in C (concert Bb)"),
    ("\r", "after After You've Gone"),
  ])
}
