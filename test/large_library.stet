// Searches 5,000 tunes, several times any band's book, and two that are nothing but long vamps.
import io
import random
import ./driver

const roots = ["C", "Db", "D", "Eb", "E", "F", "F#", "G", "Ab", "A", "Bb", "B"]
const suffixes = ["m7", "7", "maj7", "6", "m9", "13", "7b9", "m7b5"]

fn section(edit rng: random.Rng, name: Str) -> Text {
  var text = "[{name}] |:"
  for bar in 0..16 {
    for _ in 0..2 { text.add(" {roots[rng.below(12)]}{suffixes[rng.below(8)]}") }
    text.add(match bar {
      11 => " |1."
      13 => " :|2."
      else => " |"
    })
  }

  text + "\n"
}

fn main() {
  var rng = random.new(1)
  io.make_folders("book")
  for number in 0..5000 {
    var text = "Title: Tune {number}\nForm: A A B A C\n"
    for name in ["A", "B", "C"] { text.add(section(edit rng, name)) }
    io.save("book/{number}.chart", text, durable: false)
  }

  vamp = "Form: {"A ".repeat(20)}\n[A] |: Cdim Daug | Edim F#aug :| x99\n"
  io.save("book/vamps.chart", "Title: Vamp 1\n{vamp}Title: Vamp 2\n{vamp}", durable: false)

  driver.run("book", [
    ("", "5,002 tunes"),
    ("\tDm7 G7\r", "4 chords"),
    ("\r", "after Tune"),
    ("\x1b", "Tune 0  played"),
    ("\x1b", "Simplified chords"),
    ("\x15Cdim Daug Edim", "2 of 5,002 tunes"),
    ("\r", "7,917 chords"),
    ("\r", "after Vamp 1"),
  ])
}
