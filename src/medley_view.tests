import io
import system { FakeDisk }
import ./desk { Desk, down, escape, left, medley_of_three, up }
import ./fixtures { three_tunes }

with Fs, Disk, FileInfo, FileControl = FakeDisk.new()

// ## What a medley shows

test "the medley of one tune is all of it, and Escape twice gives the list as it was" {
  var desk = Desk.new(three_tunes)
  expect desk.sheet("Dm7 G7\r.,,,,m")
    == ["One · bars 1-8 · same · in C", "1 | C6 | Am7 | Dm7 | G7 |", "5 | Em7 | A7 | Dm7 G7 | C6 |"]
  _ = desk.press(escape)
  expect desk.press(escape).any(line => line.contains("2 of 3 tunes"))
    and desk.app.typed == "Dm7 G7"
}

test "m shows the medley, and Escape returns to the tune as it was left" {
  var desk = Desk.at_three()
  tune = desk.press(down)
  expect desk.sheet("m") == medley_of_three and desk.press("")[0] == "Medley: One / Two / Three"
  _ = desk.press(".,{left}{down}\r")
  expect desk.press(escape) == tune
}

test "a medley is written for the chosen instrument" {
  var desk = Desk.at_three()
  rows = desk.sheet("mi{down}\r")
  expect desk.press("")[1].contains("For Bb instruments")
  expect rows.filter_map(row => row.cut_text(" · in ").1) == ["D", "E", "C#m"]
  expect rows.last() == "12 | Amaj7 | D9 | D9 | C#m6 |"
}

test "the last tune plays to its end, from where its link named" {
  var desk = Desk.at_three()
  _ = desk.press("m")
  _ = desk.press(escape)
  expect desk.press(escape)[1].ends_with("in bars 2-3 (2nd time)")
  expect desk.sheet("m")
    == medley_of_three[..2] + [
      "Two · bars 2-5, 1-3, 6-8 (1st time) · down 3 · in D",
      "5 | Em7 | A7 | F#m7b5 | B7 |",
      "9 | D6 | Em7 | A7 | Gmaj7 |",
      "13 | C9 | D6 |",
    ]
  _ = desk.press(escape)
  expect desk.press(".")[1].ends_with("in bars 3, 6 (2nd time)")
    and desk.press("")[2] == "C7 | Bbmaj7"
}

test "a tune's form is named above it, and played in a medley" {
  var desk = Desk.new("""
    Title: One
    | Cdim | F7 | G6 |

    Title: Two
    Composer: A. Writer
    Form: Head, Solo 1, Head
    [Head] | G7 | A6 |
    [Solo 1] | Bm |
    """)
  _ = desk.press("Cdim\r\r")
  expect desk.frame().text().lines()[0].trim_end()
    == "Two  after One · played Head, Solo 1, Head · A. Writer"
  expect desk.sheet("m") == [
    "One · bar 1 · same",
    "1 | Cdim |",
    "Two · bars 1-3, 1-2 (1st time) · down 2",
    "2 | F7 | G6 | Am | F7 |",
    "6 | G6 |",
  ]
}

test "a medley keeps its ornaments after a simplified search" {
  var desk = Desk.of_samples((80, 24))
  expect desk.sheet("dm7 g7 cmaj7\t\r\rm") == [
    "After You've Gone · bars 1-16, 1-2 (1st time) · same · in Bb",
    "1 | Ebmaj7 | Ebmaj7 | Ebm6 | Ab9 |",
    "5 | Bbmaj7 | Bbmaj7 | Dm7 | G7 |",
    "9 | C9 | C9 | F13 | F13 |",
    "13 | Bb6 | Bb6 | Fm7 | Bb7 |",
    "17 | Ebmaj7 | Ebmaj7 |",
    "Avalon · bars 15-24 · up 5 · in Bb",
    "19 | Ebm7 | Ab9 | Bbmaj7 | Ab7 |",
    "23 | G7 | G7 | Cm7 | F7 |",
    "27 | Bb6 | Bb6 |",
  ]
}

test "a medley warns of a tune that may be cut short" {
  var desk = Desk.new("Title: Alpha\n| C |\nSolos here")
  expect desk.sheet("\rm") == [
    "Alpha · bar 1 · same",
    "This chart may be cut short: it was read only up to line 3.",
    "1 | C |",
  ]
}

test "a medley of more than 100,000 chords is neither shown nor saved" {
  set_time_limit(120s)
  long = "|: {"Am Bm ".repeat(300)} :| x99"
  var desk = Desk.new("Title: A\n{long} | Cdim | F7 | G6 |\nTitle: B\n| F7 | G6 {long}")
  desk.app.instrument = :b_flat
  screen = desk.press("Cdim\r\rmwp").join(" ")
  expect screen.contains(
    "too long to show or save. It has 118,803 chords, and the limit is 100,000."
  )
  expect not screen.contains("Am")
    and not screen.contains("Bm")
    and desk.press(escape)[0] == "B after A"
  expect io.list_names(".").is_empty()
}

test "the help in a medley has its keys" {
  var desk = Desk.at_three()
  expect desk.press("m").last()
    == "+ higher - lower w save p save part i instrument escape back ctrl+q quit"
}

// ## Moving it

test "+ and - move the whole medley, and each tune is spelled by itself" {
  var desk = Desk.at_three()
  _ = desk.press("mi{down}\ri{up}\r")
  expect desk.sheet("+") == [
    "One · bars 1-4 · up 1 · in Db",
    "1 | Db6 | Bbm7 | Ebm7 | Ab7 |",
    "Two · bars 2-5, 1-3 (1st time) · down 2 · in Eb",
    "5 | Fm7 | Bb7 | Gm7b5 | C7 |",
    "9 | Eb6 | Fm7 | Bb7 |",
    "Three · bars 3-6 · down 4 · in Cm",
    "12 | Abmaj7 | Db9 | Db9 | Cm6 |",
  ]
  expect desk.sheet("--")[..2] == ["One · bars 1-4 · down 1 · in B", "1 | B6 | G#m7 | C#m7 | F#7 |"]
  expect desk.sheet("-".repeat(11)) == medley_of_three
}

test "a medley stays moved until the list is back, and a tune's own screen isn't moved" {
  var desk = Desk.at_three()
  tune = desk.press("")
  _ = desk.press("m++")
  expect desk.press(escape) == tune
  for _ in 0..2 { _ = desk.press(escape) }
  expect desk.sheet("m")[0] == "One · bars 1-8 · up 2 · in D"
  for _ in 0..2 { _ = desk.press(escape) }
  expect desk.sheet("\rm")[0] == "One · bars 1-8 · same · in C"
}
