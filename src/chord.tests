fn harmony(symbol: Str) -> Harmony { (parse(symbol) else panic("{symbol} wasn't read")).harmony() }

test "a symbol is shown as it was written" {
  symbol = each("C", "Bb13(#11)/F", "F#m7b5", "C6/9", "C6/9/E", "EbΔ", "Bbb7")
  expect parse(symbol)?.name() == symbol
}

test "sharp and flat spellings of a root or a bass are the same harmony" {
  (one, other) = each(
    ("C#", "Db"),
    ("D#", "Eb"),
    ("F#", "Gb"),
    ("G#", "Ab"),
    ("A#", "Bb"),
    ("B", "Cb"),
    ("E", "Fb"),
    ("E#", "F"),
    ("B#", "C"),
    ("F##", "G"),
    ("Bbb", "A"),
    ("C♯", "D♭"),
  )
  expect harmony("{one}m7") == harmony("{other}m7")
  expect harmony("D7/{one}") == harmony("D7/{other}")
}

test "a bass note and ornaments count only in exact detail" {
  (ornamented, plain) = each(("C/E", "C"), ("G13b9", "G7"), ("Dm9/G", "Dm"))
  expect harmony(ornamented).in_detail(:exact) != harmony(plain)
  expect harmony(ornamented).in_detail(:simple) == harmony(plain)
}

expect harmony("Bb9").root == 10
expect harmony("C/C") == harmony("C")
expect harmony("A7/C#").up(5) == harmony("D7/F#")

test "other words aren't chords" {
  expect parse(each("", "H7", "c7", "C/", "C/H", "/E", "Coda", "D.S.", "Fine")) is none
}

test "no text makes the reader panic" (symbol: Text) { _ = parse("C" + symbol) }
