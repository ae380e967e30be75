fn sounds(symbols: Str) -> List<Sound> {
  symbols.words().map(symbol => chord.parse(symbol)?.harmony())
}

fn places(tune: Str, query: Str, detail: Detail = :exact) -> List<Size> {
  line = Progression.new(sounds(tune), detail)
  find(line.changes, Progression.new(sounds(query), detail).changes).map(at => line.starts[at])
}

test "a progression is found in every key that it passes through" {
  expect places("Fm7 Bb7 Eb Am7 D7 G", "Dm7 G7 C") == [0, 3]
}

test "the same chords with other steps between them are another progression" {
  expect places("Dm7 Db7 C", "Dm7 G7 C").is_empty()
  expect places("D7 G7 C", "Dm7 G7 C").is_empty()
}

test "a held chord counts once, in the tune or in the query, however it's spelled" {
  expect places("C C F#7 Gb7 F#7 B", "C Gb7 B") == [0]
  expect places("C F#7 B", "C C Gb7 F#7 B") == [0]
}

test "matches may overlap" { expect places("E7 A7 D7 G7", "C7 F7 Bb7") == [0, 1] }

test "no progression runs through a break, or off the end" {
  expect places("Dm7 N.C. G7", "Dm7 G7").is_empty()
  expect places("C Dm7 G7", "Dm7 G7 C").is_empty()
}

test "simple chords that become the same are one held chord" {
  expect places("Dm9 G7sus G13b9 Cmaj7 C6/E", "Am E7 D", :simple).is_empty()
  expect places("Dm9 G7sus G13b9 Cmaj7 C6/E", "Am D7 G", :simple) == [0]
  expect places("Dm9 G7sus G13b9 Cmaj7 C6/E", "Am D7 G", :exact).is_empty()
}

expect places("C F", "").is_empty() and places("", "C").is_empty()
