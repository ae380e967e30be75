fn names(typed: Str) -> Text { parse(typed).chords.map(chord => chord.name()).join(" ") }

expect names("") == ""
expect names(" Dm7  G7 Cmaj7 ") == "Dm7 G7 Cmaj7"
expect names("| Dm7, G7(b9,13) - C-|") == "Dm7 G7(b9,13) C-"
expect names("bm7 bb7/d ab") == "Bm7 Bb7/D Ab"

test "a word is wrong only once it's finished" {
  expect names("Dm7 G7su") == "Dm7" and parse("Dm7 G7su").unfinished == "G7su"
  expect parse("Dm7 G7su ") fails NotAChord { word: "G7su" }
  expect parse("Dm7 H7 C") fails NotAChord { word: "H7" }
}
