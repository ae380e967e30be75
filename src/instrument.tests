import ./fixtures { tune_of }

fn written(symbols: Str, instrument: Instrument) -> Text {
  part = Part.new(tune_of("| {symbols} |").chart, instrument)
  symbols.words()
    .map(symbol => part.name_of(chord.parse(symbol) else panic("not a chord")))
    .join(" ")
}

expect written("Cm7 F7(b9)/A Bb6/9", :b_flat) == "Dm7 G7(b9)/B C6/9"
expect written("Cm7 F7/A Bb", :e_flat) == "Am7 D7/F# G"
expect written("Cm7 F7 Bb", :f) == "Gm7 C7 F"
expect written("Cb7 E#dim", :concert) == "Cb7 E#dim"

test "a part is written in the easier of two keys" {
  expect written("C#m7 F#7 B", :b_flat) == "Ebm7 Ab7 Db"
  expect written("Bm7 E7 A", :b_flat) == "C#m7 F#7 B"
}

test "a part has no E sharp, C flat or double accidental" {
  expect written("Em7 A7 D#dim7 D", :b_flat) == "F#m7 B7 Fdim7 E"
  name = written(Note { fifths: each(-15..=19) }.name(), each(Instrument.all[1..]))
  expect name.size <= 2 and not ["E#", "B#", "Cb", "Fb"].has(name)
}

test "an instrument is named for the note that it reads as C" {
  instrument = each(Instrument.all)
  expect written(instrument.key, instrument) == "C"
}

expect Set.of(Instrument.all.map(instrument => instrument.sounds)).size == 12
