import ./fixtures { tune_of }

fn written(symbols: Str, instrument: Instrument, headings: Str = "", moved: Pitch = 0) -> Text {
  transposition = Transposition.new(tune_of("{headings}\n| {symbols} |").chart, instrument, moved)
  symbols.words()
    .map(symbol => transposition.name_of(chord.parse(symbol) else panic("not a chord")))
    .join(" ")
}

expect written("Cm7 F7(b9)/A Bb6/9", :b_flat) == "Dm7 G7(b9)/B C6/9"
expect written("Cm7 F7/A Bb", :e_flat) == "Am7 D7/F# G"
expect written("Cm7 F7 Bb", :f) == "Gm7 C7 F"
expect written("Cb7 E#dim", :concert) == "Cb7 E#dim"

test "a part is written in the easier of two keys" {
  expect written("C#m7 F#7 B", :b_flat) == "Ebm7 Ab7 Db"
  expect written("Bm7 E7 A", :b_flat) == "C#m7 F#7 B"
}

test "borrowed chords don't push a part into the harder key" {
  expect written("E G#m7 C#m7 F#m7 B7/D# E C G D C E", :e_flat, each("Key: E", ""))
    == "Db Fm7 Bbm7 Ebm7 Ab7/C Db A E B A Db"
}

test "every key is written as one that players know, whatever the chords" {
  (mode, known) = each(
    ("", "Gb Db Ab Eb Bb F C G D A E B F#"),
    ("m", "Ebm Bbm Fm Cm Gm Dm Am Em Bm F#m C#m G#m D#m"),
  )
  instrument = each(Instrument.all[1..])
  for fifths in -15..=19 {
    for symbol in ["Fb", "D", "B#"] {
      chart = tune_of("Key: {Note { fifths }.name()}{mode}\n| {symbol} |").chart
      key = chart.key else panic("it has a key")
      expect known.words().has(Transposition.new(chart, instrument).name_of(key))
    }
  }
}

test "between six sharps and six flats, the chords decide" {
  expect written("E A D", :b_flat, "Key: E") == "F# B E"
  expect written("E G#7 C#7", :b_flat, "Key: E") == "Gb Bb7 Eb7"
}

test "a part has no E sharp, C flat or double accidental" {
  expect written("Em7 A7 D#dim7 D", :b_flat) == "F#m7 B7 Fdim7 E"
  name = written(Note { fifths: each(-15..=19) }.name(), each(Instrument.all[1..]))
  expect name.size <= 2 and not ["E#", "B#", "Cb", "Fb"].has(name)
}

test "an instrument is named for the note that it reads as C" {
  instrument = each(Instrument.all)
  expect written(instrument.key, instrument) == "C"
}

expect Set.of(Instrument.all.map(instrument => instrument.sounds)).size == 12

test "an altered tone doesn't become part of a transposed root" {
  expect written("Bb#5 Eb#11/G", :b_flat) == "C(#5) F(#11)/A"
}

test "a player who reads the name of any transposed chord sounds the chord in the chart" {
  pieces = ["", "m", "7", "6/9", "+", "sus", "b5", "♭9", "#11", "♯5", "(b13)", "/E", "/Bb"]
  transposition = Transposition.new(tune_of("| C |").chart, each(Instrument.all))
  for fifths in -15..=19 {
    for suffix in pieces.flat_map(first => pieces.map(second => first + second)) {
      concert = chord.parse(Note { fifths }.name() + suffix) else continue
      as_read = chord.parse(transposition.name_of(concert)) else panic("the name isn't a chord")
      expect as_read.harmony().up(transposition.instrument.sounds) == concert.harmony()
    }
  }
}

expect written("C6 Am7 Dm7 G7/B", :concert, "Key: C", moved: 1) == "Db6 Bbm7 Ebm7 Ab7/C"
expect written("Gm7 C7 Am7b5", :b_flat, "Key: F", moved: 9) == "F#m7 B7 G#m7b5"

test "a moved tune is spelled as the part that's as far from the chart" {
  instrument = each(Instrument.all[1..])
  heading = each("", "Key: E", "Key: C#", "Key: Abm")
  symbols = "E G#7 Cb7/Eb F#m7 Bb7 E"
  expect written(symbols, :concert, heading, moved: pitch_of(-instrument.sounds))
    == written(symbols, instrument, heading)
}

test "a moved tune is respelled even where the instrument reads it at the chart's pitch" {
  expect written("C# E#m7", :b_flat, "Key: C#", moved: 10) == "Db Fm7"
}

test "a chart that says who it's for is read in concert pitch" {
  part = "For: Bb instruments\nKey: D\n|: D6 / Bm7/F# | % :| N.C. | Eb7(b9) |"
  concert = "# The same lines\nKey: C\n|: C6 / Am7/E | % :| N.C. | Db7(b9) |"
  expect tune_of(part).chart == tune_of(concert).chart
}

test "a C in any instrument's part is read as the note that it's named for" {
  instrument = each(Instrument.all)
  chart = tune_of("For: {instrument.key} instruments\n| C |").chart
  expect chart.bars[0].slots[0] is :chord(chord)
    and chord.root.pitch() == note.parse(instrument.key)?.pitch()
}
