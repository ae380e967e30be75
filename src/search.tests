import ./library { Library }
import ./query

fn titles(typed: Str, detail: Detail = :exact) -> List<Text> {
  tunes = Library.sample().tunes
  tunes_with(tunes, query.parse(typed).chords, detail).map(index => tunes[index].chart.title)
}

expect titles("").size == 14
expect titles("Cm Cm(maj7) Cm7") == ["Bye Bye Blackbird"]

test "the same tunes are found from every key" {
  typed = each(
    "Dm7b5 G7b9 Cm6",
    "D#ø G#7b9 C#m6",
    "Ebø Ab7b9 Dbm6",
    "Eø A7b9 Dm6",
    "Fø Bb7b9 Ebm6",
    "F#ø B7b9 Em6",
    "Gø C7b9 Fm6",
    "G#ø Db7b9 F#m6",
    "Aø D7b9 Gm6",
    "Bbø D#7b9 Abm6",
    "Bø E7b9 Am6",
    "Cø F7b9 Bbm6",
    "C#ø Gb7b9 Cbm6",
  )
  expect titles(typed) == ["Minor Blues"]

  // Sweet Georgia Brown has these only on paper, from its first ending into its second.
  expect titles(typed, :simple)
    == ["Avalon", "Bye Bye Blackbird", "Indiana", "Minor Blues", "Tea for Two"]
}
