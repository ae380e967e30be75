import ./fixtures { pattern_of, tune_of }

fn describe(bars: Str, query: Str) -> List<Text> {
  tune = tune_of(bars)
  tune.find(pattern_of(query), :exact).map(stretch => {
    names = chord_names(tune, tune.beats_of(stretch, :exact), chord => chord.name())
    "{bar_numbers(tune, stretch, :exact)}: {names}"
  })
}

expect describe("| F | Dm7 / G7 / |", "Dm7 G7") == ["2: Dm7 G7"]
expect describe("| F Dm7 | % | / G7 |", "Dm7 G7") == ["2-3: Dm7 | Dm7 G7"]
expect describe("|: C | Am |1. Dm7 | G7 :|2. E7 |", "Dm7 G7 C") == ["3-4, 1: Dm7 | G7 | C"]
expect describe("|: C | Am |1. Dm7 | G7 :|2. E7 |", "C Am E7") == ["1-2, 5 (2nd time): C | Am | E7"]
expect describe("|: C G7 :|", "C G7") == ["1 (1st time): C G7", "1 (2nd time): C G7"]

expect [3, 4, 11, 12, 21, 113].map(n => ordinal(n))
  == ["3rd", "4th", "11th", "12th", "21st", "113th"]
