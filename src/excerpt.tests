import random
import ./arranger { arrange }
import ./fixtures { bars_named, pattern_of, tune_of }
import ./model

fn describe(bars: Str, query: Str) -> List<Text> {
  tune = tune_of(bars)
  tune.find(pattern_of(query), :exact).map(stretch => {
    names = chord_names(tune, tune.beats_of(stretch, :exact), chord => chord.name())
    "{bar_numbers(tune, stretch, :exact)}: {names}"
  })
}

expect describe("| F | Dm7 / G7 / |", "Dm7 G7") == ["2: Dm7 G7"]
expect describe("| F Dm7 | % | / G7 |", "Dm7 G7") == ["2-3: Dm7 | Dm7 G7"]
expect describe("|: C | Am |1. Dm7 | G7 :|2. E7 |", "Dm7 G7 C") == ["3-4, 1: Dm7 | G7 | C"]
expect describe("|: C | Am |1. Dm7 | G7 :|2. E7 |", "C Am E7") == ["1-2, 5 (2nd time): C | Am | E7"]
expect describe("|: C G7 :|", "C G7") == ["1 (1st time): C G7", "1 (2nd time): C G7"]

expect [3, 4, 11, 12, 21, 113].map(n => ordinal(n))
  == ["3rd", "4th", "11th", "12th", "21st", "113th"]

test "the bar numbers of any stretch lead a player through it, on the right pass" (seed: u64) {
  var rng = random.new(seed)
  arrangement = arrange(edit rng)
  runs = model.runs_of(arrangement, :exact)
  first = rng.below(runs.size)
  end = first + 1 + rng.below(runs.size - first)
  steps = runs[first..end].flat_map(run => run.played.map(one => one.step))
  bars = arrangement.order[steps[0]..steps[steps.size - 1] + 1]

  text = bar_numbers(tune_of(arrangement.text), Stretch { first, end }, :exact)
  (numbers, pass) = text.cut('(')
  expect bars_named(numbers) == bars
  time = arrangement.order[..steps[0] + 1].count(bar => bar == bars[0])
  is_replayed = arrangement.order.count(bar => bar == bars[0]) > 1
  expect (pass else "") == if is_replayed { "{ordinal(time)} time)" } else { "" }
}
