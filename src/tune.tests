import random
import ./arranger { arrange, kinds, note_name }
import ./fixtures { pattern_of, tune_of }
import ./model

// Returns the numbers of the bars that each match is played over.
fn matched_bars(bars: Str, query: Str, detail: Detail = :exact) -> List<List<Int>> {
  tune = tune_of(bars)
  tune.find(pattern_of(query, detail), detail).map(stretch => {
    var steps = tune.beats_of(stretch, detail).map(beat => beat.step)
    steps.dedup()
    steps.map(step => Int(tune.steps[step].bar + 1))
  })
}

const two_endings = "|: C | Am7 |1. Dm7 | G7 :|2. D7 | Db7 |"

test "a match follows a repeat back to its start" {
  expect matched_bars(two_endings, "Fm7 Bb7 Eb") == [[3, 4, 1]]
}

test "a match skips the first ending to take the second" {
  expect matched_bars(two_endings, "C Am7 D7") == [[1, 2, 5]]
}

test "bars that are neighbors only on paper don't match" {
  expect matched_bars(two_endings, "G7 D7").is_empty()
}

test "a tune's end doesn't lead back to its start" {
  expect matched_bars(two_endings, "Db7 C").is_empty()
}

test "a chord that's held across bars counts as one, and all its bars are in the match" {
  expect matched_bars("| F | Dm7 | % | G7 / | G7 | / C | C | F |", "Dm7 G7 C")
    == [[2, 3, 4, 5, 6, 7]]
}

test "a chord is held across a repeat sign and into a new section" {
  expect matched_bars("|: C | G7 | C :|\n[B] | C | F |", "G7 C G7") == [[2, 3, 1, 2]]
  expect matched_bars("|: C | G7 | C :|\n[B] | C | F |", "G7 C F") == [[2, 3, 4, 5]]
}

test "% plays all of the last bar's chords again" {
  expect matched_bars("| Dm7 G7 | % | C |", "Dm7 G7 Dm7 G7 C") == [[1, 2, 3]]
  expect matched_bars("| Dm7 | / G7 | % |", "G7 Dm7 G7") == [[2, 3]]
}

test "in a second ending, / and % go on from the bar that was just played" {
  expect matched_bars("|: Dm7 |1. E7 :|2. " + each("/", "%") + " | G7 |", "Dm7 G7") == [[1, 3, 4]]
}

test "N.C. lasts until the next chord, and interrupts a progression" {
  expect matched_bars("| C | N.C. | / | % | C | F |", "C F") == [[5, 6]]
}

test "a tune can't start by holding a chord" {
  expect tune_of(each("| / C |", "|: % | C :|")) fails Mistake { line: 2, .. }
}

// Few roots, so that progressions recur.
type Root = Int where 0 <= it < 3
type Kind = Int where 0 <= it < kinds.size

// A bar of one chord. Unlike a chart that comes from a seed, a list of these can be shrunk.
data PlainBar { root: Root, kind: Kind, is_sharp: Bool }

fn PlainBar.symbol(self, key: Int) -> Text { note_name(@root * 5 + key, @is_sharp) + kinds[@kind] }

// The runs of bars that hold one chord, each as its root, its kind and its bar numbers.
fn model_runs(bars: [PlainBar], detail: Detail) -> List<(Int, Int, List<Int>)> {
  var runs = List<(Int, Int, List<Int>)>()
  for index, bar in bars {
    kind = if detail is :simple { bar.kind / 2 } else { bar.kind }
    if not (runs.last() is some(last) and last.0 == bar.root and last.1 == kind) {
      runs.push((bar.root, kind, []))
    }

    runs[runs.size - 1].2.push(index + 1)
  }

  runs
}

// Tries every key at every chord.
fn model_matches(bars: [PlainBar], query: [PlainBar], detail: Detail) -> List<List<Int>> {
  runs = model_runs(bars, detail)
  wanted = model_runs(query, detail)
  var found = List<List<Int>>()
  for at in 0..runs.size - wanted.size + 1 {
    for key in 0..12 {
      moved = wanted.map(run => ((run.0 * 5 + key) % 12, run.1))
      here = runs[at..at + wanted.size]
      if here.map(run => (run.0 * 5 % 12, run.1)) == moved {
        found.push(here.flat_map(run => run.2))
      }
    }
  }

  found
}

test "a query in any key and spelling finds what a plain model does" (
  first: PlainBar,
  rest: List<PlainBar>,
  asked: [PlainBar; 3],
  tune_key: u8,
  query_key: u8,
  detail: Detail,
) {
  bars = [first] + rest
  text = "|" + bars.map(bar => bar.symbol(tune_key) + "|").join("")
  for query in [copy asked[..1], copy asked[..2], copy asked[..], copy bars.last_items(4)] {
    typed = query.map(bar => bar.symbol(query_key)).join(" ")
    expect matched_bars(text, typed, detail) == model_matches(bars, query, detail)

    // Asking for simpler chords never loses a tune.
    expect matched_bars(text, typed).is_empty() or not matched_bars(text, typed, :simple).is_empty()
  }
}

test "with any signs, holds, breaks and bass notes, matches are where a plain model has them" (
  seed: u64,
  detail: Detail,
) {
  var rng = random.new(seed)
  arrangement = arrange(edit rng)
  tune = tune_of(arrangement.text)
  for _ in 0..4 {
    query = model.draw_query(arrangement, edit rng)
    found = tune.find(pattern_of(model.typed(query, edit rng), detail), detail)
    expected = model.matches(arrangement, query, detail)
    expect found.map(stretch => tune.places_of(stretch, detail))
      == expected.map(played => played.map(one => Place { bar: one.bar, slot: one.slot }))
    expect found.map(stretch => Int(tune.beats_of(stretch, detail)[0].step))
      == expected.map(played => played[0].step)
  }
}

test "a tune may play 100,000 chords, and no more" {
  bars = "Form: {"A ".repeat(1010)} B\n[A] |: C :| x99\n[B] |: D :| x10"
  expect tune_of(bars).steps.size == 100_000
  expect tune_of(bars + " | E |") fails Mistake { line: 2, .. }
}
