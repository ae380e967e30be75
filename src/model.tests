// A slow, plain search of a made-up chart, to compare the program with. It uses none of its code.
import random { Rng }
import ./arranger { Arrangement, Drawn, Played, draw_chord }
import ./chord { Detail }

// Returns chords that the arrangement plays in a row, or now and then any others, in a new key.
pub fn draw_query(arrangement: Arrangement, edit rng: Rng) -> List<Drawn> {
  from = arrangement.played[rng.below(arrangement.played.size)..]
  var chords = from.first_items(1 + rng.below(6)).filter_map(one => one.chord)
  if chords.is_empty() or rng.below(5) == 0 { chords.push(draw_chord(edit rng)) }
  key = rng.below(12)
  chords.map(chord => chord.up(key))
}

pub fn typed(query: [Drawn], edit rng: Rng) -> Text {
  var symbols = List<Text>()
  for chord in query { symbols.push(chord.symbol(edit rng)) }
  symbols.join(" ")
}

// All that's played while one chord, or one break, lasts.
pub data Run { chord: Drawn?, played: List<Played> }

fn in_detail(chord: Drawn, detail: Detail) -> Drawn {
  if detail is :exact {
    chord
  } else {
    Drawn { root: chord.root, kind: chord.kind / 2 * 2, bass: 0 }
  }
}

pub fn runs_of(arrangement: Arrangement, detail: Detail) -> List<Run> {
  var runs = List<Run>()
  for one in arrangement.played {
    chord = one.chord.map(exact => in_detail(exact, detail))
    if runs.is_empty() or runs[runs.size - 1].chord != chord {
      runs.push(Run { chord, played: [] })
    }

    runs[runs.size - 1].played.push(one)
  }

  runs
}

// Whether the runs from `at` on have these chords, moved up by `key`.
pub fn has_at(runs: [Run], at: Int, chords: [Drawn?], key: Int) -> Bool {
  for offset, chord in chords {
    wanted = chord else return false
    run = runs.get(at + offset) else return false
    if run.chord != wanted.up(key) { return false }
  }

  true
}

// Returns what's played during each match, by trying every key at every chord.
pub fn matches(arrangement: Arrangement, query: [Drawn], detail: Detail) -> List<List<Played>> {
  runs = runs_of(arrangement, detail)
  var wanted = query.map(chord => some(in_detail(chord, detail))), found = List<List<Played>>()
  wanted.dedup()
  for at in 0..runs.size {
    for key in 0..12 {
      if has_at(runs, at, wanted, key) {
        found.push(runs[at..at + wanted.size].flat_map(run => run.played))
      }
    }
  }

  found
}
