// A slow, plain search of a made-up chart, to compare the program with. It uses none of its code.
import random { Rng }
import ./arranger { Arrangement, Drawn, Played, draw_chord }
import ./chord { Detail }

// Returns chords that the arrangement plays in a row, or now and then any others, in a new key.
pub fn draw_query(arrangement: Arrangement, edit rng: Rng) -> List<Drawn> {
  from = arrangement.played[rng.below(arrangement.played.size)..]
  var chords = from.first_items(1 + rng.below(6)).filter_map(one => one.chord)
  if chords.is_empty() or rng.below(5) == 0 { chords.push(draw_chord(edit rng)) }
  key = rng.below(12)
  chords.map(chord => chord.up(key))
}

pub fn typed(query: [Drawn], edit rng: Rng) -> Text {
  var symbols = List<Text>()
  for chord in query { symbols.push(chord.symbol(edit rng)) }
  symbols.join(" ")
}

// All that's played while one chord, or one break, lasts.
pub data Run { chord: Drawn?, played: List<Played> }

fn in_detail(chord: Drawn, detail: Detail) -> Drawn {
  if detail is :exact {
    chord
  } else {
    Drawn { root: chord.root, kind: chord.kind / 2 * 2, bass: 0 }
  }
}

pub fn runs_of(arrangement: Arrangement, detail: Detail) -> List<Run> {
  var runs = List<Run>()
  for one in arrangement.played {
    chord = one.chord.map(exact => in_detail(exact, detail))
    if runs.is_empty() or runs[runs.size - 1].chord != chord {
      runs.push(Run { chord, played: [] })
    }

    runs[runs.size - 1].played.push(one)
  }

  runs
}

// Whether the runs from `at` on have these chords, moved up by `key`.
pub fn has_at(runs: [Run], at: Int, chords: [Drawn?], key: Int) -> Bool {
  for offset, chord in chords {
    wanted = chord else return false
    run = runs.get(at + offset) else return false
    if run.chord != wanted.up(key) { return false }
  }

  true
}

// Returns what's played during each match, by trying every key at every chord.
pub fn matches(arrangement: Arrangement, query: [Drawn], detail: Detail) -> List<List<Played>> {
  runs = runs_of(arrangement, detail)
  var wanted = query.map(chord => some(in_detail(chord, detail))), found = List<List<Played>>()
  wanted.dedup()
  for at in 0..runs.size {
    for key in 0..12 {
      if has_at(runs, at, wanted, key) {
        found.push(runs[at..at + wanted.size].flat_map(run => run.played))
      }
    }
  }

  found
}

// A link that was followed: from after the run `last` of one tune, to the run `first` of `tune`.
pub data Join { last: Int, tune: Int, first: Int }

// The chords of each bar that a medley takes from one tune, and those bars' indexes in its chart.
// `next` is the chord that the tune would have played after them.
pub data Share { bars: List<List<Drawn?>>, indexes: List<Int>, next: Drawn?, moved: Int }

// Plays from the top of the first tune, a chord at a time, and changes tunes at each join.
pub fn medley(tunes: [Arrangement], joins: [Join], detail: Detail, moved: Int) -> List<Share> {
  var shares = List<Share>(), tune = 0, at = 0, key = moved
  loop {
    runs = runs_of(tunes[tune], detail)
    if shares.last()?.next is some(wanted) {
      while runs[at].chord?.up(key).root != wanted.root { key = (key + 1) % 12 }
    }

    join = joins.get(shares.size)
    var share = Share { bars: [], indexes: [], next: none, moved: key }, step = -1
    loop {
      for one in runs[at].played {
        if one.step != step {
          share.bars.push([])
          share.indexes.push(one.bar)
          step = one.step
        }

        share.bars[share.bars.size - 1].push(one.chord.map(chord => chord.up(key)))
      }

      if at == (join?.last else runs.size - 1) { break }
      at += 1
      if at == runs.size { (at, step) = (0, -1) }
    }

    share.next = runs.get(at + 1)?.chord?.up(key)
    shares.push(share)
    followed = join else return shares
    (tune, at) = (followed.tune, followed.first)
  }
}
