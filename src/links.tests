import random
import ./arranger { Arrangement, arrange }
import ./fixtures { pattern_of, tune_of }
import ./model { Run, has_at, runs_of }

// Describes the links from the first tune's first match.
fn links(query: Str, charts: [Str], detail: Detail = :exact) -> List<Text> {
  tunes = charts.map(chords => tune_of("| {chords} |"))
  matched = tunes[0].find(pattern_of(query, detail), detail)[0]
  find(tunes, 0, matched, detail).map(link => {
    lead_in = if link.sharing.has_lead_in { ", led in" } else { "" }
    "tune {link.tune}: {link.sharing.count} from {link.sharing.first}, up {link.semitones}{lead_in}"
  })
}

const source = "Dm7 G7 C A7 Ab7 Fm"

test "tunes are listed by how many of the next chords they share, at their best place" {
  expect links("Dm7 G7", [source, "F D7", "C A7 Eb C7 B7 Abm", "Cm Dm", "D B7 Bb7"])
    == ["tune 2: 4 from 2, up 3", "tune 4: 3 from 0, up 2", "tune 1: 2 from 0, up 5"]
}

test "a place that arrives by the same chords wins a tie" {
  expect links("Dm7 G7", [source, "C A7", "C A7 Em7 A7 D B7"])
    == ["tune 2: 2 from 4, up 2, led in", "tune 1: 2 from 0, up 0"]
}

test "one shared chord counts only after the chords of the match, in the same key" {
  expect links("Dm7 G7", [source, "C", "Dm7 G7 D", "Gm7 C7 F"])
    == ["tune 3: 1 from 2, up 5, led in"]
}

test "what follows is what's played next, and not what's written next" {
  expect links("Dm7 G7", ["C Am |1. Dm7 G7 :|2. E7 F", "E7 F", "C Am E7"])
    == ["tune 2: 3 from 0, up 0"]
}

test "nothing follows the end of a tune, or a break" {
  expect links("Dm7 G7", [each("Dm7 G7", "Dm7 G7 N.C. C F"), "Dm7 G7 N.C. C F"]).is_empty()
}

test "links simplify chords when the search does" {
  expect links("Dm7 G7", [source, "C6 A13"]).is_empty()
  expect links("Dm7 G7", [source, "C6 A13"], :simple) == ["tune 1: 2 from 0, up 0"]
}

// Tries every place, key and length, and takes the first of the best.
fn model_link(tune: Size, runs: [Run], from: [Run], matched: Stretch) -> Link? {
  chords = from.map(run => run.chord)
  var found = List<Link>()
  for first in 0..runs.size {
    for semitones in 0..12 {
      lead_in = chords[matched.first..matched.end]
      has_lead_in = has_at(runs, first - lead_in.size, lead_in, semitones)
      for count in 1..=chords.size - matched.end {
        if not has_at(runs, first, chords[matched.end..][..count], semitones) { break }
        if count >= 2 or has_lead_in {
          found.push(Link { tune, sharing: Sharing { first, count, has_lead_in }, semitones })
        }
      }
    }
  }

  found.sorted_by(link => rank(link)).first()
}

fn rank(link: Link) -> Int {
  -2 * link.sharing.count - if link.sharing.has_lead_in { 1 } else { 0 }
}

test "the links between generated charts are those of a plain model" (seed: u64, detail: Detail) {
  var rng = random.new(seed), arrangements = List<Arrangement>()
  for _ in 0..4 { arrangements.push(arrange(edit rng)) }
  runs = arrangements.map(arrangement => runs_of(arrangement, detail))
  from = rng.below(4)
  first = rng.below(runs[from].size)
  matched = Stretch { first, end: min(first + 1 + rng.below(2), runs[from].size) }
  expected = [0, 1, 2, 3]
    .filter(tune => tune != from)
    .filter_map(tune => model_link(tune, runs[tune], runs[from], matched))
  tunes = arrangements.map(arrangement => tune_of(arrangement.text))
  expect find(tunes, from, matched, detail) == expected.sorted_by(link => rank(link))
}
