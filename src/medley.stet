// Which chords of each tune a medley plays, and how far it moves them.
import ./chord { Detail }
import ./note { Pitch, pitch_of }
import ./progression { Sound }
import ./tune { Stretch, Tune }
import ./visit { Visit }

// One tune's share of a medley. It has a second stretch if the band goes on from the tune's top.
// `moved` is how much higher than its chart it's played.
pub data Leg { tune: Size, detail: Detail, stretches: List<Stretch>, moved: Pitch }

// The root of one of a tune's changes, once it's been moved.
pub spec fn root_at(line: [Sound], at: Int, moved: Pitch) -> Int? {
  (line.get(at) else none).map(harmony => (harmony.root + moved) % 12)
}

// Whether `next` comes in on the root that `before` would have played if it had gone on.
pub spec fn joins(tunes: [Tune], before: Leg, next: Leg) -> Bool {
  (some(left), some(entered)) = (before.stretches.last(), next.stretches.first()) else return false
  (some(from), some(to)) = (tunes.get(before.tune), tunes.get(next.tune)) else return false
  root = root_at(from.changes(before.detail), left.end, before.moved)
  root is not none and root == root_at(to.changes(next.detail), entered.first, next.moved)
}

// Returns a leg for each tune of the trail. The first is moved by `moved`, and the rest follow it.
pub fn legs_of(tunes: [Tune], trail: [Visit], moved: Pitch) -> List<Leg> {
  claim result.map(leg => leg.tune) == trail.map(visit => visit.tune)
  claim if result.first() is some(first) { first.moved == moved }
  claim every i in 1..result.size { joins(tunes, result[i - 1], result[i]) }

  var legs = List<Leg>()
  for index, visit in trail {
    invariant every i in 0..index { legs[i].tune == trail[i].tune }

    // The last leg ends where its tune's match does, which is where the next one is joined on.
    invariant if 0 < index < trail.size {
      legs[index - 1].detail == trail[index - 1].detail
        and legs[index - 1].stretches.last()?.end == trail[index - 1].stretch()?.end
    }

    length = tunes[visit.tune].changes(visit.detail).size
    end = if index == trail.size - 1 { length } else { exit_of(visit) }
    legs.push(Leg {
      tune: visit.tune,
      detail: visit.detail,
      stretches: stretches_between(visit.entry, end, length),
      moved: if legs.last() is some(before) {
        pitch_of(before.moved - interval(tunes, trail[index - 1], visit))
      } else {
        moved
      },
    })
  }

  legs
}

// Returns the change that would have been played next, where a tune was left for another.
fn exit_of(visit: Visit) -> Size {
  visit.stretch()?.end else panic("a link starts from a match")
}

// Returns how much higher the later tune has the shared chords.
fn interval(tunes: [Tune], from: Visit, to: Visit) -> Pitch {
  shared = tunes[from.tune].changes(from.detail)[exit_of(from)..]
  progression.interval(tunes[to.tune].changes(to.detail), to.entry, shared)
    else panic("a link starts with a chord in both tunes")
}

// The changes from `first` up to `end` in a tune of this length, by way of its top if need be.
fn stretches_between(first: Size, end: Size, length: Size) -> List<Stretch> {
  if first < end { return [Stretch { first, end }] }
  [Stretch { first, end: length }, Stretch { first: 0, end }]
}
