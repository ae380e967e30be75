// Which chords of each tune a medley plays, and how far it moves them.
import ./chord { Detail }
import ./note { Pitch, pitch_of }
import ./progression
import ./tune { Stretch, Tune }
import ./visit { Visit }

// One tune's share of a medley. It has a second stretch if the band goes on from the tune's top.
// `moved` is how much higher than its chart it's played.
pub data Leg { tune: Size, detail: Detail, stretches: List<Stretch>, moved: Pitch }

// Returns a leg for each tune of the trail. The first is moved by `moved`, and the rest follow it.
pub fn legs_of(tunes: [Tune], trail: [Visit], moved: Pitch) -> List<Leg> {
  var legs = List<Leg>()
  for index, visit in trail {
    length = tunes[visit.tune].changes(visit.detail).size
    end = if index == trail.size - 1 { length } else { exit_of(visit) }
    legs.push(Leg {
      tune: visit.tune,
      detail: visit.detail,
      stretches: stretches_between(visit.entry, end, length),
      moved: if legs.last() is some(before) {
        pitch_of(before.moved - interval(tunes, trail[index - 1], visit))
      } else {
        moved
      },
    })
  }

  legs
}

// Returns the change that would have been played next, where a tune was left for another.
fn exit_of(visit: Visit) -> Size {
  visit.stretch()?.end else panic("a link starts from a match")
}

// Returns how much higher the later tune has the shared chords.
fn interval(tunes: [Tune], from: Visit, to: Visit) -> Pitch {
  shared = tunes[from.tune].changes(from.detail)[exit_of(from)..]
  progression.interval(tunes[to.tune].changes(to.detail), to.entry, shared)
    else panic("a link starts with a chord in both tunes")
}

// The changes from `first` up to `end` in a tune of this length, by way of its top if need be.
fn stretches_between(first: Size, end: Size, length: Size) -> List<Stretch> {
  if first < end { return [Stretch { first, end }] }
  [Stretch { first, end: length }, Stretch { first: 0, end }]
}
