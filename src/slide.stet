// Finds the places that a match can slide to, which are those with no N.C. in them.
import ./progression { Sound }
import ./tune { Stretch }

pub type Direction = earlier | later

// Whether `line` has `count` chords from `first` on, with no break among them.
pub spec fn is_unbroken(line: [Sound], first: Int, count: Int) -> Bool {
  0 <= first
    and first + count <= line.size
    and every at in first..first + count { line[at] is not none }
}

// Returns the nearest stretch in that direction that has as many chords, and no break.
pub fn next_place(line: [Sound], from: Stretch, direction: Direction) -> Stretch? {
  require from.end <= line.size

  spec chords = from.end - from.first
  claim if result is some(place) {
    place.end - place.first == chords
      and is_unbroken(line, place.first, chords)
      and if direction is :later { place.first > from.first } else { place.first < from.first }
  }

  // No place is passed over, and it stays only if there's none.
  claim if direction is :later {
    every at in from.first + 1..(result?.first else line.size) { not is_unbroken(line, at, chords) }
  } else {
    every at in (result?.first else -1) + 1..from.first { not is_unbroken(line, at, chords) }
  }

  count = from.end - from.first
  match direction {
    :earlier => last_unbroken(line, from.end - 1, count)
    :later => first_unbroken(line, from.first + 1, count)
  }
}

pub fn first_chord(line: [Sound]) -> Stretch? { first_unbroken(line, 0, 1) }

fn first_unbroken(line: [Sound], from: Size, count: Size) -> Stretch? {
  require count > 0

  var first = from
  for at in from..line.size {
    if line[at] is none { first = at + 1 }
    if at + 1 - first == count { return Stretch { first, end: at + 1 } }
  }

  none
}

fn last_unbroken(line: [Sound], until: Size, count: Size) -> Stretch? {
  require count > 0 and until <= line.size

  var end = until
  for at in reverse 0..until {
    invariant at <= end <= until and end - at < count
    invariant every done in at..end { line[done] is not none }
    invariant every passed in end - count + 1..=until - count {
      not is_unbroken(line, passed, count)
    }

    if line[at] is none { end = at }
    if end - at == count { return Stretch { first: at, end } }
  }

  none
}
