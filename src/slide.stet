// Finds the places that a match can slide to, which are those with no N.C. in them.
import ./progression { Sound }
import ./tune { Stretch }

pub type Direction = earlier | later

// Returns the nearest stretch in that direction that has as many chords, and no break.
pub fn next_place(line: [Sound], from: Stretch, direction: Direction) -> Stretch? {
  require from.end <= line.size

  count = from.end - from.first
  match direction {
    :earlier => last_unbroken(line[..from.end - 1], count)
    :later => first_unbroken(line, from.first + 1, count)
  }
}

pub fn first_chord(line: [Sound]) -> Stretch? { first_unbroken(line, 0, 1) }

fn first_unbroken(line: [Sound], from: Size, count: Size) -> Stretch? {
  require count > 0

  var first = from
  for at in from..line.size {
    if line[at] is none { first = at + 1 }
    if at + 1 - first == count { return Stretch { first, end: at + 1 } }
  }

  none
}

fn last_unbroken(line: [Sound], count: Size) -> Stretch? {
  require count > 0

  var end = line.size
  for at in reverse 0..line.size {
    if line[at] is none { end = at }
    if end - at == count { return Stretch { first: at, end } }
  }

  none
}
