// Chords in the order that they're heard, and the search for one run of them in another.
import ./chord { Detail, Harmony }
import ./note { Pitch, pitch_of }

// What the band plays at one place in a tune. It's none where the chart says N.C.
pub type Sound = Harmony?

pub spec fn transposed(sounds: [Sound], semitones: Pitch) -> [Sound] {
  sounds.map(sound => sound.map(harmony => harmony.up(semitones)))
}

pub spec fn in_detail(sounds: [Sound], detail: Detail) -> [Sound] {
  sounds.map(sound => sound.map(harmony => harmony.in_detail(detail)))
}

// The sounds that differ from the one before.
pub spec fn without_holds(sounds: [Sound]) -> [Sound] {
  claim result.size <= sounds.size
  claim result.last() == sounds.last()
  claim every i in 1..result.size { result[i - 1] != result[i] }

  last = sounds.last() else return []
  before = sounds[..sounds.size - 1]
  without_holds(before) + if before.last() == some(last) { [] } else { [last] }
}

// Where a change begins, which is after the longest opening that has only the changes before it.
pub spec fn start_of_change(sounds: [Sound], change: Size) -> Int {
  claim 0 <= result <= sounds.size

  if without_holds(sounds).size <= change { return sounds.size }
  start_of_change(sounds[..sounds.size - 1], change)
}

// Whether `line` has the chords of `pattern` from `at` on, if they're moved up by `semitones`.
pub spec fn has_in_key(line: [Sound], at: Int, pattern: [Sound], semitones: Pitch) -> Bool {
  0 <= at and at + pattern.size <= line.size and every i in 0..pattern.size {
    pattern[i] is some(wanted) and line[at + i] == some(wanted.up(semitones))
  }
}

pub spec fn has_in_any_key(line: [Sound], at: Int, pattern: [Sound]) -> Bool {
  any semitones: Pitch { has_in_key(line, at, pattern, semitones) }
}

// The changes in a list of sounds, in which a chord that's held counts once.
pub type Progression {
  pub readonly changes: List<Sound>,
  // Where each change begins in the list that this was made from.
  pub readonly starts: List<Size>,
}

// Whether this has the changes of `sounds`, and where each of them begins.
pub spec fn Progression.is_of(self, sounds: [Sound]) -> Bool {
  @changes == without_holds(sounds)
    and @starts.size == @changes.size
    and every change, start in @starts { start == start_of_change(sounds, change) }
}

// Chords are simplified first, so C6 followed by Cmaj7 is one simple chord that's held.
pub fn Progression.new(sounds: [Sound], detail: Detail) -> Progression {
  claim result.is_of(in_detail(sounds, detail))

  heard = sounds.map(sound => sound.map(harmony => harmony.in_detail(detail)))
  var changes = List<Sound>(), starts = List<Size>()
  for at, sound in heard {
    invariant changes == without_holds(heard[..at])
    invariant every change, start in starts { start == start_of_change(heard[..at], change) }

    if at == 0 or heard[at - 1] != sound {
      changes.push(sound)
      starts.push(at)
    }
  }

  Progression { changes, starts }
}

// Returns how far `pattern` has to be moved up for its first chord to have the root of `line[at]`.
pub fn interval(line: [Sound], at: Size, pattern: [Sound]) -> Pitch? {
  found = try try line.get(at)
  wanted = try try pattern.first()
  pitch_of(found.root - wanted.root)
}

// Returns how many of the first chords of `pattern` are in `line` from `at` on, in any one key.
pub fn shared_count(line: [Sound], at: Size, pattern: [Sound]) -> Size {
  claim result <= pattern.size
  claim every count in 1..=pattern.size {
    has_in_any_key(line, at, pattern[..count]) == (count <= result)
  }

  semitones = interval(line, at, pattern) else return 0
  var count: Size = 0
  while count < pattern.size and at + count < line.size {
    invariant count <= pattern.size and has_in_key(line, at, pattern[..count], semitones)

    wanted = pattern[count] else break
    if line[at + count] != wanted.up(semitones) { break }
    count += 1
  }

  count
}

// Returns each place in `line` where `pattern` begins, in any key.
pub fn find(line: [Sound], pattern: [Sound]) -> List<Size> {
  claim every at: Size {
    result.has(at) == (pattern.size > 0 and has_in_any_key(line, at, pattern))
  }

  claim every i in 1..result.size { result[i - 1] < result[i] }

  var places = List<Size>()
  if pattern.is_empty() { return places }
  for at in 0..line.size {
    invariant every place: Size {
      places.has(place) == (place < at and has_in_any_key(line, place, pattern))
    }

    if shared_count(line, at, pattern) == pattern.size { places.push(at) }
  }

  places
}

proof fn holds_ignore_the_key(sounds: [Sound], semitones: Pitch) {
  claim without_holds(transposed(sounds, semitones)) == transposed(without_holds(sounds), semitones)

  if sounds.size > 0 {
    before = sounds[..sounds.size - 1]
    holds_ignore_the_key(before, semitones)
    prove transposed(sounds, semitones)[..sounds.size - 1] == transposed(before, semitones)
  }
}

proof fn any_key_will_do(line: [Sound], at: Int, pattern: [Sound], moved_by: Pitch) {
  claim has_in_any_key(line, at, transposed(pattern, moved_by)) == has_in_any_key(line, at, pattern)

  moved = transposed(pattern, moved_by)
  prove every key: Pitch {
    has_in_key(line, at, moved, key) == has_in_key(line, at, pattern, pitch_of(moved_by + key))
  }

  prove every key: Pitch {
    has_in_key(line, at, pattern, key) == has_in_key(line, at, moved, pitch_of(key - moved_by))
  }
}

// Transposing a query never changes where it's found, with or without ornaments.
pub proof fn the_key_never_matters(
  line: [Sound],
  query: [Sound],
  moved: [Sound],
  semitones: Pitch,
  detail: Detail,
  at: Size,
) {
  require moved == transposed(query, semitones)

  claim find(line, Progression.new(moved, detail).changes).has(at)
    == find(line, Progression.new(query, detail).changes).has(at)

  prove in_detail(moved, detail) == transposed(in_detail(query, detail), semitones)

  holds_ignore_the_key(in_detail(query, detail), semitones)
  any_key_will_do(line, at, without_holds(in_detail(query, detail)), semitones)
}

// Holding any chord for longer leaves the changes as they were.
pub proof fn a_held_chord_counts_once(before: [Sound], held: Sound, after: [Sound]) {
  claim without_holds(before + [held, held] + after) == without_holds(before + [held] + after)

  if after.size > 0 {
    most = after[..after.size - 1]
    a_held_chord_counts_once(before, held, most)
  }
}
