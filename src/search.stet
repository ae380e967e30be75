// Narrows the library to the tunes that have some chords.
import ./chord { Chord, Detail }
import ./note { Pitch }
import ./progression { Progression, Sound, has_in_any_key, in_detail, without_holds }
import ./tune { Tune }

pub fn pattern_of(chords: [Chord], detail: Detail) -> List<Sound> {
  claim result == without_holds(in_detail(chords.map(chord => some(chord.harmony())), detail))

  Progression.new(sounds_of(chords), detail).changes
}

fn sounds_of(chords: [Chord]) -> List<Sound> { chords.map(chord => some(chord.harmony())) }

// Returns the indexes of the tunes that have these chords in some key. Every tune has no chords.
pub fn tunes_with(tunes: [Tune], chords: [Chord], detail: Detail) -> List<Size> {
  claim every index in result { index < tunes.size }
  claim every index in 0..tunes.size {
    result.has(index)
      == (chords.is_empty() or any at: Size {
        has_in_any_key(tunes[index].changes(detail), at, pattern_of(chords, detail))
      })
  }

  // Each tune is listed once, in the library's order.
  claim every i in 1..result.size { result[i - 1] < result[i] }

  pattern = pattern_of(chords, detail)
  var found = List<Size>()
  for index, tune in tunes {
    invariant every listed in found { listed < index }

    places = progression.find(tune.changes(detail), pattern)
    prove places.is_empty() or places.has(places[0])
    if chords.is_empty() or not places.is_empty() { found.push(index) }
  }

  found
}

// Whether `moved` is `chord` with its root and its bass so many semitones higher, in any spelling.
pub spec fn is_transposed(chord: Chord, moved: Chord, semitones: Pitch) -> Bool {
  moved.tones == chord.tones
    and moved.root.pitch() == (chord.root.pitch() + semitones) % 12
    and (moved.bass else moved.root).pitch()
      == ((chord.bass else chord.root).pitch() + semitones) % 12
}

// Typing the chords in another key, or just spelling them another way, finds the same places.
pub proof fn key_and_spelling_never_matter(
  line: [Sound],
  chords: [Chord],
  moved: [Chord],
  semitones: Pitch,
  detail: Detail,
  at: Size,
) {
  require moved.size == chords.size
  require every i in 0..chords.size { is_transposed(chords[i], moved[i], semitones) }

  claim progression.find(line, pattern_of(moved, detail)).has(at)
    == progression.find(line, pattern_of(chords, detail)).has(at)

  progression.the_key_never_matters(
    line,
    sounds_of(chords),
    sounds_of(moved),
    semitones,
    detail,
    at,
  )
}
