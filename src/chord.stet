// Chord symbols, and the harmonies that they name.
import ./note { Note, Pitch, pitch_of }
import ./quality { Tones }

// How a chord sounds. It has no spelling, so F#7 and Gb7 are the same value. The tones and the bass
// are counted from the root, which is all that changes with the key.
pub data Harmony { root: Pitch, tones: Tones, bass: Pitch = 0 }

// Whether ornaments, such as a flat ninth or a bass note, make one chord differ from another.
pub type Detail = exact | simple

// A chord as it's written, such as Bb13(#11)/F.
pub data Chord { root: Note, suffix: Text, tones: Tones, bass: Note? = none }

pub fn Harmony.up(self, semitones: Pitch) -> Harmony {
  claim result.root == (@root + semitones) % 12 and result.tones == @tones and result.bass == @bass

  Harmony { ..self, root: pitch_of(@root + semitones) }
}

pub fn Harmony.in_detail(self, detail: Detail) -> Harmony {
  claim if detail is :exact { result == self } else { result.root == @root and result.bass == 0 }

  match detail {
    :exact => self
    :simple => Harmony { root: @root, tones: quality.simplified(@tones) }
  }
}

pub fn Chord.harmony(self) -> Harmony {
  // Only the spelling is lost.
  claim result.root == @root.pitch() and result.tones == @tones
  claim (result.root + result.bass) % 12 == (@bass else @root).pitch()

  lowest = @bass else @root
  Harmony { root: @root.pitch(), tones: @tones, bass: pitch_of(lowest.pitch() - @root.pitch()) }
}

pub fn Chord.name(self) -> Text {
  // Bb#5 a tone higher isn't C#5, which is a chord on C sharp.
  suffix = if note.starts_with_accidental(@suffix) { "({@suffix})" } else { @suffix }
  @root.name() + suffix + if @bass is some(bass) { "/{bass.name()}" } else { "" }
}

pub fn parse(symbol: Str) -> Chord? {
  (root, rest) = try note.read_start(symbol)

  // The slash in C6/9 isn't followed by a note, so it stays in the suffix.
  (before_slash, after_slash) = rest.cut_last('/')
  bass = note.parse(after_slash else "")
  suffix = if bass is none { rest } else { before_slash }
  Chord { root, suffix, tones: try quality.parse(suffix), bass }
}
