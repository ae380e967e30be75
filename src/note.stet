// Notes as they're spelled, and the pitches that they name.

// Semitones above C, or above a chord's root. Octaves don't matter to a chord chart.
pub type Pitch = Int where 0 <= it < 12

// A note's place on the line of fifths: F is -1, C is 0, G is 1, and a sharp adds 7. This keeps its
// spelling, and transposing it is an addition. The ends are F double flat and B double sharp.
pub type Fifths = Int where -15 <= it <= 19

pub data Note { fifths: Fifths }

const letters = "FCGDAEB"

// A double accidental comes before the single one that it starts with.
const accidentals: List<(Text, Int)> = [
  ("bb", -2),
  ("♭♭", -2),
  ("##", 2),
  ("♯♯", 2),
  ("b", -1),
  ("♭", -1),
  ("#", 1),
  ("♯", 1),
]

pub fn pitch_of(semitones: Int) -> Pitch { semitones.floor_mod(12) }

pub fn Note.pitch(self) -> Pitch { pitch_of(@fifths * 7) }

pub fn Note.name(self) -> Text {
  letter = (@fifths + 1).floor_mod(7)
  sharps = (@fifths + 1).floor_div(7)
  letters[letter..letter + 1] + if sharps < 0 { "b".repeat(-sharps) } else { "#".repeat(sharps) }
}

pub fn starts_with_accidental(text: Str) -> Bool {
  accidentals.any(((sign, _)) => text.starts_with(sign))
}

// Reads the note at the start of `text`, and returns it with the text that follows.
pub fn read_start(text: Str) -> (Note, Str)? {
  natural = (try letters.find(try text.get(0))) - 1
  for (sign, sharps) in accidentals {
    if text[1..].strip_prefix(sign) is some(rest) {
      return (Note { fifths: natural + 7 * sharps }, rest)
    }
  }

  (Note { fifths: natural }, text[1..])
}

pub fn parse(text: Str) -> Note? {
  (note, rest) = try read_start(text)
  if rest.is_empty() { note } else { none }
}
