// The instruments that chords can be written for.
import ./note { Pitch }

// `sounds` is the pitch that's heard when the player reads a C.
pub table Instrument | key: Str | sounds: Pitch | players: Str {
  concert            | "C"      | 0             | "concert pitch: piano, guitar, bass, trombone, flute"
  b_flat             | "Bb"     | 10            | "trumpet, clarinet, tenor and soprano sax"
  e_flat             | "Eb"     | 3             | "alto and baritone sax"
  f                  | "F"      | 5             | "horn, English horn"
  g                  | "G"      | 7             | "alto flute"
  a                  | "A"      | 9             | "clarinet in A"
  d                  | "D"      | 2             | "trumpet in D"
  d_flat             | "Db"     | 1             | "piccolo in Db"
  a_flat             | "Ab"     | 8             | "piccolo clarinet"
  e                  | "E"      | 4             | "guitar, capo 4"
  g_flat             | "Gb"     | 6             | "guitar, capo 6"
  b                  | "B"      | 11            | "guitar tuned a semitone down"
}

// Who a part is for, as it says on the screen and in its file.
pub fn Instrument.readers(self) -> Text { "{@key} instruments" }

pub fn Instrument.from_readers(text: Str) -> Instrument? {
  Instrument.all.first_where(instrument => instrument.readers() == text)
}

pub fn Instrument.heading(self) -> Text {
  if self is :concert { "Concert pitch" } else { "For {@readers()}" }
}
