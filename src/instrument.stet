// Writes chords out for a transposing instrument.
import ./chart { Chart }
import ./chord { Chord }
import ./note { Note, Pitch, pitch_of }

// `sounds` is the pitch that's heard when the player reads a C.
pub table Instrument | key: Str | sounds: Pitch | players: Str {
  concert            | "C"      | 0             | "concert pitch: piano, guitar, bass, trombone, flute"
  b_flat             | "Bb"     | 10            | "trumpet, clarinet, tenor and soprano sax"
  e_flat             | "Eb"     | 3             | "alto and baritone sax"
  f                  | "F"      | 5             | "horn, English horn"
  g                  | "G"      | 7             | "alto flute"
  a                  | "A"      | 9             | "clarinet in A"
  d                  | "D"      | 2             | "trumpet in D"
  d_flat             | "Db"     | 1             | "piccolo in Db"
  a_flat             | "Ab"     | 8             | "piccolo clarinet"
  e                  | "E"      | 4             | "guitar, capo 4"
  g_flat             | "Gb"     | 6             | "guitar, capo 6"
  b                  | "B"      | 11            | "guitar tuned a semitone down"
}

// D is the middle of the natural notes on the line of fifths.
const middle_note = 2

// A player would rather not meet anything flatter than Gb or sharper than A#.
const flattest_note = -6
const sharpest_note = 10

// How one tune is written for one instrument: each note moves `shift` along the line of fifths.
pub type Part { pub readonly instrument: Instrument, shift: Int }
  claim -12 < @shift < 12 and pitch_of(@shift * 7 + @instrument.sounds) == 0

// Any key can be written with sharps or with flats. This chooses once for the whole tune, and takes
// whichever keeps its roots nearer to the natural notes, so that it's in Db and not in C#.
pub fn Part.new(chart: Chart, instrument: Instrument) -> Part {
  claim result.instrument == instrument

  if instrument is :concert { return Part { instrument, shift: 0 } }
  sharpward = (-7 * instrument.sounds).floor_mod(12)
  flatward = sharpward - 12
  is_sharpward = remoteness(chart, sharpward) < remoteness(chart, flatward)
  Part { instrument, shift: if is_sharpward { sharpward } else { flatward } }
}

fn remoteness(chart: Chart, shift: Int) -> Int {
  chart.bars.sum(bar => bar.slots.sum(slot => {
    if slot is :chord(chord) { (chord.root.fifths + shift - middle_note).abs() } else { 0 }
  }))
}

pub fn Part.write(self, chord: Chord) -> Chord {
  // The player sounds the chord that's in the chart, with the same bass.
  claim result.harmony().up(@instrument.sounds) == chord.harmony()
  claim result.suffix == chord.suffix
  claim if @instrument is :concert { result == chord }

  if @instrument is :concert { return chord }
  Chord { ..chord, root: @write_note(chord.root), bass: chord.bass.map(bass => @write_note(bass)) }
}

fn Part.write_note(self, concert: Note) -> Note {
  claim pitch_of(result.pitch() + @instrument.sounds) == concert.pitch()

  // Twelve fifths come back to the same pitch.
  fifths = concert.fifths + @shift
  if fifths > sharpest_note {
    return Note { fifths: sharpest_note - (sharpest_note - fifths).floor_mod(12) }
  }

  if fifths < flattest_note {
    return Note { fifths: flattest_note + (fifths - flattest_note).floor_mod(12) }
  }

  Note { fifths }
}

pub fn Part.name_of(self, chord: Chord) -> Text { @write(chord).name() }
