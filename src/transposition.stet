// Transposes and spells a tune's chords, for an instrument or in another key.
import ./chart { Bar, Chart, Slot }
import ./chord { Chord }
import ./instrument { Instrument }
import ./note { Note, Pitch, pitch_of }
import ./quality

// D is the middle of the natural notes on the line of fifths.
const middle_note = 2

// A player would rather not meet anything flatter than Gb or sharper than A#.
const flattest_note = -6
const sharpest_note = 10

// Whether a tune's chords are to be left just as its chart has them.
pub spec fn is_as_written(instrument: Instrument, moved: Pitch) -> Bool {
  instrument is :concert and moved == 0
}

// How one tune is written for one instrument, if the band plays it `moved` semitones higher than
// its chart.
pub type Transposition {
  pub readonly instrument: Instrument,
  pub readonly moved: Pitch,
  // How far each note goes along the line of fifths, or none to keep the chart's spelling. A shift
  // of 0 still turns E# into F.
  shift: Int?,
}
  claim (@shift is none) == is_as_written(@instrument, @moved)
  claim if @shift is some(shift) {
    -36 < shift < 36 and pitch_of(shift * 7 + @instrument.sounds) == @moved
  }

// Any key can be written with sharps or with flats. This chooses once for the whole tune, and takes
// the shorter key signature, so that it's in Db and not in C#. Between F# and Gb, or if the key
// isn't known, it takes whichever keeps the roots nearer to the natural notes.
pub fn Transposition.new(chart: Chart, instrument: Instrument, moved: Pitch = 0) -> Transposition {
  claim result.instrument == instrument and result.moved == moved

  // No other spelling of the new key has fewer sharps or flats.
  claim if not is_as_written(instrument, moved) and chart.key is some(key) {
    every root: Note {
      root.pitch() != result.write(key).root.pitch()
        or signature(result.write(key)).abs() <= signature(Chord { ..key, root }).abs()
    }
  }

  if instrument is :concert and moved == 0 {
    return Transposition { instrument, moved, shift: none }
  }

  concert = concert_signature(chart)
  sharps = ((concert else 0) + 7 * (moved - instrument.sounds)).floor_mod(12)
  sharpward = sharps - (concert else 0)
  flatward = sharpward - 12
  is_sharpward = if concert is none or sharps == 6 {
    remoteness(chart, sharpward) < remoteness(chart, flatward)
  } else {
    sharps < 6
  }

  Transposition { instrument, moved, shift: if is_sharpward { sharpward } else { flatward } }
}

// The number of sharps in a key's signature, which is negative for flats.
fn signature(key: Chord) -> Int {
  key.root.fifths - if quality.is_minor(key.tones) { 3 } else { 0 }
}

// A chart with no Key is taken to be in the key of its last chord, if it also begins on that root.
fn concert_signature(chart: Chart) -> Int? {
  if chart.key is some(key) { return signature(key) }
  chords = chart.bars.flat_map(bar => bar.slots.filter_map(slot => {
    if slot is :chord(chord) { some(chord) } else { none }
  }))

  (first, last) = (try chords.first(), try chords.last())
  if first.root == last.root { signature(last) } else { none }
}

fn remoteness(chart: Chart, shift: Int) -> Int {
  chart.bars.sum(bar => bar.slots.sum(slot => {
    if slot is :chord(chord) { (chord.root.fifths + shift - middle_note).abs() } else { 0 }
  }))
}

// A white key has its plain name, and a black key has one sharp or flat.
pub spec fn is_easy_to_read(note: Note) -> Bool {
  accidentals = (note.fifths + 1).floor_div(7).abs()
  accidentals == if note.pitch() is 1 | 3 | 6 | 8 | 10 { 1 } else { 0 }
}

pub fn Transposition.write(self, chord: Chord) -> Chord {
  // The player sounds the chord that's in the chart, with the same bass, as the band moves it.
  claim result.harmony().up(@instrument.sounds) == chord.harmony().up(@moved)
  claim result.suffix == chord.suffix
  claim if is_as_written(@instrument, @moved) { result == chord }
  claim if not is_as_written(@instrument, @moved) {
    is_easy_to_read(result.root) and is_easy_to_read(result.bass else result.root)
  }

  Chord { ..chord, root: @write_note(chord.root), bass: chord.bass.map(bass => @write_note(bass)) }
}

fn Transposition.write_note(self, concert: Note) -> Note {
  claim pitch_of(result.pitch() + @instrument.sounds) == pitch_of(concert.pitch() + @moved)
  claim if is_as_written(@instrument, @moved) { result == concert } else { is_easy_to_read(result) }

  shift = @shift else return concert

  // Twelve fifths come back to the same pitch.
  fifths = concert.fifths + shift
  if fifths > sharpest_note {
    return Note { fifths: sharpest_note - (sharpest_note - fifths).floor_mod(12) }
  }

  if fifths < flattest_note {
    return Note { fifths: flattest_note + (fifths - flattest_note).floor_mod(12) }
  }

  Note { fifths }
}

pub fn Transposition.name_of(self, chord: Chord) -> Text { @write(chord).name() }

// Whether a player of this instrument who reads `written` sounds `concert`.
spec fn plays_as(instrument: Instrument, written: Slot, concert: Slot) -> Bool {
  :chord(chord) = written else return concert == written
  concert is :chord(heard) and heard.harmony() == chord.harmony().up(instrument.sounds)
}

// Returns what's heard when this instrument plays a chart as it's written.
pub fn in_concert_pitch(take written: Chart, instrument: Instrument) -> Chart {
  claim result.bars.size == (old written).bars.size
  claim every i in 0..result.bars.size {
    result.bars[i].slots.size == (old written).bars[i].slots.size
      and every j in 0..result.bars[i].slots.size {
        plays_as(instrument, (old written).bars[i].slots[j], result.bars[i].slots[j])
      }
  }

  if instrument is :concert { return written }

  // The player sounds each chord `instrument.sounds` higher than it's written. So what's heard is
  // what a concert instrument would read, if the band moved the written chart up that far.
  heard = Transposition.new(written, :concert, instrument.sounds)
  bars =
    written.bars.map(bar => Bar { ..bar, slots: bar.slots.map(slot => heard.write_slot(slot)) })
  Chart { ..written, key: written.key.map(key => heard.write(key)), bars }
}

fn Transposition.write_slot(self, slot: Slot) -> Slot {
  if slot is :chord(chord) { :chord(@write(chord)) } else { slot }
}
