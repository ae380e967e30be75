// A medley written straight through for one instrument, with no repeats or endings.
import ./chart { Bar, Slot, max_chords_played }
import ./chord { Chord }
import ./excerpt
import ./instrument { Instrument }
import ./medley { Leg }
import ./notation { slot_name }
import ./transposition { Transposition }
import ./tune { Beat, Tune }

// The bars of one leg of the medley, and what's written above them.
pub data WrittenLeg { caption: Text, warning: Text?, bars: List<Bar> }

pub data Score { title: Text, instrument: Instrument, key: Chord?, legs: List<WrittenLeg> }

pub data TooLong { chords: Int }

pub TooLong is Shown {
  fn text(self) -> Text {
    "This medley is too long to show or save. It has {@chords.with_commas()} chords, and the "
      + "limit is {max_chords_played.with_commas()}."
  }
}

// A medley has a chart's limit, so that it can be loaded as one.
pub fn Score.new(tunes: [Tune], legs: [Leg], instrument: Instrument) -> Score {
  chords = legs.sum(leg => {
    leg.stretches.sum(stretch => tunes[leg.tune].beats_of(stretch, leg.detail).size)
  })

  if chords > max_chords_played { fail TooLong { chords } }
  titles = legs.map(leg => tunes[leg.tune].chart.title)
  title = "Medley: {titles.join(" / ")}"
  var score = Score { title, instrument, key: none, legs: [] }
  for index, leg in legs {
    tune = tunes[leg.tune]
    transposition = Transposition.new(tune.chart, instrument, leg.moved)
    key = tune.chart.key.map(written => transposition.write(written))
    if index == 0 { score.key = key }
    runs = leg.stretches.map(stretch => tune.beats_of(stretch, leg.detail))
    bars = runs.flat_map(beats => bars_of(tune, beats, transposition))
    score.legs.push(WrittenLeg {
      caption: caption(tune, leg, bars.size, key),
      warning: tune.chart.warning(),
      bars,
    })
  }

  score
}

// As in "Two · bars 2-5, 1-3 (1st time) · down 3 · in D".
fn caption(tune: Tune, leg: Leg, bar_count: Size, key: Chord?) -> Text {
  noun = if bar_count == 1 { "bar" } else { "bars" }
  numbers = excerpt.bar_numbers_through(tune, leg.stretches, leg.detail)
  "{tune.chart.title} · {noun} {numbers} · {excerpt.distance(leg.moved)}"
    + if key is some(chord) { " · in {chord.name()}" } else { "" }
}

// What a % or a bar's opening / stands for is written out, since the medley may not have the bar
// before. A / inside a bar stays, since it shows how long each chord lasts.
fn bars_of(tune: Tune, beats: [Beat], transposition: Transposition) -> List<Bar> {
  var bars = List<Bar>()
  for index, beat in beats {
    is_new_bar = index == 0 or beats[index - 1].step != beat.step
    if is_new_bar { bars.push(Bar { slots: [], line: 0 }) }
    slot: Slot = if not is_new_bar and beats[index - 1].source == beat.source {
      :hold
    } else if tune.chord_on(beat) is some(chord) {
      :chord(transposition.write(chord))
    } else {
      :no_chord
    }

    bars[bars.size - 1].slots.push(slot)
  }

  bars
}

const bars_per_line = 4

// Writes the score in the format of a chart. The sections are numbered, since a title could have a
// ] in it, or come twice.
pub fn Score.chart_text(self) -> Text {
  var text = "Title: {@title}\n"

  // This is a heading and not a comment, so that a part is never loaded as if in concert pitch.
  if @instrument is not :concert { text.add("For: {@instrument.readers()}\n") }
  if @key is some(key) { text.add("Key: {key.name()}\n") }
  for index, leg in @legs {
    text.add("\n# {leg.caption}\n")
    if leg.warning is some(warning) { text.add("# {warning}\n") }
    text.add("[{index + 1}]\n")
    for line in leg.bars.chunks(bars_per_line) {
      text.add("| {line.map(bar => bar_text(bar)).join(" | ")} |\n")
    }
  }

  text
}

fn bar_text(bar: Bar) -> Text {
  bar.slots.map(slot => slot_name(slot, chord => chord.name())).join(" ")
}
