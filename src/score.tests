import random
import ./arranger { Drawn, kinds }
import ./builder { Builder, wander }
import ./chord { Harmony }
import ./fixtures { bars_named, library_of, line_endings, three_tunes }
import ./model
import ./note { Pitch }

fn score_of(builder: Builder, instrument: Instrument = :concert, moved: Pitch = 0) -> Score {
  tunes = builder.library.tunes
  Score.new(tunes, medley.legs_of(tunes, builder.app.trail, moved), instrument)
}

fn lines(builder: Builder) -> List<Text> {
  score_of(builder).legs.flat_map(leg => {
    both: List<Text> = [leg.caption, leg.bars.map(bar => bar_text(bar)).join(" | ")]
    both
  })
}

test "a tune that's left before where it began goes on from its top, and may come twice" {
  var builder = Builder.new(three_tunes, "Dm7 G7")
  builder.follow("Two")
  builder.app.trail[1].move_by(builder.library, 1)
  builder.follow("Three")
  builder.slide_back(2)
  builder.follow("Two")
  expect score_of(builder).title == "Medley: One / Two / Three / Two"
  expect lines(builder) == [
    "One · bars 1-4 · same · in C",
    "C6 | Am7 | Dm7 | G7",
    "Two · bars 2-5, 1-3 (1st time) · down 3 · in D",
    "Em7 | A7 | F#m7b5 | B7 | D6 | Em7 | A7",
    "Three · bars 3-6, 1-3 · down 5 · in Bm",
    "Gmaj7 | C9 | C9 | Bm6 | Bm7 | F#7 | Em7",
    "Two · bars 6-8 · down 3 · in D",
    "Gmaj7 | C9 | D6",
  ]
  expect reloaded(score_of(builder)).chart.bars.size == 21
}

test "a % and a bar's opening / are written out, and an unmoved tune keeps its spelling" {
  expect lines(Builder.new("Title: A\n| N.C. / | Cb / / E#7 | / G G | % |", ""))
    == ["A · bars 1-4 · same", "N.C. / | Cb / / E#7 | E#7 G G | E#7 G G"]
}

test "a tune of one bar that goes on from its top gives two bars" {
  var builder = Builder.new(
    "Title: A\n| Fdim C6 Eaug |\nTitle: B\n| Dm7 G7 A7 C6 Eaug |\nTitle: C\n| B7 D6 |",
    "Fdim",
  )
  builder.follow("B")
  builder.slide_back(3)
  builder.follow("C")
  expect lines(builder) == [
    "A · bar 1 · same",
    "Fdim",
    "B · bars 1, 1 · same",
    "C6 Eaug | Dm7 G7",
    "C · bar 1 · down 2",
    "A7 C6",
  ]
}

fn heard(drawn: Drawn) -> Harmony {
  written = chord.parse("C" + kinds[drawn.kind]) else panic("not a chord")
  Harmony { root: drawn.root, tones: written.tones, bass: drawn.bass }
}

// Returns what a player of this instrument sounds in each bar.
fn sounded(bars: [Bar], instrument: Instrument) -> List<List<Harmony?>> {
  bars.map(bar => {
    var sounds = List<Harmony?>()
    for slot in bar.slots {
      sounds.push(match slot {
        :chord(chord) => chord.harmony().up(instrument.sounds)
        :no_chord => none
        :hold => sounds[sounds.size - 1]
        :last_bar => panic("a medley has no %")
      })
    }

    sounds
  })
}

test "any medley of generated charts is that of a plain model, for any instrument" (
  seed: u64,
  simplifies: Bool,
  instrument: Instrument,
  moved: Pitch,
) {
  var rng = random.new(seed)
  walk = wander(edit rng, simplifies)
  shares = model.medley(walk.arrangements, walk.joins, walk.builder.app.detail, moved)
  legs = score_of(walk.builder, instrument, moved).legs
  expect legs.size == shares.size
  for index, share in shares {
    bars = sounded(legs[index].bars, instrument)
    expect bars == share.bars.map(bar => bar.map(one => one.map(chord => heard(chord))))
    if index > 0 { expect bars[0][0]?.root == shares[index - 1].next?.root }
    facts = legs[index].caption.split_text(" · ").list()
    expect bars_named(facts[1].cut(' ').1?.cut('(').0 else "") == share.indexes
    expect facts[2] == excerpt.distance(share.moved)
  }
}

test "a medley may have 100,000 chords, held ones and breaks included, but no more" {
  extra = each(0, 1)
  var builder = Builder.new(
    "Title: A\n| {"N.C. ".repeat(49_999)} Cdim | F7 | G6 |\n"
      + "Title: B\n| F7 | G6 {"/ ".repeat(49_998 + extra)}|",
    "Cdim",
  )
  builder.follow("B")
  if extra == 0 {
    expect reloaded(score_of(builder)).chart.bars.size == 3
  } else {
    expect score_of(builder) fails TooLong { chords: 100_001 }
  }
}

// Loads a score's text, and checks that it plays just the score's bars, each once.
fn reloaded(score: Score) -> Tune {
  library = library_of(score.chart_text())
  expect library.problems.is_empty() and library.tunes.size == 1
  tune = library.tunes[0]
  expect tune.chart.warning() is none and tune.chart.title == score.title
  expect tune.chart.key?.name() == score.key?.name()
  expect tune.chart.sections.size == score.legs.size
  shown = score.legs.flat_map(leg => leg.bars)
  expect tune.steps.map(step => step.bar) == List.filled_by(shown.size, bar => bar)
  expect tune.chart.bars.map(bar => bar_text(bar)) == shown.map(bar => bar_text(bar))
  expect sounded(tune.chart.bars, :concert) == sounded(shown, :concert)
  tune
}

test "a score is written as a chart, with a section and a comment for each tune" {
  var builder = Builder.new(
    "Title: A\n| C / / Am | N.C. | D | E | Fdim | F7 | G6 |\nSolos here\n"
      + "Title: B\nKey: A\n| G7 | A6 |",
    "Cdim",
  )
  builder.follow("B")
  expect score_of(builder).chart_text().lines() == [
    "Title: Medley: A / B",
    "",
    "# A · bars 1-5 · same",
    "# This chart may be cut short: it was read only up to line 3.",
    "[1]",
    "| C / / Am | N.C. | D | E |",
    "| Fdim |",
    "",
    "# B · bars 1-2 · down 2 · in G",
    "[2]",
    "| F7 | G6 |",
  ]
  _ = reloaded(score_of(builder))
}

test "any medley of generated charts loads again as it was shown" (
  seed: u64,
  simplifies: Bool,
  moved: Pitch,
) {
  var rng = random.new(seed)
  _ = reloaded(score_of(wander(edit rng, simplifies).builder, :concert, moved))
}

test "a medley loads again whatever its tunes are called" (choices: List<u8>, other: Text) {
  pieces = ["Title:", "Key: ", "[", "]", "|", ":|", "#", " ", "\t", "\u{a0}", "C"]
  var title = choices.map(choice => pieces[choice % pieces.size]).join("") + other
  for ending in line_endings { title = title.replace(ending, "") }
  end = each(line_endings)
  var builder =
    Builder.new("Title: A{title}{end}| Cdim | F7 | G6 |\nTitle: Z{title}{end}| F7 | G6 |", "Cdim")
  builder.app.follow_link(builder.library)
  expect reloaded(score_of(builder)).chart.sections.size == 2
}

const odd_chords = "Bb#5 C#b9 Fbb6/9/E# G♯ø B##Δ/Cb Eb7(b9,#11) Ab♭13 Co7 D-7 F#+ Bb#11/D"

test "a medley loads again whatever its chords and its key, however far it's moved" {
  builder = Builder.new("Title: A\nKey: {each("Cb", "G#m", "Bb#5")}\n| {odd_chords} |", "")
  _ = reloaded(score_of(builder, :concert, each(0..12)))
}

test "a part says who it's for, and has that instrument's key, comments and chords" {
  builder = Builder.new("Title: A\nKey: Eb\n| Eb / Cm7/G | N.C. |\nSolos here", "")
  expect score_of(builder, :e_flat, 2).chart_text().lines() == [
    "Title: Medley: A",
    "For: Eb instruments",
    "Key: D",
    "",
    "# A · bars 1-2 · up 2 · in D",
    "# This chart may be cut short: it was read only up to line 4.",
    "[1]",
    "| D / Bm7/F# | N.C. |",
  ]
}

// Checks that a part loads as the concert chart does, but for its spelling.
fn expect_part_in_concert_pitch(builder: Builder, instrument: Instrument, moved: Pitch) {
  library = library_of(score_of(builder, instrument, moved).chart_text())
  expect library.problems.is_empty() and library.tunes.size == 1
  (part, concert) = (library.tunes[0], reloaded(score_of(builder, :concert, moved)))
  expect part.chart.title == concert.chart.title and part.steps == concert.steps
  expect part.chart.key?.harmony() == concert.chart.key?.harmony()
  expect sounded(part.chart.bars, :concert) == sounded(concert.chart.bars, :concert)
  expect part.chart.sections.map(section => (section.name, section.first_bar))
    == concert.chart.sections.map(section => (section.name, section.first_bar))
}

test "any part of a medley of generated charts loads in concert pitch" (
  seed: u64,
  simplifies: Bool,
  instrument: Instrument,
  moved: Pitch,
) {
  var rng = random.new(seed)
  expect_part_in_concert_pitch(wander(edit rng, simplifies).builder, instrument, moved)
}

test "every instrument's part loads in concert pitch, whatever its chords and its key" {
  builder = Builder.new("Title: A\nKey: {each("Cb", "G#m", "Bb#5")}\n| {odd_chords} |", "")
  for instrument in Instrument.all {
    for moved in 0..12 { expect_part_in_concert_pitch(builder, instrument, moved) }
  }
}
