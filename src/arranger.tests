// Makes up charts that use all of the format, and keeps what each should sound like. This knows a
// chart by how it was built, and uses none of the program's code.
import random { Rng }

// The first two are one family, as are the last two.
pub const kinds = ["", "6", "7", "13"]

// Few roots, so that progressions recur. `kind` is an index in `kinds`, and the bass is counted
// from the root.
pub data Drawn { root: Int, kind: Int, bass: Int }

// One sounding of a slot. `step` counts the bars played before, and `chord` is none in a break.
pub data Played { step: Int, bar: Int, slot: Int, chord: Drawn? }

// `words` has each bar's slots as they're written, and `order` the bars as they're played.
pub data Arrangement { text: Text, words: List<List<Text>>, order: List<Int>, played: List<Played> }

pub fn draw_chord(edit rng: Rng) -> Drawn {
  Drawn { root: rng.below(3) * 5, kind: rng.below(4), bass: [0, 0, 0, 0, 4, 7][rng.below(6)] }
}

pub fn Drawn.up(self, semitones: Int) -> Drawn { Drawn { ..self, root: (@root + semitones) % 12 } }

pub fn Drawn.symbol(self, edit rng: Rng) -> Text {
  bass = if @bass == 0 { "" } else { "/" + spelled(@root + @bass, edit rng) }
  spelled(@root, edit rng) + kinds[@kind] + bass
}

const spellings = ["B# C# D D# E E# F# G G# A A# B", "C Db D Eb Fb F Gb G Ab A Bb Cb"]

pub fn note_name(pitch: Int, is_sharp: Bool) -> Text {
  spellings[if is_sharp { 0 } else { 1 }].words().list()[pitch % 12]
}

fn spelled(pitch: Int, edit rng: Rng) -> Text { note_name(pitch, is_sharp: rng.below(2) == 0) }

type Mark = chord(Drawn) | no_chord | hold | last_bar

type Arranger {
  rng: Rng,
  key: Int,
  text: Text = "",
  bars: List<List<Mark>> = [],
  words: List<List<Text>> = [],
  // Whether the next slot is the first to be played, and so has nothing to hold.
  is_opening: Bool = false,
}

pub fn arrange(edit rng: Rng) -> Arrangement {
  count = 1 + rng.below(3)
  var form = List.filled_by(count, section => Int(section))
  var arranger = Arranger { rng: random.new(u64(rng.below(1 << 40))), key: rng.below(12) }
  if rng.below(2) == 0 {
    for _ in 0..rng.below(3) { form.push(rng.below(count)) }
    rng.shuffle(edit form)
    arranger.text.add("Form: {form.map(section => "S{section}").join(" ")}\n")
  }

  var sections = List<List<Int>>()
  for section in 0..count {
    arranger.text.add("[S{section}]\n")
    arranger.is_opening = section == form[0]
    var bars = arranger.write_strain()
    if rng.below(2) == 0 { bars += arranger.write_strain() }
    sections.push(bars)
  }

  order = form.flat_map(section => sections[section])
  Arrangement {
    text: arranger.text,
    words: arranger.words,
    order,
    played: play(arranger.bars, order),
  }
}

// Writes some plain bars or a repeat, and returns its bars in the order that it calls for.
fn Arranger.write_strain(edit self) -> List<Int> {
  // The first repeat needs no opening.
  opening = if @bars.is_empty() and @rng.below(2) == 0 { "|" } else { "|:" }
  passes = 2 + @rng.below(3)
  (body, endings) = match @rng.below(5) {
    0 => return @write_bars("|", "|")
    1 => (@write_bars(opening, ":|"), List.filled(2, List<Int>()))
    2 => (@write_bars(opening, ":| x{passes - 1}"), List.filled(passes - 1, List<Int>()))
    else => (@write_bars(opening, "|"), @write_endings(passes))
  }

  endings.flat_map(ending => body + ending)
}

// Shares the passes among two or three endings, and returns the bars that end each pass.
fn Arranger.write_endings(edit self, passes: Int) -> List<List<Int>> {
  var groups = List.filled(3, List<Int>()), endings = List.filled(passes, List<Int>())
  apart_from_last = 1 + @rng.below(passes - 1)
  for pass in 1..passes {
    groups[@rng.below(if pass == apart_from_last { 2 } else { 3 })].push(pass)
  }

  groups[2].push(passes)
  for group in groups.filter(group => not group.is_empty()) {
    numbers = group.map(pass => "{pass}").join(",")
    bars = @write_bars("|{numbers}.", if group == [passes] { "|" } else { ":|" })
    for pass in group { endings[pass - 1] = bars }
  }

  endings
}

fn Arranger.write_bars(edit self, before: Str, after: Str) -> List<Int> {
  first = @bars.size
  for _ in 0..1 + @rng.below(3) {
    marks = @draw_bar()
    var words = List<Text>()
    for mark in marks {
      words.push(match mark {
        :chord(chord) => chord.symbol(edit @rng)
        :no_chord => "N.C."
        :hold => "/"
        :last_bar => "%"
      })
    }

    @bars.push(marks)
    @words.push(words)
  }

  @text.add("{before} {@words[first..].map(words => words.join(" ")).join(" | ")} {after}\n")
  List.filled_by(@bars.size - first, index => first + index)
}

fn Arranger.draw_bar(edit self) -> List<Mark> {
  if not @is_opening and @rng.below(6) == 0 { return [:last_bar] }
  var marks = List<Mark>()
  for _ in 0..1 + @rng.below(3) {
    marks.push(match @rng.below(10) {
      0 => :no_chord
      1 | 2 if not @is_opening => :hold
      else => :chord(draw_chord(edit @rng).up(@key))
    })

    @is_opening = false
  }

  marks
}

fn play(bars: [List<Mark>], order: [Int]) -> List<Played> {
  var played = List<Played>()
  for step, bar in order {
    for slot, mark in bars[bar] {
      chords: List<Drawn?> = match mark {
        :chord(chord) => [chord]
        :no_chord => [none]
        :hold => [played[played.size - 1].chord]
        :last_bar => played.filter(one => one.step == step - 1).map(one => one.chord)
      }

      for chord in chords { played.push(Played { step, bar, slot, chord }) }
    }
  }

  played
}
