// Chord charts as they're written. README.md describes the format.
import unicode
import ./chord { Chord }
import ./instrument { Instrument }

// A time through a repeat. The limit keeps a slip such as x4000000000 from using up the memory.
pub type Pass = Int where 1 <= it <= 99

// A form and a % each multiply a repeat, so a tune's length needs a limit too. At a chord to each
// beat of a fast tempo, this is over five hours.
pub const max_chords_played = 100_000

pub type Slot =
  | chord(Chord)
  | no_chord
  | hold      // `/`: the chord before goes on.
  | last_bar  // `%`: the bar that was just played, again. It's alone in its bar.

pub data Bar {
  slots: List<Slot>,
  line: Size,
  opens_repeat: Bool = false,
  closes_repeat: Bool = false,
  // How often the repeat that closes here is played, if the chart says.
  times: Pass? = none,
  // If an ending begins here, these are the passes that take it.
  ending: List<Pass> = [],
}

// A section runs from its first bar to the next section.
pub data Section { name: Text, first_bar: Size, line: Size }

// The names of the sections, in the order that they're played.
pub data Form { names: List<Text>, line: Size }

pub data Chart {
  title: Text = "",
  composer: Text = "",
  key: Chord? = none,
  form: Form? = none,
  bars: List<Bar> = [],
  sections: List<Section> = [],
  // The line that ended the chart, if that may be a mistake of its own and no title at all.
  doubtful_end: Size? = none,
}

pub fn Chart.warning(self) -> Text? {
  "This chart may be cut short: it was read only up to line {try @doubtful_end}."
}

pub data Mistake { line: Size, message: Text }

pub fn too_long(line: Size) -> Mistake {
  Mistake { line, message: "this plays more than {max_chords_played.with_commas()} chords" }
}

// The lines of one chart, without its comments and blank lines.
pub type Source {
  lines: List<Line>,
  pub readonly doubtful_end: Size? = none,
  // Whether it was ended by a heading that has more bars below it.
  ends_between_bars: Bool = false,
}

data Line { number: Size, text: Text }

pub fn Source.text(self) -> Text { @lines.map(line => line.text).join("\n") }

// Returns none if the first line isn't a title with a name.
pub fn Source.title(self) -> Str? {
  (name, value) = try heading((try @lines.first()).text)
  if name == "title" and not value.is_empty() { value } else { none }
}

// Splits a file into its charts, so that a mistake in one leaves the others readable. A title can
// be damaged in any way, so below a chart's first bar, any line that isn't its own begins another.
// A title can also be missing, so a heading between two bars does too.
pub fn split(file: Str) -> List<Source> {
  lines = lines_of(file)
  var sources = List<Source>(), above = Outline {}
  for index, line in lines {
    is_between_bars =
      above.has_bars and is_optional_heading(line.text) and above.reaches_bar(lines[index..])
    if sources.is_empty() or is_between_bars or not above.is_continued_by(line.text) {
      if not sources.is_empty() and not resembles_title(line.text) {
        edit ended = sources[sources.size - 1]
        ended.doubtful_end = line.number
        ended.ends_between_bars = is_between_bars
      }

      sources.push(Source { lines: [] })
      above = Outline {}
    }

    above.add(line.text)
    sources[sources.size - 1].lines.push(line)
  }

  sources
}

fn lines_of(file: Str) -> List<Line> {
  var lines = List<Line>()
  for index, padded in file.lines().flat_map(line => unicode.split_where(line, ends_line)) {
    // Files that were joined into one may each have begun with a byte order mark.
    text = unicode.trim(padded.trim_prefix("\u{feff}"))
    if text.is_empty() or text.starts_with("#") { continue }
    lines.push(Line { number: index + 1, text })
  }

  lines
}

// These are the line endings that Str.lines doesn't know, as old Macs and word processors write.
fn ends_line(char: Char) -> Bool {
  char is '\r' | '\u{b}' | '\u{c}' | '\u{85}' | '\u{2028}' | '\u{2029}'
}

// What's been seen of a chart, to tell where it ends.
type Outline {
  headings: Set<Text> = Set(),
  section_words: Set<Text> = Set(),
  // Its music may begin with a section's name or a repeat sign, on a line above its first bar.
  has_music: Bool = false,
  has_bars: Bool = false,
}

fn Outline.add(edit self, text: Str) {
  if heading(text) is some((name, _)) {
    @headings.add(name)
  } else if is_music(text) {
    @has_music = true
    if has_bar(text) and not resembles_title(text) { @has_bars = true }
  }

  if text.strip_prefix("[") is some(label) {
    for word in label.cut(']').0.words() { @section_words.add(word) }
  }
}

// The format has none of these, but they're no damaged titles either. They stay in their chart as
// mistakes, so that it isn't loaded as if it ended there.
const direction_headings = ["tempo", "time", "feel", "style"]

const direction_words = [
  "dc", "ds", "da", "capo", "dal", "segno", "al", "to", "coda", "fine", "repeat", "times", "x",
]

fn Outline.is_continued_by(self, text: Str) -> Bool {
  if heading(text) is some(("title", _)) { return false }
  if not @has_music { return true }
  if resembles_title(text) { return false }
  (name, value) = heading(text) else return is_music(text) or @is_stray_music(text)
  if is_optional_heading(text) { return not @headings.has(name) }
  direction_headings.has(name) or value.starts_with("|") or @is_stray_music(text)
}

// Whether these lines have a bar before any title, whole or damaged. A repeated heading doesn't
// count as one here, since the headings above it may be the next tune's too.
fn Outline.reaches_bar(self, lines: [Line]) -> Bool {
  for line in lines {
    if is_optional_heading(line.text) { continue }
    if not @is_continued_by(line.text) { return false }
    if has_bar(line.text) { return true }
  }

  false
}

// Whether a line begins with Title:, give or take one key.
fn resembles_title(text: Str) -> Bool {
  (start, _) = text.cut_text(": ")
  if start.starts_with("[") and start.has(']') { return false }
  word = letters_of(start)
  if text.lower_ascii().starts_with("title") or word == "titel" { return true }
  4 <= word.size <= 6 and [0, 1, 2, 3, 4].any(slip => {
    word.starts_with("title"[..slip]) and word.ends_with("title"[slip + 1..])
  })
}

// Whether a line is chords, a form or a direction, even with a slip in it. The names of chords
// and sections are counted apart from directions, so that A Fine Romance is still a title.
fn Outline.is_stray_music(self, text: Str) -> Bool {
  words = text.words().filter(word => not word.trim_chars("-").is_empty())
  others = words.filter(word => not direction_words.has(letters_of(word)))
  directions = words.size - others.size
  names =
    others.count(word => parse_slot(word) is not none or @section_words.has(word.trim_suffix(",")))
  not words.is_empty() and (names == others.size or 2 * max(names, directions) > words.size)
}

// Returns a word's letters alone, in lower case.
fn letters_of(word: Str) -> Text {
  unicode.split_where(word, char => not unicode.is_letter(char)).join("").lower_ascii()
}

fn is_music(text: Str) -> Bool { text.has('|') or text.starts_with("[") }

const signs_and_spaces = ascii_set("|:] \t")

// Whether a line of music has more than a section's name, bar lines and counts.
fn has_bar(text: Str) -> Bool {
  bars = if text.starts_with("[") { text.cut(']').1 else "" } else { text }
  bars.has('|')
    and bars.split_in(signs_and_spaces).any(word => not word.is_empty() and not is_count(word))
}

fn is_count(word: Str) -> Bool { word.starts_with("x") }

fn is_optional_heading(text: Str) -> Bool {
  heading(text) is some(("composer" | "key" | "form", _))
}

// Reads a line such as "Title: Avalon" as its name, in lower case, and its value.
fn heading(text: Str) -> (Text, Str)? {
  (name, rest) = text.cut(':')
  value = try rest
  if name.is_empty() or not name.bytes.all(byte => byte.is_letter()) { return none }
  if value.starts_with("|") { return none }  // As in the bar Am:|
  (name.lower_ascii(), value.trim())
}

type Reader {
  chart: Chart,
  line: Size = 0,
  headings: Set<Text> = Set(),
  // The line of a |: whose first bar hasn't been read yet.
  opening: Size? = none,
  written_for: Instrument = :concert,
}

// The result is in concert pitch, even if the source is a player's part.
pub fn parse(source: Source) -> Chart {
  if source.title() is none and source.lines.first() is some(first) {
    fail Mistake { line: first.number, message: "a chart begins with Title: and a name" }
  }

  var reader = Reader { chart: Chart { doubtful_end: source.doubtful_end } }
  for line in source.lines {
    reader.line = line.number
    reader.read_line(line.text)
  }

  if source.ends_between_bars { reader.drop_lead_in() }
  if reader.opening is some(line) { fail Mistake { line, message: "no bar follows this |:" } }
  reader.check_last_section()
  if reader.chart.bars.is_empty() { fail reader.mistake("this chart has no bars") }
  reader.written_for.in_concert_pitch(take reader.chart)
}

fn Reader.mistake(self, message: Str) -> Mistake { Mistake { line: @line, message } }

fn Reader.read_line(edit self, text: Str) {
  if heading(text) is some((name, value)) { return @read_heading(name, value) }
  label = text.strip_prefix("[") else return @read_bars(text)
  (name, some(rest)) = label.cut(']') else fail @mistake("this section's name has no ]")
  @begin_section(name.trim())
  if not rest.is_blank() { @read_bars(rest) }
}

fn Reader.begin_section(edit self, name: Str) {
  if name.is_blank() { fail @mistake("this section has no name") }
  if name.has('|') {
    fail @mistake("a section's name can't have a | in it: bars go after its ]")
  }

  if parse_ending(name) is not none {
    fail @mistake(
      "an ending's number goes inside its first bar, as in |{name} G7 |, and not in brackets"
    )
  }

  @check_last_section()
  @chart.sections.push(Section { name, first_bar: @chart.bars.size, line: @line })
}

// A section's name or a |: after the last bar belongs to the bars that were cut off.
fn Reader.drop_lead_in(edit self) {
  @opening = none
  if @chart.sections.last()?.first_bar == @chart.bars.size { _ = @chart.sections.pop() }
}

fn Reader.check_last_section(self) {
  if @chart.sections.last() is some(section) and section.first_bar == @chart.bars.size {
    fail Mistake { line: section.line, message: "section {section.name} has no bars" }
  }
}

fn Reader.read_heading(edit self, name: Str, value: Str) {
  if @headings.has(name) { fail @mistake("this chart already has a {name}") }
  @headings.add(name)
  match name {
    "title" => @chart.title = value
    "composer" => @chart.composer = value
    "key" => @chart.key = chord.parse(value) else fail @mistake("write a key as in Bb or Gm")
    "form" => @chart.form = Form { names: section_names(value), line: @line }
    "for" if Instrument.from_readers(value) is some(named) => @written_for = named
    else => fail @mistake("the headings are Title, Composer, Key and Form, not {name}")
  }
}

// Commas are needed only if a name has a space in it.
fn section_names(form: Str) -> List<Text> {
  form.split(if form.has(',') { ',' } else { ' ' })
    .map(name => copy name.trim())
    .filter(name => not name.is_empty())
}

fn Reader.read_bars(edit self, text: Str) {
  plain = text.replace("|]", "||")
  cells = plain.split('|').list()
  if cells.size == 1 { fail @mistake("bars go between | signs") }
  for index, cell in cells {
    if 0 < index < cells.size - 1 and is_blank_cell(cell) {
      is_between_repeats =
        cells[index - 1].ends_with(":") and not cell.has(':') and cells[index + 1].starts_with(":")
      if is_between_repeats { continue }
      fail @mistake("a bar is empty: write / to hold the chord, or N.C.")
    }

    if cell.is_empty() { continue }
    follows_repeat = cells[..index].last_where(before => not before.is_empty()) is some(before)
      and before.ends_with(":")
    position: Position = match index {
      0 => :left_margin
      _ if index == cells.size - 1 => :right_margin
      else => :between_bar_lines
    }

    @read_cell(cell, position, follows_repeat: follows_repeat)
  }
}

// A double bar and a :|: have nothing inside them, not even a space.
fn is_blank_cell(cell: Str) -> Bool {
  inside = cell.trim_chars(":")
  not inside.is_empty() and unicode.trim(inside).is_empty()
}

// Where a cell is on its line. Only one that has a bar line on both sides can be a bar.
type Position = left_margin | between_bar_lines | right_margin

// Reads what's between two bar lines, or in a margin, including the dots of any repeat signs.
fn Reader.read_cell(edit self, cell: Str, position: Position, follows_repeat: Bool) {
  var inside = cell, bar = Bar { slots: [], line: @line }
  if position is not :left_margin and inside.strip_prefix(":") is some(rest) {
    @opening = @line
    inside = rest
  }

  for index, word in inside.trim_suffix(":").words().list() {
    if bar.slots.is_empty() and is_count(word) {
      @read_times(word, is_at_closing: follows_repeat and index == 0 and @opening is none)
    } else if bar.slots.is_empty() and bar.ending.is_empty() and word.bytes[0].is_digit() {
      bar.ending = parse_ending(word)
        else fail @mistake("write an ending as in 1. or 1,2. with a space after it, not {word}")
    } else {
      bar.slots.push(@read_slot(word, position))
    }
  }

  @add_bar(bar)
  if inside.ends_with(":") { @close_repeat() }
}

fn Reader.read_slot(self, word: Str, position: Position) -> Slot {
  slot = parse_slot(word) else fail @mistake("{word} isn't a chord")
  match position {
    :between_bar_lines => slot
    :left_margin => fail @mistake(
      "{word} has no bar line before it: begin the line with |, or name a section as in [A]"
    )
    :right_margin => fail @mistake("{word} has no bar line after it: end the line with |")
  }
}

fn Reader.add_bar(edit self, take bar: Bar) {
  if bar.slots.is_empty() {
    if not bar.ending.is_empty() {
      fail @mistake("an ending's number goes inside its first bar")
    }

    return
  }

  if bar.slots.size > 1 and bar.slots.has(:last_bar) { fail @mistake("% stands for a whole bar") }
  @chart.bars.push(Bar { ..bar, opens_repeat: @opening.take() is not none })
}

fn Reader.close_repeat(edit self) {
  if @chart.bars.is_empty() or @opening is not none { fail @mistake("this repeat has no bars") }
  edit bar = @chart.bars[@chart.bars.size - 1]
  if bar.closes_repeat {
    fail Mistake { line: @line, message: "this repeat is closed twice" }
  }

  bar.closes_repeat = true
}

// Anywhere but right after a :|, a count may be meant for the next repeat.
fn Reader.read_times(edit self, word: Str, is_at_closing: Bool) {
  times = parse_pass(word[1..]) else fail @mistake("a count runs from x1 to x99, unlike {word}")
  if not is_at_closing { fail @mistake("{word} has to follow a :|") }
  @chart.bars[@chart.bars.size - 1].times = times
}

fn parse_ending(word: Str) -> List<Pass>? {
  numbers = try word.strip_suffix(".")
  var passes = List<Pass>()
  for number in numbers.split(',') { passes.push(try parse_pass(number)) }
  passes
}

fn parse_pass(digits: Str) -> Pass? { Pass.of(try digits.parse_digits(10)) }

fn parse_slot(word: Str) -> Slot? {
  match word {
    "/" => :hold
    "%" => :last_bar
    "N.C." | "NC" => :no_chord
    else => :chord(try chord.parse(word))
  }
}
