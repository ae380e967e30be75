// Reads one chart's lines, or says what's wrong with them. README.md describes the format.
import unicode
import ./chart { Bar, Chart, Form, Mistake, Section, Slot }
import ./chord
import ./instrument { Instrument }
import ./notation { heading, is_count, parse_ending, parse_pass, parse_slot, section_label }
import ./splitting { Source }
import ./transposition

type Reader {
  chart: Chart,
  line: Size = 0,
  headings: Set<Text> = Set(),
  // The line of a |: whose first bar hasn't been read yet.
  opening: Size? = none,
  written_for: Instrument = :concert,
}

// The result is in concert pitch, even if the source is a player's part.
pub fn parse(source: Source) -> Chart {
  if source.title() is none and source.lines.first() is some(first) {
    fail Mistake { line: first.number, message: "a chart begins with Title: and a name" }
  }

  var reader = Reader { chart: Chart { doubtful_end: source.doubtful_end() } }
  for line in source.lines {
    reader.line = line.number
    reader.read_line(line.text)
  }

  if source.ended_by is :heading_between_bars(_) { reader.drop_lead_in() }
  if reader.opening is some(line) { fail Mistake { line, message: "no bar follows this |:" } }
  reader.check_last_section()
  if reader.chart.bars.is_empty() { fail reader.mistake("this chart has no bars") }
  transposition.in_concert_pitch(take reader.chart, reader.written_for)
}

fn Reader.mistake(self, message: Str) -> Mistake { Mistake { line: @line, message } }

fn Reader.read_line(edit self, text: Str) {
  if heading(text) is some((name, value)) { return @read_heading(name, value) }
  label = section_label(text) else return @read_bars(text)
  rest = label.rest else fail @mistake("this section's name has no ]")
  @begin_section(label.name)
  if not rest.is_blank() { @read_bars(rest) }
}

fn Reader.begin_section(edit self, name: Str) {
  if name.is_blank() { fail @mistake("this section has no name") }
  if name.has('|') {
    fail @mistake("a section's name can't have a | in it: bars go after its ]")
  }

  if parse_ending(name) is not none {
    fail @mistake(
      "an ending's number goes inside its first bar, as in |{name} G7 |, and not in brackets"
    )
  }

  @check_last_section()
  @chart.sections.push(Section { name, first_bar: @chart.bars.size, line: @line })
}

// A section's name or a |: after the last bar belongs to the bars that were cut off.
fn Reader.drop_lead_in(edit self) {
  @opening = none
  if @chart.sections.last()?.first_bar == @chart.bars.size { _ = @chart.sections.pop() }
}

fn Reader.check_last_section(self) {
  if @chart.sections.last() is some(section) and section.first_bar == @chart.bars.size {
    fail Mistake { line: section.line, message: "section {section.name} has no bars" }
  }
}

fn Reader.read_heading(edit self, name: Str, value: Str) {
  if @headings.has(name) { fail @mistake("this chart already has a {name}") }
  @headings.add(name)
  match name {
    "title" => @chart.title = value
    "composer" => @chart.composer = value
    "key" => @chart.key = chord.parse(value) else fail @mistake("write a key as in Bb or Gm")
    "form" => @chart.form = Form { names: section_names(value), line: @line }
    "for" if Instrument.from_readers(value) is some(named) => @written_for = named
    else => fail @mistake("the headings are Title, Composer, Key and Form, not {name}")
  }
}

// Commas are needed only if a name has a space in it.
fn section_names(form: Str) -> List<Text> {
  form.split(if form.has(',') { ',' } else { ' ' })
    .map(name => copy name.trim())
    .filter(name => not name.is_empty())
}

fn Reader.read_bars(edit self, text: Str) {
  plain = text.replace("|]", "||")
  cells = plain.split('|').list()
  if cells.size == 1 { fail @mistake("bars go between | signs") }
  var follows_repeat = false
  for index, cell in cells {
    margin: Margin? = match kind_of_cell(cells, index) {
      :gap => continue
      :blank_bar => fail @mistake("a bar is empty: write / to hold the chord, or N.C.")
      :margin(side) => side
      :between_bar_lines => none
    }

    @read_cell(cell, margin, follows_repeat: follows_repeat)
    follows_repeat = cell.ends_with(":")
  }
}

// Bar lines cut a line into cells. Only a cell that has one on both sides can be a bar.
type CellKind =
  | gap  // There's nothing to read inside a double bar, or between two repeats.
  | blank_bar
  | margin(Margin)
  | between_bar_lines

// A margin may have a count or a repeat's dots. `complaint` is for a chord that's found there.
table Margin | complaint: Str {
  left       | "has no bar line before it: begin the line with |, or name a section as in [A]"
  right      | "has no bar line after it: end the line with |"
}

fn kind_of_cell(cells: [Str], index: Size) -> CellKind {
  cell = cells[index]
  if cell.is_empty() { return :gap }
  if index == 0 { return :margin(:left) }
  if index == cells.size - 1 { return :margin(:right) }
  if not is_blank_cell(cell) { return :between_bar_lines }
  is_between_repeats =
    cells[index - 1].ends_with(":") and not cell.has(':') and cells[index + 1].starts_with(":")
  if is_between_repeats { :gap } else { :blank_bar }
}

// Whether it has spaces, and nothing else but the dots of repeat signs.
fn is_blank_cell(cell: Str) -> Bool {
  inside = cell.trim_chars(":")
  not inside.is_empty() and unicode.trim(inside).is_empty()
}

// A cell includes the dots of the repeat signs on either side of it.
fn Reader.read_cell(edit self, cell: Str, margin: Margin?, follows_repeat: Bool) {
  var inside = cell, bar = Bar { slots: [], line: @line }
  if margin is not some(:left) and inside.strip_prefix(":") is some(rest) {
    @opening = @line
    inside = rest
  }

  for index, word in inside.trim_suffix(":").words().list() {
    if bar.slots.is_empty() and is_count(word) {
      @read_times(word, is_at_closing: follows_repeat and index == 0 and @opening is none)
    } else if bar.slots.is_empty() and bar.ending.is_empty() and word.bytes[0].is_digit() {
      bar.ending = parse_ending(word)
        else fail @mistake("write an ending as in 1. or 1,2. with a space after it, not {word}")
    } else {
      bar.slots.push(@read_slot(word, margin))
    }
  }

  @add_bar(bar)
  if inside.ends_with(":") { @close_repeat() }
}

fn Reader.read_slot(self, word: Str, margin: Margin?) -> Slot {
  slot = parse_slot(word) else fail @mistake("{word} isn't a chord")
  if margin is some(side) { fail @mistake("{word} {side.complaint}") }
  slot
}

fn Reader.add_bar(edit self, take bar: Bar) {
  if bar.slots.is_empty() {
    if not bar.ending.is_empty() {
      fail @mistake("an ending's number goes inside its first bar")
    }

    return
  }

  if bar.slots.size > 1 and bar.slots.has(:last_bar) { fail @mistake("% stands for a whole bar") }
  @chart.bars.push(Bar { ..bar, opens_repeat: @opening.take() is not none })
}

fn Reader.close_repeat(edit self) {
  if @chart.bars.is_empty() or @opening is not none { fail @mistake("this repeat has no bars") }
  edit bar = @chart.bars[@chart.bars.size - 1]
  if bar.closes_repeat {
    fail Mistake { line: @line, message: "this repeat is closed twice" }
  }

  bar.closes_repeat = true
}

// Anywhere but right after a :|, a count may be meant for the next repeat.
fn Reader.read_times(edit self, word: Str, is_at_closing: Bool) {
  times = parse_pass(word[1..]) else fail @mistake("a count runs from x1 to x99, unlike {word}")
  if not is_at_closing { fail @mistake("{word} has to follow a :|") }
  @chart.bars[@chart.bars.size - 1].times = times
}
