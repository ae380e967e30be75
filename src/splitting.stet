// Cuts a file into its charts, which takes some guessing where a title is damaged or missing.
import unicode
import ./notation { heading, is_count, parse_slot, section_label }

// The lines of one chart, without its comments and blank lines.
pub type Source { pub readonly lines: List<Line>, pub readonly ended_by: Boundary = :end_of_file }

pub data Line { number: Size, text: Text }

pub type Boundary =
  | end_of_file
  | title  // It may have a slip in it, as Titel: does.
  | stray_line(line: Size)
  | heading_between_bars(line: Size)

// Returns the line that ended it, if that may be a mistake of its own and no new chart at all.
pub fn Source.doubtful_end(self) -> Size? {
  match @ended_by {
    :end_of_file | :title => none
    :stray_line(line) | :heading_between_bars(line) => line
  }
}

pub fn Source.text(self) -> Text { @lines.map(line => line.text).join("\n") }

// Returns none if the first line isn't a title with a name.
pub fn Source.title(self) -> Str? {
  (name, value) = try heading((try @lines.first()).text)
  if name == "title" and not value.is_empty() { value } else { none }
}

// Splits a file into its charts, so that a mistake in one leaves the others readable. A title can
// be damaged in any way, so below a chart's first bar, any line that isn't its own begins another.
// A title can also be missing, so a heading between two bars does too.
pub fn split(file: Str) -> List<Source> {
  lines = lines_of(file)
  var sources = List<Source>(), above = Outline {}
  for index, line in lines {
    if sources.is_empty() {
      sources.push(Source { lines: [] })
    } else if above.boundary_at(lines[index..]) is some(boundary) {
      sources[sources.size - 1].ended_by = boundary
      sources.push(Source { lines: [] })
      above = Outline {}
    }

    above.add(line.text)
    sources[sources.size - 1].lines.push(line)
  }

  sources
}

fn lines_of(file: Str) -> List<Line> {
  var lines = List<Line>()
  for index, padded in file.lines().flat_map(line => unicode.split_where(line, ends_line)) {
    // Files that were joined into one may each have begun with a byte order mark.
    text = unicode.trim(padded.trim_prefix("\u{feff}"))
    if text.is_empty() or text.starts_with("#") { continue }
    lines.push(Line { number: index + 1, text })
  }

  lines
}

// These are the line endings that Str.lines doesn't know, as old Macs and word processors write.
fn ends_line(char: Char) -> Bool {
  char is '\r' | '\u{b}' | '\u{c}' | '\u{85}' | '\u{2028}' | '\u{2029}'
}

// What's been seen of a chart, to tell where it ends.
type Outline {
  headings: Set<Text> = Set(),
  section_words: Set<Text> = Set(),
  // Its music may begin with a section's name or a repeat sign, on a line above its first bar.
  has_music: Bool = false,
  has_bars: Bool = false,
}

fn Outline.add(edit self, text: Str) {
  if heading(text) is some((name, _)) {
    @headings.add(name)
  } else if is_music(text) {
    @has_music = true
    if has_bar(text) and not resembles_title(text) { @has_bars = true }
  }

  if section_label(text) is some(label) {
    for word in label.name.words() { @section_words.add(word) }
  }
}

// Returns how the first of these lines ends the chart, or none if it belongs to the chart.
fn Outline.boundary_at(self, lines: [Line]) -> Boundary? {
  line = lines[0]
  if @has_bars and is_optional_heading(line.text) and @reaches_bar(lines) {
    return :heading_between_bars(line.number)
  }

  if @is_continued_by(line.text) { return none }
  if resembles_title(line.text) { :title } else { :stray_line(line.number) }
}

// The format has none of these, but they're no damaged titles either. They stay in their chart as
// mistakes, so that it isn't loaded as if it ended there.
const direction_headings = ["tempo", "time", "feel", "style"]

const direction_words = [
  "dc", "ds", "da", "capo", "dal", "segno", "al", "to", "coda", "fine", "repeat", "times", "x",
]

fn Outline.is_continued_by(self, text: Str) -> Bool {
  if heading(text) is some(("title", _)) { return false }
  if not @has_music { return true }
  if resembles_title(text) { return false }
  (name, value) = heading(text) else return is_music(text) or @is_stray_music(text)
  if is_optional_heading(text) { return not @headings.has(name) }
  direction_headings.has(name) or value.starts_with("|") or @is_stray_music(text)
}

// Whether these lines have a bar before any title, whole or damaged. A repeated heading doesn't
// count as one here, since the headings above it may be the next tune's too.
fn Outline.reaches_bar(self, lines: [Line]) -> Bool {
  for line in lines {
    if is_optional_heading(line.text) { continue }
    if not @is_continued_by(line.text) { return false }
    if has_bar(line.text) { return true }
  }

  false
}

// Whether a line begins with Title:, give or take one key.
fn resembles_title(text: Str) -> Bool {
  (start, _) = text.cut_text(": ")
  if section_label(start)?.rest is not none { return false }
  word = letters_of(start)
  if text.lower_ascii().starts_with("title") or word == "titel" { return true }
  4 <= word.size <= 6 and [0, 1, 2, 3, 4].any(slip => {
    word.starts_with("title"[..slip]) and word.ends_with("title"[slip + 1..])
  })
}

// Whether a line is chords, a form or a direction, even with a slip in it. The names of chords
// and sections are counted apart from directions, so that A Fine Romance is still a title.
fn Outline.is_stray_music(self, text: Str) -> Bool {
  words = text.words().filter(word => not word.trim_chars("-").is_empty())
  others = words.filter(word => not direction_words.has(letters_of(word)))
  directions = words.size - others.size
  names =
    others.count(word => parse_slot(word) is not none or @section_words.has(word.trim_suffix(",")))
  not words.is_empty() and (names == others.size or 2 * max(names, directions) > words.size)
}

// Returns a word's letters alone, in lower case.
fn letters_of(word: Str) -> Text {
  unicode.split_where(word, char => not unicode.is_letter(char)).join("").lower_ascii()
}

fn is_music(text: Str) -> Bool { text.has('|') or section_label(text) is not none }

const signs_and_spaces = ascii_set("|:] \t")

// Whether a line of music has more than a section's name, bar lines and counts.
fn has_bar(text: Str) -> Bool {
  bars = if section_label(text) is some(label) { label.rest else "" } else { text }
  bars.has('|')
    and bars.split_in(signs_and_spaces).any(word => not word.is_empty() and not is_count(word))
}

fn is_optional_heading(text: Str) -> Bool {
  heading(text) is some(("composer" | "key" | "form", _))
}
