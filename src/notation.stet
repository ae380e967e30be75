// The words and signs that a chart's lines are made of.
import ./chart { Pass, Slot }
import ./chord { Chord }

// Reads a line such as "Title: Avalon" as its name, in lower case, and its value.
pub fn heading(text: Str) -> (Text, Str)? {
  (name, rest) = text.cut(':')
  value = try rest
  if name.is_empty() or not name.bytes.all(byte => byte.is_letter()) { return none }
  if value.starts_with("|") { return none }  // As in the bar Am:|
  (name.lower_ascii(), value.trim())
}

// The name that begins a line such as "[A] | C |", and what follows it. `rest` is none if the ] is
// missing.
pub data SectionLabel { name: Str, rest: Str? }

pub fn section_label(text: Str) -> SectionLabel? {
  (name, rest) = (try text.strip_prefix("[")).cut(']')
  SectionLabel { name: name.trim(), rest }
}

pub fn parse_slot(word: Str) -> Slot? {
  match word {
    "/" => :hold
    "%" => :last_bar
    "N.C." | "NC" => :no_chord
    else => :chord(try chord.parse(word))
  }
}

pub fn slot_name(slot: Slot, name_of: fn(Chord) -> Text) -> Text {
  match slot {
    :chord(chord) => name_of(chord)
    :no_chord => "N.C."
    :hold => "/"
    :last_bar => "%"
  }
}

pub fn is_count(word: Str) -> Bool { word.starts_with("x") }

pub fn parse_ending(word: Str) -> List<Pass>? {
  numbers = try word.strip_suffix(".")
  var passes = List<Pass>()
  for number in numbers.split(',') { passes.push(try parse_pass(number)) }
  passes
}

pub fn parse_pass(digits: Str) -> Pass? { Pass.of(try digits.parse_digits(10)) }
