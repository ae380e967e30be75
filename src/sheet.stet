// Lays the bars of a chart or a medley out in rows, as a copyist would.
import printf
import unicode
import ./chart { Bar, Chart }
import ./chord { Chord }
import ./notation { slot_name }
import ./tune { Place }

const bars_per_row = 4
const widest_even_bar = 26
const widest_section_name = 12
const room_after_bars = "| x99".size

pub type Role = section | number | sign | slot(Place)
pub data Piece { text: Text, role: Role }

// `first` is the first slot that isn't in a row above. A row is wider than the window only if a
// chord or a sign can't fit by itself.
pub data BarRow { first: Place, last_bar: Size, pieces: List<Piece>, width: Int }

// The widths that all the rows of a chart or a medley share, so that they line up. A bar is wider
// than `even_width` only if it needs more for its chords.
pub type Grid { columns: Size, name_width: Size, number_width: Int, room: Int, even_width: Int }

// `name_width` is the room in the margin for a section's name.
pub fn Grid.new(columns: Size, bar_count: Size, name_width: Size) -> Grid {
  number_width = "{bar_count}".size + 1
  room = columns - name_width - number_width - 1 - room_after_bars
  even_width = min(room / bars_per_row, widest_even_bar)
  Grid { columns, name_width, number_width, room, even_width }
}

// Each section begins a new row.
pub fn lay_out(chart: Chart, columns: Size, name_of: fn(Chord) -> Text) -> List<BarRow> {
  names = chart.sections.map(section => printable(section.name))
  longest_name = names.map(name => unicode.display_width(name)).max() else 0
  grid = Grid.new(columns, chart.bars.size, min(longest_name, widest_section_name))

  // There may be bars before the first section.
  starts = chart.sections.map(section => section.first_bar) + [chart.bars.size]
  var rows = grid.lay_out(chart.bars[..starts[0]], 0, name_of)
  for index, name in names {
    (first, end) = (starts[index], starts[index + 1])
    rows.append(grid.lay_out(chart.bars[first..end], first, name_of, section: name))
  }

  rows
}

// Lays out bars that begin a new row, and come after `bars_before` others.
pub fn Grid.lay_out(
  self,
  bars: [Bar],
  bars_before: Size,
  name_of: fn(Chord) -> Text,
  section: Str = "",
) -> List<BarRow> {
  var rows = List<BarRow>(), at: Size = 0
  while at < bars.size {
    start = at
    first = Place { bar: bars_before + at, slot: 0 }
    var used = 0, pieces = List<Piece>()
    margin: List<Piece> = [
      Piece { text: unicode.fit(if at == 0 { section } else { "" }, @name_width), role: :section },
      Piece { text: "{first.bar + 1}".pad_start(@number_width) + " ", role: :number },
    ]
    while at < min(bars.size, start + bars_per_row) {
      bar = bar_pieces(bars[at], bars_before + at, @even_width, name_of)
      used += width_of(bar)
      if at > start and (used > @room or ends_row(bars[at - 1])) { break }
      pieces.append(bar)
      at += 1
    }

    count = if bars[at - 1].times is some(times) { " x{times}" } else { "" }
    pieces.push(Piece { text: "|{count}", role: :sign })
    row = BarRow { first, last_bar: bars_before + at - 1, width: width_of(margin), pieces: margin }
    rows.append(fill(row, pieces, @columns))
  }

  rows
}

// Adds bars to a row that has just its margin. A bar that's too wide, and so is alone, goes on in
// more rows.
fn fill(take margin: BarRow, bars: [Piece], columns: Size) -> List<BarRow> {
  last_slot = bars.find_last_where(piece => piece.role is :slot(_)) else panic("a bar has a slot")
  indent = margin.width + "|".size
  var rows = List<BarRow>(), row = margin
  for at in 0..=last_slot {
    // The closing signs stay with the last chord.
    next = if at == last_slot { bars[at..] } else { bars[at..at + 1] }
    width = width_of(next)
    if at > 0 and row.width + width > columns {
      first = if bars[at].role is :slot(place) { place } else { row.first }
      blank = Piece { text: " ".repeat(indent), role: :sign }
      below = BarRow { first, last_bar: row.last_bar, pieces: [blank], width: indent }
      rows.push(replace(edit row, below))
    }

    row.pieces.extend(next)
    row.width += width
  }

  rows.push(row)
  rows
}

fn width_of(pieces: [Piece]) -> Int { pieces.sum(piece => unicode.display_width(piece.text)) }

// The screen draws a tab or a control character wider than it measures, which would cut off a row.
pub fn printable(name: Str) -> Text { printf.replace_control_chars(name.replace("\t", " ")) }

// A repeat's count is written in the margin.
fn ends_row(bar: Bar) -> Bool { bar.times is not none }

fn bar_pieces(bar: Bar, index: Size, width: Int, name_of: fn(Chord) -> Text) -> List<Piece> {
  var pieces: List<Piece> = [Piece { text: if bar.opens_repeat { "|:" } else { "|" }, role: :sign }]
  for at, pass in bar.ending {
    pieces.push(Piece {
      text: "{pass}{if at == bar.ending.size - 1 { "." } else { "," }}",
      role: :sign,
    })
  }

  closing = if bar.closes_repeat { ":" } else { "" }
  var room = width - width_of(pieces) - closing.size
  names = bar.slots.map(slot => " " + slot_name(slot, name_of))
  var needed = names.sum(name => unicode.display_width(name)) + 1
  for slot, name in names {
    // Each slot takes an equal share of what's left, unless the later ones need more than theirs.
    least = unicode.display_width(name) + if slot == names.size - 1 { 1 } else { 0 }
    needed -= least
    share = max(least, min(room / (names.size - slot), room - needed))
    room -= share
    pieces.push(Piece { text: unicode.fit(name, share), role: :slot(Place { bar: index, slot }) })
  }

  pieces.push(Piece { text: closing, role: :sign })
  pieces
}

// Whether this slot is in this row or a later one.
pub fn BarRow.begins_by(self, place: Place) -> Bool {
  (@first.bar, @first.slot) <= (place.bar, place.slot)
}
