// Lays a chart out in rows of bars, as a copyist would.
import unicode
import ./chart { Bar, Chart, Slot }
import ./chord { Chord }
import ./tune { Place }

const bars_per_row = 4
const widest_even_bar = 26
const widest_section_name = 12
const room_after_bars = "| x99".size

pub type Role = section | number | sign | slot(Place)
pub data Piece { text: Text, role: Role }

// `first_bar` is the index of the row's first bar.
pub data Row { first_bar: Size, pieces: List<Piece> }

// Bars have one width, so that they line up, except where one needs more for its chords.
pub fn lay_out(chart: Chart, columns: Size, name_of: fn(Chord) -> Text) -> List<Row> {
  section_names = Map.of(chart.sections, section => (section.first_bar, section.name))
  longest_name = chart.sections.map(section => unicode.display_width(section.name)).max() else 0
  name_width = min(longest_name, widest_section_name)
  number_width = "{chart.bars.size}".size + 1
  room = columns - name_width - number_width - 1 - room_after_bars
  even_width = min(room / bars_per_row, widest_even_bar)

  var rows = List<Row>(), at: Size = 0
  while at < chart.bars.size {
    first_bar = at
    var used = 0
    var pieces: List<Piece> = [
      Piece { text: unicode.fit(section_names.get(at) else "", name_width), role: :section },
      Piece { text: "{at + 1}".pad_start(number_width) + " ", role: :number },
    ]
    while at < min(chart.bars.size, first_bar + bars_per_row) {
      bar = bar_pieces(chart.bars[at], at, even_width, name_of)
      used += bar.sum(piece => unicode.display_width(piece.text))
      if at > first_bar and (used > room or section_names.has(at) or ends_row(chart.bars[at - 1])) {
        break
      }

      pieces.append(bar)
      at += 1
    }

    count = if chart.bars[at - 1].times is some(times) { " x{times}" } else { "" }
    pieces.push(Piece { text: "|{count}", role: :sign })
    rows.push(Row { first_bar, pieces })
  }

  rows
}

// A repeat's count is written in the margin.
fn ends_row(bar: Bar) -> Bool { bar.times is not none }

fn bar_pieces(bar: Bar, index: Size, width: Int, name_of: fn(Chord) -> Text) -> List<Piece> {
  passes = bar.ending.map(pass => "{pass}").join(",")
  opening = (if bar.opens_repeat { "|:" } else { "|" })
    + if passes.is_empty() { "" } else { "{passes}." }
  closing = if bar.closes_repeat { ":" } else { "" }

  var pieces: List<Piece> = [Piece { text: opening, role: :sign }]
  var room = width - opening.size - closing.size
  names = bar.slots.map(slot => " " + slot_name(slot, name_of))
  var needed = names.sum(name => unicode.display_width(name)) + 1
  for slot, name in names {
    // Each slot takes an equal share of what's left, unless the later ones need more than theirs.
    least = unicode.display_width(name) + if slot == names.size - 1 { 1 } else { 0 }
    needed -= least
    share = max(least, min(room / (names.size - slot), room - needed))
    room -= share
    pieces.push(Piece { text: unicode.fit(name, share), role: :slot(Place { bar: index, slot }) })
  }

  pieces.push(Piece { text: closing, role: :sign })
  pieces
}

fn slot_name(slot: Slot, name_of: fn(Chord) -> Text) -> Text {
  match slot {
    :chord(chord) => name_of(chord)
    :no_chord => "N.C."
    :hold => "/"
    :last_bar => "%"
  }
}

// Returns the index of the row that has this bar.
pub fn row_of(rows: [Row], bar: Size) -> Size {
  rows.partition_point(row => row.first_bar <= bar) - 1
}
