import ./fixtures { tune_of }
import ./library { Library }

fn lines(chart: Chart, columns: Size) -> List<Text> {
  lay_out(chart, columns, chord => chord.name())
    .map(row => row.pieces.map(piece => piece.text).join(""))
}

test "bars line up four to a row, with their sections, numbers and signs" {
  chart = tune_of("[A] |: C | Dm7 G7 | % |1. G7 :|2. N.C. |\n[Tag] |: F / :| x3 | C |").chart
  expect lines(chart, 59) == [
    "A   1 |: C        | Dm7  G7   | %         |1. G7     :|",
    "    5 |2. N.C.    |",
    "Tag 6 |: F   /   :| x3",
    "    7 | C         |",
  ]
}

test "a crowded bar takes the room that it needs" {
  chart = tune_of("| C | Dm7b5 G7b9 Em7b5 A7b9 | C | C |").chart
  expect lines(chart, 48) == [" 1 | C       | Dm7b5 G7b9 Em7b5 A7b9 |", " 3 | C       | C       |"]
}

// Checks that each slot is drawn once and in order, and that only a lone one overflows its row.
fn check_layout(chart: Chart, columns: Size) {
  var drawn = List<Place>(), written = List<Place>(), numbered = List<Text>()
  rows = lay_out(chart, columns, chord => chord.name())
  for index, row in rows {
    places =
      row.pieces.filter_map(piece => if piece.role is :slot(place) { some(place) } else { none })
    expect places.all(place => rows.find_last_where(other => other.begins_by(place)) == index)
    expect row.width == row.pieces.sum(piece => unicode.display_width(piece.text))
    expect row.width <= columns or places.size <= 1
    for piece in row.pieces {
      if piece.role is :number and not piece.text.is_blank() { numbered.push(piece.text.trim()) }
    }

    // A row's chords are in the bar that was last numbered, or in those that follow it.
    expect places.first() is none or numbered.last() == "{places[0].bar + 1}"
    drawn.append(places)
  }

  for bar, content in chart.bars {
    for slot in 0..content.slots.size { written.push(Place { bar, slot }) }
  }

  expect drawn == written and Set.of(numbered).size == numbered.size
}

test "the samples fit any width that each of their chords does" (columns: u8) {
  for tune in Library.sample().tunes { check_layout(tune.chart, columns) }
}

test "bars of any length fit any width that each of their chords does" (
  bars: List<List<u8>>,
  columns: u8,
) {
  words = ["C", "/", "N.C.", "Bb13(b9,#11)/Ab", "F#ø", "EbΔ"]
  var text = "[Saxophone soli] |: C |1,2,3,4,5,6,7,8. C D E F G :| x9 |9. C"
  for bar in bars.first_items(10) {
    text.add(
      " |: C {bar.first_items(200).map(choice => words[choice % words.size]).join(" ")} :| x12"
    )
  }

  check_layout(tune_of(text + " |").chart, columns)
}
