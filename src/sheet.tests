import ./fixtures { tune_of }
import ./library { Library }

fn lines(chart: Chart, columns: Size) -> List<Text> {
  lay_out(chart, columns, chord => chord.name())
    .map(row => row.pieces.map(piece => piece.text).join(""))
}

test "bars line up four to a row, with their sections, numbers and signs" {
  chart = tune_of("[A] |: C | Dm7 G7 | % |1. G7 :|2. N.C. |\n[Tag] |: F / :| x3 | C |").chart
  expect lines(chart, 59) == [
    "A   1 |: C        | Dm7  G7   | %         |1. G7     :|",
    "    5 |2. N.C.    |",
    "Tag 6 |: F   /   :| x3",
    "    7 | C         |",
  ]
}

test "a crowded bar takes the room that it needs" {
  chart = tune_of("| C | Dm7b5 G7b9 Em7b5 A7b9 | C | C |").chart
  expect lines(chart, 48) == [" 1 | C       | Dm7b5 G7b9 Em7b5 A7b9 |", " 3 | C       | C       |"]
}

test "every slot is drawn once, in order, and only a lone bar overflows" (columns: u8) {
  for tune in Library.sample().tunes {
    var drawn = List<Place>(), written = List<Place>()
    rows = lay_out(tune.chart, columns, chord => chord.name())
    for index, row in rows {
      places =
        row.pieces.filter_map(piece => if piece.role is :slot(place) { some(place) } else { none })
      expect places.all(place => row_of(rows, place.bar) == index)
      expect row.pieces.sum(piece => piece.text.size) <= columns
        or places.all(place => place.bar == row.first_bar)
      drawn.append(places)
    }

    for bar, content in tune.chart.bars {
      for slot in 0..content.slots.size { written.push(Place { bar, slot }) }
    }

    expect drawn == written
  }
}
