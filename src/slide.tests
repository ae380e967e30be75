import ./fixtures { pattern_of }

test "a match slides to the nearest place that has no N.C., if there is one" (
  breaks: List<u8>,
  start: u8,
  length: u8,
) {
  line = breaks.map(choice => if choice % 4 == 0 { none } else { pattern_of("C")[0] })
  if line.is_empty() { return }
  first = Int(start) % line.size
  count = min(1 + Int(length) % 4, line.size - first)
  places = List
    .filled_by(line.size - count + 1, at => Stretch { first: at, end: at + count })
    .filter(place => not line[place.first..place.end].has(none))
  from = Stretch { first, end: first + count }
  expect next_place(line, from, :later) == places.first_where(place => place.first > first)
  expect next_place(line, from, :earlier) == places.last_where(place => place.first < first)
}
