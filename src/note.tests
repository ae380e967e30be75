test "a sharp raises each letter by a semitone, and a flat lowers it" {
  (letter, natural) = each(("C", 0), ("D", 2), ("E", 4), ("F", 5), ("G", 7), ("A", 9), ("B", 11))
  (sign, change) = each(("", 0), ("#", 1), ("♯", 1), ("b", -1), ("♭", -1), ("##", 2), ("bb", -2))
  expect parse(letter + sign)?.pitch() == (natural + change + 12) % 12
}

test "every note's name reads back as that note" {
  note = Note { fifths: each(-15..=19) }
  expect parse(note.name()) == note
}

test "other text isn't a note" {
  expect parse(each("", "H", "c", "C#b", "Cbbb", "♭", "C ")) is none
}
