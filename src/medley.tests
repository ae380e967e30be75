import ./builder { Builder }
import ./fixtures { three_tunes }

fn legs(builder: Builder, moved: Pitch = 0) -> List<Text> {
  legs_of(builder.library.tunes, builder.app.trail, moved).map(leg => {
    changes = leg.stretches.map(stretch => "{stretch.first}..{stretch.end}").join(" ")
    "{builder.library.tunes[leg.tune].chart.title} {changes} +{leg.moved}"
  })
}

test "one tune is played whole, wherever its match is" {
  expect legs(Builder.new(three_tunes, each("", "Dm7 G7"))) == ["One 0..9 +0"]
}

test "a tune is entered where its link said, and left where its match ends" {
  var builder = Builder.new(three_tunes, "Dm7 G7")
  builder.follow("Two")
  builder.app.trail[1].move_by(builder.library, 1)
  expect legs(builder) == ["One 0..4 +0", "Two 1..11 +9"]
  builder.follow("Three")
  expect legs(builder) == ["One 0..4 +0", "Two 1..8 +9", "Three 3..6 +7"]
  expect legs(builder, moved: 4) == ["One 0..4 +4", "Two 1..8 +1", "Three 3..6 +11"]
}

test "the band goes on from the top only if the match ends before the chord where it began" {
  (slides, expected) = each((0, "3..5"), (1, "3..4"), (2, "3..6 0..3"), (3, "3..6 0..2"))
  var builder = Builder.new(
    "Title: A\n| Cdim | F7 | G6 |\nTitle: B\n| Cm | Dm | Em | F7 | G6 | Aaug |\n"
      + "Title: C\n| Cm | Dm | Em | F7 | C | G6 | Aaug | Em | F7 | C | F7 G6 Aaug |",
    "Cdim",
  )
  builder.follow("B")
  builder.slide_back(slides)
  builder.follow("C")
  expect legs(builder)[1] == "B {expected} +0"
}
