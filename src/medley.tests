import ./app { App }
import ./fixtures { three_tunes }
import ./library { ChartFile, Library }

type Builder { library: Library, app: App }

fn Builder.new(text: Str, typed: Str) -> Builder {
  library = Library.new([ChartFile { name: "set.chart", text }])
  var app = App.new(library)
  app.set_typed(library, typed)
  app.open_selected(library)
  Builder { library, app }
}

fn Builder.follow(edit self, title: Str) {
  edit visit = @app.trail[@app.trail.size - 1]
  visit.selected_link = visit.links.find_where(
    link => @library.tunes[link.tune].chart.title == title
  ) else panic("there's no link to {title}")
  @app.follow_link(@library)
}

fn Builder.slide_back(edit self, count: Size) {
  for _ in 0..count {
    @app.trail[@app.trail.size - 1].slide_match(@library, :earlier)
  }
}

fn Builder.legs(self, moved: Pitch = 0) -> List<Text> {
  legs_of(@library.tunes, @app.trail, moved).map(leg => {
    changes = leg.stretches.map(stretch => "{stretch.first}..{stretch.end}").join(" ")
    "{@library.tunes[leg.tune].chart.title} {changes} +{leg.moved}"
  })
}

test "one tune is played whole, wherever its match is" {
  expect Builder.new(three_tunes, each("", "Dm7 G7")).legs() == ["One 0..9 +0"]
}

test "a tune is entered where its link said, and left where its match ends" {
  var builder = Builder.new(three_tunes, "Dm7 G7")
  builder.follow("Two")
  builder.app.trail[1].move_by(builder.library, 1)
  expect builder.legs() == ["One 0..4 +0", "Two 1..11 +9"]
  builder.follow("Three")
  expect builder.legs() == ["One 0..4 +0", "Two 1..8 +9", "Three 3..6 +7"]
  expect builder.legs(moved: 4) == ["One 0..4 +4", "Two 1..8 +1", "Three 3..6 +11"]
}

test "the band goes on from the top only if the match ends before the chord where it began" {
  (slides, expected) = each((0, "3..5"), (1, "3..4"), (2, "3..6 0..3"), (3, "3..6 0..2"))
  var builder = Builder.new(
    "Title: A\n| Cdim | F7 | G6 |\nTitle: B\n| Cm | Dm | Em | F7 | G6 | Aaug |\n"
      + "Title: C\n| Cm | Dm | Em | F7 | C | G6 | Aaug | Em | F7 | C | F7 G6 Aaug |",
    "Cdim",
  )
  builder.follow("B")
  builder.slide_back(slides)
  builder.follow("C")
  expect builder.legs()[1] == "B {expected} +0"
}
