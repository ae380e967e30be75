// Builds medleys for the tests, as a user would but with no screen.
import random { Rng }
import ./app { App }
import ./arranger { Arrangement, arrange }
import ./fixtures { library_of }
import ./library { Library }
import ./model { Join }

pub data Builder { library: Library, app: App }

pub fn Builder.new(text: Str, typed: Str) -> Builder {
  library = library_of(text)
  var app = App.new(library)
  app.set_typed(library, typed)
  app.open_selected(library)
  Builder { library, app }
}

pub fn Builder.follow(edit self, title: Str) {
  edit visit = @app.visit()
  visit.selected_link = visit.links.find_where(
    link => @library.tunes[link.tune].chart.title == title
  ) else panic("there's no link to {title}")
  @app.follow_link(@library)
}

pub fn Builder.slide_back(edit self, count: Size) {
  for _ in 0..count { @app.visit().slide_match(@library, :earlier) }
}

// A medley of made-up charts, and the choices that led to it.
pub data Wandering { builder: Builder, arrangements: List<Arrangement>, joins: List<Join> }

// Opens a tune, and then slides the match, goes to other matches, follows links and goes back.
pub fn wander(edit rng: Rng, simplifies: Bool) -> Wandering {
  var arrangements = List<Arrangement>(), text = ""
  for index in 0..4 {
    arrangements.push(arrange(edit rng))
    key = ["", "Key: Eb\n", "Key: C#\n", "Key: F#m\n"][rng.below(4)]
    text.add("Title: Tune {index}\n{key}{arrangements[index].text}")
  }

  library = library_of(text)
  var app = App.new(library), joins = List<Join>()
  if simplifies { app.toggle_detail(library) }
  app.open_selected(library)
  for _ in 0..20 + rng.below(100) {
    edit visit = app.trail[joins.size]
    match rng.below(20) {
      0..=4 => for _ in 0..=rng.below(4) { visit.slide_match(library, :later) }
      5..=8 => for _ in 0..=rng.below(4) { visit.slide_match(library, :earlier) }
      9 | 10 => visit.move_by(library, 1)
      11 => if joins.pop() is not none { app.go_back() }
      else => if visit.stretch() is some(matched) and not visit.links.is_empty() {
        visit.selected_link = rng.below(visit.links.size)
        link = visit.links[visit.selected_link]
        joins.push(Join { last: matched.end - 1, tune: link.tune, first: link.sharing.first })
        app.follow_link(library)
      }
    }
  }

  Wandering { builder: Builder { library, app }, arrangements, joins }
}
