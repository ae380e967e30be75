// Works the interface for the tests of its screens, as a user would but with no terminal.
import extra/term_ui as ui
import extra/tui { Frame }
import ./app { App }
import ./fixtures { library_of, three_tunes }
import ./library { Library }
import ./view

pub const up = "\x1b[A"
pub const down = "\x1b[B"
pub const right = "\x1b[C"
pub const left = "\x1b[D"
pub const page_up = "\x1b[5~"
pub const page_down = "\x1b[6~"
pub const escape = "\x1b"
pub const ctrl_o = "\x0f"
pub const ctrl_q = "\x11"

pub const too_small_message = "The window is too small."

pub const charts = """
  Title: Alpha
  Composer: A. Writer
  Key: Eb
  [A]
  |: Ebmaj7 | Cm7 |1. Fm7 | Bb7 :|
  |2. F7 | E7 |
  Title: Beta
  | Am7 | D7 | Gmaj7 | Em7 | A7 | C#m7 F#7 | Bmaj7 |
  Title: Gamma
  | Dm9 | G13 | C6 |
  """

pub data Desk { library: Library, app: App, session: ui.Session }

pub fn Desk.new(text: Str = charts, size: (Int, Int) = (80, 24)) -> Desk {
  library = library_of(text)
  Desk { library, app: App.new(library), session: ui.Session.new(size) }
}

pub fn Desk.of_samples(size: (Int, Int)) -> Desk {
  library = Library.sample()
  Desk { library, app: App.new(library), session: ui.Session.new(size) }
}

// Opens One, and follows links to Two and, from that tune's second match, to Three.
pub fn Desk.at_three(size: (Int, Int) = (80, 24)) -> Desk {
  var desk = Desk.new(three_tunes)
  _ = desk.press("Dm7 G7\r")
  desk.follow("Two")
  expect desk.press(right)[1].ends_with("in bars 2-3 (2nd time)")
  desk.follow("Three")
  desk.session.resize(size)
  desk
}

pub const medley_of_three: List<Text> = [
  "One · bars 1-4 · same · in C",
  "1 | C6 | Am7 | Dm7 | G7 |",
  "Two · bars 2-5, 1-3 (1st time) · down 3 · in D",
  "5 | Em7 | A7 | F#m7b5 | B7 |",
  "9 | D6 | Em7 | A7 |",
  "Three · bars 3-6 · down 5 · in Bm",
  "12 | Gmaj7 | C9 | C9 | Bm6 |",
]

pub fn Desk.frame(edit self) -> Frame {
  @session.render((edit provider) => with ui.View = edit provider {
    view.show(edit @app, @library)
  })
}

// Returns the screen's lines after these keys, with runs of spaces squeezed.
pub fn Desk.press(edit self, keys: Str) -> List<Text> {
  @session.send_keys(keys)
  @frame().text().lines().map(line => line.words().list().join(" "))
}

pub fn Desk.titles(edit self, keys: Str) -> Text {
  screen = @press(keys)
  ["Alpha", "Beta", "Gamma"].filter(title => screen.any(line => line.starts_with(title))).join(" ")
}

// Returns the chords that are highlighted in the chart after these keys, in the order written.
pub fn Desk.highlighted(edit self, keys: Str) -> Text {
  @session.send_keys(keys)
  runs = @frame()
    .runs()
    .flat_map(row => row.filter(run => run.style.reverse and run.style.color == :yellow))
  runs.map(run => run.text).join(" ").words().list().join(" ")
}

// Returns the words on each row inside the chart's panel, after these keys.
pub fn Desk.chart_rows(edit self, keys: Str) -> List<List<Text>> {
  screen = @press(keys)
  top = screen.find_where(line => line.starts_with("╭")) else return []
  rows = screen[top + 1..]
  rows[..rows.find_where(line => not line.starts_with("│")) else rows.size].map(
    line => line.replace("│", "").words().map(word => copy word)
  )
}

// Returns the rows of the chart's panel that aren't blank, after these keys.
pub fn Desk.sheet(edit self, keys: Str) -> List<Text> {
  @chart_rows(keys).filter(row => not row.is_empty()).map(row => row.join(" "))
}

pub fn Desk.follow(edit self, title: Str) {
  while not ui.highlighted_text(@frame()).contains(title) { _ = @press(down) }
  expect @press("\r")[0].starts_with("{title} after")
}

// Chooses an instrument from the list of them, as a user would.
pub fn Desk.choose(edit self, key: Str) {
  _ = @press("i" + up.repeat(Int(@app.instrument)))
  while @app.instrument.key != key { _ = @press(down) }
  _ = @press("\r")
}
