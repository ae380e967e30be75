// A Session runs the view with no terminal.
import extra/tui { Frame }
import ./library { ChartFile }

const escape = "\x1b"

const charts = """
  Title: Alpha
  Composer: A. Writer
  Key: Eb
  [A]
  |: Ebmaj7 | Cm7 |1. Fm7 | Bb7 :|
  |2. F7 | E7 |
  Title: Beta
  | Am7 | D7 | Gmaj7 | Em7 | A7 | C#m7 F#7 | Bmaj7 |
  Title: Gamma
  | Dm9 | G13 | C6 |
  """

type Desk { library: Library, app: App, session: ui.Session }

fn Desk.new(text: Str = charts, size: (Int, Int) = (80, 24)) -> Desk {
  library = Library.new([ChartFile { name: "set.chart", text }])
  Desk { library, app: App.new(library), session: ui.Session.new(size) }
}

fn Desk.frame(edit self) -> Frame {
  @session.render((edit provider) => with ui.View = edit provider { show(edit @app, @library) })
}

// Returns the screen's lines after these keys, with runs of spaces squeezed.
fn Desk.press(edit self, keys: Str) -> List<Text> {
  @session.send_keys(keys)
  @frame().text().lines().map(line => line.words().list().join(" "))
}

fn Desk.titles(edit self, keys: Str) -> Text {
  screen = @press(keys)
  ["Alpha", "Beta", "Gamma"].filter(title => screen.any(line => line.starts_with(title))).join(" ")
}

test "every tune is listed at first" {
  var desk = Desk.new()
  expect desk.press("").has("Alpha Eb A. Writer") and desk.titles("") == "Alpha Beta Gamma"
}

test "the list narrows with each chord, and says where and how each tune has them" {
  var desk = Desk.new()
  screen = desk.press("dm7 g7 cmaj7")
  expect screen.has("2 of 3 tunes")
  expect screen.has("Alpha 1 3-4, 1 Fm7 | Bb7 | Ebmaj7")
    and screen.has("Beta 2 1-3 Am7 | D7 | Gmaj7")
  expect desk.titles(" am7 d7 db7") == "Alpha"
  expect desk.titles(escape) == "Alpha Beta Gamma"
}

test "Tab treats ornamented chords as their simpler forms, and back" {
  var desk = Desk.new()
  expect desk.titles("Dm G7 C") == ""
  expect desk.titles("\t") == "Alpha Beta Gamma"
  expect desk.titles("\t") == ""
}

test "a word that isn't a chord is pointed out" {
  var desk = Desk.new()
  expect desk.press("Dm9 G1").has("1 of 3 tunes, ignoring G1, which isn't a chord yet.")
  expect desk.press(" ").has("G1 isn't a chord.") and desk.titles("") == ""
}

test "the selected tune stays selected while the list changes around it" {
  var desk = Desk.new()
  expect desk.titles("Dm9") == "Gamma"
  expect desk.titles("\t") == "Alpha Beta Gamma"
  expect desk.app.listed[desk.app.selected] == 2
}

test "charts that were left out are counted, and Ctrl-O says why" {
  var desk = Desk.new(charts + "\nTitle: Delta\n| H |")
  expect desk.press("").has("1 chart or file left out. Ctrl-O says why.")
  expect desk.press("\x0f").any(line => line.contains("set.chart:12: H isn't a chord"))
  expect desk.titles(escape) == "Alpha Beta Gamma"
}
