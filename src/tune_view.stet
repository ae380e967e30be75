// The second screen: a tune's chart, with the bars of a match highlighted.
import extra/term_ui as ui
import extra/tui { Run, Style }
import ./app { App }
import ./excerpt
import ./library { Library }
import ./links_view
import ./sheet
import ./sheet_view { Marks, Row, Window }
import ./transposition { Transposition }
import ./tune { Place, Stretch, Tune }
import ./visit { Visit }

// Reverse video also shows on a terminal with no colors.
const match_style = Style { color: :yellow, bold: true, reverse: true }

pub fn show(edit app: App, library: Library, window: Window) {
  tune = library.tunes[app.visit().tune]
  transposition = Transposition.new(tune.chart, app.instrument)
  heading(tune, app.earlier_visits().map(earlier => library.tunes[earlier.tune].chart.title))

  edit visit = app.visit()
  match_lines(visit, tune, transposition)
  has_room = chart_panel(edit visit, tune, transposition, window)
  links_view.show(edit visit, library, transposition, window.rows)

  match_keys(edit visit, library, window)
  screen_keys(edit app, library, window, has_room: has_room)
}

// Handles the keys that move the match.
fn match_keys(edit visit: Visit, library: Library, window: Window) {
  if visit.matches.size > 1 {
    if ui.is_pressed(:left) { visit.move_by(library, -1) }
    if ui.is_pressed(:right, help: help_for(window).next_match) { visit.move_by(library, 1) }
  }

  // The help gives these two together, as ", . slide".
  if ui.is_pressed(:char(','), help: ". slide") { visit.slide_match(library, :earlier) }
  if ui.is_pressed(:char('.')) { visit.slide_match(library, :later) }
}

// Handles the keys that lead to another screen.
fn screen_keys(edit app: App, library: Library, window: Window, has_room: Bool) {
  // Enter stays in the help, whose rows would otherwise come and go, and the chart's room with
  // them.
  if not app.visit().links.is_empty() and ui.is_pressed(:enter, help: "follow") and has_room {
    app.follow_link(library)
  }

  if ui.is_pressed(:char('m'), help: "medley") {
    links_view.keep_scroll(edit app.visit())
    app.open_medley()
  }

  if ui.is_pressed(:char('i'), help: help_for(window).instrument) { app.dialog = :instruments }
  if ui.is_pressed(:escape, help: "back") { app.go_back() }
}

table Help | next_match: Str | instrument: Str {
  full     | "next match"    | "instrument"
  brief    | "next"          | "part"
}

// A short window has no second row to spare for the help, and the brief words fit in 80 columns.
fn help_for(window: Window) -> Help {
  if window.rows < 16 { :brief } else { :full }
}

fn heading(tune: Tune, earlier_titles: [Text]) {
  var facts = List<Text>()
  if not earlier_titles.is_empty() {
    facts.push("after {earlier_titles.reversed().join(", after ")}")
  }

  if tune.chart.form is some(form) { facts.push("played {form.names.join(", ")}") }
  if not tune.chart.composer.is_empty() { facts.push(tune.chart.composer) }
  ui.styled_text(
    [
      Run { text: tune.chart.title, style: Style { bold: true } },
      Run { text: "  " + facts.join(" · ") },
    ],
    wraps: false,
  )
  if tune.chart.warning() is some(warning) { ui.label(warning, style: Style { color: :yellow }) }
}

fn match_lines(visit: Visit, tune: Tune, transposition: Transposition) {
  stretch = visit.stretch() else return
  beats = tune.beats_of(stretch, visit.detail)
  noun = if beats[0].step == beats[beats.size - 1].step { "bar" } else { "bars" }
  bars = excerpt.bar_numbers(tune, stretch, visit.detail)
  ui.label("Match {visit.current + 1} of {visit.matches.size}, in {noun} {bars}")
  ui.label(excerpt.chord_names(tune, beats, chord => transposition.name_of(chord)), style: Style {
    ..match_style,
    reverse: false,
  })
}

// Returns whether the window has room for the chart and its links.
fn chart_panel(
  edit visit: Visit,
  tune: Tune,
  transposition: Transposition,
  window: Window,
) -> Bool {
  var top_row = visit.scroll.top_row
  has_room = sheet_view.show(
    chart_title(tune, transposition),
    edit top_row,
    window,
    least_columns: links_view.least_columns(visit),
    lay_out: columns => lay_out(tune, transposition, columns),
    marks: () => marks_of(visit, tune),
  )
  visit.scroll.top_row = top_row
  has_room
}

fn chart_title(tune: Tune, transposition: Transposition) -> Text {
  is_concert = transposition.instrument is :concert
  reader = transposition.instrument.heading()
  key = tune.chart.key else return reader
  "{reader}, in {transposition.name_of(key)}"
    + if is_concert { "" } else { " (concert {key.name()})" }
}

fn lay_out(tune: Tune, transposition: Transposition, columns: Size) -> List<Row> {
  var rows = List<Row>()
  for bars in take sheet.lay_out(tune.chart, columns, chord => transposition.name_of(chord)) {
    rows.push(:bars(bars))
  }

  rows
}

fn marks_of(visit: Visit, tune: Tune) -> Marks {
  matched = places(visit, tune, visit.stretch())

  // After a repeat, a slot can be in the match and follow it too. The match is what's shown.
  var highlights = Map<Place, Style>()
  for place in places(visit, tune, visit.shared_stretch()) {
    highlights[place] = links_view.shared_style
  }

  for place in matched { highlights[place] = match_style }
  Marks { matched, highlights }
}

fn places(visit: Visit, tune: Tune, stretch: Stretch?) -> List<Place> {
  tune.places_of(stretch else return [], visit.detail)
}
