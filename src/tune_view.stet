// The second screen: a tune's chart, with the bars of a match highlighted.
import extra/term_ui as ui
import extra/tui { Run, Style }
import ./app { App }
import ./excerpt
import ./instrument { Part }
import ./library { Library }
import ./sheet { Role, Row }
import ./tune { Place, Tune }
import ./visit { Visit }

// Reverse video also shows on a terminal with no colors.
const match_style = Style { color: :yellow, bold: true, reverse: true }

pub fn show(edit app: App, library: Library) {
  edit visit = app.visit else return
  tune = library.tunes[visit.tune]
  part = Part.new(tune.chart, app.instrument)
  heading(tune)
  match_lines(visit, tune, part)
  ui.panel(chart_title(tune, part), height: :fill, () => {
    ui.with_size((columns, rows) => chart_rows(edit visit, tune, part, columns, rows))
  })

  if visit.matches.size > 1 {
    if ui.is_pressed(:left) { visit.move_by(-1) }
    if ui.is_pressed(:right, help: "next match") { visit.move_by(1) }
  }

  if ui.is_pressed(:char('i'), help: "instrument") { app.dialog = :instruments }
  if ui.is_pressed(:escape, help: "back") { app.go_back() }
}

fn heading(tune: Tune) {
  var facts = List<Text>()
  if tune.chart.form is some(form) { facts.push("played {form.names.join(", ")}") }
  if not tune.chart.composer.is_empty() { facts.push(tune.chart.composer) }
  ui.styled_text(
    [
      Run { text: tune.chart.title, style: Style { bold: true } },
      Run { text: "  " + facts.join(" · ") },
    ],
    wraps: false,
  )
}

fn chart_title(tune: Tune, part: Part) -> Text {
  is_concert = part.instrument is :concert
  reader = if is_concert { "Concert pitch" } else { "For {part.instrument.key} instruments" }
  key = tune.chart.key else return reader
  "{reader}, in {part.name_of(key)}" + if is_concert { "" } else { " (concert {key.name()})" }
}

fn match_lines(visit: Visit, tune: Tune, part: Part) {
  stretch = visit.stretch() else return
  beats = tune.beats_of(stretch, visit.detail)
  noun = if beats[0].step == beats[beats.size - 1].step { "bar" } else { "bars" }
  bars = excerpt.bar_numbers(tune, stretch, visit.detail)
  ui.label("Match {visit.current + 1} of {visit.matches.size}, in {noun} {bars}")
  ui.label(excerpt.chord_names(tune, beats, chord => part.name_of(chord)), style: Style {
    ..match_style,
    reverse: false,
  })
}

fn chart_rows(edit visit: Visit, tune: Tune, part: Part, columns: Size, height: Size) {
  rows = sheet.lay_out(tune.chart, columns, chord => part.name_of(chord))
  matched = if visit.stretch() is some(stretch) {
    tune.places_of(stretch, visit.detail)
  } else {
    []
  }

  page = if rows.size <= height { rows.size } else { max(height - 1, 1) }
  top = min(visit.top_row else top_row_for(rows, matched, page), rows.size - page)
  highlighted = Set.of(matched)
  for row in rows[top..top + page] {
    runs =
      row.pieces.map(piece => Run { text: piece.text, style: style_of(piece.role, highlighted) })
    ui.styled_text(runs, wraps: false)
  }

  if page == rows.size { return }
  end = rows.get(top + page)?.first_bar else tune.chart.bars.size
  shown = "Bars {rows[top].first_bar + 1}-{end} of {tune.chart.bars.size}"
  if height > 1 {
    ui.label("{shown}. Page Up and Page Down scroll.", style: ui.theme().muted)
  }

  if ui.is_pressed(:page_up) { visit.top_row = max(top - page, 0) }
  if ui.is_pressed(:page_down) { visit.top_row = min(top + page, rows.size - page) }
}

// Centers these places on the page if they fit, and otherwise starts with the one played first.
fn top_row_for(rows: [Row], places: [Place], page: Size) -> Size {
  used = places.map(place => sheet.row_of(rows, place.bar))
  (some(highest), some(lowest)) = (used.min(), used.max()) else return 0
  spare = page - (lowest - highest + 1)
  if spare < 0 { used[0] } else { max(highest - spare / 2, 0) }
}

fn style_of(role: Role, matched: Set<Place>) -> Style {
  match role {
    :section => Style { bold: true }
    :number => Style { dim: true }
    :slot(place) if matched.has(place) => match_style
    :slot(_) | :sign => Style {}
  }
}
