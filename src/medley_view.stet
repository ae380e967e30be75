// The third screen: the tunes of the trail, written out as one medley.
import extra/term_ui as ui
import extra/tui { Run, Style }
import ./app { App, Save }
import ./library { Library }
import ./score { Score }
import ./sheet { Grid }
import ./sheet_view { Marks, Row, Window }

pub fn show(edit app: App, library: Library, window: Window) {
  score = app.score(library, app.instrument) catch e {
    ui.text("{e}", style: Style { color: :yellow })
    if ui.is_pressed(:escape, help: "back") { app.go_back() }
    return
  }

  edit screen = app.medley else return
  ui.label(score.title, style: Style { bold: true })
  notice = screen.last_save.map(save => notice_of(save))
  if notice is some(text) { ui.text(text, style: Style { color: :yellow }) }
  _ = sheet_view.show(
    app.instrument.heading(),
    edit screen.top_row,
    window,
    notice: notice,
    lay_out: columns => lay_out(score, columns),
    marks: () => Marks {},
  )

  if ui.is_pressed(:char('+'), help: "higher") { app.move_medley(1) }
  if ui.is_pressed(:char('-'), help: "lower") { app.move_medley(-1) }
  if ui.is_pressed(:char('w'), help: "save") { app.save_medley(library, :concert) }
  if ui.is_pressed(:char('p'), help: "save part") { app.save_medley(library, app.instrument) }
  if ui.is_pressed(:char('i'), help: "instrument") { app.dialog = :instruments }
  if ui.is_pressed(:escape, help: "back") { app.go_back() }
}

fn notice_of(save: Save) -> Text {
  match save {
    :saved(name) => "Saved {name}."
    :failed(reason) => "Couldn't save {reason}."
  }
}

// Each tune begins a new row, and the bars are numbered straight through.
fn lay_out(score: Score, columns: Size) -> List<Row> {
  grid = Grid.new(columns, score.legs.sum(leg => leg.bars.size), name_width: 0)
  var rows = List<Row>(), bars_before: Size = 0
  for leg in score.legs {
    for line in wrapped(leg.caption, columns) { rows.push(:caption(line)) }
    if leg.warning is some(warning) {
      for line in wrapped(warning, columns) { rows.push(:warning(line)) }
    }

    for bars in take grid.lay_out(leg.bars, bars_before, chord => chord.name()) {
      rows.push(:bars(bars))
    }

    bars_before += leg.bars.size
  }

  rows
}

// A long title or list of bars goes on in more rows, so that all of it can be read.
fn wrapped(text: Str, columns: Size) -> List<Text> {
  tui.wrap([Run { text: sheet.printable(text) }], columns)
    .map(runs => copy runs.map(run => run.text).join("").trim_end())
}
