// The third screen: the tunes of the trail, written out as one medley.
import unicode
import extra/term_ui as ui
import extra/tui { Run, Style }
import ./app { App, Save }
import ./chart { Chart, Section }
import ./library { Library }
import ./score { Score }
import ./sheet { Piece, Role, Row }
import ./sheet_view
import ./tune { Place }

pub fn show(edit app: App, library: Library, window_columns: Size, window_rows: Size) {
  score = app.score(library, app.instrument) catch e {
    ui.text("{e}", style: Style { color: :yellow })
    if ui.is_pressed(:escape, help: "back") { app.go_back() }
    return
  }

  edit screen = app.medley else return
  ui.label(score.title, style: Style { bold: true })
  notice = screen.last_save.map(save => notice_of(save))
  if notice is some(text) { ui.text(text, style: Style { color: :yellow }) }
  var has_room = false
  ui.panel(app.instrument.heading(), height: :fill, () => {
    ui.with_size((columns, height) => {
      rows = lay_out(score, columns)
      has_room = sheet_view.fits(rows, columns, height)
      if has_room {
        sheet_view.show(edit screen.top_row, rows, height, [], Map())
      }
    })
  })

  if not has_room { sheet_view.too_small(window_columns, window_rows, notice) }
  if ui.is_pressed(:char('+'), help: "higher") { app.move_medley(1) }
  if ui.is_pressed(:char('-'), help: "lower") { app.move_medley(-1) }
  if ui.is_pressed(:char('w'), help: "save") { app.save_medley(library, :concert) }
  if ui.is_pressed(:char('p'), help: "save part") { app.save_medley(library, app.instrument) }
  if ui.is_pressed(:char('i'), help: "instrument") { app.dialog = :instruments }
  if ui.is_pressed(:escape, help: "back") { app.go_back() }
}

fn notice_of(save: Save) -> Text {
  match save {
    :saved(name) => "Saved {name}."
    :failed(reason) => "Couldn't save {reason}."
  }
}

// The bars are laid out as one chart, in which a section with no name gives each tune a new row.
fn lay_out(score: Score, columns: Size) -> List<Row> {
  var chart = Chart {}
  for leg in score.legs {
    chart.sections.push(Section { name: "", first_bar: chart.bars.size, line: 0 })
    chart.bars.extend(leg.bars)
  }

  var rows = List<Row>(), next: Size = 0
  for row in take sheet.lay_out(chart, columns, chord => chord.name()) {
    if chart.sections.get(next)?.first_bar == row.first.bar {
      leg = score.legs[next]
      rows.append(text_rows(leg.caption, :caption, row.first, columns))
      if leg.warning is some(warning) {
        rows.append(text_rows(warning, :warning, row.first, columns))
      }

      next += 1
    }

    rows.push(row)
  }

  rows
}

// A long title or list of bars goes on in more rows, so that all of it can be read.
fn text_rows(text: Str, role: Role, above: Place, columns: Size) -> List<Row> {
  tui.wrap([Run { text: sheet.printable(text) }], columns).map(runs => {
    line: Text = runs.map(run => run.text).join("").trim_end()
    pieces: List<Piece> = [Piece { text: line, role }]
    Row { first: above, last_bar: above.bar, pieces, width: unicode.display_width(line) }
  })
}
