// Chooses what the screen shows. A view runs again after every key, so it changes the state only
// inside a handler.
import extra/term_ui as ui
import ./app { App }
import ./instrument { Instrument }
import ./library { Library }
import ./medley_view
import ./search_view
import ./sheet_view { Window }
import ./tune_view

pub fn show(edit app: App, library: Library) {
  ui.with_size((columns, rows) => {
    window = Window { columns, rows }
    if app.trail.is_empty() {
      search_view.show(edit app, library)
    } else if app.medley is not none {
      medley_view.show(edit app, library, window)
    } else {
      tune_view.show(edit app, library, window)
    }

    if ui.is_pressed(:char('q'), mods: :ctrl, help: "quit") { ui.quit() }
    ui.key_help()
  })

  if app.dialog is some(dialog) {
    match dialog {
      :problems => problems_dialog(edit app, library)
      :instruments => instruments_dialog(edit app)
    }
  }
}

fn problems_dialog(edit app: App, library: Library) {
  ui.dialog(
    "problems",
    "Left out of the library",
    width: :percent(90),
    height: :percent(70),
    () => {
      ui.scroll_list("problems", library.problems.size, index => ui.text(library.problems[index]))
      if ui.is_pressed(:escape, help: "close") { app.dialog = none }
      if ui.is_pressed(:char('q'), mods: :ctrl) { ui.quit() }
      ui.key_help()
    },
  )
}

// The chart behind the dialog changes as the selection moves.
fn instruments_dialog(edit app: App) {
  ui.dialog("instruments", "Write the chords for", width: :fixed(60), () => {
    all = Instrument.all
    selected = ui.list(
      "instruments",
      all.size,
      Int(app.instrument),
      height: :at_most(all.size),
      index => { ui.label("{all[index].key.pad_end(3)} {all[index].players}") },
    )
    app.instrument = all[selected]
    if ui.is_pressed(:enter, help: "done") or ui.is_pressed(:escape) { app.dialog = none }
    if ui.is_pressed(:char('q'), mods: :ctrl) { ui.quit() }
    ui.key_help()
  })
}
