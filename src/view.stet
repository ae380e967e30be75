// Chooses what the screen shows. A view runs again after every key, so it changes the state only
// inside a handler.
import extra/term_ui as ui
import ./app { App }
import ./library { Library }
import ./search_view
import ./tune_view

pub fn show(edit app: App, library: Library) {
  if app.visit is none {
    search_view.show(edit app, library)
  } else {
    tune_view.show(edit app, library)
  }

  if ui.is_pressed(:char('q'), mods: :ctrl, help: "quit") { ui.quit() }
  ui.key_help()
  if app.dialog is some(dialog) {
    match dialog {
      :problems => problems_dialog(edit app, library)
    }
  }
}

fn problems_dialog(edit app: App, library: Library) {
  ui.dialog(
    "problems",
    "Left out of the library",
    width: :percent(90),
    height: :percent(70),
    () => {
      ui.scroll_list("problems", library.problems.size, index => ui.text(library.problems[index]))
      if ui.is_pressed(:escape, help: "close") { app.dialog = none }
      if ui.is_pressed(:char('q'), mods: :ctrl) { ui.quit() }
      ui.key_help()
    },
  )
}
