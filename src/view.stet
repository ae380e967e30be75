// What the screen shows, and what each key does.
import extra/term_ui as ui
import ./app { App }
import ./library { Library }

// This runs again after every key, so it changes the state only inside a handler.
pub fn show(edit app: App, library: Library) {
  ui.panel("Chords, in any key", () => {
    _ = ui.text_input("chords", edit app.typed, placeholder: "Dm7 G7 Cmaj7")
  })

  ui.scroll_list(
    "tunes",
    library.tunes.size,
    takes_focus: false,
    i => ui.label(library.tunes[i].chart.title),
  )
  if ui.is_pressed(:char('q'), mods: :ctrl, help: "quit") { ui.quit() }
  ui.key_help()
}
