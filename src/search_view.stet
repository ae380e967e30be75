// The first screen: a field for chords, above the tunes that have them.
import extra/term_ui as ui
import extra/tui { Style }
import ./app { App }
import ./excerpt
import ./library { Library }
import ./tune { Tune }

const browsing_columns = [
  ui.TableColumn { title: "Tune" },
  ui.TableColumn { title: "Key", width: :fixed(4) },
  ui.TableColumn { title: "Composer" },
]

const matching_columns = [
  ui.TableColumn { title: "Tune" },
  ui.TableColumn { title: "Times", width: :fixed(5), align: :right },
  ui.TableColumn { title: "First at bars", width: :fixed(20) },
  ui.TableColumn { title: "As" },
]

pub fn show(edit app: App, library: Library) {
  chord_field(edit app, library)
  status_line(app, library)
  tune_list(edit app, library)

  detail_help = if app.detail is :exact { "simplify chords" } else { "exact chords" }
  if ui.is_pressed(:tab, help: detail_help) { app.toggle_detail(library) }
  if not app.typed.is_empty() and ui.is_pressed(:escape, help: "clear") {
    app.set_typed(library, "")
  }

  if not library.problems.is_empty() {
    ui.label(
      "{library.problems.size.with_noun("chart or file", "charts or files")} left out. Ctrl-O says why.",
      style: Style { color: :yellow },
    )
    if ui.is_pressed(:char('o'), mods: :ctrl) { app.dialog = :problems }
  }
}

fn chord_field(edit app: App, library: Library) {
  title = if app.detail is :exact {
    "Exact chords"
  } else {
    "Simplified chords (G13b9 counts as G7)"
  }

  ui.panel("{title}, in any key", () => {
    var typed = copy app.typed
    is_submitted =
      ui.text_input("chords", edit typed, placeholder: "Type a few chords, such as Dm7 G7 Cmaj7")
    if typed != app.typed { app.set_typed(library, typed) }
    if is_submitted { app.open_selected(library) }
  })
}

fn status_line(app: App, library: Library) {
  all = library.tunes.size.with_noun("tune", "tunes")
  count = if app.pattern.is_empty() { all } else { "{app.listed.size.with_commas()} of {all}" }
  match app.notice {
    some(:not_a_chord(word)) => ui.label("{word} isn't a chord.", style: Style { color: :red })
    some(:unfinished(word)) => ui.label(
      "{count}, ignoring {word}, which isn't a chord yet.",
      style: Style { color: :yellow },
    )
    none if app.listed.is_empty() and app.detail is :exact =>
      ui.label("{count}. Tab also looks for chords with other ornaments.")
    none if app.listed.is_empty() => ui.label("{count}.")
    none => ui.label("{count}. Up and Down choose, and Enter opens.", style: ui.theme().muted)
  }
}

fn tune_list(edit app: App, library: Library) {
  columns: [ui.TableColumn] = if app.pattern.is_empty() {
    browsing_columns
  } else {
    matching_columns
  }

  app.selected = ui.table_list(
    "tunes",
    columns,
    app.listed.size,
    app.selected,
    takes_focus: false,
    (row, column) => {
      ui.label(cell_text(app, library.tunes[app.listed[row]], column), align: columns[column].align)
    },
  )
}

fn cell_text(app: App, tune: Tune, column: Size) -> Text {
  if column == 0 { return tune.chart.title }
  if app.pattern.is_empty() {
    return if column == 1 { tune.chart.key?.name() else "" } else { tune.chart.composer }
  }

  matches = tune.find(app.pattern, app.detail)
  match column {
    1 => "{matches.size}"
    2 => excerpt.bar_numbers(tune, matches[0], app.detail)
    else => excerpt.chord_names(tune, tune.beats_of(matches[0], app.detail), chord => chord.name())
  }
}
