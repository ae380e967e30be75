// The panel below a chart, which lists the tunes that share the chords after its match.
import extra/term_ui as ui
import extra/tui { Style }
import ./excerpt
import ./library { Library }
import ./links { Link }
import ./transposition { Transposition }
import ./visit { Visit }

pub const shared_style = Style { color: :cyan, bold: true, underline: true }

const columns = [
  ui.TableColumn { title: "Tune" },
  ui.TableColumn { title: "Shares", width: :fixed(17) },
  ui.TableColumn { title: "At bars" },
  ui.TableColumn { title: "Semitones", width: :fixed(9) },
]

// The panel's two borders, the shared chords, the column titles and one link.
const least_rows = 5

// In a narrower window, the fixed columns leave a link's title fewer than four characters.
pub fn least_columns(visit: Visit) -> Size {
  if visit.links.is_empty() { 0 } else { 40 }
}

pub fn show(edit visit: Visit, library: Library, transposition: Transposition, window_rows: Size) {
  matched = visit.stretch() else return
  tune = library.tunes[visit.tune]
  title = "Tunes that share the chords that follow"
  shared = visit.shared_stretch() else {
    reason = match tune.changes(visit.detail).get(matched.end) {
      none => "The tune ends here."
      some(none) => "A break (N.C.) comes next."
      some(some(_)) => "No other tune has them."
    }

    return ui.panel(title, () => ui.label(reason))
  }

  ui.panel(title, height: :fixed(max(window_rows * 38 / 100, least_rows)), () => {
    beats = tune.beats_of(shared, visit.detail)
    ui.label(excerpt.chord_names(tune, beats, chord => transposition.name_of(chord)), style: Style {
      ..shared_style,
      underline: false,
    })

    selected = ui.table_list(
      "links",
      columns,
      visit.links.size,
      visit.selected_link,
      (row, column) => {
        ui.label(cell_text(visit, library, visit.links[row], column))
      },
    )
    visit.selected_link = selected
    restore_scroll(edit visit)
  })
}

// The list forgets how far it was scrolled once it isn't drawn, as while the medley is shown.
pub fn keep_scroll(edit visit: Visit) { visit.scroll.top_link = ui.visible_items("links").0 }

// This waits until the list has been drawn again. If it has shrunk, the selection stays in view.
fn restore_scroll(edit visit: Visit) {
  (first, end) = ui.visible_items("links")
  if end == 0 { return }
  top = visit.scroll.top_link.take() else return
  if top <= visit.selected_link < top + end - first { ui.scroll_to("links", top) }
}

fn cell_text(visit: Visit, library: Library, link: Link, column: Size) -> Text {
  tune = library.tunes[link.tune]
  match column {
    0 => tune.chart.title
    1 => link.sharing.count.with_noun("chord", "chords")
      + if link.sharing.has_lead_in { " + match" } else { "" }
    2 => excerpt.bar_numbers(tune, link.sharing.stretch(), visit.detail)
    else => excerpt.distance(link.semitones)
  }
}
