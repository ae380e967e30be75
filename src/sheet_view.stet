// Draws the rows of a chart a page at a time, or says that the window has no room for them.
import extra/term_ui as ui
import extra/tui { Run, Style }
import ./sheet { Role, Row }
import ./tune { Place }

pub fn fits(rows: [Row], columns: Size, height: Size) -> Bool {
  height > 0 and rows.all(row => row.width <= columns)
}

// `top_row` is none until the user scrolls, and the page is then the one that has `matched`.
pub fn show(
  edit top_row: Size?,
  rows: [Row],
  height: Size,
  matched: [Place],
  highlights: Map<Place, Style>,
) {
  page = if rows.size <= height { rows.size } else { max(height - 1, 1) }
  top = min(top_row else top_row_for(rows, matched, page), rows.size - page)
  for row in rows[top..top + page] {
    runs =
      row.pieces.map(piece => Run { text: piece.text, style: style_of(piece.role, highlights) })
    ui.styled_text(runs, wraps: false)
  }

  if page == rows.size { return }
  if height > 1 {
    shown = bars_shown(rows[top..top + page], rows[rows.size - 1].last_bar + 1)
    ui.label("{shown}Page Up and Page Down scroll.", style: ui.theme().muted)
  }

  // A list of links has the focus, and would otherwise take these keys.
  ui.intercept_keys(event => {
    match event {
      :key(:page_up, :plain) => top_row = max(top - page, 0)
      :key(:page_down, :plain) => top_row = min(top + page, rows.size - page)
      else => return false
    }

    true
  })
}

// In a medley, a page may have nothing but what's written above a tune.
fn bars_shown(page: [Row], total: Int) -> Text {
  with_bars = page.filter(row => row.pieces[0].role is not :caption | :warning)
  if with_bars.is_empty() { return "" }
  "Bars {with_bars[0].first.bar + 1}-{with_bars[with_bars.size - 1].last_bar + 1} of {total}. "
}

// Centers the match on the page if it fits, and otherwise starts with its first row.
fn top_row_for(rows: [Row], matched: [Place], page: Size) -> Size {
  used = matched.map(place => sheet.row_of(rows, place))
  (some(highest), some(lowest)) = (used.min(), used.max()) else return 0
  spare = page - (lowest - highest + 1)
  if spare < 0 { used[0] } else { max(highest - spare / 2, 0) }
}

fn style_of(role: Role, highlights: Map<Place, Style>) -> Style {
  match role {
    :warning => Style { color: :yellow }
    :section | :caption => Style { bold: true }
    :number => Style { dim: true }
    :slot(place) => highlights.get(place) else Style {}
    :sign => Style {}
  }
}

// This covers the chart, which is still laid out below it, to find when there's room again.
pub fn too_small(columns: Size, rows: Size, notice: Str? = none) {
  sentence = "The window is too small."
  message = if sentence.size <= columns { sentence } else { "Too small" }
  ui.overlay(:top_left, width: :fill, height: :fill, () => {
    ui.text(message, style: Style { color: :yellow })
    if rows > 1 {
      ui.text(notice else "Enlarge it, or press Escape to go back.", style: ui.theme().muted)
    }
  })
}
