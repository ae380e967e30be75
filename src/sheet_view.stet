// The panel that shows a chart or a medley a page at a time, if the window has room for it.
import unicode
import extra/term_ui as ui
import extra/tui { Run, Style }
import ./sheet { BarRow, Role }
import ./tune { Place }

pub data Window { columns: Size, rows: Size }

// In a medley, a caption and any warning are above each tune's bars.
pub type Row = bars(BarRow) | caption(Text) | warning(Text)

// `matched` has the slots of the match, in the order that they're played.
pub data Marks { matched: List<Place> = [], highlights: Map<Place, Style> = Map() }

// Shows the rows that `lay_out` gives for the panel's width, and returns whether there's room for
// them. If there isn't, or the window has fewer than `least_columns`, it covers the screen with a
// message that the window is too small, and shows any `notice` below that.
pub fn show(
  title: Str,
  edit top_row: Size?,
  window: Window,
  least_columns: Size = 0,
  notice: Str? = none,
  lay_out: fn(Size) -> List<Row>,
  marks: fn() -> Marks,
) -> Bool {
  // The panel gets the rows that are left over, so if it has one, the rest have all of theirs.
  var has_room = false
  ui.panel(title, height: :fill, () => {
    ui.with_size((columns, height) => {
      rows = lay_out(columns)
      has_room = window.columns >= least_columns and fits(rows, columns, height)
      if has_room { show_page(edit top_row, rows, height, marks()) }
    })
  })

  if not has_room { too_small(window, notice) }
  has_room
}

fn fits(rows: [Row], columns: Size, height: Size) -> Bool {
  height > 0 and rows.all(row => row.width() <= columns)
}

fn Row.width(self) -> Int {
  match self {
    :bars(bars) => bars.width
    :caption(text) | :warning(text) => unicode.display_width(text)
  }
}

// `top_row` is none until the user scrolls, and the page is then the one that has the match.
fn show_page(edit top_row: Size?, rows: [Row], height: Size, marks: Marks) {
  page = if rows.size <= height { rows.size } else { max(height - 1, 1) }
  top = min(top_row else top_row_for(rows, marks.matched, page), rows.size - page)
  for row in rows[top..top + page] { ui.styled_text(row.runs(marks.highlights), wraps: false) }
  if page == rows.size { return }
  if height > 1 {
    shown = bars_shown(rows[top..top + page], rows)
    ui.label("{shown}Page Up and Page Down scroll.", style: ui.theme().muted)
  }

  // A list of links has the focus, and would otherwise take these keys.
  ui.intercept_keys(event => {
    match event {
      :key(:page_up, :plain) => top_row = max(top - page, 0)
      :key(:page_down, :plain) => top_row = min(top + page, rows.size - page)
      else => return false
    }

    true
  })
}

// In a medley, a page may have nothing but what's written above a tune.
fn bars_shown(page: [Row], all: [Row]) -> Text {
  some(:bars(top)) = page.first_where(row => row is :bars(_)) else return ""
  "Bars {top.first.bar + 1}-{last_bar_number(page)} of {last_bar_number(all)}. "
}

fn last_bar_number(rows: [Row]) -> Int {
  some(:bars(last)) = rows.last_where(row => row is :bars(_)) else panic("these rows have a bar")
  last.last_bar + 1
}

// Centers the match on the page if it fits, and otherwise starts with its first row.
fn top_row_for(rows: [Row], matched: [Place], page: Size) -> Size {
  top = matched.min_by(place => (place.bar, place.slot)) else return 0
  bottom = matched.max_by(place => (place.bar, place.slot)) else return 0
  (highest, lowest) = (row_of(rows, top), row_of(rows, bottom))
  spare = page - (lowest - highest + 1)
  if spare < 0 { row_of(rows, matched[0]) } else { max(highest - spare / 2, 0) }
}

fn row_of(rows: [Row], place: Place) -> Size {
  rows.find_last_where(row => row is :bars(bars) and bars.begins_by(place))
    else panic("every slot is in a row")
}

fn Row.runs(self, highlights: Map<Place, Style>) -> List<Run> {
  match self {
    :bars(bars) =>
      bars.pieces.map(piece => Run { text: piece.text, style: style_of(piece.role, highlights) })
    :caption(text) => [Run { text, style: Style { bold: true } }]
    :warning(text) => [Run { text, style: Style { color: :yellow } }]
  }
}

fn style_of(role: Role, highlights: Map<Place, Style>) -> Style {
  match role {
    :section => Style { bold: true }
    :number => Style { dim: true }
    :slot(place) => highlights.get(place) else Style {}
    :sign => Style {}
  }
}

// This covers the chart, which is still laid out below it, to find when there's room again.
fn too_small(window: Window, notice: Str?) {
  sentence = "The window is too small."
  message = if sentence.size <= window.columns { sentence } else { "Too small" }
  ui.overlay(:top_left, width: :fill, height: :fill, () => {
    ui.text(message, style: Style { color: :yellow })
    if window.rows > 1 {
      ui.text(notice else "Enlarge it, or press Escape to go back.", style: ui.theme().muted)
    }
  })
}
