// What the interface remembers between keys, down to how far it's scrolled, and what the user can
// do to that. Drawing and reading keys are left to the views.
import ./chord { Detail }
import ./instrument { Instrument }
import ./library { Library }
import ./medley
import ./note { Pitch, pitch_of }
import ./progression { Sound }
import ./query
import ./saving
import ./score { Score }
import ./search
import ./visit { Visit }

pub type App {
  pub readonly typed: Text = "",
  pub readonly detail: Detail = :exact,
  // What's wrong with the typed text, if anything.
  pub readonly notice: Notice? = none,
  pub readonly pattern: List<Sound> = [],
  // The tunes that are listed, and the position of the selected one among them.
  pub readonly listed: List<Size> = [],
  pub selected: Size = 0,
  // The tunes that were opened on the way to the one on the screen, which is the last.
  pub trail: List<Visit> = [],
  // This is set while the trail is shown as a medley, in place of its last tune.
  pub medley: MedleyScreen? = none,
  // How far the whole medley has been moved up since a tune was opened from the list.
  pub readonly medley_moved: Pitch = 0,
  pub instrument: Instrument = :concert,
  pub dialog: Dialog? = none,
}

// `top_row` is the medley's first row on the screen, once the user has scrolled.
pub data MedleyScreen { top_row: Size? = none, last_save: Save? = none }

// The file's name, or why there's no file.
pub type Save = saved(Text) | failed(Text)

pub type Notice = unfinished(Text) | not_a_chord(Text)
pub type Dialog = problems | instruments

pub fn App.new(library: Library) -> App {
  var app = App {}
  app.refresh(library)
  app
}

pub fn App.set_typed(edit self, library: Library, typed: Str) {
  @typed = typed
  @refresh(library)
}

pub fn App.toggle_detail(edit self, library: Library) {
  @detail = if @detail is :exact { :simple } else { :exact }
  @refresh(library)
}

pub fn App.open_selected(edit self, library: Library) {
  tune = @listed.get(@selected) else return
  @trail = [Visit.new(library, tune, @pattern, @detail)]
}

// The tune that's open. There's none while the list is shown.
pub fn App.visit(self) -> edit Visit {
  require not @trail.is_empty()

  @trail[@trail.size - 1]
}

// The tunes that led to the one that's open.
pub fn App.earlier_visits(self) -> [Visit] {
  require not @trail.is_empty()

  @trail[..@trail.size - 1]
}

pub fn App.follow_link(edit self, library: Library) {
  if @trail.last()?.follow_link(library) is some(next) { @trail.push(next) }
}

pub fn App.open_medley(edit self) { @medley = MedleyScreen {} }

pub fn App.move_medley(edit self, semitones: Int) {
  @medley_moved = pitch_of(@medley_moved + semitones)
  if edit @medley is some(screen) { screen.last_save = none }
}

pub fn App.score(self, library: Library, instrument: Instrument) -> Score {
  Score.new(library.tunes, medley.legs_of(library.tunes, @trail, @medley_moved), instrument)
}

pub fn App.save_medley(edit self, library: Library, instrument: Instrument) {
  written = @score(library, instrument) catch _ { panic("only a medley that's shown can be saved") }
  text = written.chart_text()
  save = Save.saved(saving.save_medley(text, instrument)) catch e { Save.failed(e.unquoted()) }
  if edit @medley is some(screen) { screen.last_save = save }
}

pub fn App.go_back(edit self) {
  if @medley.take() is not none { return }
  _ = @trail.pop()
  if @trail.is_empty() { @medley_moved = 0 }
}

// Searches again. The selected tune stays selected for as long as it's listed.
fn App.refresh(edit self, library: Library) {
  selected_tune = @listed.get(@selected)
  asked = query.parse(@typed) catch e {
    (@notice, @pattern, @listed, @selected) = (:not_a_chord(e.word), [], [], 0)
    return
  }

  @notice = if asked.unfinished is some(word) { :unfinished(word) } else { none }
  @pattern = search.pattern_of(asked.chords, @detail)
  @listed = search.tunes_with(library.tunes, asked.chords, @detail)
  @selected = @listed.find_where(tune => tune == selected_tune) else 0
}
