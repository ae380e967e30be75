// Runs the built program, PROGRAM, on a terminal of its own.
import exec
import net
import settings
import tasks
import extra/tui

// Plays the program's output on `screen`, which is a terminal emulator, until that shows `text`.
fn wait_for(terminal: net.Conn, edit screen: tui.Pane, text: Str) {
  while not screen.frame(0).text().contains(text) {
    output = tasks.limit_waits(30s, () => terminal.next()) catch _ { none }
    _ = screen.push(output else panic("it didn't show {text}, but {screen.frame(0).text()}"))
  }
}

// Starts the program on a folder of charts, or else on its samples, and quits after the steps. Each
// is some keys to type, and the text that the screen then has to show.
pub fn run(folder: Str?, steps: [(Str, Str)]) {
  program = settings.program("PROGRAM") else panic("PROGRAM isn't set")
  options = exec.Start {
    input: :terminal,
    output: :terminal,
    rows: 24,
    columns: 80,
    input_permit: exec.any_input(),
  }

  started = if folder is some(name) {
    exec.start("{program} {exec.any_argument(name)}", options)
  } else {
    exec.start(program, options)
  }

  :started(child) = started else panic("it didn't start")
  terminal = Exec.stream(child, :input) else panic("it has no terminal")
  var screen = tui.Pane.new(80, 24, 0)
  for (keys, text) in steps {
    terminal.add(keys.bytes)
    wait_for(terminal, edit screen, text)
  }

  terminal.add("\x11".bytes)

  // Read to the end, since it can't end while the terminal's buffer is full.
  while tasks.limit_waits(10s, () => terminal.next()) is not none {}
  if not exec.wait_for_end(child) is :exited(0) { panic("it didn't end cleanly") }
}
