// changes [PATH...]
//
// Searches a library of chord charts by progression, in any key.
import cli
import io
import screen_io { ScreenIo }
import system
import terminal
import extra/term_ui as ui
import ./app { App }
import ./library { Library }
import ./loading
import ./view

// Searches chord charts by progression, in any key. Each PATH is a file of charts, or a folder of
// .chart files. With no PATH, it opens a sample library.
data Options { paths: List<cli.File> }

Options is cli.Cli { paths as "PATH" }

// The only way that the program writes is one that never changes a file that's already there.
claim never uses files except [files.read, io.save_new]

// How long the program has to finish after a signal such as SIGTERM.
const time_to_stop = 5s

// Takes over the terminal, runs the view until it ends, and then puts the terminal back.
fn run_on_screen(library: Library) -> ui.Ending {
  var app = App.new(library)
  (ending, received) = terminal.full_screen(time_to_stop, screen => with ScreenIo = screen.io() {
    ui.run(edit app, (edit draft, edit provider) => with ui.View = edit provider {
      view.show(edit draft, library)
    })
  })

  // If a signal stopped the program, it exits by that signal once main has returned.
  if received is some(signal) { Signals.exit_with_signal(signal) }
  ending
}

fn main() -> u8 {
  options = cli.read<Options>("changes") catch e { return cli.report(e) }
  paths = options.paths.map(file => file.path())
  library = if paths.is_empty() { Library.sample() } else { loading.load(paths) }

  // These stay on the terminal after the program ends, for mending the charts.
  for problem in library.problems { Log.line(system.unquoted_line(problem)) }
  if library.tunes.is_empty() { return io.report(1, "changes: found no charts to search") }

  ending = run_on_screen(library) catch e {
    return io.report(1, "changes: can't use the terminal: {e}")
  }

  match ending {
    :quit => 0
    :interrupted => 130  // as a shell reports Ctrl-C
  }
}
