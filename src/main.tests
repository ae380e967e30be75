// These tests run the real main on a fake terminal. Time is simulated, so waiting takes no time.
import sockets { FakeSignals }
import system { FakeDisk, FakeEnv, FakeLog, FakeStdin, FakeStdout }
import unix { FakeTerminal }

with Env = FakeEnv.new(),
  Fs, Disk, FileInfo, FileControl = FakeDisk.new(),
  Log = FakeLog.new(),
  Signals = FakeSignals.new(),
  Stdin = FakeStdin { input: [], stays_open: true },
  Stdout, Console = FakeStdout.new(),
  Terminal = FakeTerminal.new()

test "Ctrl-Q quits, and the terminal is put back" {
  // If the key were lost, the program would rightly keep running.
  run_as_written()
  Stdin.after(1s, "Fm7")
  Stdin.after(2s, "\x11")
  expect main() == 0 and Terminal.mode is :normal
  expect Stdout.out.contains("Fm7")
}

test "Ctrl-Q in a dialog is a success too" {
  run_as_written()
  (keys, shown) = each(("\ri", "piccolo"), ("\x0f", "H7"))
  Env.arguments = ["set.chart"]
  Fs.files["set.chart"] = copy "Title: Wrong\n| H7 |\nTitle: Sound\n| C |".bytes
  Stdin.after(1s, keys)
  Stdin.after(2s, "\x11")
  expect main() == 0 and Stdout.out.contains(shown)
}

test "Ctrl-C isn't a success" {
  run_as_written()
  Stdin.after(1s, "\x03")
  expect main() == 130
}

test "the terminal is put back after SIGTERM" {
  run_as_written()  // If the signal were lost, the program would rightly keep running.
  Signals.after(1s, :term)
  _ = main()
  expect Terminal.mode is :normal and Signals.exit_signal == :term
}

test "it says so if there's no terminal" {
  Terminal.attached = false
  expect main() == 1 and Log.lines.any(line => line.contains("can't use the terminal"))
}

test "it shows the charts that it's given, and reports those it can't read" {
  run_as_written()
  Env.arguments = ["set.chart"]
  Fs.files["set.chart"] = copy "Title: Opener\n| C |\nTitle: Closer\n| H |".bytes
  Stdin.after(1s, "\x11")
  expect main() == 0 and Stdout.out.contains("Opener") and not Stdout.out.contains("Avalon")
  expect Log.lines == ["set.chart:4: H isn't a chord (in Closer)"]
}

test "it stops if there's nothing to search" {
  Env.arguments = ["gone"]
  expect main() == 1
  expect Log.lines == ["gone: no such file or folder", "changes: found no charts to search"]
}

// A thorough run also damages this, and fails if the program then panics.
const whole_format = """
  # A comment
  Title: Opener
  Composer: A. Writer
  Key: Eb
  Form: A B A Coda
  [A]
  |: Eb6 | Cm7 / / C7/E |1,2. Fm7 | Bb7 :|3. Fm7 Bb7 | Eb6 ||
  [B] | B♭m7 Eb7 | % | AbΔ | N.C. |
  [Coda]
  |: Fm9 Bb13(b9,#11) :| x3 | Eb6/9 |]
  Title: Second
  | Gm7 | C7 | F6 | Dm7 |
  """

test "a chart that uses all of the format is searched, transposed and linked" {
  run_as_written()
  Env.arguments = ["set.chart"]
  Fs.files["set.chart"] = copy whole_format.bytes
  for index, keys in ["Dm7 G7", "\r", "i", "\x1b[B", "\r", "\r", "\x11"] {
    Stdin.after(1s * (index + 1), keys)
  }

  expect main() == 0 and Log.lines.is_empty()
  expect Stdout.out.contains("after Opener") and Stdout.out.contains("For Bb instruments")
}
