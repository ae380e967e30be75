// A Session runs the view with no terminal.
import io
import random
import system { FakeDisk }
import ./builder { wander }
import ./desk { Desk, charts, down, escape, medley_of_three, page_down, too_small_message }
import ./fixtures { three_tunes }
import ./loading
import ./note { Pitch }

with Fs, Disk, FileInfo, FileControl = FakeDisk.new()

test "no keys or clicks cause a panic, on a screen of any size" (
  choices: List<u8>,
  columns: u8,
  rows: u8,
) {
  var desk = Desk.new(charts + "\nTitle: Unread", (Int(columns), Int(rows) % 40))
  _ = desk.press("Dm7 G7")
  typed = ["\r", "\r", down, page_down, " C", "\x7f"]
  for choice in choices.first_items(30) {
    events = desk.session.active_events()
    if choice % 2 == 0 or events.is_empty() {
      desk.session.send_keys(typed[choice / 2 % typed.size])
    } else {
      desk.session.send_event(events[choice / 2 % events.size])
    }

    _ = desk.frame()
  }
}

test "a tune doesn't take the bars and headings of one whose title is missing" {
  headings = each("Composer: B. Writer\nKey: F", "Key: F\nComposer: B. Writer", "Form: A\nKey: F")
  var desk = Desk.new(
    "Title: First\n| C6 | Am7 | Dm7 | G7 |\n\n{headings}\n| F6 | D7 | Gm7 | C7 |\n\n"
      + "Title: Third\n| Eb6 | Ab7 |"
  )
  expect desk.library.tunes.map(tune => tune.chart.title) == ["First", "Third"]
  first = desk.library.tunes[0].chart
  expect first.bars.size == 4 and first.composer == "" and first.key is none
  expect desk.library.problems.size == 1 and desk.library.problems[0].starts_with("set.chart:4: ")
  expect desk.press("\r").has("This chart may be cut short: it was read only up to line 4.")
  _ = desk.press(escape)
  expect desk.press("G7 F6").any(line => line.starts_with("0 of 2 tunes"))
}

test "the headings below a chart's last bar are its own" {
  var desk = Desk.new(
    "Title: Last\n[A]\n| C6 | Am7 |\n[B]\n| Dm7 | G7 |\nKey: C\nForm: A B A\n\n"
      + "Title: Third\n| Eb6 | Ab7 |"
  )
  expect desk.library.problems.is_empty()
  expect desk.library.tunes.map(tune => tune.chart.doubtful_end) == [none, none]
  expect desk.press("").has("Last C")
  expect desk.press("G7 C6").has("Last 1 4, 1 G7 | C6")
}

test "a gap between two repeats, a count and a double bar are no bars" {
  var desk = Desk.new("Title: Alpha\n|: C6 | F7 :| |: G7 | C6 :| x3 | D7 || G7 |]")
  expect desk.library.tunes[0].chart.bars.size == 6
  expect desk.press("G7 C6").has("Alpha 3 3-4 (1st time) G7 | C6")
  _ = desk.press(escape)
  expect desk.press("D7 G7").has("Alpha 1 5-6 D7 | G7")
}

test "whatever line strays into a chart, it never opens as whole without its last bars" (
  choices: List<u8>,
) {
  pieces = ["Solos", "Key:", "Arranger:", "D", "Fine", "|", "(", "-"]
  stray = choices.first_items(5).map(choice => pieces[choice % pieces.size]).join(" ")
  var desk = Desk.new("Title: Alpha\nKey: C\n| C |\n{stray}\n| Gaug |")
  if desk.library.tunes.is_empty() { return }
  screen = desk.press("\r")
  is_whole = screen.any(line => line.contains("Gaug"))
  expect screen.has("This chart may be cut short: it was read only up to line 4.") != is_whole
}

test "w saves the medley in concert pitch, under the lowest number that's free" {
  io.save("medley-1.chart", "one")
  io.save("medley-3.chart", "three")
  var desk = Desk.at_three()
  expect desk.press("mi{down}{down}\rw").has("Saved medley-2.chart.")
  expect io.list_names(".") == ["medley-1.chart", "medley-2.chart", "medley-3.chart"]
  expect io.read_text("medley-1.chart") == "one" and io.read_text("medley-3.chart") == "three"

  expect loading.load(["medley-2.chart"]).problems.is_empty()
  text = io.read_text("medley-2.chart")
  expect text.lines().filter_map(line => line.strip_prefix("# "))
    == [0, 2, 5].map(row => medley_of_three[row][..])
  var saved = Desk.new(text)
  expect saved.press("").has("Medley: One / Two / Three C")
  expect saved.press("A7 Gmaj7").has("Medley: One / Two / Three 1 11-12 A7 | Gmaj7")
  expect saved.sheet("\r") == [
    "1 1 | C6 | Am7 | Dm7 | G7 |",
    "2 5 | Em7 | A7 | F#m7b5 | B7 |",
    "9 | D6 | Em7 | A7 |",
    "3 12 | Gmaj7 | C9 | C9 | Bm6 |",
  ]
}

test "a medley that's been moved is saved as it's shown, in a new file each time" {
  var desk = Desk.at_three()
  expect desk.press("mw").has("Saved medley-1.chart.")
  expect not desk.press("+").has("Saved medley-1.chart.")
  expect desk.press("w").has("Saved medley-2.chart.")
  lines = io.read_text("medley-2.chart").lines().map(line => copy line)
  expect lines.has("Key: Db") and lines.has("| Db6 | Bbm7 | Ebm7 | Ab7 |")
}

test "if saving fails, it says why and keeps the medley" {
  var desk = Desk.at_three()
  Fs.free_bytes = 10
  expect desk.press("mw").has("Couldn't save ./medley-1.chart: the disk is full.")
  expect desk.sheet("") == medley_of_three and io.list_names(".").is_empty()
  Fs.free_bytes = 10_000
  expect desk.press("w").has("Saved medley-1.chart.")
}

test "a window that's too small for the medley still says what was saved" {
  var desk = Desk.at_three((60, 4))
  expect desk.press("mw")[..2] == [too_small_message, "Saved medley-1.chart."]
}

fn saved_lines(name: Str) -> List<Text> { io.read_text("./{name}").lines().map(line => copy line) }

fn bars_in(lines: [Text]) -> List<Text> {
  lines
    .filter(line => line.starts_with("|"))
    .flat_map(line => { line.trim_chars("|").split('|').map(bar => copy bar.trim()) })
}

test "p saves the chosen instrument's part, and w still saves the concert chart" {
  var desk = Desk.at_three()
  _ = desk.press("m")
  desk.choose("Bb")
  expect desk.press("p").has("Saved medley-Bb-1.chart.")
  expect io.list_names(".") == ["medley-Bb-1.chart"]
  expect saved_lines("medley-Bb-1.chart") == [
    "Title: Medley: One / Two / Three",
    "For: Bb instruments",
    "Key: D",
    "",
    "# One · bars 1-4 · same · in D",
    "[1]",
    "| D6 | Bm7 | Em7 | A7 |",
    "",
    "# Two · bars 2-5, 1-3 (1st time) · down 3 · in E",
    "[2]",
    "| F#m7 | B7 | G#m7b5 | C#7 |",
    "| E6 | F#m7 | B7 |",
    "",
    "# Three · bars 3-6 · down 5 · in C#m",
    "[3]",
    "| Amaj7 | D9 | D9 | C#m6 |",
  ]

  desk.choose("Eb")
  expect desk.press("p").has("Saved medley-Eb-1.chart.")
  altos = saved_lines("medley-Eb-1.chart")
  expect altos.has("Key: A") and altos.last() == "| Emaj7 | A9 | A9 | G#m6 |"
  expect desk.press("w").has("Saved medley-1.chart.")
  concert = saved_lines("medley-1.chart")
  expect concert[1] == "Key: C" and concert.last() == "| Gmaj7 | C9 | C9 | Bm6 |"
}

test "a part is saved as it's been moved, under the lowest number that's free" {
  mine = ["medley-Bb-1.chart", "medley-Bb-3.chart"]
  for name in mine { io.save("./{name}", "mine") }
  var desk = Desk.at_three()
  _ = desk.press("m")
  desk.choose("Bb")
  expect desk.press("+p").has("Saved medley-Bb-2.chart.")
  expect saved_lines("medley-Bb-2.chart")[2..7]
    == ["Key: Eb", "", "# One · bars 1-4 · up 1 · in Eb", "[1]", "| Eb6 | Cm7 | Fm7 | Bb7 |"]
  expect desk.press("p").has("Saved medley-Bb-4.chart.")
  for name in mine { expect io.read_text("./{name}") == "mine" }
}

test "in concert pitch, p does just what w does" {
  var desk = Desk.at_three()
  expect desk.press("mp").has("Saved medley-1.chart.")
  expect desk.press("w").has("Saved medley-2.chart.")
  expect io.read_text("medley-1.chart") == io.read_text("medley-2.chart")
}

test "a part has no key if its first tune has none" {
  var desk = Desk.new("Title: A\n| C6 / / Am7 | N.C. | Dm7 G7/B | % |")
  _ = desk.press("\rm")
  desk.choose("F")
  expect desk.press("p").has("Saved medley-F-1.chart.")
  lines = saved_lines("medley-F-1.chart")
  expect not lines.any(line => line.starts_with("Key"))
  expect bars_in(lines) == ["G6 / / Em7", "N.C.", "Am7 D7/F#", "Am7 D7/F#"]
}

test "the altos' part of a medley from the samples" {
  var desk = Desk.of_samples((80, 24))
  _ = desk.press("dm7 g7 cmaj7\t\r\rm")
  desk.choose("Eb")
  _ = desk.press("p")
  lines = saved_lines("medley-Eb-1.chart")
  expect lines.has("Key: G") and bars_in(lines).size == 28
  expect bars_in(lines)[16..22] == ["Cmaj7", "Cmaj7", "Cm7", "F9", "Gmaj7", "F7"]
}

test "any saved part has just the comments, bars and chords that are on the screen" (
  seed: u64,
  simplifies: Bool,
  instrument: Instrument,
  moved: Pitch,
) {
  var rng = random.new(seed)
  built = wander(edit rng, simplifies).builder
  var desk = Desk { library: built.library, app: built.app, session: ui.Session.new((200, 400)) }
  desk.app.instrument = instrument
  desk.app.move_medley(moved)
  rows = desk.sheet("mp")
  [name] = io.list_names(".") else panic("p saves one file")
  lines = saved_lines(name)

  // A long caption takes several rows of the screen, and one line of the file.
  captions = rows.split_where(row => row.has('|')).filter_map(run => {
    if run.is_empty() { none } else { some(run.join(" ")) }
  })

  expect lines.filter_map(line => line.strip_prefix("# ").map(comment => copy comment)) == captions
  expect bars_in(lines) == bars_in(rows.filter_map(row => row.cut('|').1.map(bars => "|{bars}")))
}

test "if a part can't be saved, it says why and keeps the medley" {
  var desk = Desk.at_three()
  part = desk.sheet("mi{down}\r")
  Fs.free_bytes = 10
  expect desk.press("p").has("Couldn't save ./medley-Bb-1.chart: the disk is full.")
  expect desk.sheet("") == part and io.list_names(".").is_empty()
  Fs.free_bytes = 10_000
  expect desk.press("p").has("Saved medley-Bb-1.chart.")
}

test "a part can be saved in a window that's too small" {
  var desk = Desk.at_three((60, 4))
  expect desk.press("mi{down}\rp")[..2] == [too_small_message, "Saved medley-Bb-1.chart."]
}

test "p is a letter in the list, and does nothing in a tune or while choosing an instrument" {
  var desk = Desk.new(three_tunes)
  _ = desk.press("p")
  expect desk.app.typed == "p"
  for keys in ["\x7f\r", "mi{down}"] {
    screen = desk.press(keys)
    expect desk.press("p") == screen and not desk.app.trail.is_empty()
  }

  expect io.list_names(".").is_empty()
}
