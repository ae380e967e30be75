import file_details
import random
import system { FakeDisk }
import tasks
import extra/term_ui as ui
import ./builder { wander }
import ./desk { Desk, down, medley_of_three, too_small_message }
import ./fixtures { three_tunes, with_a_break }
import ./loading
import ./note { Pitch }

with Fs, Disk, FileInfo, FileControl = FakeDisk.new()

fn saved_lines(name: Str) -> List<Text> { io.read_text("./{name}").lines().map(line => copy line) }

fn bars_in(lines: [Text]) -> List<Text> {
  lines
    .filter(line => line.starts_with("|"))
    .flat_map(line => { line.trim_chars("|").split('|').map(bar => copy bar.trim()) })
}

// ## The file and its name

test "a medley takes the lowest number that's free, and changes no other file" (taken: [Bool; 5]) {
  for index, is_taken in taken {
    if is_taken { io.save("medley-{index + 1}.chart", "old {index}") }
  }

  number = (taken.find(false) else 5) + 1
  expect save_medley("new", :concert) == "medley-{number}.chart"
  expect io.read_text("medley-{number}.chart") == "new"
  expect io.list_names(".").size == taken.count(is_taken => is_taken) + 1
  for index, is_taken in taken {
    if is_taken {
      expect io.read_text("medley-{index + 1}.chart") == "old {index}"
    }
  }
}

test "each instrument's parts are numbered by themselves" {
  for number in 1..=2 {
    names = Instrument.all.map(instrument => save_medley("{instrument.key} {number}", instrument))
    expect names == " Bb- Eb- F- G- A- D- Db- Ab- E- Gb- B-".split(' ')
      .map(prefix => "medley-{prefix}{number}.chart")
  }

  expect io.list_names(".").size == 24 and io.read_text("medley-B-1.chart") == "B 1"
}

test "a folder's name is taken, and so is that of a link, even if it leads nowhere" {
  io.make_folders("medley-1.chart")
  file_details.make_symlink("gone", "medley-2.chart")
  expect save_medley("new", :concert) == "medley-3.chart" and not io.exists("gone")
}

test "medleys that are saved at the same time each get a file" {
  texts: List<Text> = ["a", "b", "c"]
  names = tasks.map(texts, text => save_medley(text, :concert))
  expect names.sorted() == ["medley-1.chart", "medley-2.chart", "medley-3.chart"]
  expect names.map(name => io.read_text("./{name}")) == texts
}

test "a full disk leaves no file" {
  Fs.free_bytes = each(0, 2)
  expect save_medley("new", :concert) fails io.Error { reason: :full, .. }
  expect io.list_names(".").is_empty()
}

test "whichever step of a save fails, no partial file is left" {
  (instrument, stem) = each((Instrument.concert, "medley"), (Instrument.b_flat, "medley-Bb"))
  io.save("./{stem}-1.chart", "old")
  Fs.failing_changes = [each(0..14)]
  name = save_medley("new", instrument) catch _ { "" }
  left = io.list_names(".").map(file => (file, io.read_text("./{file}")))
  expect left[0] == ("{stem}-1.chart", "old")

  // If only the folder's last sync fails, the file is there, and whole.
  expect (name == "" and left.size == 1) or left[1..] == [("{stem}-2.chart", "new")]
}

// ## Saving a medley with w

test "w saves the medley in concert pitch, under the lowest number that's free" {
  io.save("medley-1.chart", "one")
  io.save("medley-3.chart", "three")
  var desk = Desk.at_three()
  expect desk.press("mi{down}{down}\rw").has("Saved medley-2.chart.")
  expect io.list_names(".") == ["medley-1.chart", "medley-2.chart", "medley-3.chart"]
  expect io.read_text("medley-1.chart") == "one" and io.read_text("medley-3.chart") == "three"

  expect loading.load(["medley-2.chart"]).problems.is_empty()
  text = io.read_text("medley-2.chart")
  expect text.lines().filter_map(line => line.strip_prefix("# "))
    == [0, 2, 5].map(row => medley_of_three[row][..])
  var saved = Desk.new(text)
  expect saved.press("").has("Medley: One / Two / Three C")
  expect saved.press("A7 Gmaj7").has("Medley: One / Two / Three 1 11-12 A7 | Gmaj7")
  expect saved.sheet("\r") == [
    "1 1 | C6 | Am7 | Dm7 | G7 |",
    "2 5 | Em7 | A7 | F#m7b5 | B7 |",
    "9 | D6 | Em7 | A7 |",
    "3 12 | Gmaj7 | C9 | C9 | Bm6 |",
  ]
}

test "a medley that's been moved is saved as it's shown, in a new file each time" {
  var desk = Desk.at_three()
  expect desk.press("mw").has("Saved medley-1.chart.")
  expect not desk.press("+").has("Saved medley-1.chart.")
  expect desk.press("w").has("Saved medley-2.chart.")
  lines = io.read_text("medley-2.chart").lines().map(line => copy line)
  expect lines.has("Key: Db") and lines.has("| Db6 | Bbm7 | Ebm7 | Ab7 |")
}

test "NC is saved as N.C." {
  var desk = Desk.new(with_a_break)
  _ = desk.press("C6 F7\rmw")
  expect saved_lines("medley-1.chart").has("| C6 | F7 | N.C. | G7 |")
}

test "if saving fails, it says why and keeps the medley" {
  var desk = Desk.at_three()
  Fs.free_bytes = 10
  expect desk.press("mw").has("Couldn't save ./medley-1.chart: the disk is full.")
  expect desk.sheet("") == medley_of_three and io.list_names(".").is_empty()
  Fs.free_bytes = 10_000
  expect desk.press("w").has("Saved medley-1.chart.")
}

test "a window that's too small for the medley still says what was saved" {
  var desk = Desk.at_three((60, 4))
  expect desk.press("mw")[..2] == [too_small_message, "Saved medley-1.chart."]
}

// ## Saving a part with p

test "p saves the chosen instrument's part, and w still saves the concert chart" {
  var desk = Desk.at_three()
  _ = desk.press("m")
  desk.choose("Bb")
  expect desk.press("p").has("Saved medley-Bb-1.chart.")
  expect io.list_names(".") == ["medley-Bb-1.chart"]
  expect saved_lines("medley-Bb-1.chart") == [
    "Title: Medley: One / Two / Three",
    "For: Bb instruments",
    "Key: D",
    "",
    "# One · bars 1-4 · same · in D",
    "[1]",
    "| D6 | Bm7 | Em7 | A7 |",
    "",
    "# Two · bars 2-5, 1-3 (1st time) · down 3 · in E",
    "[2]",
    "| F#m7 | B7 | G#m7b5 | C#7 |",
    "| E6 | F#m7 | B7 |",
    "",
    "# Three · bars 3-6 · down 5 · in C#m",
    "[3]",
    "| Amaj7 | D9 | D9 | C#m6 |",
  ]

  desk.choose("Eb")
  expect desk.press("p").has("Saved medley-Eb-1.chart.")
  altos = saved_lines("medley-Eb-1.chart")
  expect altos.has("Key: A") and altos.last() == "| Emaj7 | A9 | A9 | G#m6 |"
  expect desk.press("w").has("Saved medley-1.chart.")
  concert = saved_lines("medley-1.chart")
  expect concert[1] == "Key: C" and concert.last() == "| Gmaj7 | C9 | C9 | Bm6 |"
}

test "a part is saved as it's been moved, under the lowest number that's free" {
  mine = ["medley-Bb-1.chart", "medley-Bb-3.chart"]
  for name in mine { io.save("./{name}", "mine") }
  var desk = Desk.at_three()
  _ = desk.press("m")
  desk.choose("Bb")
  expect desk.press("+p").has("Saved medley-Bb-2.chart.")
  expect saved_lines("medley-Bb-2.chart")[2..7]
    == ["Key: Eb", "", "# One · bars 1-4 · up 1 · in Eb", "[1]", "| Eb6 | Cm7 | Fm7 | Bb7 |"]
  expect desk.press("p").has("Saved medley-Bb-4.chart.")
  for name in mine { expect io.read_text("./{name}") == "mine" }
}

test "in concert pitch, p does just what w does" {
  var desk = Desk.at_three()
  expect desk.press("mp").has("Saved medley-1.chart.")
  expect desk.press("w").has("Saved medley-2.chart.")
  expect io.read_text("medley-1.chart") == io.read_text("medley-2.chart")
}

test "a part has no key if its first tune has none" {
  var desk = Desk.new("Title: A\n| C6 / / Am7 | N.C. | Dm7 G7/B | % |")
  _ = desk.press("\rm")
  desk.choose("F")
  expect desk.press("p").has("Saved medley-F-1.chart.")
  lines = saved_lines("medley-F-1.chart")
  expect not lines.any(line => line.starts_with("Key"))
  expect bars_in(lines) == ["G6 / / Em7", "N.C.", "Am7 D7/F#", "Am7 D7/F#"]
}

test "the altos' part of a medley from the samples" {
  var desk = Desk.of_samples((80, 24))
  _ = desk.press("dm7 g7 cmaj7\t\r\rm")
  desk.choose("Eb")
  _ = desk.press("p")
  lines = saved_lines("medley-Eb-1.chart")
  expect lines.has("Key: G") and bars_in(lines).size == 28
  expect bars_in(lines)[16..22] == ["Cmaj7", "Cmaj7", "Cm7", "F9", "Gmaj7", "F7"]
}

test "a medley from the samples is saved for the band and for the trumpets" {
  var desk = Desk.of_samples((80, 24))
  _ = desk.press("dm7 g7 cmaj7\t\ri{down}\r\rmwp")
  expect io.list_names(".") == ["medley-1.chart", "medley-Bb-1.chart"]
  (concert, trumpets) = (saved_lines("medley-1.chart"), saved_lines("medley-Bb-1.chart"))
  title = "Title: Medley: After You've Gone / Avalon"
  expect concert[..2] == [title, "Key: Bb"]
  expect trumpets[..3] == [title, "For: Bb instruments", "Key: C"]
  expect bars_in(concert).size == 28 and bars_in(trumpets).size == 28
}

test "any saved part has just the comments, bars and chords that are on the screen" (
  seed: u64,
  simplifies: Bool,
  instrument: Instrument,
  moved: Pitch,
) {
  var rng = random.new(seed)
  built = wander(edit rng, simplifies).builder
  var desk = Desk { library: built.library, app: built.app, session: ui.Session.new((200, 400)) }
  desk.app.instrument = instrument
  desk.app.move_medley(moved)
  rows = desk.sheet("mp")
  [name] = io.list_names(".") else panic("p saves one file")
  lines = saved_lines(name)

  // A long caption takes several rows of the screen, and one line of the file.
  captions = rows.split_where(row => row.has('|')).filter_map(run => {
    if run.is_empty() { none } else { some(run.join(" ")) }
  })

  expect lines.filter_map(line => line.strip_prefix("# ").map(comment => copy comment)) == captions
  expect bars_in(lines) == bars_in(rows.filter_map(row => row.cut('|').1.map(bars => "|{bars}")))
}

test "if a part can't be saved, it says why and keeps the medley" {
  var desk = Desk.at_three()
  part = desk.sheet("mi{down}\r")
  Fs.free_bytes = 10
  expect desk.press("p").has("Couldn't save ./medley-Bb-1.chart: the disk is full.")
  expect desk.sheet("") == part and io.list_names(".").is_empty()
  Fs.free_bytes = 10_000
  expect desk.press("p").has("Saved medley-Bb-1.chart.")
}

test "a part can be saved in a window that's too small" {
  var desk = Desk.at_three((60, 4))
  expect desk.press("mi{down}\rp")[..2] == [too_small_message, "Saved medley-Bb-1.chart."]
}

test "p is a letter in the list, and does nothing in a tune or while choosing an instrument" {
  var desk = Desk.new(three_tunes)
  _ = desk.press("p")
  expect desk.app.typed == "p"
  for keys in ["\x7f\r", "mi{down}"] {
    screen = desk.press(keys)
    expect desk.press("p") == screen and not desk.app.trail.is_empty()
  }

  expect io.list_names(".").is_empty()
}
