// A Session runs the view with no terminal.
import io
import random
import system { FakeDisk }
import ./builder { wander }
import ./desk {
  Desk, charts, ctrl_q, down, escape, left, medley_of_three, page_down, page_up, right, too_small,
  up,
}
import ./fixtures { three_tunes }
import ./loading
import ./note { Pitch }

with Fs, Disk, FileInfo, FileControl = FakeDisk.new()

test "a long chart opens at the match, and can be scrolled" {
  filler = "| C ".repeat(200)
  var desk = Desk.new("Title: Long\n{filler}| Fm7 | Bb7 {filler}|")
  expect desk.highlighted("Dm7 G7\r") == "Fm7 Bb7"
  expect desk.highlighted(page_down) == ""
  expect desk.highlighted(page_up) == "Fm7 Bb7"
  expect desk.press(page_down.repeat(30)).any(line => line.contains("-402 of 402"))
}

test "no keys or clicks cause a panic, on a screen of any size" (
  choices: List<u8>,
  columns: u8,
  rows: u8,
) {
  var desk = Desk.new(charts + "\nTitle: Unread", (Int(columns), Int(rows) % 40))
  _ = desk.press("Dm7 G7")
  typed = ["\r", "\r", down, page_down, " C", "\x7f"]
  for choice in choices.first_items(30) {
    events = desk.session.active_events()
    if choice % 2 == 0 or events.is_empty() {
      desk.session.send_keys(typed[choice / 2 % typed.size])
    } else {
      desk.session.send_event(events[choice / 2 % events.size])
    }

    _ = desk.frame()
  }
}

test "a tune doesn't take the bars and headings of one whose title is missing" {
  headings = each("Composer: B. Writer\nKey: F", "Key: F\nComposer: B. Writer", "Form: A\nKey: F")
  var desk = Desk.new(
    "Title: First\n| C6 | Am7 | Dm7 | G7 |\n\n{headings}\n| F6 | D7 | Gm7 | C7 |\n\n"
      + "Title: Third\n| Eb6 | Ab7 |"
  )
  expect desk.library.tunes.map(tune => tune.chart.title) == ["First", "Third"]
  first = desk.library.tunes[0].chart
  expect first.bars.size == 4 and first.composer == "" and first.key is none
  expect desk.library.problems.size == 1 and desk.library.problems[0].starts_with("set.chart:4: ")
  expect desk.press("\r").has("This chart may be cut short: it was read only up to line 4.")
  _ = desk.press(escape)
  expect desk.press("G7 F6").any(line => line.starts_with("0 of 2 tunes"))
}

test "the headings below a chart's last bar are its own" {
  var desk = Desk.new(
    "Title: Last\n[A]\n| C6 | Am7 |\n[B]\n| Dm7 | G7 |\nKey: C\nForm: A B A\n\n"
      + "Title: Third\n| Eb6 | Ab7 |"
  )
  expect desk.library.problems.is_empty()
  expect desk.library.tunes.map(tune => tune.chart.doubtful_end) == [none, none]
  expect desk.press("").has("Last C")
  expect desk.press("G7 C6").has("Last 1 4, 1 G7 | C6")
}

test "a gap between two repeats, a count and a double bar are no bars" {
  var desk = Desk.new("Title: Alpha\n|: C6 | F7 :| |: G7 | C6 :| x3 | D7 || G7 |]")
  expect desk.library.tunes[0].chart.bars.size == 6
  expect desk.press("G7 C6").has("Alpha 3 3-4 (1st time) G7 | C6")
  _ = desk.press(escape)
  expect desk.press("D7 G7").has("Alpha 1 5-6 D7 | G7")
}

test "whatever line strays into a chart, it never opens as whole without its last bars" (
  choices: List<u8>,
) {
  pieces = ["Solos", "Key:", "Arranger:", "D", "Fine", "|", "(", "-"]
  stray = choices.first_items(5).map(choice => pieces[choice % pieces.size]).join(" ")
  var desk = Desk.new("Title: Alpha\nKey: C\n| C |\n{stray}\n| Gaug |")
  if desk.library.tunes.is_empty() { return }
  screen = desk.press("\r")
  is_whole = screen.any(line => line.contains("Gaug"))
  expect screen.has("This chart may be cut short: it was read only up to line 4.") != is_whole
}

const wide = """
  Title: Wide
  [Saxophone soli]
  | Cmaj7(#11) C#dim7 Dm7(b5) G7(b9,#11) Em7(b5) A7(b9,b13) Ebm9 Ab13(#11) | Dbmaj7 |
  """

test "a bar that's too wide goes on in the next row, with its highlights and its one number" {
  var desk = Desk.new(wide)
  rows = desk.chart_rows("Ebm9 Ab13#11\r").filter(row => not row.is_empty())
  expect rows.map(row => row.join(" ")) == [
    "Saxophone s… 1 | Cmaj7(#11) C#dim7 Dm7(b5) G7(b9,#11) Em7(b5) A7(b9,b13) Ebm9",
    "Ab13(#11) |",
    "2 | Dbmaj7 |",
  ]
  expect desk.highlighted("") == "Ebm9 Ab13(#11)"
}

test "a wide bar can be read whole for every instrument" {
  var desk = Desk.new(wide)
  desk.app.instrument = each(Instrument.all)
  chart = desk.library.tunes[0].chart
  part = instrument.Part.new(chart, desk.app.instrument)
  names =
    chart.bars[0].slots.map(slot => if slot is :chord(chord) { part.name_of(chord) } else { "" })
  expect desk.chart_rows("Ebm9 Ab13#11\r")
    .map(row => row.join(" "))
    .join(" ")
    .contains("1 | {names.join(" ")} | 2 |")
  expect desk.highlighted("") == names[6..].join(" ")
}

test "a bar that fills several pages opens at the match" {
  var desk = Desk.new("Title: Long\n| {"C D ".repeat(300)} Fm7 Bb7 {"C D ".repeat(300)} | E |")
  expect desk.highlighted("Dm7 G7\r") == "Fm7 Bb7"
  expect desk.press("").any(line => line.contains("Bars 1-1 of 2."))
}

test "a window that's too small says so, follows no link, and has the tune again once enlarged" {
  var desk = Desk.of_samples(each((60, 6), (60, 10)))
  expect desk.press("dm7 g7 cmaj7\t\r").has(too_small)
  expect not desk.press("\r").any(line => line.contains("follow"))
  desk.session.resize((80, 24))
  screen = desk.press("")
  expect screen[0].starts_with("After You've Gone")
    and screen[1] == "Match 1 of 2, in bars 15-16, 1-2"
  expect ui.highlighted_text(desk.frame()).contains("Avalon")
  expect desk.press("{down}\r")[0].starts_with("Ain't Misbehavin' after After You've Gone")
}

test "Escape and Ctrl-Q work in a window that's too small" {
  var desk = Desk.of_samples((60, 6))
  expect desk.press("dm7 g7 cmaj7\t\r").has(too_small)
  expect not desk.press(escape).has(too_small) and desk.app.trail.is_empty()
  expect desk.press("\r").has(too_small)
  _ = desk.press(ctrl_q)
  expect desk.session.has_quit()
}

test "a short window has a row of the chart and a link" {
  var desk = Desk.of_samples((80, each(12, 16)))
  expect desk.highlighted("dm7 g7 cmaj7\t\r").contains("Fm7 Bb7")
  expect desk.press("").any(line => line.contains("Avalon 3 chords"))
}

// Nine columns are the fewest that can say "too small".
type Columns = Int where 9 <= it <= 90
type Rows = Int where 1 <= it <= 20

data Opened {
  section: u8,
  bar_lengths: [u8; 3],
  instrument: Instrument,
  has_query: Bool,
  has_link: Bool,
  is_cut_short: Bool,
}

// Opens a tune whose chords all differ, in a large window.
fn Opened.desk(self) -> Desk {
  section = ["", "[A]", "[Saxophone soli]", "[A\tB\tC]", "[間奏 \x07\x07]"][@section % 5]
  var text = "Title: Alpha\n{section} |: Dm7 | G7 C6 |1,2,3,4.", count = 0
  for index, length in @bar_lengths {
    for _ in 0..=length % 12 {
      root = "C Db D Eb E F Gb G Ab A Bb B".words().list()[count % 12]
      text.add(" {root}{["13(b9,#11)/F", "ø", "m(maj7)"][count / 12]}")
      count += 1
    }

    text.add([" :| x5 |5.", " |", " |"][index])
  }

  if @is_cut_short { text.add("\nSolos here") }
  if @has_link { text.add("\nTitle: Bee\n| G7 | C6 |") }
  var desk = Desk.new(text)
  desk.app.instrument = @instrument
  _ = desk.press(if @has_query { "Dm7\r" } else { "\r" })
  desk
}

test "in any window, every chord and a link can be seen, or it says that it's too small" (
  opened: Opened,
  columns: Columns,
  rows: Rows,
) {
  var desk = opened.desk()
  desk.session.resize((columns, rows))
  screen = desk.press("")
  if screen.join(" ").lower_ascii().contains("too small") {
    expect columns < 80 or rows < 16
    _ = desk.press("\r")
    expect desk.app.trail.size == 1
    return
  }

  expect (desk.highlighted("") == "") != opened.has_query
  expect screen.any(line => line.contains("Bee ")) == (opened.has_query and opened.has_link)
  var seen = Set<Text>(), page = desk.chart_rows(page_up.repeat(5))
  loop {
    for row in page { seen.extend(row) }
    next = desk.chart_rows(page_down)
    if next == page { break }
    page = next
  }

  chart = desk.library.tunes[0].chart
  part = instrument.Part.new(chart, opened.instrument)
  for slot in chart.bars.flat_map(bar => bar.slots) {
    expect slot is :chord(chord) and seen.has(part.name_of(chord))
  }
}

test "the medley of one tune is all of it, and Escape twice gives the list as it was" {
  var desk = Desk.new(three_tunes)
  expect desk.sheet("Dm7 G7\r.,,,,m")
    == ["One · bars 1-8 · same · in C", "1 | C6 | Am7 | Dm7 | G7 |", "5 | Em7 | A7 | Dm7 G7 | C6 |"]
  _ = desk.press(escape)
  expect desk.press(escape).any(line => line.contains("2 of 3 tunes"))
    and desk.app.typed == "Dm7 G7"
}

test "m shows the medley, and Escape returns to the tune as it was left" {
  var desk = Desk.at_three()
  tune = desk.press(down)
  expect desk.sheet("m") == medley_of_three and desk.press("")[0] == "Medley: One / Two / Three"
  _ = desk.press(".,{left}{down}\r")
  expect desk.press(escape) == tune
}

test "a medley is written for the chosen instrument" {
  var desk = Desk.at_three()
  rows = desk.sheet("mi{down}\r")
  expect desk.press("")[1].contains("For Bb instruments")
  expect rows.filter_map(row => row.cut_text(" · in ").1) == ["D", "E", "C#m"]
  expect rows.last() == "12 | Amaj7 | D9 | D9 | C#m6 |"
}

test "the last tune plays to its end, from where its link named" {
  var desk = Desk.at_three()
  _ = desk.press("m")
  _ = desk.press(escape)
  expect desk.press(escape)[1].ends_with("in bars 2-3 (2nd time)")
  expect desk.sheet("m")
    == medley_of_three[..2] + [
      "Two · bars 2-5, 1-3, 6-8 (1st time) · down 3 · in D",
      "5 | Em7 | A7 | F#m7b5 | B7 |",
      "9 | D6 | Em7 | A7 | Gmaj7 |",
      "13 | C9 | D6 |",
    ]
  _ = desk.press(escape)
  expect desk.press(".")[1].ends_with("in bars 3, 6 (2nd time)")
    and desk.press("")[2] == "C7 | Bbmaj7"
}

test "a medley keeps its ornaments after a simplified search" {
  var desk = Desk.of_samples((80, 24))
  expect desk.sheet("dm7 g7 cmaj7\t\r\rm") == [
    "After You've Gone · bars 1-16, 1-2 (1st time) · same · in Bb",
    "1 | Ebmaj7 | Ebmaj7 | Ebm6 | Ab9 |",
    "5 | Bbmaj7 | Bbmaj7 | Dm7 | G7 |",
    "9 | C9 | C9 | F13 | F13 |",
    "13 | Bb6 | Bb6 | Fm7 | Bb7 |",
    "17 | Ebmaj7 | Ebmaj7 |",
    "Avalon · bars 15-24 · up 5 · in Bb",
    "19 | Ebm7 | Ab9 | Bbmaj7 | Ab7 |",
    "23 | G7 | G7 | Cm7 | F7 |",
    "27 | Bb6 | Bb6 |",
  ]
}

test "a medley warns of a tune that may be cut short" {
  var desk = Desk.new("Title: Alpha\n| C |\nSolos here")
  expect desk.sheet("\rm") == [
    "Alpha · bar 1 · same",
    "This chart may be cut short: it was read only up to line 3.",
    "1 | C |",
  ]
}

test "a medley scrolls, and counts only the bars that are on the page" {
  var desk = Desk.at_three((80, 8))
  expect desk.sheet("m") == medley_of_three[..3] + ["Bars 1-4 of 15. Page Up and Page Down scroll."]
  expect desk.sheet(page_down)
    == medley_of_three[3..6] + ["Bars 5-11 of 15. Page Up and Page Down scroll."]
  expect desk.sheet(page_up)[0] == medley_of_three[0]
}

test "in any window, all of a medley can be seen, or it says that it's too small" (
  opened: Opened,
  columns: Columns,
  rows: Rows,
) {
  var desk = opened.desk()
  desk.session.resize((200, 60))
  whole = desk.chart_rows("\rm").flat_map(row => row)
  desk.session.resize((columns, rows))
  if desk.press("").join(" ").lower_ascii().contains("too small") {
    expect columns < 40 or rows < 8
    return
  }

  var seen = ""
  loop {
    seen.add(desk.chart_rows("").flat_map(row => row).join(""))
    top_row = desk.app.medley?.top_row
    _ = desk.press(page_down)
    if desk.app.medley?.top_row == top_row { break }
  }

  // A row's bar number depends on the width.
  for word in whole { expect word.to_int() is not none or seen.contains(word) }
}

test "a medley of more than 100,000 chords is neither shown nor saved" {
  set_time_limit(120s)
  long = "|: {"Am Bm ".repeat(300)} :| x99"
  var desk = Desk.new("Title: A\n{long} | Cdim | F7 | G6 |\nTitle: B\n| F7 | G6 {long}")
  desk.app.instrument = :b_flat
  screen = desk.press("Cdim\r\rmwp").join(" ")
  expect screen.contains(
    "too long to show or save. It has 118,803 chords, and the limit is 100,000."
  )
  expect not screen.contains("Am")
    and not screen.contains("Bm")
    and desk.press(escape)[0] == "B after A"
  expect io.list_names(".").is_empty()
}

test "+ and - move the whole medley, and each tune is spelled by itself" {
  var desk = Desk.at_three()
  _ = desk.press("mi{down}\ri{up}\r")
  expect desk.sheet("+") == [
    "One · bars 1-4 · up 1 · in Db",
    "1 | Db6 | Bbm7 | Ebm7 | Ab7 |",
    "Two · bars 2-5, 1-3 (1st time) · down 2 · in Eb",
    "5 | Fm7 | Bb7 | Gm7b5 | C7 |",
    "9 | Eb6 | Fm7 | Bb7 |",
    "Three · bars 3-6 · down 4 · in Cm",
    "12 | Abmaj7 | Db9 | Db9 | Cm6 |",
  ]
  expect desk.sheet("--")[..2] == ["One · bars 1-4 · down 1 · in B", "1 | B6 | G#m7 | C#m7 | F#7 |"]
  expect desk.sheet("-".repeat(11)) == medley_of_three
}

test "a medley stays moved until the list is back, and a tune's own screen isn't moved" {
  var desk = Desk.at_three()
  tune = desk.press("")
  _ = desk.press("m++")
  expect desk.press(escape) == tune
  for _ in 0..2 { _ = desk.press(escape) }
  expect desk.sheet("m")[0] == "One · bars 1-8 · up 2 · in D"
  for _ in 0..2 { _ = desk.press(escape) }
  expect desk.sheet("\rm")[0] == "One · bars 1-8 · same · in C"
}

test "w saves the medley in concert pitch, under the lowest number that's free" {
  io.save("medley-1.chart", "one")
  io.save("medley-3.chart", "three")
  var desk = Desk.at_three()
  expect desk.press("mi{down}{down}\rw").has("Saved medley-2.chart.")
  expect io.list_names(".") == ["medley-1.chart", "medley-2.chart", "medley-3.chart"]
  expect io.read_text("medley-1.chart") == "one" and io.read_text("medley-3.chart") == "three"

  expect loading.load(["medley-2.chart"]).problems.is_empty()
  text = io.read_text("medley-2.chart")
  expect text.lines().filter_map(line => line.strip_prefix("# "))
    == [0, 2, 5].map(row => medley_of_three[row][..])
  var saved = Desk.new(text)
  expect saved.press("").has("Medley: One / Two / Three C")
  expect saved.press("A7 Gmaj7").has("Medley: One / Two / Three 1 11-12 A7 | Gmaj7")
  expect saved.sheet("\r") == [
    "1 1 | C6 | Am7 | Dm7 | G7 |",
    "2 5 | Em7 | A7 | F#m7b5 | B7 |",
    "9 | D6 | Em7 | A7 |",
    "3 12 | Gmaj7 | C9 | C9 | Bm6 |",
  ]
}

test "a medley that's been moved is saved as it's shown, in a new file each time" {
  var desk = Desk.at_three()
  expect desk.press("mw").has("Saved medley-1.chart.")
  expect not desk.press("+").has("Saved medley-1.chart.")
  expect desk.press("w").has("Saved medley-2.chart.")
  lines = io.read_text("medley-2.chart").lines().map(line => copy line)
  expect lines.has("Key: Db") and lines.has("| Db6 | Bbm7 | Ebm7 | Ab7 |")
}

test "if saving fails, it says why and keeps the medley" {
  var desk = Desk.at_three()
  Fs.free_bytes = 10
  expect desk.press("mw").has("Couldn't save ./medley-1.chart: the disk is full.")
  expect desk.sheet("") == medley_of_three and io.list_names(".").is_empty()
  Fs.free_bytes = 10_000
  expect desk.press("w").has("Saved medley-1.chart.")
}

test "a window that's too small for the medley still says what was saved" {
  var desk = Desk.at_three((60, 4))
  expect desk.press("mw")[..2] == [too_small, "Saved medley-1.chart."]
}

test "the help in a medley has its keys" {
  var desk = Desk.at_three()
  expect desk.press("m").last()
    == "+ higher - lower w save p save part i instrument escape back ctrl+q quit"
}

fn saved_lines(name: Str) -> List<Text> { io.read_text("./{name}").lines().map(line => copy line) }

fn bars_in(lines: [Text]) -> List<Text> {
  lines
    .filter(line => line.starts_with("|"))
    .flat_map(line => { line.trim_chars("|").split('|').map(bar => copy bar.trim()) })
}

test "p saves the chosen instrument's part, and w still saves the concert chart" {
  var desk = Desk.at_three()
  _ = desk.press("m")
  desk.choose("Bb")
  expect desk.press("p").has("Saved medley-Bb-1.chart.")
  expect io.list_names(".") == ["medley-Bb-1.chart"]
  expect saved_lines("medley-Bb-1.chart") == [
    "Title: Medley: One / Two / Three",
    "For: Bb instruments",
    "Key: D",
    "",
    "# One · bars 1-4 · same · in D",
    "[1]",
    "| D6 | Bm7 | Em7 | A7 |",
    "",
    "# Two · bars 2-5, 1-3 (1st time) · down 3 · in E",
    "[2]",
    "| F#m7 | B7 | G#m7b5 | C#7 |",
    "| E6 | F#m7 | B7 |",
    "",
    "# Three · bars 3-6 · down 5 · in C#m",
    "[3]",
    "| Amaj7 | D9 | D9 | C#m6 |",
  ]

  desk.choose("Eb")
  expect desk.press("p").has("Saved medley-Eb-1.chart.")
  altos = saved_lines("medley-Eb-1.chart")
  expect altos.has("Key: A") and altos.last() == "| Emaj7 | A9 | A9 | G#m6 |"
  expect desk.press("w").has("Saved medley-1.chart.")
  concert = saved_lines("medley-1.chart")
  expect concert[1] == "Key: C" and concert.last() == "| Gmaj7 | C9 | C9 | Bm6 |"
}

test "a part is saved as it's been moved, under the lowest number that's free" {
  mine = ["medley-Bb-1.chart", "medley-Bb-3.chart"]
  for name in mine { io.save("./{name}", "mine") }
  var desk = Desk.at_three()
  _ = desk.press("m")
  desk.choose("Bb")
  expect desk.press("+p").has("Saved medley-Bb-2.chart.")
  expect saved_lines("medley-Bb-2.chart")[2..7]
    == ["Key: Eb", "", "# One · bars 1-4 · up 1 · in Eb", "[1]", "| Eb6 | Cm7 | Fm7 | Bb7 |"]
  expect desk.press("p").has("Saved medley-Bb-4.chart.")
  for name in mine { expect io.read_text("./{name}") == "mine" }
}

test "in concert pitch, p does just what w does" {
  var desk = Desk.at_three()
  expect desk.press("mp").has("Saved medley-1.chart.")
  expect desk.press("w").has("Saved medley-2.chart.")
  expect io.read_text("medley-1.chart") == io.read_text("medley-2.chart")
}

test "a part has no key if its first tune has none" {
  var desk = Desk.new("Title: A\n| C6 / / Am7 | N.C. | Dm7 G7/B | % |")
  _ = desk.press("\rm")
  desk.choose("F")
  expect desk.press("p").has("Saved medley-F-1.chart.")
  lines = saved_lines("medley-F-1.chart")
  expect not lines.any(line => line.starts_with("Key"))
  expect bars_in(lines) == ["G6 / / Em7", "N.C.", "Am7 D7/F#", "Am7 D7/F#"]
}

test "the altos' part of a medley from the samples" {
  var desk = Desk.of_samples((80, 24))
  _ = desk.press("dm7 g7 cmaj7\t\r\rm")
  desk.choose("Eb")
  _ = desk.press("p")
  lines = saved_lines("medley-Eb-1.chart")
  expect lines.has("Key: G") and bars_in(lines).size == 28
  expect bars_in(lines)[16..22] == ["Cmaj7", "Cmaj7", "Cm7", "F9", "Gmaj7", "F7"]
}

test "any saved part has just the comments, bars and chords that are on the screen" (
  seed: u64,
  simplifies: Bool,
  instrument: Instrument,
  moved: Pitch,
) {
  var rng = random.new(seed)
  built = wander(edit rng, simplifies).builder
  var desk = Desk { library: built.library, app: built.app, session: ui.Session.new((200, 400)) }
  desk.app.instrument = instrument
  desk.app.move_medley(moved)
  rows = desk.sheet("mp")
  [name] = io.list_names(".") else panic("p saves one file")
  lines = saved_lines(name)

  // A long caption takes several rows of the screen, and one line of the file.
  captions = rows.split_where(row => row.has('|')).filter_map(run => {
    if run.is_empty() { none } else { some(run.join(" ")) }
  })

  expect lines.filter_map(line => line.strip_prefix("# ").map(comment => copy comment)) == captions
  expect bars_in(lines) == bars_in(rows.filter_map(row => row.cut('|').1.map(bars => "|{bars}")))
}

test "if a part can't be saved, it says why and keeps the medley" {
  var desk = Desk.at_three()
  part = desk.sheet("mi{down}\r")
  Fs.free_bytes = 10
  expect desk.press("p").has("Couldn't save ./medley-Bb-1.chart: the disk is full.")
  expect desk.sheet("") == part and io.list_names(".").is_empty()
  Fs.free_bytes = 10_000
  expect desk.press("p").has("Saved medley-Bb-1.chart.")
}

test "a part can be saved in a window that's too small" {
  var desk = Desk.at_three((60, 4))
  expect desk.press("mi{down}\rp")[..2] == [too_small, "Saved medley-Bb-1.chart."]
}

test "p is a letter in the list, and does nothing in a tune or while choosing an instrument" {
  var desk = Desk.new(three_tunes)
  _ = desk.press("p")
  expect desk.app.typed == "p"
  for keys in ["\x7f\r", "mi{down}"] {
    screen = desk.press(keys)
    expect desk.press("p") == screen and not desk.app.trail.is_empty()
  }

  expect io.list_names(".").is_empty()
}
