import file_details
import system { FakeDisk }
import tasks

with Fs, Disk, FileInfo, FileControl = FakeDisk.new()

test "a medley takes the lowest number that's free, and changes no other file" (taken: [Bool; 5]) {
  for index, is_taken in taken {
    if is_taken { io.save("medley-{index + 1}.chart", "old {index}") }
  }

  number = (taken.find(false) else 5) + 1
  expect save_medley("new") == "medley-{number}.chart"
  expect io.read_text("medley-{number}.chart") == "new"
  expect io.list_names(".").size == taken.count(is_taken => is_taken) + 1
  for index, is_taken in taken {
    if is_taken {
      expect io.read_text("medley-{index + 1}.chart") == "old {index}"
    }
  }
}

test "each instrument's parts are numbered by themselves" {
  for number in 1..=2 {
    names = Instrument.all.map(instrument => save_medley("{instrument.key} {number}", instrument))
    expect names == " Bb- Eb- F- G- A- D- Db- Ab- E- Gb- B-".split(' ')
      .map(prefix => "medley-{prefix}{number}.chart")
  }

  expect io.list_names(".").size == 24 and io.read_text("medley-B-1.chart") == "B 1"
}

test "a folder's name is taken, and so is that of a link, even if it leads nowhere" {
  io.make_folders("medley-1.chart")
  file_details.make_symlink("gone", "medley-2.chart")
  expect save_medley("new") == "medley-3.chart" and not io.exists("gone")
}

test "medleys that are saved at the same time each get a file" {
  texts: List<Text> = ["a", "b", "c"]
  names = tasks.map(texts, text => save_medley(text))
  expect names.sorted() == ["medley-1.chart", "medley-2.chart", "medley-3.chart"]
  expect names.map(name => io.read_text("./{name}")) == texts
}

test "a full disk leaves no file" {
  Fs.free_bytes = each(0, 2)
  expect save_medley("new") fails io.Error { reason: :full, .. }
  expect io.list_names(".").is_empty()
}

test "whichever step of a save fails, no partial file is left" {
  (instrument, stem) = each((Instrument.concert, "medley"), (Instrument.b_flat, "medley-Bb"))
  io.save("./{stem}-1.chart", "old")
  Fs.failing_changes = [each(0..14)]
  name = save_medley("new", instrument) catch _ { "" }
  left = io.list_names(".").map(file => (file, io.read_text("./{file}")))
  expect left[0] == ("{stem}-1.chart", "old")

  // If only the folder's last sync fails, the file is there, and whole.
  expect (name == "" and left.size == 1) or left[1..] == [("{stem}-2.chart", "new")]
}
