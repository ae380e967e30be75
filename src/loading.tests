import file_details
import system { FakeDisk }

fn disk_with_charts() -> FakeDisk {
  var disk = FakeDisk.new()
  for name in [
    "book/a.chart", "book/latin/b.CHART", "book/c.txt", "book/._a.chart", "book/.old/d.chart",
  ] {
    disk.files[name] = copy "Title: {name}\n| C |".bytes
  }

  disk
}

with Fs, Disk, FileInfo, FileControl = disk_with_charts()

fn titles(library: Library) -> List<Text> { library.tunes.map(tune => tune.chart.title) }

test "a folder gives the charts in it and below it, apart from hidden ones" {
  library = load(["book"])
  expect titles(library) == ["book/a.chart", "book/latin/b.CHART"] and library.problems.is_empty()
}

test "a file that's named may be called anything" {
  expect titles(load(["book/c.txt"])) == ["book/c.txt"]
}

test "files that can't be read are named, and the rest are loaded" {
  Fs.files["book/a.chart"] = [0xff]
  library = load(["gone.chart", "book"])
  expect titles(library) == ["book/latin/b.CHART"]
  expect library.problems
    == ["gone.chart: no such file or folder", "book/a.chart: it isn't UTF-8 text"]
}

test "a byte that isn't UTF-8 costs at most its own chart" {
  text = "Title: Before\n| C |\nTitle: Caf?\n| C |\nTitle: Damaged\n| C? |\nTitle: Past\n| C |"
  Fs.files["set.chart"] = text.bytes.map(byte => if byte == '?' { 0xe9 } else { byte })
  library = load(["set.chart"])
  expect titles(library) == ["Before", "Caf\u{fffd}", "Past"]
  expect library.problems == ["set.chart:6: C\u{fffd} isn't a chord (in Damaged)"]
}

fn link_to_another_band() {
  Fs.files["lib/a.chart"] = copy "Title: Here\n| C |".bytes
  Fs.files["other/b.chart"] = copy "Title: There\n| C |".bytes
  file_details.make_symlink("../other", "lib/basie")
  file_details.make_symlink("../other", "lib/.old")
  file_details.make_symlink("../other/b.chart", "lib/c.chart")
}

const not_followed = "it's a link that wasn't followed, but you can name it on the command line"

test "a link out of a folder is named, unless it's hidden" {
  link_to_another_band()
  library = load(["lib"])
  expect titles(library) == ["Here"]
  expect library.problems == ["lib/basie: {not_followed}", "lib/c.chart: {not_followed}"]
}

test "a link that's given is followed, and isn't reported" {
  link_to_another_band()
  library = if each(true, false) { load(["lib", "lib/basie"]) } else { load(["lib/basie", "lib"]) }
  expect titles(library) == ["Here", "There"]
  expect library.problems == ["lib/c.chart: {not_followed}"]
}
