import file_details
import system { FakeDisk }
import ./fixtures { titles }

fn disk_with_charts() -> FakeDisk {
  var disk = FakeDisk.new()
  for name in [
    "book/a.chart", "book/latin/b.CHART", "book/c.txt", "book/._a.chart", "book/.old/d.chart",
  ] {
    disk.files[name] = copy "Title: {name}\n| C |".bytes
  }

  disk
}

with Fs, Disk, FileInfo, FileControl = disk_with_charts()

test "a folder gives the charts in it and below it, apart from hidden ones" {
  library = load(["book"])
  expect titles(library) == ["book/a.chart", "book/latin/b.CHART"] and library.problems.is_empty()
}

test "a file that's named may be called anything" {
  expect titles(load(["book/c.txt"])) == ["book/c.txt"]
}

test "files that can't be read are named, and the rest are loaded" {
  Fs.files["book/a.chart"] = [0xff]
  library = load(["gone.chart", "book"])
  expect titles(library) == ["book/latin/b.CHART"]
  expect library.problems
    == ["gone.chart: no such file or folder", "book/a.chart: it isn't UTF-8 text"]
}

test "a byte that isn't UTF-8 costs at most its own chart" {
  text = "Title: Before\n| C |\nTitle: Caf?\n| C |\nTitle: Damaged\n| C? |\nTitle: Past\n| C |"
  Fs.files["set.chart"] = text.bytes.map(byte => if byte == '?' { 0xe9 } else { byte })
  library = load(["set.chart"])
  expect titles(library) == ["Before", "Caf\u{fffd}", "Past"]
  expect library.problems == ["set.chart:6: C\u{fffd} isn't a chord (in Damaged)"]
}

fn link_to_another_band() {
  Fs.files["lib/a.chart"] = copy "Title: Here\n| C |".bytes
  Fs.files["other/b.chart"] = copy "Title: There\n| C |".bytes
  file_details.make_symlink("../other", "lib/basie")
  file_details.make_symlink("../other", "lib/.old")
  file_details.make_symlink("../other/b.chart", "lib/c.chart")
}

const not_followed = "it's a link that wasn't followed, but you can name it on the command line"

test "a link out of a folder is named, unless it's hidden" {
  link_to_another_band()
  library = load(["lib"])
  expect titles(library) == ["Here"]
  expect library.problems == ["lib/basie: {not_followed}", "lib/c.chart: {not_followed}"]
}

test "a link that's given is followed, and isn't reported" {
  link_to_another_band()
  library = if each(true, false) { load(["lib", "lib/basie"]) } else { load(["lib/basie", "lib"]) }
  expect titles(library) == ["Here", "There"]
  expect library.problems == ["lib/c.chart: {not_followed}"]
}

// Makes a link in band/sub, beside two hidden ones that it may lead through.
fn make_link(name: Str, target: Path) {
  for (file, title) in [("band/a", "Here"), ("band/sub/b", "Below"), ("other/c", "There")] {
    Fs.files["{file}.chart"] = copy "Title: {title}\n| C |".bytes
  }

  file_details.make_symlink("../../other", "band/sub/.out")
  file_details.make_symlink(".loop", "band/sub/.loop")
  file_details.make_symlink(target, "band/sub/{name}")
}

test "every link that leads out or nowhere is named, whatever it's called" {
  name = each("x", "x.chart", "x.pdf", ".x", ".x.chart")
  targets: List<Path> = [
    "../../other", "../../other/c.chart", "/here/other", "../..", ".out", ".out/c.chart",
    "gone", "../../gone", "b.chart/gone", ".loop",
  ]
  make_link(name, targets[each(0..targets.size)])
  library = load(["band"])
  expect titles(library) == ["Below", "Here"]
  expect library.problems.size == if name.starts_with(".") { 0 } else { 1 }
  expect library.problems.all(problem => problem == "band/sub/{name}: {not_followed}")
}

test "a link that stays inside its folder is read if it's called a chart, and isn't reported" {
  name = each("x", "x.chart")
  Fs.files["band/d.txt"] = copy "Title: Linked\n| C |".bytes
  targets: List<Path> = [
    "../d.txt", "./../sub/../d.txt", "/here/band/d.txt", "/here/band/sub/../d.txt",
  ]
  make_link(name, targets[each(0..targets.size)])
  file_details.make_symlink("sub", "band/folder")
  file_details.make_symlink("..", "band/sub/top")
  file_details.make_symlink("band", "alias")
  folders: List<Path> = ["band", "band/", "alias", "/here/band/."]
  library = load([folders[each(0..folders.size)]])
  expect titles(library).has("Linked") == (name == "x.chart") and library.problems.is_empty()
}

test "a link counts as given however it's spelled, but not if only its target or a twin is" {
  make_link("x", "../../other")
  file_details.make_symlink("../../other", "band/sub/twin")
  cases: List<(Path, List<Text>)> = [
    ("band/sub/x/", ["twin"]),
    ("./band/sub/x", ["twin"]),
    ("/here/band/sub/x", ["twin"]),
    ("other/../band/sub/twin", ["x"]),
    ("other", ["twin", "x"]),
    ("band/sub/x/c.chart", ["twin", "x"]),
  ]
  (given, reported) = cases[each(0..cases.size)]
  library = load(["band", given])
  expect titles(library) == ["Below", "Here", "There"]
  expect library.problems == reported.map(name => "band/sub/{name}: {not_followed}")
}
