// Reads charts from the files and folders that the user names.
import file_details
import io
import system
import ./library { ChartFile, Library }
import ./splitting

// A file's device and inode, which are the same however its path is spelled.
type Identity = (Int, Int)

type Loader { named_links: List<Identity>, files: List<ChartFile> = [], unread: List<Text> = [] }

pub fn load(paths: [Path]) -> Library {
  var loader = Loader { named_links: paths.filter_map(path => link_at(path)) }
  for path in paths {
    loader.read_path(path) catch e { loader.unread.push(e.unquoted()) }
  }

  Library.new(loader.files, loader.unread)
}

// A file that's named is read whatever it's called. A folder may also hold parts and recordings.
fn Loader.read_path(edit self, path: Path) {
  if io.stat(path)?.kind != :folder { return @read_file(path) }
  entries = io.walk(
    path,
    enter: below => not is_hidden(below),
    on_failure: (_, e) => @unread.push(e.unquoted()),
  )
  for entry in entries {
    if is_hidden(entry.name) or entry.stat.kind == :folder { continue }
    @read_entry(path, entry) catch e { @unread.push(e.unquoted()) }
  }
}

fn Loader.read_entry(edit self, folder: Path, entry: io.WalkEntry) {
  if entry.stat.kind == :link and not stays_inside(folder, entry) {
    if @named_links.has((entry.stat.device, entry.stat.inode)) { return }
    advice = "it's a link that wasn't followed, but you can name it on the command line"
    @unread.push("{entry.path.display()}: {advice}")
  } else if entry.name.lower_ascii().ends_with(".chart") {
    @read_file(entry.path)
  }
}

// Returns false if the link leads out of the folder, to nothing, or around in a loop.
fn stays_inside(folder: Path, link: io.WalkEntry) -> Bool {
  // If a link that leads out is tried, the runtime logs advice that's meant for a programmer.
  if plainly_leads_out(folder, link) { return false }
  _ = file_details.resolve_inside_text(folder, link.name, :follow) catch e {
    if e.reason is :denied | :missing | :not_folder | :invalid { return false }
    fail e
  }

  true
}

// Whether a link's target climbs above the folder at once, or is a full path that never names it.
fn plainly_leads_out(folder: Path, link: io.WalkEntry) -> Bool {
  target = system.decode_file_name(file_details.link_target(link.path))
  names = names_in(target)
  if target.starts_with("/") {
    spellings = [folder.display(), io.real_path(folder)]
    return not spellings.any(path => names_in(path).last() is some(name) and names.has(name))
  }

  climbs = names.find_where(name => name != "..") else names.size
  climbs > link.name.count("/")
}

fn names_in(path: Str) -> List<Str> { path.split('/').filter(name => name != "" and name != ".") }

// Identifies a link itself, and not what it leads to.
fn link_at(path: Path) -> Identity? {
  // A path that can't be looked at is reported when it's read.
  found = try (file_details.metadata(path, follow: false) catch _ { none })
  if found.kind == :link { (found.device, found.inode) } else { none }
}

fn Loader.read_file(edit self, path: Path) {
  // One accent in an older encoding mustn't cost every chart in the file.
  bytes = io.read(path)
  text = bytes.utf8_lossy()
  if bytes.utf8() is none and splitting.split(text).all(source => source.title() is none) {
    fail io.error(path, :not_utf8)
  }

  @files.push(ChartFile { name: path.display(), text })
}

fn is_hidden(path: Str) -> Bool { path.split('/').any(name => name.starts_with(".")) }
