// Reads charts from the files and folders that the user names.
import io
import ./chart
import ./library { ChartFile, Library }

type Loader { files: List<ChartFile> = [], unread: List<Text> = [] }

pub fn load(paths: [Path]) -> Library {
  var loader = Loader {}
  for path in paths {
    loader.read_path(path) catch e { loader.unread.push(e.unquoted()) }
  }

  Library.new(loader.files, loader.unread)
}

// A file that's named is read whatever it's called. A folder may also hold parts and recordings.
fn Loader.read_path(edit self, path: Path) {
  if io.stat(path)?.kind != :folder { return @read_file(path) }
  entries = io.walk(
    path,
    enter: below => not is_hidden(below),
    on_failure: (_, e) => @unread.push(e.unquoted()),
  )
  for entry in entries {
    is_chart = entry.name.lower_ascii().ends_with(".chart") and not is_hidden(entry.name)
    if is_chart and entry.stat.kind != :folder {
      @read_file(entry.path) catch e { @unread.push(e.unquoted()) }
    }
  }
}

fn Loader.read_file(edit self, path: Path) {
  // One accent in an older encoding mustn't cost every chart in the file.
  bytes = io.read(path)
  text = bytes.utf8_lossy()
  if bytes.utf8() is none and chart.split(text).all(source => source.title() is none) {
    fail io.error(path, :not_utf8)
  }

  @files.push(ChartFile { name: path.display(), text })
}

fn is_hidden(path: Str) -> Bool { path.split('/').any(name => name.starts_with(".")) }
