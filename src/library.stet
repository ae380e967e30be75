// The band's tunes, and whatever couldn't be read as one.
import unicode
import ./reading
import ./splitting { Source }
import ./tune { Tune }

pub data ChartFile { name: Text, text: Text }

pub type Library {
  // These are in order of title. Elsewhere, a tune is known by its index here.
  pub readonly tunes: List<Tune>,
  // A line for each file or chart that was left out, which says where and why.
  pub readonly problems: List<Text>,
}

// `unread` describes the files that couldn't be read at all.
pub fn Library.new(files: [ChartFile], unread: [Text] = []) -> Library {
  var tunes = List<Tune>(), problems = copy unread, seen = Set<Text>()
  for file in files {
    sources = splitting.split(file.text)
    for index, source in sources {
      // A second copy of a chart would be listed twice, and be its own best link.
      text = source.text()
      if seen.has(text) { continue }
      tune = Tune.new(reading.parse(source)) catch mistake {
        name = chart_name(sources, index)
        problems.push("{file.name}:{mistake.line}: {mistake.message} (in {name})")
        continue
      }

      seen.add(text)
      tunes.push(tune)
    }
  }

  tunes.sort_by(tune => unicode.name_key(tune.chart.title))
  Library { tunes, problems }
}

fn chart_name(sources: [Source], index: Size) -> Text {
  if sources[index].title() is some(title) { return title }
  above = sources.get(index - 1)?.title() else return "a chart with no title"
  if sources[index - 1].doubtful_end() is none { return "the chart after {above}" }
  "the chart after {above}, unless this line cuts {above} short"
}

const sample_files = embed "../charts/"

pub fn Library.sample() -> Library {
  Library.new(sample_files.map(((name, bytes)) => ChartFile { name, text: bytes.utf8_lossy() }))
}
