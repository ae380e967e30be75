// Saves a medley's chart, or a player's part of it, in the working folder.
import io
import ./instrument { Instrument }

// Saves it whole or not at all, under the lowest number that's free for the instrument, and returns
// the file's name.
pub fn save_medley(text: Str, instrument: Instrument) -> Text {
  prefix = if instrument is :concert { "" } else { "{instrument.key}-" }
  var number = 0
  loop {
    number += 1
    label = "{prefix}{number}"
    path: Path = "medley-{label}.chart"
    io.save_new(path, text) catch io.Error { reason: :exists, .. } { continue }
    return "{path.name() else panic("a saved file has a name")}"
  }
}
