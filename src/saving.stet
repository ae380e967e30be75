// Saves a medley's chart in the working folder.
import io

// Saves it whole or not at all, under the lowest number that's free, and returns the file's name.
pub fn save_medley(text: Str) -> Text {
  var number = 0
  loop {
    number += 1
    io.save_new("medley-{number}.chart", text) catch io.Error { reason: :exists, .. } { continue }
    return "medley-{number}.chart"
  }
}
