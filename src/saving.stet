// Saves a medley's chart in the working folder.
import io

// Saves it whole or not at all, under the lowest number that's free, and returns the file's name.
pub fn save_medley(text: Str) -> Text {
  // Only io.save_new is used, which never changes a file that's already there.
  claim never uses files except [io.save_new]

  var number = 0
  loop {
    number += 1
    io.save_new("medley-{number}.chart", text) catch io.Error { reason: :exists, .. } { continue }
    return "medley-{number}.chart"
  }
}
