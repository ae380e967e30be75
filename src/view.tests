// A Session runs the view with no terminal.

fn screen_after(keys: Str) -> Text {
  var app = App {}, session = ui.Session.new((80, 24))
  session.send_keys(keys)
  frame = session.render((edit provider) => with ui.View = edit provider {
    show(edit app, Library.sample())
  })

  frame.text()
}

test "the screen shows the typed chords and the keys" {
  expect screen_after("Fm7 Bb7").contains("Fm7 Bb7")
  expect screen_after("").contains("quit")
}
