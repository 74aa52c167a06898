// A Session runs the view with no terminal.
import ./samples

// Returns the text on the screen after these keys are typed.
fn screen_after(keys: Str) -> Text {
  var app = App.new(samples.shepherd()), session = ui.Session.new((80, 24))
  session.send_keys(keys)
  frame = session.render((edit provider) => with ui.View = edit provider { show(edit app) })
  frame.text()
}

test "the screen shows the chant and the keys" {
  expect screen_after("").contains("C: ^D (C) (C) ~C  *  C: B C ^A (G) (G) ~G")
  expect screen_after("").contains("quit")
}
