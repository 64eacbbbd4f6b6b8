// A Session runs the view with no terminal.

fn screen_after(keys: Str) -> Text {
  var app = App {}, session = ui.Session.new((40, 10))
  session.send_keys(keys)
  frame = session.render((edit provider) => with ui.View = edit provider { show(edit app) })
  frame.text()
}

test "an operator signs in by name" { expect screen_after(" Ann\r").contains("Ann is on duty") }

test "a blank name isn't accepted" {
  expect screen_after(" \r").contains("Who is coming on duty?")
}
