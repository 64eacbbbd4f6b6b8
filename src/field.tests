import ./keyboard { ctrl_left, delete, down, end, escape, home, left, paste, right, up }

// `enters` and `escapes` count how often the answer was given or abandoned.
data Outcome { text: Text, row: Text, cursor: (Int, Int)?, enters: Int, escapes: Int, quit: Bool }

fn outcome(keys: Str, uses_field: Bool) -> Outcome {
  var session = ui.Session.new((20, 1)), field = Field.new(), value = "", enters = 0, escapes = 0
  session.send_keys("tank 2{keys}")
  frame = session.render((edit provider) => with ui.View = edit provider {
    is_answered = if uses_field { field.show() } else { ui.text_input("answer", edit value) }
    if is_answered { enters += 1 }
    if ui.is_pressed(:escape) { escapes += 1 }
  })

  text = if uses_field { field.text() } else { value }
  Outcome {
    text,
    row: frame.text(),
    cursor: frame.cursor,
    enters,
    escapes,
    quit: session.has_quit(),
  }
}

fn check_against_text_input(keys: Str) {
  expect (keys, outcome(keys, true)) == (keys, outcome(keys, false))
}

test "each key does what it does in a text input, with or without Alt" {
  others: List<Text> = [up, down, right, left, home, end, delete, ctrl_left]
  for key in List.filled_by(128, at => "{Char(u8(at))}") + others {
    check_against_text_input("{left}{key}")
    check_against_text_input("{left}{escape}{key}")
  }
}

test "a long answer, or a paste with breaks inside it, looks as it does in a text input" {
  long = " is full, and so is tank 3 at the jetty"
  for keys in [copy long, "{long}{home}", paste("\n1\t2\r\n3\r4")] {
    check_against_text_input(keys)
  }
}
