// One row in which a question is answered. It takes the place of `ui.text_input`, which drops a
// paste's last line break, and so runs two pastes together.
import extra/term_ui as ui
import extra/tui { Event, Frame }

pub type Field { editor: tui.Editor }

pub fn Field.new() -> Field { Field { editor: tui.Editor.new([]) } }

pub fn Field.text(self) -> Text { @editor.text() }

// Returns true at Enter.
pub fn Field.show(edit self) -> Bool {
  ui.on_event(event => @apply(event))
  ui.canvas(height: :fixed(1), (edit frame) => @draw(edit frame))
  ui.is_pressed(:enter)
}

// Returns false for a key that means nothing here.
fn Field.apply(edit self, event: Event) -> Bool {
  match event {
    :paste(text) =>
      @editor.handle_event(:paste(text.replace("\r\n", " ").replace("\r", " ").replace("\n", " ")))
    :key(:enter, _) | :key(:char('j'), :ctrl) => false  // These would start a second row.
    else => @editor.handle_event(event)
  }
}

// A long answer slides to the left, to keep the cursor in view.
fn Field.draw(self, edit frame: Frame) {
  (rows, (column, row)) = @editor.rows(Size.largest())
  hidden = max(column - frame.columns + 1, 0)
  frame.put_row(-hidden, 0, rows[row])
  frame.cursor = (column - hidden, 0)
}
