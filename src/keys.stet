// What a key means on the draft's screen, and what it does to a paragraph that's being typed in.
import extra/tui { Event, Key, Mods }
import ./app { App }
import ./command { Command }
import ./editor { Editor }
import ./typing { Motion }

type Meaning = command(Command) | typing | nothing

// Every key and paste on the draft's screen comes through here. Returns false if it means nothing.
pub fn handle(edit app: App, event: Event, now: Moment) -> Bool {
  spec was_typing = (old app).editor?.typing is not none

  // What's typed next is still words, unless this was Esc, or may have been Esc and a letter.
  claim if was_typing and event is not :key(:escape, :plain) | :key(:char(_), :alt | :ctrl_alt) {
    app.editor?.typing is not none
  }

  claim if was_typing
      and event is :key(key, :alt | :alt_shift)
      and key is :up | :down | :home | :end | :page_up | :page_down | :tab | :enter {
    identical(app, old app)
  }

  if event is :paste(text) {
    app.working().paste(text, now)
    return true
  }

  :key(key, mods) = event else return false
  match meaning_of(key, mods, app.working().typing is not none) {
    :nothing => false
    :typing => apply_to_words(edit app.working(), key, mods, app.viewport.columns, now)
    :command(command) => {
      app.working().finish_typing()
      command.run(edit app, now)
      true
    }
  }
}

// Esc with another key close behind it is read as Alt and that key, so Alt with a command's key
// counts as that command, even while typing. With any other key, someone really pressed Alt.
fn meaning_of(key: Key, mods: Mods, is_typing: Bool) -> Meaning {
  found: Command? = match (key, mods) {
    // Some terminals send this for Option-Left.
    (:char('b'), :alt) => return :nothing

    // Someone who presses one of these may mean to go on typing.
    (:up | :down | :page_up | :page_down | :home | :end | :tab | :enter, :alt | :alt_shift)
      if is_typing => return :nothing

    (_, :alt) => Command.for_key(key, :plain)
    (_, :alt_shift) => Command.for_key(key, :shift)
    (_, :ctrl_alt) => Command.for_key(key, :ctrl)
    else => if is_typing { none } else { Command.for_key(key, mods) }
  }

  if found is some(command) { :command(command) } else if is_typing { :typing } else { :nothing }
}

pub const typing_help: List<(Str, Str)> = [
  ("Esc", "done"),
  ("Enter", "next paragraph"),
  ("Shift+arrows", "select"),
  ("^A", "select all"),
  ("^X", "cut"),
  ("^C", "copy"),
  ("^V", "paste"),
  ("^W", "delete word"),
  ("^Z", "undo"),
]

table motion_of(key: Key, has_ctrl: Bool) -> Motion? {
  :left  | false => :left
  :left  | true  => :word_left
  :right | false => :right
  :right | true  => :word_right
  :up    | _     => :up
  :down  | _     => :down
  :home  | _     => :row_start
  :end   | _     => :row_end
  _      | _     => none
}

fn apply_to_words(edit editor: Editor, key: Key, mods: Mods, columns: Int, now: Moment) -> Bool {
  // Only Esc ends the typing. If anything else did, the letters that follow would be commands.
  claim if (old editor).typing is not none and (key, mods) is not (:escape, :plain) {
    editor.typing is not none
  }

  if motion_of(key, mods.has_ctrl) is some(motion) {
    editor.with_typing(
      (edit typing, edit draft) => typing.move(draft, motion, columns, mods.has_shift)
    )
    return true
  }

  match (key, mods) {
    (:char(char), :plain) =>
      editor.with_typing((edit typing, edit draft) => typing.type_char(edit draft, char, now))
    (:backspace, :plain) | (:char('h'), :ctrl) => delete(edit editor, :left, columns)
    (:delete, :plain) => delete(edit editor, :right, columns)
    (:char('w'), :ctrl) => delete(edit editor, :word_left, columns)
    (:char('a'), :ctrl) => editor.with_typing((edit typing, edit draft) => typing.select_all(draft))
    (:char('c'), :ctrl) => editor.copy_selection()
    (:char('x'), :ctrl) => editor.cut_selection()
    (:char('v'), :ctrl) => if not editor.clipboard.glyphs.is_empty() {
      editor.insert(editor.clipboard)
    }
    (:char('z'), :ctrl) => editor.with_typing((edit typing, edit draft) => typing.undo(edit draft))
    (:escape, :plain) => editor.finish_typing()

    (:enter, :plain) => if editor.paragraph() is some(open) and not open.text.is_blank() {
      editor.finish_typing()
      editor.start_new_paragraph()
    }
    else => return false
  }

  true
}

fn delete(edit editor: Editor, motion: Motion, columns: Int) {
  editor.with_typing((edit typing, edit draft) => typing.delete(edit draft, motion, columns))
}
