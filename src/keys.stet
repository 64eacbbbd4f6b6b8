// What each key does to the draft.
import extra/tui { Event, Key, Mods }
import ./editor { Editor }
import ./typing { Motion }

const page_steps = 10

// These include the letters that the view handles, since they lead to another screen. It handles b
// too, but that's left out because some terminals send Alt-b for Option-Left.
const command_letters = "jkceraJKypuxswhoq"

// Returns false for a key that means nothing here.
pub fn apply(edit editor: Editor, event: Event, columns: Int, now: Moment) -> Bool {
  // Only Esc ends the typing. If anything else did, the letters that follow would be commands.
  claim if (old editor).typing is not none and event is not :key(:escape, :plain) {
    editor.typing is not none
  }

  if event is :paste(text) {
    editor.paste(text, now)
    return true
  }

  :key(key, mods) = event else return false
  if editor.typing is none { return apply_to_note(edit editor, key, mods, now) }
  apply_to_words(edit editor, key, mods, columns, now)
}

// Someone who presses one of these may mean to go on typing, so it mustn't count as a quick Esc.
pub fn is_ignored_while_typing(event: Event) -> Bool {
  event is :key(key, :alt | :alt_shift)
    and key is :up | :down | :page_up | :page_down | :home | :end | :tab | :enter
}

// Esc with another key close behind it is read as Alt and that key. This returns that key if it's a
// command. With any other, such as Backspace, someone really pressed Alt and means to go on typing.
pub fn command_after_escape(event: Event) -> Event? {
  match event {
    :key(:char(char), :alt) if command_letters.char_list().has(char) => :key(:char(char), :plain)
    :key(:char('z'), :ctrl_alt) => :key(:char('z'), :ctrl)
    :key(key, :alt) if key is :up | :down | :page_up | :page_down | :home | :end | :tab | :enter =>
      :key(key, :plain)
    :key(key, :alt_shift) if key is :up | :down => :key(key, :shift)
    else => none
  }
}

fn apply_to_note(edit editor: Editor, key: Key, mods: Mods, now: Moment) -> Bool {
  match (key, mods) {
    (:up | :char('k'), :plain) => editor.select_by(-1)
    (:down | :char('j'), :plain) => editor.select_by(1)
    (:page_up, :plain) => editor.select_by(-page_steps)
    (:page_down, :plain) => editor.select_by(page_steps)
    (:home, :plain) => editor.select_by(-editor.selected)
    (:end, :plain) => editor.select_by(editor.spots().size)
    (:tab, :plain) => editor.select_overdue(now)
    (:char('c'), :plain) => editor.confirm(now)
    (:enter | :char('e'), :plain) => editor.start_typing()
    (:char('r'), :plain) => editor.start_rewriting()
    (:char('a'), :plain) => editor.start_new_paragraph()
    (:char('K'), :plain) | (:up, :shift) => editor.move(false)
    (:char('J'), :plain) | (:down, :shift) => editor.move(true)
    (:char('y'), :plain) => editor.copy_paragraph()
    (:char('p'), :plain) => if not editor.clipboard.is_blank() { editor.add(editor.clipboard) }
    (:char('u'), :plain) | (:char('z'), :ctrl) => _ = editor.undo()
    else => return false
  }

  true
}

table motion_of(key: Key, has_ctrl: Bool) -> Motion? {
  :left  | false => :left
  :left  | true  => :word_left
  :right | false => :right
  :right | true  => :word_right
  :up    | _     => :up
  :down  | _     => :down
  :home  | _     => :row_start
  :end   | _     => :row_end
  _      | _     => none
}

fn apply_to_words(edit editor: Editor, key: Key, mods: Mods, columns: Int, now: Moment) -> Bool {
  if motion_of(key, mods.has_ctrl) is some(motion) {
    editor.with_typing(
      (edit typing, edit draft) => typing.move(draft, motion, columns, mods.has_shift)
    )
    return true
  }

  match (key, mods) {
    (:char(char), :plain) =>
      editor.with_typing((edit typing, edit draft) => typing.type_char(edit draft, char, now))
    (:backspace, :plain) | (:char('h'), :ctrl) => delete(edit editor, :left, columns)
    (:delete, :plain) => delete(edit editor, :right, columns)
    (:char('w'), :ctrl) => delete(edit editor, :word_left, columns)
    (:char('a'), :ctrl) => editor.with_typing((edit typing, edit draft) => typing.select_all(draft))
    (:char('c'), :ctrl) => editor.copy_selection()
    (:char('x'), :ctrl) => editor.cut_selection()
    (:char('v'), :ctrl) => if not editor.clipboard.glyphs.is_empty() {
      editor.insert(editor.clipboard)
    }
    (:char('z'), :ctrl) => editor.with_typing((edit typing, edit draft) => typing.undo(edit draft))
    (:escape, :plain) => editor.finish_typing()

    (:enter, :plain) => if editor.paragraph() is some(open) and not open.text.is_blank() {
      editor.finish_typing()
      editor.start_new_paragraph()
    }
    else => return false
  }

  true
}

fn delete(edit editor: Editor, motion: Motion, columns: Int) {
  editor.with_typing((edit typing, edit draft) => typing.delete(edit draft, motion, columns))
}
