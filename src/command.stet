// The commands of the draft's screen. A new one needs a row in the table, and an arm in `run`.
import extra/term_ui as ui
import extra/tui { Key, Mods }
import ./app { App }

const page_steps = 10

// A command is given by its letter or by its other key. The help lists them in this order.
pub table Command | letter: Char? | other_key: (Key, Mods)? | help: (Str, Str)? {
  select_above    | 'k'           | (:up, :plain)           | ("↑↓", "select")
  select_below    | 'j'           | (:down, :plain)         | none
  page_up         | none          | (:page_up, :plain)      | none
  page_down       | none          | (:page_down, :plain)    | none
  select_first    | none          | (:home, :plain)         | none
  select_last     | none          | (:end, :plain)          | none
  next_overdue    | none          | (:tab, :plain)          | ("Tab", "next overdue")
  confirm         | 'c'           | none                    | ("c", "confirm")
  open            | 'e'           | (:enter, :plain)        | ("e", "edit")
  rewrite         | 'r'           | none                    | ("r", "rewrite")
  close           | 'x'           | none                    | ("x", "close")
  add             | 'a'           | none                    | ("a", "add")
  move_down       | 'J'           | (:down, :shift)         | ("J/K", "move")
  move_up         | 'K'           | (:up, :shift)           | none
  copy_whole      | 'y'           | none                    | ("y/p", "copy/paste")
  paste           | 'p'           | none                    | none
  undo            | 'u'           | (:char('z'), :ctrl)     | ("u", "undo")
  review          | 's'           | none                    | ("s", "sign")
  past            | 'w'           | none                    | ("w", "past")
  go_back         | 'b'           | none                    | ("b", "previous wording")
  history         | 'h'           | none                    | ("h", "history")
  sign_in         | 'o'           | none                    | ("o", "other operator")
  quit            | 'q'           | none                    | ("q", "quit")
}

pub const help: List<(Str, Str)> = Command.all.filter_map(command => command.help)

pub fn Command.for_key(key: Key, mods: Mods) -> Command? {
  if key is :char(letter) and mods is :plain {
    Command.all.first_where(command => command.letter == some(letter))
  } else {
    Command.all.first_where(command => command.other_key == some((key, mods)))
  }
}

pub fn Command.run(self, edit app: App, now: Moment) {
  match self {
    :select_above => app.working().select_by(-1)
    :select_below => app.working().select_by(1)
    :page_up => app.working().select_by(-page_steps)
    :page_down => app.working().select_by(page_steps)
    :select_first => app.working().select_by(-app.working().selected)
    :select_last => app.working().select_by(app.working().spots().size)
    :next_overdue => app.working().select_overdue(now)
    :confirm => app.working().confirm(now)
    :open => app.working().start_typing()
    :rewrite => app.working().start_rewriting()
    :close => app.close_or_reopen()
    :add => app.working().start_new_paragraph()
    :move_down => app.working().move(is_down: true)
    :move_up => app.working().move(is_down: false)
    :copy_whole => app.working().copy_paragraph()
    :paste => app.working().paste_paragraph()
    :undo => _ = app.working().undo()
    :review => app.review(now)
    :past => app.show_past(now)
    :go_back => app.restore_wording()
    :history => app.show_history(app.store.last_shift, app.screen)
    :sign_in => app.show(:sign_in)
    :quit => ui.quit()
  }
}
