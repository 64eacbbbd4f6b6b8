// The keys that the tests press at random.
import ../keyboard {
  backspace, ctrl_a, ctrl_shift_left, ctrl_v, ctrl_x, ctrl_z, down, end, escape, left, paste,
  shift_down, shift_up, up,
}

// Each of these is sent whatever is on the screen, so its letters may be commands or text.
pub table Move   | keys: Text                            | is_typed: Bool {
  up             | up                                    | false
  down           | down                                  | false
  left           | left                                  | false
  select_word    | ctrl_shift_left                       | false
  move_up        | shift_up                              | false
  move_down      | shift_down                            | false
  last           | end                                   | false
  next_overdue   | "\t"                                  | false
  enter          | "\r"                                  | false
  backspace      | backspace                             | false
  select_all     | ctrl_a                                | false
  cut            | ctrl_x                                | false
  paste          | ctrl_v                                | false
  undo           | ctrl_z                                | false
  terminal_paste | paste("Pump A is")                    | false
  paste_whole    | paste("Pump A is running")            | false
  escape         | escape                                | false
  add            | "a圧 e\u{301}"                        | true
  rewrite        | "rnew words"                          | true
  confirm        | "c\tc\tc"                             | true
  close          | "{escape}x\r"                         | true
  close_as_done  | "{escape}xdone\r"                     | true
  duplicate      | "yp"                                  | true
  sign           | "{escape}sYAnn\r\r"                   | true
  hand_over      | "{escape}\tc\tc\tc\tc\tc\tcsYBob\r\r" | true
  take_over      | "{escape}oCy\r\rT"                    | true
  history        | "h"                                   | true
  past           | "w"                                   | true
  go_back        | "b"                                   | true
}

pub type Moves = List<Move> where it.size <= 60

// As much as one operator does before a test looks at the outcome.
pub type Edits = List<Move> where it.size <= 12
