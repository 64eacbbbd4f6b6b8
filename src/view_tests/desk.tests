// The tests in this folder type at the real view, over a folder on a fake disk.
//
// They start from one of three notes of Ann's: `first_note`, three paragraphs or five. A setup
// that's named `after_…` ends at the sign-in screen, and one that's named `with_…` on a draft. One
// that only a single subject needs is at the top of that subject's file.
import zone
import extra/term_ui as ui
import extra/tui { Frame }
import ../app { App }
import ../draft { Draft }
import ../editor { Editor }
import ../helpers { hour, marked, new_store, store_after_ann }
import ../keyboard { backspace, escape, left }
import ../view

pub data Desk { app: App, session: ui.Session, now: Moment }

// Starts the program on whatever the folder has.
pub fn Desk.start(now: Moment) -> Desk {
  Desk { app: App.open("notes", zone.Zone.new_utc()), session: ui.Session.new((80, 24)), now }
}

// Types the keys, lets the draft be saved, and returns the screen.
pub fn Desk.press(edit self, keys: Str) -> Text {
  @session.send_keys(keys, uses_alt: false)
  _ = @screen()
  @session.advance(view.save_interval)
  @screen()
}

pub fn Desk.frame(edit self) -> Frame {
  @session.render((edit provider) => with ui.View = edit provider { view.show(edit @app, @now) })
}

pub fn Desk.screen(edit self) -> Text { @frame().text().replace("\u{a0}", " ") }

// Gives the draft's paragraphs in one section, with the shift that answers for each stretch.
pub fn Desk.section(self, name: Str) -> List<Text> {
  @app.working().draft.paragraphs
    .filter(paragraph => paragraph.section.name == name)
    .map(paragraph => marked(paragraph.text))
}

// Presses the keys and then w, and returns the past that's shown before going back to the draft.
pub fn Desk.past_after(edit self, keys: Str) -> Text {
  lines = @press("{keys}w").lines().map(line => copy line)
  expect lines[0].contains("This paragraph's past") and @press(escape).contains("w past")
  lines[1..lines.size - 2].join("\n").trim_end()
}

// Starts from `app`, and reads each burst of keys as the real program does. Returns the screen and
// the editor that result, and whether it quit.
pub fn after_bursts(app: App, bursts: [Str]) -> (Text, Editor?, Bool) {
  var desk = Desk { app, session: ui.Session.new((80, 24)), now: hour(12) }
  for burst in bursts {
    desk.session.send_keys(burst)
    _ = desk.screen()
  }

  (desk.screen(), desk.app.editor, desk.session.has_quit())
}

pub fn Desk.in_new_folder() -> Desk {
  _ = new_store()
  Desk.start(hour(0))
}

// Ann signed `first_note`, and her twelve hours are up.
pub fn Desk.after_first_note() -> Desk {
  _ = store_after_ann()
  Desk.start(hour(12))
}

// Bob has begun the next shift. Her reading is overdue, and is selected.
pub fn Desk.with_bob_on_duty() -> Desk {
  var desk = Desk.after_first_note()
  _ = desk.press("Bob\r\r")
  desk
}

// Ann has just signed this note, which has no readings to fall overdue.
pub fn Desk.after_three_paragraphs() -> Desk {
  var desk = Desk.in_new_folder()
  _ = desk.press("Ann\r\raGas detector GD-4 is inhibited{escape}")
  _ = desk.press("jjaPump A is running\rValve 7 is locked shut{escape}sY")
  desk
}

// Bob rewrote Ann's paragraph about the pump. Cy is on duty, and has selected it.
pub fn Desk.with_pump_stopped() -> Desk {
  var desk = Desk.after_three_paragraphs()
  desk.now = hour(8)
  _ = desk.press("Bob\r\rjjrPump A is stopped for a seal change{escape}sY")
  desk.now = hour(16)
  expect desk.press("Cy\r\rjj").contains("▌     8h Pump A is stopped for a seal change")
  desk
}

// Ann has just signed those three, and two readings.
pub fn Desk.after_five_paragraphs() -> Desk {
  var desk = Desk.in_new_folder()
  _ = desk.press("Ann\r\raGas detector GD-4 is inhibited{escape}")
  _ = desk.press("jaInlet at 64 bar\rTank 2 at 81%{escape}")
  _ = desk.press("jaPump A is running\rValve 7 is locked shut{escape}sY")
  desk
}

// Bob starts twelve hours after that. The inlet's reading is selected.
pub fn Desk.with_five_paragraphs() -> Desk {
  var desk = Desk.after_five_paragraphs()
  desk.now = hour(12)
  expect desk.press("Bob\r\r").contains("Shift 2 · Bob · 2 to confirm")
  desk
}

// Shifts 2 to 43 have each confirmed all five paragraphs, and it's an hour after the last.
pub fn Desk.after_three_weeks() -> Desk {
  var store = Desk.after_five_paragraphs().app.store
  for turn in 1..=42 {
    name = ["Ann", "Bob", "Cy", "Di"][turn % 4]
    var draft = Draft.begin(store.read_last_note(), name, store.sections())
    now = hour(12 * turn)
    for at in 0..5 { draft.confirm(at, now) }
    expect store.file(draft.to_note(now).signed() else panic("it's all confirmed")) is none
  }

  Desk.start(hour(12 * 42 + 1))
}

// What the draft says of each of the five paragraphs.
pub const worded_by_ann = "Worded by Ann in shift 1, Mon 4 Jan 2027 06:00"

// These retype the inlet's reading, move the tank's, put a space after the pump's paragraph, and
// replace the valve's with a copy.
pub const same_words = "jrInlet at 64 bar{escape}jJje {escape}jyx\rp"

// Changes the second digit of the inlet's reading, which has to be selected.
pub fn set_inlet(digit: Int) -> Text { "e{left.repeat(4)}{backspace}{digit}" }
