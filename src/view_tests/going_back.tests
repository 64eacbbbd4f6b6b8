// What `b` brings back.
import io
import system { FakeDisk }
import ../aged { AgedText }
import ../helpers { hour, note_path }
import ../keyboard { backspace, ctrl_l, end, escape, home }
import ../note { Paragraph }
import ./desk { Desk }
import ./moves { Edits }

with Fs, Disk, FileInfo, FileControl = FakeDisk.new()

const running = "<1>Pump A is running"
const stopped = "<2>Pump A is stopped for a seal change"
const locked = "<1>Valve 7 is locked shut"
const none_found = "Not changed: no previous wording was found."

// Bob rewrote Ann's gas leak in Safety as "Nothing to report", and Cy is on duty.
fn with_leak_rewritten() -> Desk {
  var desk = Desk.in_new_folder()
  _ = desk.press("Ann\r\raGas leak at flange 3{escape}sYBob\r\rrNothing to report{escape}sYCy\r\r")
  desk
}

test "b brings back the previous wording, which shows like any other change of words" {
  var desk = Desk.with_pump_stopped()
  shown = desk.press("b")
  expect shown.contains("▌    16h Pump A is running\n     16h Valve 7 is locked shut")
  expect shown.contains("Worded in this shift") and desk.app.working().typing is none
  expect desk.past_after("").lines().filter(line => line.contains("Worded")) == [
    "         Worded by Cy in shift 3, still a draft, not signed",
    "         Worded by Bob in shift 2, Mon 4 Jan 2027 14:00",
    "         Worded by Ann in shift 1, Mon 4 Jan 2027 06:00",
  ]

  expect desk.press("cs").lines()[3..20].join("\n").trim_end() == """
     changed Equipment: Pump A is running
         was Pump A is stopped for a seal change
    """
  expect desk.press("YBob\r")
    .contains("now CHANGED Pump A is running\n     was Pump A is stopped for a seal change")
}

test "a second b goes back again, and each is a step to undo" {
  var desk = Desk.with_pump_stopped()
  start = copy desk.app.working().draft
  expect desk.past_after("bb").count("Worded") == 2 and desk.app.working().draft == start
  expect desk.press("s").contains("You've changed nothing.")
  _ = desk.press("{escape}u")
  expect desk.section("Equipment") == [running, locked]
  _ = desk.press("u")
  expect desk.app.working().draft == start
}

test "after a rewrite, b brings back the last note's wording" {
  var desk = Desk.with_pump_stopped()
  _ = desk.press("rPump A is on test{escape}b")
  expect desk.section("Equipment") == [stopped, locked]
  _ = desk.press("u")
  expect desk.section("Equipment") == ["<3>Pump A is on test", locked]
}

test "b leaves a paragraph in the section that it was moved to" {
  var desk = Desk.with_pump_stopped()
  expect desk.press("JJb").contains("▌    16h Pump A is running")
  expect desk.section("Work in progress") == [running] and desk.section("Equipment") == [locked]
}

test "with nothing to go back to, b says why and is no step to undo" {
  var desk = Desk.with_pump_stopped()
  start = copy desk.app.working().draft
  for (keys, why) in [
    ("aFlare pilot relit{escape}", none_found),
    ("j", none_found),
    (end, "Not changed: this section has no paragraph."),
  ] {
    expect not desk.press(keys).contains("Not changed")
    before = copy desk.app.working()
    expect desk.press("b").contains(why) and desk.app.working() == before
  }

  expect not desk.press("u").contains("Flare pilot relit") and desk.app.working().draft == start
}

test "b leaves a closed paragraph alone until it's reopened" {
  var desk = Desk.with_pump_stopped()
  _ = desk.press("xsold\r")
  closed = copy desk.app.working()
  shown = desk.press("b")
  expect shown.contains("Not changed: this paragraph is closed.") and desk.app.working() == closed
  expect shown.contains("closed Pump A is stopped") and shown.contains("Closed: sold")
  expect desk.press("xb").contains("▌    16h Pump A is running")
}

test "b is a letter while typing, and neither Alt-b nor b on another screen rewords anything" {
  var desk = Desk.with_pump_stopped()
  _ = desk.press("e by")
  desk.session.send_keys("{escape}b")
  _ = desk.press(" the boiler crew{escape}")
  expect desk.section("Equipment") == ["{stopped}<3> by the boiler crew", locked]
  edited = copy desk.app.working()
  for (there, back) in [("w", escape), ("s", escape), ("h", escape), ("oCy\r", "\r")] {
    shown = desk.press(there)
    expect desk.press("b") == shown
    expect desk.press(back).contains("Shift 3 · Cy") and desk.app.working() == edited
  }

  expect desk.press("xb").contains("Why is it closed? b") and desk.app.working() == edited
}

test "b passes over a note that can't be read" {
  var desk = Desk.with_pump_stopped()
  _ = desk.press("rPump A is on test{escape}sY")
  lost = note_path(2)
  if each(true, false) { io.remove(lost) } else { io.save(lost, "") }
  if each(false, true) { desk = Desk.start(desk.now) }
  _ = desk.press("Di\r\rjjb")
  expect desk.section("Equipment") == [running, locked]
}

test "words that b brings back are as old as they were, and stop a signature if they're overdue" {
  var desk = Desk.with_pump_stopped()
  desk.now = hour(73)
  expect desk.press("\tc\tcjj").contains("nothing overdue")
  shown = desk.press("bs")
  expect shown.contains("! 3d Pump A is running") and shown.contains("Not signed")
  expect shown.contains("All of it: written by Ann in shift 1, Mon 4 Jan 2027 06:00")
  expect Desk.start(desk.now).section("Equipment")[0] == running
  expect desk.press("csY").contains("Shift 3 is signed.")
}

test "b on a new copy changes neither it nor its original" {
  var desk = Desk.with_pump_stopped()
  expect desk.press("ypb").contains(none_found)
  expect desk.section("Equipment") == [stopped, stopped, locked]
}

test "b gives a typed or pasted copy nothing, though w shows the past that it took on" {
  var desk = with_leak_rewritten()
  for keys in ["{end}aNothing to report{escape}", "{home}yjjp"] {
    _ = desk.press(keys)
    before = copy desk.app.working()
    expect desk.press("b").contains(none_found) and desk.app.working() == before
    expect desk.past_after("").lines().filter(line => line.starts_with(" wording"))
      == [" wording Nothing to report", " wording Gas leak at flange 3"]
  }

  _ = desk.press("{home}b")
  expect desk.section("Safety") == ["<1>Gas leak at flange 3"]
}

test "b takes no other paragraph's words across a lost note" {
  var desk = with_leak_rewritten()
  _ = desk.press("jjaPump A is stopped{escape}sYDi\r\rjjrNothing to report{escape}sY")
  (is_lost, expected) = each((false, "<3>Pump A is stopped"), (true, "<4>Nothing to report"))
  if is_lost { io.remove(note_path(3)) }
  expect desk.press("Ed\r\rjjb").contains(none_found) == is_lost
  expect desk.section("Equipment") == [expected]
}

test "b gives a paragraph that a restart left empty its last filed wording" {
  var desk = Desk.with_pump_stopped()
  _ = desk.press("r{backspace}")
  var restarted = Desk.start(desk.now)
  _ = restarted.press("Cy\r\rjjb")
  expect restarted.section("Equipment") == [stopped, locked]
}

test "whatever came before, b gives one paragraph words that it was filed with, and u takes it back" (
  edits: Edits,
) {
  set_time_limit(120s)
  var desk = Desk.with_pump_stopped()
  for keys in edits.map(move => move.keys) + [escape] { _ = desk.press(keys) }
  if desk.app.screen is not :editing { return }
  store = copy desk.app.store
  filed = List
    .filled_by(store.last_shift, at => store.read_note(at + 1))
    .flat_map(note => note.paragraphs)

  for position in 0..desk.app.working().spots().size {
    _ = desk.press(if position == 0 { home } else { "j" })
    before = copy desk.app.working()
    var previous: AgedText? = none
    if before.paragraph() is some(open) and not before.is_closed() {
      previous = filed.last_where(
        was => was.id == open.id and was.text.wording() != open.text.wording()
      )?.text
    }

    expect desk.press("b").contains("Not changed") == (previous is none)
    if previous is some(text) {
      after = copy desk.app.working()
      expect after.paragraph()?.text == text
      expect after.draft.closed == before.draft.closed
      expect after.draft.paragraphs
        == before.draft.paragraphs.map(was => if before.paragraph()?.id == some(was.id) {
          Paragraph { ..was, text }
        } else {
          was
        })

      _ = desk.press("u")
    }

    expect desk.app.working() == before
  }
}

test "why b changed nothing stays through a redraw, and goes at the next key" {
  var desk = Desk.after_three_paragraphs()
  expect desk.press("Bob\r\rjjjb").contains(none_found) and desk.press(ctrl_l).contains(none_found)
  expect not desk.press("e").contains(none_found)
  _ = desk.press("{ctrl_l} back{escape}")
  expect desk.section("Equipment") == [running, "{locked}<2> back"]
}
