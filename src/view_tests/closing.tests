// Closing and reopening a paragraph, and how the next reader is told of it.
import system { FakeDisk }
import ../helpers { hour, marked }
import ../keyboard { backspace, ctrl_w, escape, home, left }
import ./desk { Desk }

with Fs, Disk, FileInfo, FileControl = FakeDisk.new()

const came_and_went = """
   removed Safety: Gas smell at jetty
           added and closed in the same shift
    reason nothing found
  """

// Bob has confirmed both readings, and has added and closed two paragraphs, one with a reason.
fn with_false_alarm() -> Desk {
  var desk = Desk.with_five_paragraphs()
  desk.session.resize((80, 50))
  _ = desk.press("cjc{home}aGas smell at jetty{escape}xnothing found\raOops{escape}x\r")
  desk
}

test "x asks for a reason, and reopens what's closed" {
  var desk = Desk.with_bob_on_duty()
  expect desk.press("xoops{escape}").contains("1 to confirm")
  closed = desk.press("xquick check\r")
  expect closed.contains("closed Inlet") and closed.contains("Closed: quick check")
  expect desk.press("x").contains("! 12h Inlet")
}

test "rewriting a closed paragraph reopens it, and one u closes it again" {
  var desk = Desk.with_five_paragraphs()
  _ = desk.press("jjjxdone\r")
  closed = copy desk.app.working().draft
  rewritten = desk.press("rstill closed{escape}")
  expect rewritten.contains("now still closed") and rewritten.contains("All of it: written by Bob")
  expect rewritten.contains("! 12h Inlet at 64 bar") and rewritten.contains("! 12h Tank 2 at 81%")
  expect closed.paragraphs.count(each => desk.app.working().draft.paragraphs.has(each)) == 4
  expect desk.press("u").contains("Closed: done") and desk.app.working().draft == closed
  expect desk.press("x").contains("12h Valve 7 is locked shut")
}

test "a closed paragraph stays closed until it's changed, and its old words keep their age" {
  var desk = Desk.with_five_paragraphs()
  expect desk.press("jjjxdone\r\r{escape}").contains("Closed: done")
  edited = desk.press("e, tagged{escape}")
  expect edited.contains("12h Valve 7 is locked shut, tagged")
  expect edited.contains("Oldest part: written by Ann in shift 1, Mon 4 Jan 2027 06:00")
  expect desk.app.working().paragraph() is some(valve)
    and marked(valve.text) == "<1>Valve 7 is locked shut<2>, tagged"
}

test "a closed paragraph keeps its words and its reason if the program stops while it's open" {
  var desk = Desk.with_five_paragraphs()
  _ = desk.press("jjjxdone\r")
  closed = copy desk.app.working().draft
  _ = desk.press(each("e", "r{backspace}", "e{ctrl_w}shut"))
  expect Desk.start(hour(13)).app.working().draft == closed
}

test "what's added and closed with a reason is listed as removed, and a slip isn't" {
  var desk = with_false_alarm()
  reviewed = desk.press("s")
  expect reviewed.lines()[3..40].join("\n").trim_end() == came_and_went
  told = desk.press("YCy\r\rsYAnn\r")
  expect told.contains("Shifts 2 to 3 made 1 change,")
  expect told.contains("{came_and_went}\n      by Bob in shift 2")
    and told.count(came_and_went) == 2
  filed = desk.press("h{left}")
  expect filed.contains("Shift 2 · Bob · signed") and filed.contains(came_and_went)
  expect not told.contains("Oops") and not filed.contains("Oops")
}

test "what came and went in a shift is listed when it's taken over" {
  var desk = with_false_alarm()
  for keys in ["oCy\r", "ToAnn\r"] {
    told = desk.press(keys)
    expect told.contains("{came_and_went}\n      by Bob in shift 2") and not told.contains("Oops")
  }
}

test "the age of what came and went doesn't stop a signature" {
  var desk = with_false_alarm()
  desk.now = hour(40)
  expect desk.press("\tc\tc\tcsY").contains("Shift 2 is signed.")
  expect desk.press("Ann\r").contains(came_and_went)
}

test "the question says that no reason makes a slip, but only of this shift's own paragraph" {
  var desk = Desk.with_five_paragraphs()
  expect not desk.press("x").contains("slip")
  expect desk.press("{escape}aOops{escape}x").contains("it's a slip, and isn't listed")
}

test "a paragraph that's reworded and then closed is listed once, with both wordings" {
  var desk = Desk.with_five_paragraphs()
  _ = desk.press("cjc{home}e, now back in service{escape}x\r")
  for keys in ["s", "YAnn\r", "h"] {
    shown = desk.press(keys)
    expect shown.count("removed") == 1 and shown.contains("""
       removed Safety: Gas detector GD-4 is inhibited
        became Gas detector GD-4 is inhibited, now back in service
        reason none given
      """)
  }
}

test "the review, the briefing and the history list each of many removals with its own reason" {
  var desk = Desk.with_bob_on_duty()
  tags = List.filled_by(30, at => "Tag {at}")
  _ = desk.press("ca{tags.join("\r")}{escape}sYCy\r\r")

  // Home selects the first spot, which is in Safety and empty. The inlet's reading is next.
  _ = desk.press("{home}j{tags.map(tag => "jx{tag} is off\r").join("")}")
  desk.session.resize((80, 120))
  for keys in ["s", "YBob\r", "h"] {
    shown = desk.press(keys)
    for tag in tags {
      expect shown.contains("removed Readings: {tag}\n  reason {tag} is off\n")
    }
  }
}

test "a reason loses the spaces at its ends, so one of only spaces makes a slip" {
  var desk = Desk.after_three_paragraphs()
  reviewed = desk.press("Bob\r\raOops{escape}x   \rjjjx  lock is off \rs")
  expect reviewed.lines()[3..20].join("\n").trim_end() == """
     removed Equipment: Valve 7 is locked shut
      reason lock is off
    """
  expect desk.app.working().draft.closed.values() == ["", "lock is off"]
}
