// These tests type at the real view, over a folder on a fake disk.
import io
import system { FakeDisk }
import extra/term_ui as ui
import ./aged { AgedText }
import ./helpers { hour, note_path }
import ./keyboard { backspace, ctrl_left, ctrl_w, end, escape, home, paste }
import ./note { Paragraph }
import ./view_tests/desk { Desk, same_words, set_inlet, worded_by_ann }
import ./view_tests/moves { Edits }

with Fs, Disk, FileInfo, FileControl = FakeDisk.new()

const five_unchanged = """
   Safety  limit 24 hours
        1h Gas detector GD-4 is inhibited
     └ unchanged 21d

   Readings  limit 4 hours
        1h Inlet at 64 bar
     └ unchanged 21d
        1h Tank 2 at 81%
     └ unchanged 21d

   Equipment  limit 3 days
        1h Pump A is running
     └ unchanged 21d
        1h Valve 7 is locked shut
     └ unchanged 21d
  """

test "the draft marks what has only been confirmed for three weeks, and says who worded it" {
  var desk = Desk.after_three_weeks()
  if each(false, true) { io.remove(note_path(20)) }
  shown = desk.press("Di\r\r")
  expect shown.replace("▌", " ").contains(five_unchanged) and shown.contains(worded_by_ann)
  expect desk.press("c").count("unchanged 21d") == 5
  desk.now = hour(24 * 22)
  expect desk.press("").count("unchanged 22d") == 5
}

test "retyping, moving, spacing and copying a paragraph all leave it marked" {
  var desk = Desk.after_three_weeks()
  desk.session.resize((80, 30))
  shown = desk.press("Di\r\r{same_words}")
  expect shown.count("unchanged 21d") == 5
  expect shown.contains("closed Valve 7 is locked shut\n▌     1h Valve 7 is locked shut\n")
  expect desk.press("sYAnn\r\r").count("unchanged 21d") == 5
}

test "the mark goes as soon as the words change, and comes back with them" {
  var desk = Desk.after_three_weeks()
  changed = desk.press("Di\r\rj{set_inlet(6)}")
  expect changed.contains("1h Inlet at 66 bar\n      1h Tank") and changed.count("unchanged") == 4
  expect changed.contains("Newest part") and changed.contains("Worded in this shift")
  restored = desk.press("{escape}{set_inlet(4)}")
  expect restored.count("unchanged 21d") == 5 and restored.contains(worded_by_ann)
}

// Bob puts in a "not", Cy takes it out, and Di is on duty.
fn Desk.after_not_came_and_went() -> Desk {
  var desk = Desk.after_five_paragraphs()
  desk.now += 20m
  _ = desk.press("Bob\r\re{ctrl_left}not {escape}sY")
  desk.now += 20m
  _ = desk.press("Cy\r\re{ctrl_left}{ctrl_w}{escape}sYDi\r\r")
  desk
}

test "someone who only deletes a word is named for the wording" {
  var desk = Desk.after_not_came_and_went()
  expect desk.screen().contains("""
     All of it: written by Ann in shift 1, Mon 4 Jan 2027 06:00
     Worded by Cy in shift 3, Mon 4 Jan 2027 06:40
    """)
}

// Bob closes the pump's paragraph, Cy writes it again and leaves, and Di takes over and selects it.
fn Desk.after_pump_came_back() -> Desk {
  var desk = Desk.after_five_paragraphs()
  _ = desk.press("Bob\r\rjjjx\rsYCy\r\rjjjaPump A is running{escape}oDi\r")
  desk.now = hour(1)
  _ = desk.press("Tjjjj")
  desk
}

test "a note that lacks a wording ends its run, and an unsigned one can start another" {
  var desk = Desk.after_pump_came_back()
  expect desk.screen().contains("Worded by Cy in shift 3, Mon 4 Jan 2027 07:00")
}

// Bob changes the inlet's reading, Cy confirms it, Bob's note is lost, and Di selects the reading.
fn Desk.after_lost_change() -> Desk {
  var desk = Desk.after_five_paragraphs()
  _ = desk.press("Bob\r\rj{set_inlet(6)}{escape}sYCy\r\rjcsY")
  io.remove(note_path(2))
  _ = desk.press("Di\r\rj")
  desk
}

test "nobody is named for a wording that may have come from a lost note" {
  var desk = Desk.after_lost_change()
  expect desk.screen().contains("Worded in shift 2 or 3, no later than Mon 4 Jan 2027 06:00")
  expect desk.press("j").contains(worded_by_ann)
  io.save(note_path(1), "")
  expect desk.press("oDi\r\r").contains("Worded in one of shifts 1 to 3, no later than")
}

test "a briefing with no changes counts and marks what has only been confirmed" {
  var desk = Desk.after_three_weeks()
  desk.session.resize((80, 40))
  shown = desk.press("Di\r")
  expect shown.contains("made 0 changes") and shown.contains(five_unchanged)
  expect shown.contains("5 paragraphs unchanged for over a week")
  expect not desk.press("h").contains("unchanged")
}

test "a briefing counts the open paragraphs of an unfinished draft" {
  var desk = Desk.after_three_weeks()
  desk.session.resize((80, 60))
  shown = desk.press("Di\r\rx\rjx\rjx\rje hot{escape}oAnn\r")
  expect shown.contains("1 paragraph unchanged for over a week") and shown.count("└") == 1
  expect shown.contains("1h Valve 7 is locked shut\n   └ unchanged 21d")
}

test "a paragraph that's tagged as new or moved is marked too" {
  var desk = Desk.after_three_weeks()
  desk.session.resize((80, 60))
  shown = desk.press("Di\r\r{same_words}{each("o", "sY")}Ann\r")
  expect shown.contains("5 paragraphs unchanged") and shown.count("unchanged 21d") == 5
  expect shown.contains("NEW Valve 7 is locked shut\n   └ unchanged 21d")
}

test "a briefing or a review that's left on the screen gets its marks after seven days" {
  var desk = Desk.after_five_paragraphs()
  desk.now = hour(168)
  keys = each("Bob\r", "Bob\r\rcjcjcjcjcs")
  expect not desk.press(keys).contains("unchanged")
  desk.now += 1m
  shown = desk.press("")
  expect shown.contains("5 paragraphs unchanged for over a week")
    and shown.count("unchanged 7d") == 5
}

test "the review lists what's unchanged in the note's order, and it doesn't stop a signature" {
  var desk = Desk.after_three_weeks()
  expect desk.press("Di\r\rcs").lines()[1..20].join("\n").trim_end() == """
     You've changed nothing.

     5 paragraphs unchanged for over a week.
             Safety: Gas detector GD-4 is inhibited
       └ unchanged 21d
             Readings: Inlet at 64 bar
       └ unchanged 21d
             Readings: Tank 2 at 81%
       └ unchanged 21d
             Equipment: Pump A is running
       └ unchanged 21d
             Equipment: Valve 7 is locked shut
       └ unchanged 21d
    """
  expect desk.press("Y").contains("Shift 44 is signed.")
}

test "the review lists what's unchanged after the changes, longest first" {
  var desk = Desk.after_three_weeks()
  _ = desk.press("Di\r\re again{escape}sY")
  desk.now += 1h
  _ = desk.press("Ann\r\rj{set_inlet(6)}{escape}jx\rsY")
  desk.now += 200h
  expect desk.press("Bob\r\rcjcjx\rjcs").lines()[1..20].join("\n").trim_end() == """
     The next reader will be told:

     removed Equipment: Pump A is running
      reason none given

     3 paragraphs unchanged for over a week.
             Equipment: Valve 7 is locked shut
       └ unchanged 29d
             Safety: Gas detector GD-4 is inhibited again
       └ unchanged 8d
             Readings: Inlet at 66 bar
       └ unchanged 8d
    """
}

test "a past counts the shifts that confirmed a wording, up to the draft as it stands" {
  var desk = Desk.after_three_weeks()
  first = desk.past_after("Di\r\r")
  expect first == """
     wording Gas detector GD-4 is inhibited
             Worded by Ann in shift 1, Mon 4 Jan 2027 06:00
             Confirmed in 42 shifts: Bob 11, Cy 11, Ann 10, Di 10
             Last confirmed by Cy in shift 43
    """
  confirmed = desk.past_after("c")
  expect confirmed.contains("Confirmed in 43 shifts: Bob 11, Cy 11, Di 11, Ann 10")
  expect confirmed.ends_with("Last confirmed by Di in shift 44") and desk.past_after("u") == first
}

test "a copy takes on a past, retyping confirms, and a move is listed" {
  var desk = Desk.after_three_weeks()
  inlet = desk.past_after("Di\r\r{same_words}sYAnn\r\rj")
  expect inlet.starts_with(" wording Inlet at 64 bar") and inlet.contains("Confirmed in 43 shifts")
  expect desk.past_after("j").ends_with("Moved from Readings to Equipment by Di in shift 44")
  for words in ["Pump A is running", "Valve 7 is locked shut"] {
    expect desk.past_after("j") == """
       wording {words}
               Worded by Ann in shift 1, Mon 4 Jan 2027 06:00
               Confirmed in 42 shifts: Bob 11, Cy 11, Ann 10, Di 10
               Last confirmed by Cy in shift 43
      """
  }

  expect desk.past_after("yjp")
    .ends_with("Copied from Equipment to Work in progress by Ann in shift 45")
}

test "only how the draft stands counts in a past" {
  var desk = Desk.after_three_weeks()
  anns = desk.past_after("Di\r\rj")
  expect desk.past_after("{set_inlet(6)}{escape}") == """
     wording Inlet at 66 bar
         was Inlet at 64 bar
             Worded by Di in shift 44, still a draft, not signed

    {anns}
    """
  expect desk.past_after("{set_inlet(4)}{escape}") == anns and anns.contains("in 42 shifts")
}

test "words of unknown age confirm nothing, and nor does a paragraph that's then closed" {
  var desk = Desk.after_three_weeks()
  before = desk.past_after("Di\r\rj")
  pieces = "r{paste("Inlet at")}{paste(" 64 bar")}{escape}"
  expect desk.past_after(each(pieces[..], "cx\r")) == before
}

test "a past shows who put a word in and who took it out" {
  var desk = Desk.after_not_came_and_went()
  expect desk.past_after("") == """
     wording Gas detector GD-4 is inhibited
         was Gas detector GD-4 is not inhibited
             Worded by Cy in shift 3, Mon 4 Jan 2027 06:40

     wording Gas detector GD-4 is not inhibited
         was Gas detector GD-4 is inhibited
             Worded by Bob in shift 2, Mon 4 Jan 2027 06:20

     wording Gas detector GD-4 is inhibited
             Worded by Ann in shift 1, Mon 4 Jan 2027 06:00
    """

  _ = desk.press("w")
  var highlighted = List<Text>()
  for row, runs in desk.frame().runs() {
    for run in runs {
      if run.style == look.added { highlighted.push("{row} +{run.text}") }
      if run.style == look.dropped { highlighted.push("{row} -{run.text}") }
    }
  }

  expect highlighted == ["2 -not ", "5 +not "]
}

test "a paragraph that's written again after it was removed has a past of its own" {
  var desk = Desk.after_pump_came_back()
  expect desk.past_after("") == """
     wording Pump A is running
             Worded by Cy in shift 3, Mon 4 Jan 2027 07:00, not signed
    """
}

test "w is a letter while typing, and does nothing in an empty section" {
  var desk = Desk.after_pump_came_back()
  expect desk.press("e westward{escape}").contains("Pump A is running westward")
  general = desk.press(end)
  expect desk.press("w") == general
}

test "a past goes on across a lost note, and names it" {
  var desk = Desk.after_three_weeks()
  io.remove(note_path(20))
  if each(false, true) { desk = Desk.start(desk.now) }
  expect desk.past_after("Di\r\r") == """
     wording Gas detector GD-4 is inhibited
             Worded by Ann in shift 1, Mon 4 Jan 2027 06:00
             Confirmed in 41 shifts: Bob 11, Cy 11, Ann 10, Di 9
             Last confirmed by Cy in shift 43
     Shift 20's note can't be read.
    """
}

test "a past names nobody for a change that may have been made in a lost note" {
  var desk = Desk.after_lost_change()
  expect desk.past_after("") == """
     wording Inlet at 66 bar
         was Inlet at 64 bar
             Worded in shift 2 or 3, no later than Mon 4 Jan 2027 06:00
     Shift 2's note can't be read.

     wording Inlet at 64 bar
             Worded by Ann in shift 1, Mon 4 Jan 2027 06:00
    """
}

test "nor does it name anyone for such a move, even if the next note is unsigned" {
  var desk = Desk.after_five_paragraphs()
  _ = desk.press("Bob\r\rsYCy\r\rjjJe full{escape}oDi\rT")
  io.save(note_path(2), "")
  desk.session.resize((100, 24))
  expect desk.past_after("jj").lines()[2..5] == [
    "         Worded in shift 2 or 3, no later than Mon 4 Jan 2027 06:00, shift 3 not signed",
    "         Moved from Readings to Equipment in shift 2 or 3",
    " Shift 2's note can't be read.",
  ]
}

test "a paragraph that a restart left empty has no wording of its own" {
  var desk = Desk.with_five_paragraphs()
  (typed, selecting, expected) = each(
    ("r{backspace}", "j", " wording Inlet at 64 bar\n         {worded_by_ann}"),
    ("a", "jj", copy " It has no words yet."),
  )

  _ = desk.press(typed)
  var restarted = Desk.start(hour(13))
  expect not restarted.press("Bob\r\r{home}{selecting}").contains("Worded")
  expect restarted.past_after("") == expected
}

test "a long past scrolls, and opens at its top again" {
  var desk = Desk.after_five_paragraphs()
  for digit in 0..10 { _ = desk.press("Bob\r\rj{set_inlet(digit)}{escape}sY") }
  top = desk.press("Cy\r\rjw")
  expect not top.contains(worded_by_ann) and desk.press(end).contains(worded_by_ann)
  expect desk.press("{escape}w") == top
}

test "no key that's pressed while reading a past changes the draft or any file" (
  edits: Edits,
  pressed: Edits,
) {
  set_time_limit(120s)
  var desk = Desk.with_bob_on_duty()
  for keys in edits.map(move => move.keys) + [escape] { _ = desk.press(keys) }
  if desk.app.screen is not :editing or desk.app.working().paragraph() is none { return }
  (editor, writes) = (copy desk.app.working(), Fs.changes_tried)
  _ = desk.press("w")
  for move in pressed {
    // These begin with Esc, which would leave the past.
    if move is :escape | :close | :close_as_done | :sign | :hand_over | :take_over { continue }
    expect desk.press(move.keys).contains("This paragraph's past")

    // Ctrl-Z suspends the program here. A Session can't be resumed, so a new one carries on.
    if move is :undo { desk.session = ui.Session.new((80, 24)) }
  }

  _ = desk.press("xsYoqu{escape}")
  expect desk.app.screen is :editing and desk.app.working() == editor
  expect Fs.changes_tried == writes
}

const running = "<1>Pump A is running"
const stopped = "<2>Pump A is stopped for a seal change"
const locked = "<1>Valve 7 is locked shut"
const none_found = "Not changed: no previous wording was found."

test "b brings back the previous wording, which shows like any other change of words" {
  var desk = Desk.with_pump_stopped()
  shown = desk.press("b")
  expect shown.contains("▌    16h Pump A is running\n     16h Valve 7 is locked shut")
  expect shown.contains("Worded in this shift") and desk.app.working().typing is none
  expect desk.past_after("").lines().filter(line => line.contains("Worded")) == [
    "         Worded by Cy in shift 3, still a draft, not signed",
    "         Worded by Bob in shift 2, Mon 4 Jan 2027 14:00",
    "         Worded by Ann in shift 1, Mon 4 Jan 2027 06:00",
  ]

  expect desk.press("cs").lines()[3..20].join("\n").trim_end() == """
     changed Equipment: Pump A is running
         was Pump A is stopped for a seal change
    """
  expect desk.press("YBob\r")
    .contains("now CHANGED Pump A is running\n     was Pump A is stopped for a seal change")
}

test "a second b goes back again, and each is a step to undo" {
  var desk = Desk.with_pump_stopped()
  start = copy desk.app.working().draft
  expect desk.past_after("bb").count("Worded") == 2 and desk.app.working().draft == start
  expect desk.press("s").contains("You've changed nothing.")
  _ = desk.press("{escape}u")
  expect desk.section("Equipment") == [running, locked]
  _ = desk.press("u")
  expect desk.app.working().draft == start
}

test "after a rewrite, b brings back the last note's wording" {
  var desk = Desk.with_pump_stopped()
  _ = desk.press("rPump A is on test{escape}b")
  expect desk.section("Equipment") == [stopped, locked]
  _ = desk.press("u")
  expect desk.section("Equipment") == ["<3>Pump A is on test", locked]
}

test "b leaves a paragraph in the section that it was moved to" {
  var desk = Desk.with_pump_stopped()
  expect desk.press("JJb").contains("▌    16h Pump A is running")
  expect desk.section("Work in progress") == [running] and desk.section("Equipment") == [locked]
}

test "with nothing to go back to, b says why and is no step to undo" {
  var desk = Desk.with_pump_stopped()
  start = copy desk.app.working().draft
  for (keys, why) in [
    ("aFlare pilot relit{escape}", none_found),
    ("j", none_found),
    (end, "Not changed: this section has no paragraph."),
  ] {
    expect not desk.press(keys).contains("Not changed")
    before = copy desk.app.working()
    expect desk.press("b").contains(why) and desk.app.working() == before
  }

  expect not desk.press("u").contains("Flare pilot relit") and desk.app.working().draft == start
}

test "b leaves a closed paragraph alone until it's reopened" {
  var desk = Desk.with_pump_stopped()
  _ = desk.press("xsold\r")
  closed = copy desk.app.working()
  shown = desk.press("b")
  expect shown.contains("Not changed: this paragraph is closed.") and desk.app.working() == closed
  expect shown.contains("closed Pump A is stopped") and shown.contains("Closed: sold")
  expect desk.press("xb").contains("▌    16h Pump A is running")
}

test "b is a letter while typing, and neither Alt-b nor b on another screen rewords anything" {
  var desk = Desk.with_pump_stopped()
  _ = desk.press("e by")
  desk.session.send_keys("{escape}b")
  _ = desk.press(" the boiler crew{escape}")
  expect desk.section("Equipment") == ["{stopped}<3> by the boiler crew", locked]
  edited = copy desk.app.working()
  for (there, back) in [("w", escape), ("s", escape), ("h", escape), ("oCy\r", "\r")] {
    shown = desk.press(there)
    expect desk.press("b") == shown
    expect desk.press(back).contains("Shift 3 · Cy") and desk.app.working() == edited
  }

  expect desk.press("xb").contains("Why is it closed? b") and desk.app.working() == edited
}

test "b passes over a note that can't be read" {
  var desk = Desk.with_pump_stopped()
  _ = desk.press("rPump A is on test{escape}sY")
  lost = note_path(2)
  if each(true, false) { io.remove(lost) } else { io.save(lost, "") }
  if each(false, true) { desk = Desk.start(desk.now) }
  _ = desk.press("Di\r\rjjb")
  expect desk.section("Equipment") == [running, locked]
}

test "words that b brings back are as old as they were, and stop a signature if they're overdue" {
  var desk = Desk.with_pump_stopped()
  desk.now = hour(73)
  expect desk.press("\tc\tcjj").contains("nothing overdue")
  shown = desk.press("bs")
  expect shown.contains("! 3d Pump A is running") and shown.contains("Not signed")
  expect shown.contains("All of it: written by Ann in shift 1, Mon 4 Jan 2027 06:00")
  expect Desk.start(desk.now).section("Equipment")[0] == running
  expect desk.press("csY").contains("Shift 3 is signed.")
}

test "b on a new copy changes neither it nor its original" {
  var desk = Desk.with_pump_stopped()
  expect desk.press("ypb").contains(none_found)
  expect desk.section("Equipment") == [stopped, stopped, locked]
}

// Bob rewrote Ann's gas leak in Safety as "Nothing to report", and Cy is on duty.
fn Desk.after_gas_leak() -> Desk {
  var desk = Desk.in_new_folder()
  _ = desk.press("Ann\r\raGas leak at flange 3{escape}sYBob\r\rrNothing to report{escape}sYCy\r\r")
  desk
}

test "b gives a typed or pasted copy nothing, though w shows the past that it took on" {
  var desk = Desk.after_gas_leak()
  for keys in ["{end}aNothing to report{escape}", "{home}yjjp"] {
    _ = desk.press(keys)
    before = copy desk.app.working()
    expect desk.press("b").contains(none_found) and desk.app.working() == before
    expect desk.past_after("").lines().filter(line => line.starts_with(" wording"))
      == [" wording Nothing to report", " wording Gas leak at flange 3"]
  }

  _ = desk.press("{home}b")
  expect desk.section("Safety") == ["<1>Gas leak at flange 3"]
}

test "b takes no other paragraph's words across a lost note" {
  var desk = Desk.after_gas_leak()
  _ = desk.press("jjaPump A is stopped{escape}sYDi\r\rjjrNothing to report{escape}sY")
  (is_lost, expected) = each((false, "<3>Pump A is stopped"), (true, "<4>Nothing to report"))
  if is_lost { io.remove(note_path(3)) }
  expect desk.press("Ed\r\rjjb").contains(none_found) == is_lost
  expect desk.section("Equipment") == [expected]
}

test "b gives a paragraph that a restart left empty its last filed wording" {
  var desk = Desk.with_pump_stopped()
  _ = desk.press("r{backspace}")
  var restarted = Desk.start(desk.now)
  _ = restarted.press("Cy\r\rjjb")
  expect restarted.section("Equipment") == [stopped, locked]
}

test "whatever came before, b gives one paragraph words that it was filed with, and u takes it back" (
  edits: Edits,
) {
  set_time_limit(120s)
  var desk = Desk.with_pump_stopped()
  for keys in edits.map(move => move.keys) + [escape] { _ = desk.press(keys) }
  if desk.app.screen is not :editing { return }
  store = copy desk.app.store
  filed = List
    .filled_by(store.last_shift, at => store.read_note(at + 1))
    .flat_map(note => note.paragraphs)

  for position in 0..desk.app.working().spots().size {
    _ = desk.press(if position == 0 { home } else { "j" })
    before = copy desk.app.working()
    var previous: AgedText? = none
    if before.paragraph() is some(open) and not before.is_closed() {
      previous = filed.last_where(
        was => was.id == open.id and was.text.wording() != open.text.wording()
      )?.text
    }

    expect desk.press("b").contains("Not changed") == (previous is none)
    if previous is some(text) {
      after = copy desk.app.working()
      expect after.paragraph()?.text == text
      expect after.draft.closed == before.draft.closed
      expect after.draft.paragraphs
        == before.draft.paragraphs.map(was => if before.paragraph()?.id == some(was.id) {
          Paragraph { ..was, text }
        } else {
          was
        })

      _ = desk.press("u")
    }

    expect desk.app.working() == before
  }
}
