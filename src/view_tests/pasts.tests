// What `w` shows of a paragraph's past.
import io
import system { FakeDisk }
import extra/term_ui as ui
import ../helpers { hour, note_path }
import ../keyboard { backspace, end, escape, home, paste }
import ./desk { Desk, same_words, set_inlet, worded_by_ann }
import ./moves { Edits }

with Fs, Disk, FileInfo, FileControl = FakeDisk.new()

test "a past counts the shifts that confirmed a wording, up to the draft as it stands" {
  var desk = Desk.after_three_weeks()
  first = desk.past_after("Di\r\r")
  expect first == """
     wording Gas detector GD-4 is inhibited
             Worded by Ann in shift 1, Mon 4 Jan 2027 06:00
             Confirmed in 42 shifts: Bob 11, Cy 11, Ann 10, Di 10
             Last confirmed by Cy in shift 43
    """
  confirmed = desk.past_after("c")
  expect confirmed.contains("Confirmed in 43 shifts: Bob 11, Cy 11, Di 11, Ann 10")
  expect confirmed.ends_with("Last confirmed by Di in shift 44") and desk.past_after("u") == first
}

test "a copy takes on a past, retyping confirms, and a move is listed" {
  var desk = Desk.after_three_weeks()
  inlet = desk.past_after("Di\r\r{same_words}sYAnn\r\rj")
  expect inlet.starts_with(" wording Inlet at 64 bar") and inlet.contains("Confirmed in 43 shifts")
  expect desk.past_after("j").ends_with("Moved from Readings to Equipment by Di in shift 44")
  for words in ["Pump A is running", "Valve 7 is locked shut"] {
    expect desk.past_after("j") == """
       wording {words}
               Worded by Ann in shift 1, Mon 4 Jan 2027 06:00
               Confirmed in 42 shifts: Bob 11, Cy 11, Ann 10, Di 10
               Last confirmed by Cy in shift 43
      """
  }

  expect desk.past_after("yjp")
    .ends_with("Copied from Equipment to Work in progress by Ann in shift 45")
}

test "only how the draft stands counts in a past" {
  var desk = Desk.after_three_weeks()
  anns = desk.past_after("Di\r\rj")
  expect desk.past_after("{set_inlet(6)}{escape}") == """
     wording Inlet at 66 bar
         was Inlet at 64 bar
             Worded by Di in shift 44, still a draft, not signed

    {anns}
    """
  expect desk.past_after("{set_inlet(4)}{escape}") == anns and anns.contains("in 42 shifts")
}

test "words of unknown age confirm nothing, and nor does a paragraph that's then closed" {
  var desk = Desk.after_three_weeks()
  before = desk.past_after("Di\r\rj")
  pieces = "r{paste("Inlet at")}{paste(" 64 bar")}{escape}"
  expect desk.past_after(each(pieces[..], "cx\r")) == before
}

test "w is a letter while typing, and does nothing in an empty section" {
  var desk = Desk.with_five_paragraphs()
  expect desk.press("jje westward{escape}").contains("Pump A is running westward")
  general = desk.press(end)
  expect desk.press("w") == general
}

test "a past goes on across a lost note, and names it" {
  var desk = Desk.after_three_weeks()
  io.remove(note_path(20))
  if each(false, true) { desk = Desk.start(desk.now) }
  expect desk.past_after("Di\r\r") == """
     wording Gas detector GD-4 is inhibited
             Worded by Ann in shift 1, Mon 4 Jan 2027 06:00
             Confirmed in 41 shifts: Bob 11, Cy 11, Ann 10, Di 9
             Last confirmed by Cy in shift 43
     Shift 20's note can't be read.
    """
}

test "a paragraph that a restart left empty has no wording of its own" {
  var desk = Desk.with_five_paragraphs()
  (typed, selecting, expected) = each(
    ("r{backspace}", "j", " wording Inlet at 64 bar\n         {worded_by_ann}"),
    ("a", "jj", copy " It has no words yet."),
  )

  _ = desk.press(typed)
  var restarted = Desk.start(hour(13))
  expect not restarted.press("Bob\r\r{home}{selecting}").contains("Worded")
  expect restarted.past_after("") == expected
}

test "a long past scrolls, and opens at its top again" {
  var desk = Desk.after_five_paragraphs()
  for digit in 0..10 { _ = desk.press("Bob\r\rj{set_inlet(digit)}{escape}sY") }
  top = desk.press("Cy\r\rjw")
  expect not top.contains(worded_by_ann) and desk.press(end).contains(worded_by_ann)
  expect desk.press("{escape}w") == top
}

test "no key that's pressed while reading a past changes the draft or any file" (
  edits: Edits,
  pressed: Edits,
) {
  set_time_limit(120s)
  var desk = Desk.with_bob_on_duty()
  for keys in edits.map(move => move.keys) + [escape] { _ = desk.press(keys) }
  if desk.app.screen is not :editing or desk.app.working().paragraph() is none { return }
  (editor, writes) = (copy desk.app.working(), Fs.changes_tried)
  _ = desk.press("w")
  for move in pressed {
    // These begin with Esc, which would leave the past.
    if move is :escape | :close | :close_as_done | :sign | :hand_over | :take_over { continue }
    expect desk.press(move.keys).contains("This paragraph's past")

    // Ctrl-Z suspends the program here. A Session can't be resumed, so a new one carries on.
    if move is :undo { desk.session = ui.Session.new((80, 24)) }
  }

  _ = desk.press("xsYoqu{escape}")
  expect desk.app.screen is :editing and desk.app.working() == editor
  expect Fs.changes_tried == writes
}
