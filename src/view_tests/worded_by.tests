// Who is named for a wording, below the draft and in its past.
import io
import system { FakeDisk }
import ../helpers { hour, note_path }
import ../keyboard { ctrl_left, ctrl_w, escape }
import ../look
import ./desk { Desk, set_inlet, worded_by_ann }

with Fs, Disk, FileInfo, FileControl = FakeDisk.new()

// Bob puts in a "not", Cy takes it out, and Di is on duty.
fn with_word_put_in_and_taken_out() -> Desk {
  var desk = Desk.after_five_paragraphs()
  desk.now += 20m
  _ = desk.press("Bob\r\re{ctrl_left}not {escape}sY")
  desk.now += 20m
  _ = desk.press("Cy\r\re{ctrl_left}{ctrl_w}{escape}sYDi\r\r")
  desk
}

// Bob closes the pump's paragraph, Cy writes it again and leaves, and Di takes over and selects it.
fn with_pump_written_again() -> Desk {
  var desk = Desk.after_five_paragraphs()
  _ = desk.press("Bob\r\rjjjx\rsYCy\r\rjjjaPump A is running{escape}oDi\r")
  desk.now = hour(1)
  _ = desk.press("Tjjjj")
  desk
}

// Bob changes the inlet's reading, Cy confirms it, Bob's note is lost, and Di selects the reading.
fn with_lost_change() -> Desk {
  var desk = Desk.after_five_paragraphs()
  _ = desk.press("Bob\r\rj{set_inlet(6)}{escape}sYCy\r\rjcsY")
  io.remove(note_path(2))
  _ = desk.press("Di\r\rj")
  desk
}

test "someone who only deletes a word is named for the wording" {
  var desk = with_word_put_in_and_taken_out()
  expect desk.screen().contains("""
     All of it: written by Ann in shift 1, Mon 4 Jan 2027 06:00
     Worded by Cy in shift 3, Mon 4 Jan 2027 06:40
    """)
}

test "a past shows who put a word in and who took it out" {
  var desk = with_word_put_in_and_taken_out()
  expect desk.past_after("") == """
     wording Gas detector GD-4 is inhibited
         was Gas detector GD-4 is not inhibited
             Worded by Cy in shift 3, Mon 4 Jan 2027 06:40

     wording Gas detector GD-4 is not inhibited
         was Gas detector GD-4 is inhibited
             Worded by Bob in shift 2, Mon 4 Jan 2027 06:20

     wording Gas detector GD-4 is inhibited
             Worded by Ann in shift 1, Mon 4 Jan 2027 06:00
    """

  _ = desk.press("w")
  var highlighted = List<Text>()
  for row, runs in desk.frame().runs() {
    for run in runs {
      if run.style == look.added { highlighted.push("{row} +{run.text}") }
      if run.style == look.dropped { highlighted.push("{row} -{run.text}") }
    }
  }

  expect highlighted == ["2 -not ", "5 +not "]
}

test "a note that lacks a wording ends its run, and an unsigned one can start another" {
  var desk = with_pump_written_again()
  expect desk.screen().contains("Worded by Cy in shift 3, Mon 4 Jan 2027 07:00")
}

test "a paragraph that's written again after it was removed has a past of its own" {
  var desk = with_pump_written_again()
  expect desk.past_after("") == """
     wording Pump A is running
             Worded by Cy in shift 3, Mon 4 Jan 2027 07:00, not signed
    """
}

test "nobody is named for a wording that may have come from a lost note" {
  var desk = with_lost_change()
  expect desk.screen().contains("Worded in shift 2 or 3, no later than Mon 4 Jan 2027 06:00")
  expect desk.press("j").contains(worded_by_ann)
  io.save(note_path(1), "")
  expect desk.press("oDi\r\r").contains("Worded in one of shifts 1 to 3, no later than")
}

test "a past names nobody for a change that may have been made in a lost note" {
  var desk = with_lost_change()
  expect desk.past_after("") == """
     wording Inlet at 66 bar
         was Inlet at 64 bar
             Worded in shift 2 or 3, no later than Mon 4 Jan 2027 06:00
     Shift 2's note can't be read.

     wording Inlet at 64 bar
             Worded by Ann in shift 1, Mon 4 Jan 2027 06:00
    """
}

test "nor does it name anyone for such a move, even if the next note is unsigned" {
  var desk = Desk.after_five_paragraphs()
  _ = desk.press("Bob\r\rsYCy\r\rjjJe full{escape}oDi\rT")
  io.save(note_path(2), "")
  desk.session.resize((100, 24))
  expect desk.past_after("jj").lines()[2..5] == [
    "         Worded in shift 2 or 3, no later than Mon 4 Jan 2027 06:00, shift 3 not signed",
    "         Moved from Readings to Equipment in shift 2 or 3",
    " Shift 2's note can't be read.",
  ]
}
