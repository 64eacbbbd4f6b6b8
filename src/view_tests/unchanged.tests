// The marks, counts and lists of wordings that have stood for over a week.
import io
import system { FakeDisk }
import ../helpers { hour, note_path }
import ../keyboard { escape }
import ./desk { Desk, same_words, set_inlet, worded_by_ann }

with Fs, Disk, FileInfo, FileControl = FakeDisk.new()

const five_unchanged = """
   Safety  limit 24 hours
        1h Gas detector GD-4 is inhibited
     └ unchanged 21d

   Readings  limit 4 hours
        1h Inlet at 64 bar
     └ unchanged 21d
        1h Tank 2 at 81%
     └ unchanged 21d

   Equipment  limit 3 days
        1h Pump A is running
     └ unchanged 21d
        1h Valve 7 is locked shut
     └ unchanged 21d
  """

test "the draft marks what has only been confirmed for three weeks, and says who worded it" {
  var desk = Desk.after_three_weeks()
  if each(false, true) { io.remove(note_path(20)) }
  shown = desk.press("Di\r\r")
  expect shown.replace("▌", " ").contains(five_unchanged) and shown.contains(worded_by_ann)
  expect desk.press("c").count("unchanged 21d") == 5
  desk.now = hour(24 * 22)
  expect desk.press("").count("unchanged 22d") == 5
}

test "retyping, moving, spacing and copying a paragraph all leave it marked" {
  var desk = Desk.after_three_weeks()
  desk.session.resize((80, 30))
  shown = desk.press("Di\r\r{same_words}")
  expect shown.count("unchanged 21d") == 5
  expect shown.contains("closed Valve 7 is locked shut\n▌     1h Valve 7 is locked shut\n")
  expect desk.press("sYAnn\r\r").count("unchanged 21d") == 5
}

test "the mark goes as soon as the words change, and comes back with them" {
  var desk = Desk.after_three_weeks()
  changed = desk.press("Di\r\rj{set_inlet(6)}")
  expect changed.contains("1h Inlet at 66 bar\n      1h Tank") and changed.count("unchanged") == 4
  expect changed.contains("Newest part") and changed.contains("Worded in this shift")
  restored = desk.press("{escape}{set_inlet(4)}")
  expect restored.count("unchanged 21d") == 5 and restored.contains(worded_by_ann)
}

test "a briefing with no changes counts and marks what has only been confirmed" {
  var desk = Desk.after_three_weeks()
  desk.session.resize((80, 40))
  shown = desk.press("Di\r")
  expect shown.contains("made 0 changes") and shown.contains(five_unchanged)
  expect shown.contains("5 paragraphs unchanged for over a week")
  expect not desk.press("h").contains("unchanged")
}

test "a briefing counts the open paragraphs of an unfinished draft" {
  var desk = Desk.after_three_weeks()
  desk.session.resize((80, 60))
  shown = desk.press("Di\r\rx\rjx\rjx\rje hot{escape}oAnn\r")
  expect shown.contains("1 paragraph unchanged for over a week") and shown.count("└") == 1
  expect shown.contains("1h Valve 7 is locked shut\n   └ unchanged 21d")
}

test "a paragraph that's tagged as new or moved is marked too" {
  var desk = Desk.after_three_weeks()
  desk.session.resize((80, 60))
  shown = desk.press("Di\r\r{same_words}{each("o", "sY")}Ann\r")
  expect shown.contains("5 paragraphs unchanged") and shown.count("unchanged 21d") == 5
  expect shown.contains("NEW Valve 7 is locked shut\n   └ unchanged 21d")
}

test "a briefing or a review that's left on the screen gets its marks after seven days" {
  var desk = Desk.after_five_paragraphs()
  desk.now = hour(168)
  keys = each("Bob\r", "Bob\r\rcjcjcjcjcs")
  expect not desk.press(keys).contains("unchanged")
  desk.now += 1m
  shown = desk.press("")
  expect shown.contains("5 paragraphs unchanged for over a week")
    and shown.count("unchanged 7d") == 5
}

test "the review lists what's unchanged in the note's order, and it doesn't stop a signature" {
  var desk = Desk.after_three_weeks()
  expect desk.press("Di\r\rcs").lines()[1..20].join("\n").trim_end() == """
     You've changed nothing.

     5 paragraphs unchanged for over a week.
             Safety: Gas detector GD-4 is inhibited
       └ unchanged 21d
             Readings: Inlet at 64 bar
       └ unchanged 21d
             Readings: Tank 2 at 81%
       └ unchanged 21d
             Equipment: Pump A is running
       └ unchanged 21d
             Equipment: Valve 7 is locked shut
       └ unchanged 21d
    """
  expect desk.press("Y").contains("Shift 44 is signed.")
}

test "the review lists what's unchanged after the changes, longest first" {
  var desk = Desk.after_three_weeks()
  _ = desk.press("Di\r\re again{escape}sY")
  desk.now += 1h
  _ = desk.press("Ann\r\rj{set_inlet(6)}{escape}jx\rsY")
  desk.now += 200h
  expect desk.press("Bob\r\rcjcjx\rjcs").lines()[1..20].join("\n").trim_end() == """
     The next reader will be told:

     removed Equipment: Pump A is running
      reason none given

     3 paragraphs unchanged for over a week.
             Equipment: Valve 7 is locked shut
       └ unchanged 29d
             Safety: Gas detector GD-4 is inhibited again
       └ unchanged 8d
             Readings: Inlet at 66 bar
       └ unchanged 8d
    """
}
