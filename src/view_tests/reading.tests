// Signing in, the briefing and the history.
import system { FakeDisk }
import ../helpers { hour }
import ../keyboard { backspace, ctrl_w, escape, home, left, page_down, paste, right }
import ../store { Store }
import ./desk { Desk }

with Fs, Disk, FileInfo, FileControl = FakeDisk.new()

test "a blank name isn't accepted" {
  var desk = Desk.after_first_note()
  expect desk.press(" \r").contains("Who is coming on duty?")
}

test "reading a briefing starts no shift" {
  var desk = Desk.after_first_note()
  expect desk.press("Manager\r").contains("You have no earlier shift")
  expect desk.press("{escape}Ann\r").contains("Nothing has changed since.")
  expect Store.open("notes").read_draft() is none
}

test "the incoming operator reads what changed since their last shift" {
  var desk = Desk.with_bob_on_duty()
  _ = desk.press("rInlet at 64 bar\rLeak at flange{escape}je off{escape}sY")
  desk.now = hour(24)
  _ = desk.press("Cy\r\rcjxtightened\rje{ctrl_w}{backspace}{escape}jxlock is off\rsY")
  desk.session.resize((80, 40))
  expect desk.press("Ann\r").lines()[1..36].join("\n").trim_end() == """
     You were last on duty in shift 1, until Mon 4 Jan 2027 07:00.
     Shifts 2 to 3 made 6 changes, which are also listed at the end.

     Removed
     removed Readings: Leak at flange
      reason tightened
          by Cy in shift 3
     removed Equipment: Valve 7 is locked shut
      reason lock is off
          by Cy in shift 3

     Readings  limit 4 hours
         now CHANGED Inlet at 64 bar
         was Inlet at 62 bar

     Equipment  limit 3 days
         24h CHANGED BACK Pump A is running

     Shift 2 · Bob · signed Mon 4 Jan 2027 18:00
     changed Readings: Inlet at 64 bar
         was Inlet at 62 bar
         new Readings: Leak at flange
     changed Equipment: Pump A is running off
         was Pump A is running

     Shift 3 · Cy · signed Tue 5 Jan 2027 06:00
     changed Equipment: Pump A is running
         was Pump A is running off
     removed Readings: Leak at flange
      reason tightened
     removed Equipment: Valve 7 is locked shut
      reason lock is off
    """
}

test "a paragraph that one shift both reworded and moved is marked as both" {
  var desk = Desk.with_bob_on_duty()
  _ = desk.press("cje hot{escape}JsY")
  expect desk.press("Ann\r").lines()[8..12] == [
    "     12h Valve 7 is locked shut",
    "     12h CHANGED AND MOVED Pump A is running hot",
    "     was Pump A is running",
    "         to another place in its section",
  ]
}

test "a paragraph that was only passed by another isn't marked as changed back" {
  var desk = Desk.with_bob_on_duty()
  _ = desk.press("cjjKsYCy\r\r{home}jjxlock is off\rsY")
  expect desk.press("Ann\r").contains("12h Pump A is running")
}

test "every word of a long briefing can be scrolled to" {
  var desk = Desk.with_bob_on_duty()
  words = List.filled_by(400, at => "w{at}.")
  _ = desk.press("c{paste(words.join(" "))}cjxstopped\rsY")
  var seen = desk.press("Ann\r")
  for _ in 0..5 { seen += desk.press(page_down) }
  expect words.all(word => seen.contains(word)) and seen.contains("Valve 7 is locked shut")
}

test "the history shows each note as it was signed" {
  var desk = Desk.with_bob_on_duty()
  _ = desk.press("xgauge is out\rsY")
  desk.now = hour(500)
  second = desk.press("Ann\r\rh{right}")
  expect second.contains("Shift 2 · Bob · signed") and second.contains("reason gauge is out")
  first = desk.press("{left}{left}")
  expect first.contains("Shift 1 · Ann · signed") and first.contains("1h Inlet at 62 bar")
  expect desk.press(escape).contains("Shift 3 · Ann · 2 to confirm")
}
