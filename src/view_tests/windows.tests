// How the draft's screen fits its window, and paging through a long draft.
import io
import system { FakeDisk }
import ../helpers { draft_path, hour }
import ../keyboard { delete, escape, home, page_down, page_up, paste }
import ./desk { Desk }

with Fs, Disk, FileInfo, FileControl = FakeDisk.new()

test "the draft's help takes three rows in 80 columns" {
  var desk = Desk.with_pump_stopped()
  expect desk.screen().lines()[21..] == [
    " ↑↓ select  Tab next overdue  c confirm  e edit  r rewrite  x close  a add",
    " J/K move  y/p copy/paste  u undo  s sign  w past  b previous wording",
    " h history  o other operator  q quit",
  ]
}

test "a shift can be worked in 40 columns by 10 rows" {
  var desk = Desk.after_three_paragraphs()
  desk.session.resize((40, 10))
  expect desk.press("Bob\r\r").contains("▌    now Gas detector GD-4 is inhibited")
  expect desk.press("jjj").contains("▌    now Valve 7 is locked shut")
  expect desk.press("a{paste("Pump B\u{200b}")}").contains("▌    ! ? Pump B")
  _ = desk.press("{home}{delete.repeat(6)}")
  var typed = ""
  for char in "Pump C".chars {
    typed.push_char(char)
    expect desk.press("{char}").contains("▌    now {typed.trim()}")
  }

  expect not desk.press(escape).contains("!") and desk.press("sY").contains("Shift 2 is signed.")
}

test "from 40 by 10 up, the draft has three rows with its selection, and every warning shows" {
  set_time_limit(120s)
  var desk = Desk.with_bob_on_duty()
  _ = desk.press("a{"@@@@ ".repeat(80)}\r{"@@@@ ".repeat(80)}END{escape}")
  var wanted = List<Str>()
  if each(false, true) {
    io.remove(draft_path)
    (desk.now, Fs.free_bytes) = (hour(0), 0)
    wanted = ["Clock is behind", "NOT SAVED"]
  }

  (keys, shown) = each(("", "Worded"), ("e", "END"), ("b", "Not changed"), ("x", "You added it"))
  if keys != "" or wanted.is_empty() { wanted.push(shown) }
  _ = desk.press(keys)
  for columns in [40, 41, 53, 79, 80] {
    for rows in 10..=25 {
      desk.session.resize((columns, rows))
      (screen, cursor) = (desk.screen(), desk.frame().cursor)
      expect screen.lines().count(line => line.starts_with("▌")) >= 3
      expect wanted.all(text => screen.contains(text))
      if keys is "e" | "x" {
        expect cursor is some((_, row))
          and screen.lines()[row].contains(if keys == "e" { "END" } else { "Why is it closed?" })
      }

      if (columns, rows) == (80, 24) { expect screen.contains("■ this shift") }
    }
  }
}

test "in 40 by 10, two warnings leave room for only one line about the paragraph" {
  var desk = Desk.after_three_paragraphs()
  desk.now -= 1h
  desk.session.resize((40, 10))
  expect desk.press("Bob\r\rb").lines() == [
    " Shift 2 · Bob · … Mon 4 Jan 2027 05:00",
    " Clock is behind the last note (Mon 4",
    " Jan 2027 06:00). Ages may be too low.",
    " Safety  limit 24 hours",
    "▌    ! ? Gas detector GD-4 is inhibited",
    "                                       ↓",
    "────────────────────────────────────────",
    " All of it: written by Ann in shift 1,…",
    " Not changed: no previous wording was",
    " found.",
  ]
}

test "a page key moves the selection ten places, and stops at the end" {
  var desk = Desk.after_three_paragraphs()
  tags = List.filled_by(12, at => "Tag {at + 1}")
  _ = desk.press("Bob\r\ra{tags.join("\r")}{escape}{home}")
  expect desk.press(page_down).contains("▌    now Tag 10")
  expect desk.press(page_down).contains("General  limit 7 days\n▌        (nothing)")
  expect desk.press(page_up).contains("▌    now Tag 7")
}
