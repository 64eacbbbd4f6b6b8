// These tests work a run of shifts twice: for real, and on plain lists. Each operator's briefing
// then has to be, line for line, what those lists say. The model never changes the paragraphs'
// order, since there's more than one right way to tell that.
import io
import system { FakeDisk }
import ./helpers { draft_path, hour, new_store, note_path, written }
import ./note { Section }
import ./store { Store }

with Fs, Disk, FileInfo, FileControl = FakeDisk.new()

// With so few words, a paragraph often changes back, or says the same as another.
type Name = ann | bob | cy | di
type Word = open | shut | leaking
type Area = tanks | pumps
type Edit = add(Area, Word) | reword(u8, Word) | move(u8, Area) | close(u8, reason: Word?)
type Edits = List<Edit> where it.size <= 5
type Ending = signed | taken_over | signed_and_lost

data Turn { name: Name, edits: Edits, ending: Ending = :signed, is_strict: Bool = false }
type Turns = List<Turn> where 1 <= it.size <= 10

data Entry { key: Int, area: Area, hours: Int, word: Word }

// Each closed entry comes with the lines that go under it.
data Record { shift: Int, turn: Turn, entries: List<Entry>, closed: List<(Entry, List<Text>)> }

fn Turn.hours(self, area: Area) -> Int {
  if @is_strict and area is :pumps { 2 } else { 4 }
}

fn Turn.section(self, area: Area) -> Section {
  Section { name: area.name, limit_hours: @hours(area) }
}

// Everything is confirmed at the end, so that every paragraph is equally old.
fn work(edit store: Store, turn: Turn, carried: [Entry]) -> Record {
  sections = Area.all.map(area => turn.section(area))
  var draft = Draft.begin(store.read_last_note(), turn.name.name, sections)
  var entries = carried.map(entry => Entry { ..entry, hours: turn.hours(entry.area) })
  var reasons = Map<Int, Text>()
  for index, change in turn.edits {
    if entries.is_empty() and change is not :add(_, _) { continue }
    match change {
      :add(area, word) => {
        draft.add(entries.size, turn.section(area), written(word.name, draft.shift))
        entries.push(Entry { key: 10 * draft.shift + index, area, hours: turn.hours(area), word })
      }
      :reword(pick, word) => {
        at = Int(pick) % entries.size
        draft.replace(at, 0, entries[at].word.name.size, written(word.name, draft.shift))
        entries[at].word = word
      }
      :move(pick, area) => {
        at = Int(pick) % entries.size
        draft.move(at, at, turn.section(area))
        entries[at] = Entry { ..entries[at], area, hours: turn.hours(area) }
      }
      :close(pick, reason) => {
        at = Int(pick) % entries.size
        draft.close(draft.paragraphs[at].id, reason?.name else "")
        reasons[entries[at].key] = reason?.name else "none given"
      }
    }
  }

  now = hour(12 * draft.shift)
  for at in 0..entries.size { draft.confirm(at, now) }
  note = draft.to_note(now)
  filed = if turn.ending is :taken_over { note } else { note.signed() else panic("it's confirmed") }
  expect store.file(filed) is none
  var closed = List<(Entry, List<Text>)>()
  for last in entries.filter(entry => reasons.has(entry.key)) {
    why = "reason {reasons[last.key]}"
    if carried.first_where(each => each.key == last.key) is some(was) {
      closed.push(
        (was, if was.word == last.word { [why] } else { ["became {last.word.name}", why] })
      )
    } else if why != "reason none given" {
      closed.push((last, ["added and closed in the same shift", why]))
    }
  }

  entries.retain(entry => not reasons.has(entry.key))
  Record { shift: draft.shift, turn, entries, closed }
}

fn by_area(entries: [Entry]) -> List<Entry> { entries.sorted_by(entry => Int(entry.area)) }

// Returns how an entry differs from what was known: a tag, and the lines that go under it.
fn difference(now: Entry, known: [Entry]) -> (Text, List<Text>)? {
  was = known.first_where(entry => entry.key == now.key) else return ("new", [])
  if was == now { return none }
  var lines = List<Text>()
  if was.word != now.word { lines.push("was {was.word.name}") }
  if was.area != now.area or was.hours != now.hours {
    lines.push("was in {was.area.name}, limit {was.hours} hours")
  }

  (
    if was.word != now.word { "changed" } else if was.area != now.area { "moved" } else { "limit" },
    lines,
  )
}

// Returns what's gone since `known`, with what the shift itself says that it closed.
fn Record.gone(self, known: [Entry]) -> List<Entry> {
  var gone = by_area(known).filter(was => @entries.all(now => now.key != was.key))
  for (was, _) in @closed { gone.push_unique(was) }
  gone
}

fn Record.removal_lines(self, was: Entry) -> List<Text> {
  details: List<Text> =
    @closed.first_where(each => each.0.key == was.key)?.1 else ["reason none given"]
  ["removed {was.area.name}: {was.word.name}"] + details
}

// Returns the first shift whose changes may be listed with that shift's. No note from before
// `since` is looked at.
fn first_covered(readable: [Record], since: Int, shift: Int) -> Int {
  (readable.last_where(record => since <= record.shift < shift)?.shift else 0) + 1
}

// Returns the summary's second line.
fn expected_count(readable: [Record], since: Int) -> Text {
  missed = readable.filter(record => record.shift > since)
  last = missed.last() else return "Nothing has changed since."
  var latest: List<Entry> = readable.first_where(record => record.shift == since)?.entries else []
  var count = 0
  for record in missed {
    count += record.entries.count(now => not latest.has(now)) + record.gone(latest).size
    latest = record.entries
  }

  made = if count == 1 { "made 1 change" } else { "made {count} changes" }
  first = first_covered(readable, since, missed[0].shift)
  if first == last.shift { return "{last.turn.name.name} {made} in shift {first}." }
  listed = if missed.size > 1 { ", which are also listed at the end" } else { "" }
  "Shifts {first} to {last.shift} {made}{listed}."
}

// Returns all of a briefing but its summary, for someone who knew the note of shift `since`.
fn expected_lines(readable: [Record], since: Int, last_filed: Int) -> List<Text> {
  known: List<Entry> = readable.first_where(record => record.shift == since)?.entries else []
  missed = readable.filter(record => record.shift > since)
  var removed = List<Text>(), shifts = List<Text>(), touched = Set<Int>(), latest = known
  for record in missed {
    var lines = List<Text>()
    for now in by_area(record.entries) {
      (tag, details) = difference(now, latest) else continue
      lines.push("{tag} {now.area.name}: {now.word.name}")
      lines.append(details)
      _ = touched.add(now.key)
    }

    (first, shift) = (first_covered(readable, since, record.shift), record.shift)
    span = if shift - first == 1 {
      "shift {first} or {shift}"
    } else {
      "one of shifts {first} to {shift}"
    }

    for was in record.gone(latest) {
      lines.append(record.removal_lines(was))
      removed.append(record.removal_lines(was))
      is_own = record.closed.any(each => each.0.key == was.key)
      removed.push(
        if is_own { "by {record.turn.name.name} in shift {shift}" } else { "by someone in {span}" }
      )
    }

    ending = if record.turn.ending is :taken_over { "NOT SIGNED, taken over" } else { "signed" }
    ended = look.when(hour(12 * record.shift), Zone.new_utc())
    state = if record.shift > last_filed { "on duty, not yet signed" } else { "{ending} {ended}" }
    shifts.append(["", "Shift {record.shift} · {record.turn.name.name} · {state}"])
    if first < shift and not lines.is_empty() { shifts.push("Each of these was made in {span}.") }
    shifts.append(if lines.is_empty() { ["no changes"] } else { lines })
    latest = record.entries
  }

  var page: List<Text> = if removed.is_empty() { [] } else { ["", "Removed"] }
  page.append(removed)
  for area in Area.all {
    for index, now in latest.filter(entry => entry.area == area) {
      if index == 0 { page.append(["", "{area.name}  limit {now.hours} hours"]) }
      if difference(now, known) is some((tag, details)) {
        page.push("1h {tag.upper_ascii()} {now.word.name}")
        page.append(details)
      } else {
        page.push("1h {if touched.has(now.key) { "CHANGED BACK " } else { "" }}{now.word.name}")
      }
    }
  }

  if missed.size > 1 { page + shifts } else { page }
}

fn Block.plain(self) -> Text {
  "{@margin?.text else ""}{@body.map(run => run.text).join("")}".trim()
}

// If `is_last_filed` is false, the last turn is left as a draft whose operator has gone.
fn check_briefings(turns: [Turn], is_last_filed: Bool) {
  var store = new_store(), records = List<Record>()
  for index, turn in turns {
    ending = if index + 1 < turns.size {
      turn.ending
    } else if is_last_filed {
      Ending.signed
    } else {
      :taken_over
    }

    records.push(work(edit store, Turn { ..turn, ending }, records.last()?.entries else []))
  }

  unfinished = if is_last_filed { none } else { store.read_last_note() }
  if not is_last_filed {
    io.remove(note_path(turns.size))
    io.remove(draft_path)
  }

  filed = records[..records.size - if is_last_filed { 0 } else { 1 }]

  // The program doesn't start without the last filed note, so that one is never lost.
  lost = filed
    .filter(each => each.turn.ending is :signed_and_lost and each.shift < filed.size)
    .map(each => each.shift)
  for shift in lost { io.save(note_path(shift), "") }
  store = Store.open("notes")

  sound = filed.filter(record => not lost.has(record.shift))
  last_signed = sound.last_where(record => record.turn.ending is not :taken_over)?.shift else 1
  present = Present { shift: turns.size + 1, now: hour(12 * turns.size + 1) }
  for name in Name.all {
    since = sound.last_where(record => record.turn.name == name)?.shift else (last_signed - 1)
    briefing = Briefing.for_operator(name.name.upper_ascii(), store, unfinished)
    lines =
      handover(briefing, Standing.read(store), present, Zone.new_utc()).map(block => block.plain())
    summary_size = lines.find("") else lines.size
    readable = records.filter(record => not lost.has(record.shift))
    expect lines[summary_size..] == expected_lines(readable, since, filed.size)
    expect lines[1] == expected_count(readable, since)
    opening = if sound.any(record => record.turn.name == name) {
      "You were last on duty in shift {since},"
    } else if lost.is_empty() {
      "You have no earlier shift under"
    } else {
      "No earlier shift was found under"
    }

    expect lines[0].starts_with(opening)

    // Counting from when they really were last on duty, they're told everything or else warned.
    if filed.last_where(record => record.turn.name == name) is some(own) {
      expect lines[summary_size..] == expected_lines(readable, own.shift, filed.size)
        or lines[..summary_size].any(line => line.contains("can't be read"))
    }

    unsigned = readable.filter(each => each.shift > since and each.turn.ending is :taken_over)
    var doubt = List<Text>()
    earlier = lost.count(shift => shift < since)
    if earlier > 0 and sound.all(record => record.turn.name != name) {
      notes = if earlier == 1 { "1 earlier note" } else { "{earlier} earlier notes" }
      doubt.push("{notes} can't be read. If you wrote one, changes may be missing.")
    }

    expect lines[2..summary_size]
      == unsigned.map(each => "{each.turn.name.name} didn't sign shift {each.shift}.")
        + lost
          .filter(shift => shift >= since)
          .map(shift => "Shift {shift}'s note can't be read, so changes may be missing.")
        + doubt
  }
}

test "every operator is shown just what happened while they were away" (
  turns: Turns,
  is_last_filed: Bool,
) {
  check_briefings(turns, is_last_filed)
}

test "after days off, each missed shift's changes and removals are shown" {
  var turns: List<Turn> = [Turn { name: :ann, edits: [:add(:tanks, :open), :add(:pumps, :open)] }]
  for index in 0..each(1, 2, 3, 4, 21, 60) {
    word = Word.all[index % 3]
    edits: Edits = [:add(:pumps, word), :reword(0, word), :close(1, word)]
    turns.push(Turn { name: Name.all[1 + index % 3], edits })
  }

  check_briefings(turns, each(true, false))
}

type Shuffle = move(u8, u8) | close(u8)
type Shuffles = List<Shuffle> where it.size <= 8

test "shifts that only reorder and close paragraphs change none back" (shuffles: Shuffles) {
  var store = new_store()
  turn = Turn { name: :ann, edits: List.filled(5, Edit.add(:tanks, :open)) }
  _ = work(edit store, turn, [])
  for shuffle in shuffles {
    var draft = Draft.begin(store.read_last_note(), "bob", [turn.section(:tanks)])
    count = draft.paragraphs.size
    if count == 0 { break }
    match shuffle {
      :move(from, to) => draft.move(Int(from) % count, Int(to) % count, turn.section(:tanks))
      :close(at) => draft.close(draft.paragraphs[Int(at) % count].id, "")
    }

    expect store.file(draft.to_note(hour(13))) is none
  }

  present = Present { shift: store.last_shift + 1, now: hour(13) }
  page = handover(
    Briefing.for_operator("ann", store, none),
    Standing.read(store),
    present,
    Zone.new_utc(),
  )
  expect page.all(block => not block.plain().lower_ascii().contains("changed back"))
}
