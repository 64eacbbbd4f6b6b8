// Each operator's briefing has to be, line for line, what the records of a run of shifts say. Every
// shift confirms everything, so all paragraphs are equally old. None changes the paragraphs' order,
// since there's more than one right way to tell that.
import system { FakeDisk }
import ../draft { Draft }
import ../helpers { hour }
import ../shifts {
  Area, Edit, Edits, Ending, Entry, Name, Phrase, Reason, Record, Turn, Turns, work_through,
}
import ../store { Store }

with Fs, Disk, FileInfo, FileControl = FakeDisk.new()

fn by_area(entries: [Entry]) -> List<Entry> { entries.sorted_by(entry => Int(entry.area)) }

// Returns how an entry differs from what was known: a tag, and the lines that go under it.
fn difference(now: Entry, known: [Entry]) -> (Text, List<Text>)? {
  was = known.first_where(entry => entry.key == now.key) else return ("new", [])
  if was == now { return none }
  var lines = List<Text>()
  if was.phrase != now.phrase { lines.push("was {was.phrase.typed}") }
  if was.area != now.area or was.hours != now.hours {
    lines.push("was in {was.area.name}, limit {was.hours} hours")
  }

  (
    if was.phrase != now.phrase {
      "changed"
    } else if was.area != now.area {
      "moved"
    } else {
      "limit"
    },
    lines,
  )
}

// Returns each entry that the shift's own note lists as removed, with the lines that go under it.
fn Record.closed(self) -> List<(Entry, List<Text>)> {
  var closed = List<(Entry, List<Text>)>()
  for last in @entries {
    reason = last.closed_with else continue
    why = "reason {if reason.is_empty() { "none given" } else { reason[..] }}"
    if @carried.first_where(each => each.key == last.key) is some(was) {
      closed.push(
        (was, if was.phrase == last.phrase { [why] } else { ["became {last.phrase.typed}", why] })
      )
    } else if not reason.is_empty() {
      closed.push((last, ["added and closed in the same shift", why]))
    }
  }

  closed
}

// Returns what's gone since `known`, with what the shift itself says that it closed.
fn Record.gone(self, known: [Entry]) -> List<Entry> {
  var gone = by_area(known).filter(was => @kept().all(now => now.key != was.key))
  for (was, _) in @closed() { gone.push_unique(was) }
  gone
}

fn Record.removal_lines(self, was: Entry) -> List<Text> {
  details: List<Text> =
    @closed().first_where(each => each.0.key == was.key)?.1 else ["reason none given"]
  ["removed {was.area.name}: {was.phrase.typed}"] + details
}

// Returns the first shift whose changes may be listed with that shift's. No note from before
// `since` is looked at.
fn first_covered(readable: [Record], since: Int, shift: Int) -> Int {
  (readable.last_where(record => since <= record.duty.shift < shift)?.duty.shift else 0) + 1
}

// Returns the summary's second line.
fn expected_count(readable: [Record], since: Int) -> Text {
  missed = readable.filter(record => record.duty.shift > since)
  last = missed.last() else return "Nothing has changed since."
  var latest: List<Entry> =
    readable.first_where(record => record.duty.shift == since)?.kept() else []
  var count = 0
  for record in missed {
    count += record.kept().count(now => not latest.has(now)) + record.gone(latest).size
    latest = record.kept()
  }

  made = if count == 1 { "made 1 change" } else { "made {count} changes" }
  first = first_covered(readable, since, missed[0].duty.shift)
  if first == last.duty.shift { return "{last.duty.operator} {made} in shift {first}." }
  listed = if missed.size > 1 { ", which are also listed at the end" } else { "" }
  "Shifts {first} to {last.duty.shift} {made}{listed}."
}

// Returns all of a briefing but its summary, for someone who knew the note of shift `since`.
fn expected_lines(readable: [Record], since: Int, last_filed: Int) -> List<Text> {
  known: List<Entry> = readable.first_where(record => record.duty.shift == since)?.kept() else []
  missed = readable.filter(record => record.duty.shift > since)
  var removed = List<Text>(), by_shift = List<Text>(), touched = Set<Int>(), latest = known
  for record in missed {
    var lines = List<Text>()
    for now in by_area(record.kept()) {
      (tag, details) = difference(now, latest) else continue
      lines.push("{tag} {now.area.name}: {now.phrase.typed}")
      lines.append(details)
      _ = touched.add(now.key)
    }

    (first, shift) = (first_covered(readable, since, record.duty.shift), record.duty.shift)
    span = if shift - first == 1 {
      "shift {first} or {shift}"
    } else {
      "one of shifts {first} to {shift}"
    }

    for was in record.gone(latest) {
      lines.append(record.removal_lines(was))
      removed.append(record.removal_lines(was))
      is_own = record.closed().any(each => each.0.key == was.key)
      removed.push(
        if is_own { "by {record.duty.operator} in shift {shift}" } else { "by someone in {span}" }
      )
    }

    ending = if record.duty.is_signed { "signed" } else { "NOT SIGNED, taken over" }
    ended = look.when(hour(12 * shift), Zone.new_utc())
    state = if shift > last_filed { "on duty, not yet signed" } else { "{ending} {ended}" }
    by_shift.append(["", "Shift {shift} · {record.duty.operator} · {state}"])
    if first < shift and not lines.is_empty() { by_shift.push("Each of these was made in {span}.") }
    by_shift.append(if lines.is_empty() { ["no changes"] } else { lines })
    latest = record.kept()
  }

  var page: List<Text> = if removed.is_empty() { [] } else { ["", "Removed"] }
  page.append(removed)
  for area in Area.all {
    for index, now in latest.filter(entry => entry.area == area) {
      if index == 0 { page.append(["", "{area.name}  limit {now.hours} hours"]) }
      if difference(now, known) is some((tag, details)) {
        page.push("1h {tag.upper_ascii()} {now.phrase.typed}")
        page.append(details)
      } else {
        page.push("1h {if touched.has(now.key) { "CHANGED BACK " } else { "" }}{now.phrase.typed}")
      }
    }
  }

  if missed.size > 1 { page.append(by_shift) }
  page.map(line => copy line.trim())
}

fn Block.plain(self) -> Text {
  "{@margin?.text else ""}{@body.map(run => run.text).join("")}".trim()
}

// If `is_last_filed` is false, the last turn is left as a draft whose operator has gone.
fn check_briefings(turns: [Turn], is_last_filed: Bool) {
  // The runner never files its last turn, so one that does nothing takes that place.
  idle: List<Turn> = if is_last_filed { [Turn { name: :ann, edits: [] }] } else { [] }
  worked = work_through(turns + idle, confirms_all: true)
  (store, sound) = (Store.open("notes"), worked.readable)
  filed = (sound + worked.lost).sorted_by(record => record.duty.shift)
  lost = worked.lost.map(record => record.duty.shift)
  var readable = copy sound, unfinished: Note? = none
  if not is_last_filed {
    readable.push(worked.current)
    unfinished = worked.draft.to_note(worked.current.duty.ended)
  }

  last_signed = sound.last_where(record => record.duty.is_signed)?.duty.shift else 1
  present = Present { shift: turns.size + 1, now: hour(12 * turns.size + 1) }
  for name in Set.of(Name.all.map(each => "{each.operator}")) {
    own = sound.last_where(record => record.name.operator == name)?.duty.shift
    since = own else (last_signed - 1)
    briefing = Briefing.for_operator(name.upper_ascii(), store, unfinished)
    lines =
      build(briefing, Standing.read(store), present, Zone.new_utc()).map(block => block.plain())
    summary_size = lines.find("") else lines.size
    expect lines[summary_size..] == expected_lines(readable, since, filed.size)
    expect lines[1] == expected_count(readable, since)
    opening = if own is not none {
      "You were last on duty in shift {since},"
    } else if lost.is_empty() {
      "You have no earlier shift under"
    } else {
      "No earlier shift was found under"
    }

    expect lines[0].starts_with(opening)

    // Counting from when they really were last on duty, they're told everything or else warned.
    if filed.last_where(record => record.name.operator == name) is some(real) {
      expect lines[summary_size..] == expected_lines(readable, real.duty.shift, filed.size)
        or lines[..summary_size].any(line => line.contains("can't be read"))
    }

    unsigned = readable.filter(each => each.duty.shift > since and not each.duty.is_signed)
    var doubt = List<Text>()
    earlier = lost.count(shift => shift < since)
    if earlier > 0 and own is none {
      notes = if earlier == 1 { "1 earlier note" } else { "{earlier} earlier notes" }
      doubt.push("{notes} can't be read. If you wrote one, changes may be missing.")
    }

    expect lines[2..summary_size]
      == unsigned.map(each => "{each.duty.operator} didn't sign shift {each.duty.shift}.")
        + lost
          .filter(shift => shift >= since)
          .map(shift => "Shift {shift}'s note can't be read, so changes may be missing.")
        + doubt
  }
}

test "every operator is shown just what happened while they were away" (
  turns: Turns,
  is_last_filed: Bool,
) {
  check_briefings(turns, is_last_filed)
}

test "after days off, each missed shift's changes and removals are shown" {
  var turns: List<Turn> = [Turn { name: :ann, edits: [:add(:tanks, :open), :add(:pumps, :open)] }]
  for index in 0..each(1, 2, 3, 4, 21, 60) {
    phrase = Phrase.all[index % 4]
    edits: Edits = [:add(:pumps, phrase), :retype(0, phrase), :close(1, Reason.all[index % 3])]
    turns.push(Turn { name: [Name.bob, :cy, :di][index % 3], edits })
  }

  check_briefings(turns, each(true, false))
}

test "however each of three busy shifts ends, the briefings are as the model says" {
  endings = [Ending.signed, :taken_over, :signed_and_lost(:deleted), :signed_and_lost(:damaged)]
  var turns: List<Turn> = [Turn { name: :ann, edits: List.filled(6, Edit.add(:tanks, :open)) }]
  for index, name in [Name.bob, :cy, :di, :bob, :cy] {
    phrase = Phrase.all[index % 4]
    edits: Edits = [:add(:pumps, phrase), :retype(1, phrase), :move(2, :pumps), :close(0, :done)]
    ending = if index < 3 { each(endings) } else { :signed }
    turns.push(Turn { name, edits, ending, is_strict: index == 1 })
  }

  check_briefings(turns, each(true, false))
}

type Shuffle = move(u8, u8) | close(u8)
type Shuffles = List<Shuffle> where it.size <= 8

test "shifts that only reorder and close paragraphs change none back" (shuffles: Shuffles) {
  turn = Turn { name: :ann, edits: List.filled(5, Edit.add(:tanks, :open)) }
  var store = work_through([turn, Turn { name: :bob, edits: [] }]).store
  for shuffle in shuffles {
    var draft = Draft.begin(store.read_last_note(), "bob", [turn.section(:tanks)])
    count = draft.paragraphs.size
    if count == 0 { break }
    match shuffle {
      :move(from, to) => draft.move(Int(from) % count, Int(to) % count, turn.section(:tanks))
      :close(at) => draft.close(draft.paragraphs[Int(at) % count].id, "")
    }

    expect store.file(draft.to_note(hour(13))) is none
  }

  present = Present { shift: store.last_shift + 1, now: hour(13) }
  page =
    build(Briefing.for_operator("ann", store, none), Standing.read(store), present, Zone.new_utc())
  expect page.all(block => not block.plain().lower_ascii().contains("changed back"))
}
