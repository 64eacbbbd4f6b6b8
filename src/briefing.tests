import io
import system { FakeDisk }
import ./draft { Draft }
import ./helpers { draft_after, equipment, hour, note_path, readings, store_after_ann, written }

with Fs, Disk, FileInfo, FileControl = FakeDisk.new()

fn next_draft(store: Store, name: Str) -> Draft {
  draft_after(store.read_last_note() else panic("Ann's note is there"), name)
}

// Works one shift, confirms everything, and signs.
fn work(edit store: Store, name: Str, change: fn(edit Draft)) {
  var draft = next_draft(store, name)
  change(edit draft)
  now = hour(12 * draft.shift)
  for at in 0..draft.paragraphs.size { draft.confirm(at, now) }
  expect store.file(draft.to_note(now).signed() else panic("everything is confirmed")) is none
}

fn describe(change: Change) -> Text {
  match change {
    :added(now) => "added {now.words}"
    :altered(was, now) => "{was.section.name}/{was.words} to {now.section.name}/{now.words}"
    :reordered(now) => "reordered {now.words}"
    :removed(was, reason, _) => "removed {was.words} ({reason})"
  }
}

fn told(name: Str, store: Store, unfinished: Note? = none) -> List<Text> {
  Briefing.for_operator(name, store, unfinished).steps.flat_map(step => {
    step.changes.map(change => "{step.occasion.duty.operator}: {describe(change)}")
  })
}

test "each operator is told what changed since their own last shift" {
  var store = store_after_ann()
  work(edit store, "Bob", (edit draft) => draft.replace(0, 9, 11, written("64", 2)))
  work(edit store, "Cy", (edit draft) => draft.close(draft.paragraphs[2].id, "reopened"))
  removal = "Cy: removed Valve 7 is locked shut (reopened)"
  expect told("ann", store)
    == ["Bob: Readings/Inlet at 62 bar to Readings/Inlet at 64 bar", removal]
  expect told("Bob", store) == [removal]
  expect told("Cy", store).is_empty()
  expect told("Newcomer", store) == [removal]
}

test "what came and went, or changed and changed back, is still told" {
  var store = store_after_ann()
  work(edit store, "Bob", (edit draft) => {
    draft.replace(1, 5, 6, written("B", 2))
    draft.add(3, equipment, written("Leak", 2))
  })

  work(edit store, "Cy", (edit draft) => {
    draft.replace(1, 5, 6, written("A", 3))
    draft.close(draft.paragraphs[3].id, "")
  })

  expect told("Ann", store) == [
    "Bob: Equipment/Pump A is running to Equipment/Pump B is running",
    "Bob: added Leak",
    "Cy: Equipment/Pump B is running to Equipment/Pump A is running",
    "Cy: removed Leak ()",
  ]
}

test "a move is a change, and a confirmation isn't" {
  var store = store_after_ann()
  work(edit store, "Bob", (edit _) => {})
  expect told("Ann", store).is_empty()
  work(edit store, "Cy", (edit draft) => draft.move(1, 2, equipment))
  work(edit store, "Di", (edit draft) => draft.move(2, 0, readings))
  expect told("Ann", store) == [
    "Cy: reordered Pump A is running",
    "Di: Equipment/Pump A is running to Readings/Pump A is running",
  ]
}

test "the changes in an unsigned draft are told too" {
  store = store_after_ann()
  var draft = next_draft(store, "Bob")
  draft.add(0, readings, written("Tank at 80%", 2))
  expect told("Ann", store, draft.to_note(hour(24))) == ["Bob: added Tank at 80%"]
}

test "a note that can't be read is named, and its lasting changes still show" {
  var store = store_after_ann()
  work(edit store, "Bob", (edit draft) => draft.close(draft.paragraphs[0].id, "lost reason"))
  work(edit store, "Cy", (edit _) => {})
  io.remove(note_path(2))
  expect Briefing.for_operator("Ann", store, none).gaps == [2]
  expect told("Ann", store) == ["Cy: removed Inlet at 62 bar ()"]
}

test "a removal is told even if the note that had the paragraph can't be read" {
  var store = store_after_ann()
  work(edit store, "Bob", (edit draft) => {
    draft.replace(0, 9, 11, written("64", 2))
    draft.add(3, equipment, written("Leak", 2))
  })

  work(edit store, "Cy", (edit draft) => {
    draft.close(draft.paragraphs[0].id, "gauge is out")
    draft.close(draft.paragraphs[3].id, "tightened")
  })

  io.remove(note_path(2))
  recorded: List<Text> = [
    "Cy: removed Inlet at 64 bar (gauge is out)",
    "Cy: removed Leak (tightened)",
  ]
  expect told("Ann", store) == ["Cy: removed Inlet at 62 bar (gauge is out)"] + recorded
  expect told("Bob", store).filter(line => line.contains("removed")) == recorded
}

test "changes are told in the order of the sections" {
  var store = store_after_ann()
  work(edit store, "Bob", (edit draft) => {
    draft.add(0, equipment, written("Leak", 2))
    draft.add(4, readings, written("Tank at 80%", 2))
  })

  expect told("Ann", store) == ["Bob: added Tank at 80%", "Bob: added Leak"]
}
