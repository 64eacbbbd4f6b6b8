import ./helpers { draft_after, equipment, first_note, hour, marked, readings, written }

fn overdue(draft: Draft, now: Moment) -> List<Text> {
  draft.paragraphs.filter(each => draft.must_confirm(each, now)).map(each => each.text.plain())
}

test "a reading from the last shift has to be confirmed, and equipment not yet" {
  var draft = draft_after(first_note(), "Bob")
  expect draft.shift == 2 and overdue(draft, hour(12)) == ["Inlet at 62 bar"]
  draft.confirm(0, hour(12))
  expect draft.paragraphs.map(each => marked(each.text))
    == ["<2>Inlet at 62 bar", "<1>Pump A is running", "<1>Valve 7 is locked shut"]
  expect draft.to_note(hour(16)).signed() is not none
  expect draft.to_note(hour(17)).signed() is none
}

test "moved text keeps its age, and comes under its new section's limit" {
  var draft = draft_after(first_note(), "Bob")
  draft.move(2, 0, readings)
  expect overdue(draft, hour(12)) == ["Valve 7 is locked shut", "Inlet at 62 bar"]
}

test "closed and emptied paragraphs are listed as the last note had them" {
  var draft = draft_after(first_note(), "Bob")
  draft.replace(0, 0, 15, written(" ", 2))
  draft.replace(2, 0, 5, written("Gate", 2))
  draft.close(draft.paragraphs[2].id, "lock is off")
  note = draft.to_note(hour(12)).signed() else panic("what's closed needn't be confirmed")
  expect note.paragraphs.map(each => each.text.plain()) == ["Pump A is running"]
  expect note.removed.map(each => "{each.paragraph.text.plain()}: {each.reason}")
    == ["Inlet at 62 bar: ", "Valve 7 is locked shut: lock is off"]
}

test "a reopened paragraph is as old as it was" {
  var draft = draft_after(first_note(), "Bob")
  draft.close(draft.paragraphs[0].id, "")
  draft.reopen(draft.paragraphs[0].id)
  expect draft == draft_after(first_note(), "Bob")
}

test "a new paragraph never takes the id of another" {
  var draft = draft_after(first_note(), "Bob")
  for _ in 0..3 { draft.add(0, readings, written("new", 2)) }
  expect Set.of(draft.paragraphs.map(each => each.id)).size == 6
}

test "a changed limit applies to carried text, and a dropped section stays while it's used" {
  strict = Section { name: "Equipment", limit_hours: 1 }
  draft = Draft.begin(first_note(), "Bob", [strict])
  expect draft.sections == [strict, readings]
  expect overdue(draft, hour(2)) == ["Pump A is running", "Valve 7 is locked shut"]
}
