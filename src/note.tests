import ./helpers { equipment, first_note, hour, readings, written }

fn note_with(section: Section, text: AgedText, ended: Moment) -> Note {
  paragraph = Paragraph { id: Id { shift: 1, serial: 1 }, section, text }
  Note.unsigned(2, "Ann", ended, [readings, equipment], [paragraph], [])
}

test "each section has its own limit" {
  text = written("62 bar", 1)
  expect note_with(readings, text, hour(4)).signed()?.is_signed == true
  expect note_with(readings, text, hour(5)).signed() is none
  expect note_with(equipment, text, hour(72)).signed()?.is_signed == true
  expect note_with(equipment, text, hour(73)).signed() is none
}

test "one old character stops the signature" {
  var text = written("62 bar", 1)
  text.replace(1, 6, written("4 bar", 2))
  expect note_with(readings, text, hour(12)).signed() is none
}

test "old spaces between new words don't" {
  var text = written("62 bar", 1)
  text.replace(0, 2, written("64", 2))
  text.replace(3, 6, written("bar", 2))
  expect note_with(readings, text, hour(12)).signed() is not none
}

test "a removal that was saved with only its reason still reads" {
  paragraph = first_note().paragraphs[0]
  saved = `{"paragraph":` + json.encode(paragraph) + `,"reason":"done"}`
  expect json.decode<Removal>(saved) == Removal { paragraph, reason: "done", handling: :untouched }
}

test "a file can't pass off an overdue note as signed" {
  saved = json.encode(note_with(readings, written("62 bar", 1), hour(5)))
  expect json.try_decode<Note>(saved) is not none
  expect json.try_decode<Note>(saved.replace(`"is_signed":false`, `"is_signed":true`)) is none
}
