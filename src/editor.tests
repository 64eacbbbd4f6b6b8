import ./helpers { bobs_editor, first_note, hour, marked }

// Gives each spot's section and first word.
fn outline(editor: Editor) -> List<Text> {
  editor.spots().map(spot => {
    words = if spot.paragraph is some(at) { editor.draft.paragraphs[at].text.plain() } else { "-" }
    "{spot.section.name} {words.cut(' ').0}"
  })
}

test "a paragraph moves down through the note and back, and stops at the ends" {
  var editor = bobs_editor()
  editor.move(false)
  editor.move(true)
  expect outline(editor) == ["Readings -", "Equipment Inlet", "Equipment Pump", "Equipment Valve"]
  for _ in 0..5 { editor.move(true) }
  expect outline(editor) == ["Readings -", "Equipment Pump", "Equipment Valve", "Equipment Inlet"]
  for _ in 0..5 { editor.move(false) }
  expect outline(editor) == outline(bobs_editor()) and editor.selected == 0
  expect editor.paragraph() == first_note().paragraphs[0]
}

test "a copied paragraph is as old as its original" {
  var editor = bobs_editor()
  editor.copy_paragraph()
  editor.select_by(1)
  editor.add(editor.clipboard)
  expect outline(editor)
    == ["Readings Inlet", "Equipment Pump", "Equipment Inlet", "Equipment Valve"]
  expect editor.paragraph() is some(added) and marked(added.text) == "<1>Inlet at 62 bar"
}

test "the search for overdue text goes round, and skips what's closed" {
  var editor = bobs_editor()
  editor.select_by(1)
  editor.close("")
  editor.select_overdue(hour(100))
  expect editor.selected == 2
  editor.select_overdue(hour(100))
  expect editor.selected == 0
  editor.select_overdue(hour(100))
  expect editor.selected == 2
}

test "undo takes back each change, with the ages" {
  var editor = bobs_editor()
  editor.confirm(hour(12))
  editor.move(true)
  editor.close("done")
  expect editor.undo() and editor.undo() and editor.undo() and not editor.undo()
  expect editor.draft == bobs_editor().draft
}

test "a paragraph whose words are all deleted is closed" {
  var editor = bobs_editor()
  editor.start_rewriting()
  editor.with_typing((edit typing, edit draft) => typing.delete(edit draft, :left, 80))
  editor.finish_typing()
  expect editor.is_closed() and editor.paragraph() == first_note().paragraphs[0]
}

test "a rewrite or a new paragraph that's abandoned leaves no trace" {
  var editor = bobs_editor()
  editor.select_by(1)
  if each(true, false) { editor.start_rewriting() } else { editor.start_new_paragraph() }
  editor.finish_typing()
  expect editor.draft == bobs_editor().draft and editor.selected == 1 and not editor.undo()
}
