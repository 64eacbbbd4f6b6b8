import ./helpers { bobs_editor, hour, written }

fn drawn(editor: Editor, size: (Int, Int)) -> Frame {
  var frame = Frame.new(size), viewport = Viewport {}
  draw(edit frame, edit viewport, editor, Standing.empty(), hour(12))
  frame
}

test "each paragraph is under its section, beside its age" {
  var editor = bobs_editor()
  editor.select_by(1)
  editor.close("")
  expect drawn(editor, (28, 7)).text().lines() == [
    " Readings  limit 4 hours",
    "   ! 12h Inlet at 62 bar",
    "",
    " Equipment  limit 3 days",
    "▌ closed Pump A is running",
    "     12h Valve 7 is locked",
    "         shut",
  ]
}

test "a corrected word is bright, and the overdue words around it are underlined" {
  var editor = bobs_editor()
  editor.start_typing()
  editor.with_typing((edit _, edit draft) => draft.replace(0, 9, 11, written("64", 2)))
  row = drawn(editor, (40, 7)).runs()[1]
  expect row.filter(run => run.style.underline).map(run => run.text) == ["Inlet", "at", "bar"]
  expect row.filter(run => run.style == look.Band.this_shift.style()).map(run => run.text) == ["64"]
}

test "the cursor stays in view in a paragraph that's taller than the screen" {
  var editor = bobs_editor()
  editor.add(written("{"word ".repeat(50)}end", 2))
  expect not drawn(editor, (30, 4)).text().contains("end")
  editor.start_typing()
  frame = drawn(editor, (30, 4))
  expect frame.text().lines()[3].contains("word word end") and frame.cursor == (22, 3)
}
