import ./helpers { draft_after, first_note, hour, marked, written }

const columns = 10

// Edits "Pump A is running" in the second shift, and returns the text that results.
fn after(steps: fn(edit Typing, edit Draft)) -> Text {
  var draft = draft_after(first_note(), "Bob"), typing = Typing.new(draft, 1)
  steps(edit typing, edit draft)
  marked(draft.paragraphs[1].text)
}

fn Typing.type_text(edit self, edit draft: Draft, text: Str) {
  for char in text.chars { @type_char(edit draft, char, hour(12)) }
}

test "only the word that's retyped is new" {
  expect after((edit typing, edit draft) => {
    typing.delete(edit draft, :word_left, columns)
    typing.type_text(edit draft, "off")
  }) == "<1>Pump A is <2>off"
}

test "words that are cut and pasted keep their age" {
  expect after((edit typing, edit draft) => {
    typing.type_text(edit draft, " hot ")
    for _ in 0..2 { typing.move(draft, :word_left, columns, true) }
    cut = typing.selected_text(draft)
    typing.delete(edit draft, :left, columns)
    typing.move(draft, :row_start, 80, false)
    typing.insert(edit draft, cut)
  }) == "<1>running<2> hot <1>Pump A is "
}

test "the cursor moves by rows" {
  expect after((edit typing, edit draft) => {
    typing.move(draft, :up, columns, false)
    typing.type_text(edit draft, "^")
    typing.move(draft, :row_start, columns, false)
    typing.move(draft, :down, columns, false)
    typing.type_text(edit draft, "v")
  }) == "<1>Pump A <2>^<1>is <2>v<1>running"
}

test "Backspace takes a letter together with its accent" {
  expect after((edit typing, edit draft) => {
    typing.type_text(edit draft, "e\u{301}")
    typing.delete(edit draft, :left, columns)
  }) == "<1>Pump A is running"
}

test "undo goes back a word at a time, and restores the old ages" {
  steps = each(1, 2, 3)
  expect after((edit typing, edit draft) => {
    typing.select_all(draft)
    typing.type_text(edit draft, "all new")
    for _ in 0..steps { typing.undo(edit draft) }
  }) == if steps == 1 { "<2>all " } else { "<1>Pump A is running" }
}

type Step = move(Motion, is_selecting: Bool) | delete(Motion) | paste_selection | undo | select_all

test "without typing, nothing becomes new" (steps: List<Step>) {
  var draft = draft_after(first_note(), "Bob"), typing = Typing.new(draft, 1)
  for step in steps {
    match step {
      :move(motion, is_selecting) => typing.move(draft, motion, columns, is_selecting)
      :delete(motion) => typing.delete(edit draft, motion, columns)
      :paste_selection => typing.insert(edit draft, typing.selected_text(draft))
      :undo => typing.undo(edit draft)
      :select_all => typing.select_all(draft)
    }

    expect draft.paragraphs[1].text == written(draft.paragraphs[1].text.plain(), 1)
  }
}
