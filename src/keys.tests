import extra/tui { InputParser }
import ./helpers { draft_after, first_note, hour, marked }

// Bob types these bytes at the start of the second shift. Returns the paragraphs that he'd hand on.
fn after_typing(bytes: Str) -> List<Text> {
  var editor = Editor.new(draft_after(first_note(), "Bob")), parser = InputParser.new(1000)
  parser.push(bytes)
  parser.flush()
  while parser.next_without_alt() is some(event) { expect apply(edit editor, event, 70, hour(12)) }
  editor.draft.to_note(hour(12)).paragraphs.map(paragraph => marked(paragraph.text))
}

const pump = "<1>Pump A is running"
const valve = "<1>Valve 7 is locked shut"
const select_word_left = "\x1b[1;6D"

test "c confirms one paragraph, r rewrites one, and u takes either back" {
  expect after_typing("c") == ["<2>Inlet at 62 bar", pump, valve]
  expect after_typing("rInlet at 64\x1b") == ["<2>Inlet at 64", pump, valve]
  expect after_typing("cjrStopped\x1buu") == after_typing("")
}

test "Enter goes on to a new paragraph, and a second Enter stops" {
  expect after_typing("aTank 1\rcold\r\rkk")
    == ["<1>Inlet at 62 bar", "<2>Tank 1", "<2>cold", pump, valve]
}

test "words that are cut from one paragraph keep their age in another" {
  expect after_typing("je{select_word_left}\x18off\x1bje, \x16\x1b")
    == ["<1>Inlet at 62 bar", "<1>Pump A is <2>off", "{valve}<2>, <1>running"]
}

test "a copy made before a confirmation is still old" {
  expect after_typing("ycp") == ["<2>Inlet at 62 bar", "<1>Inlet at 62 bar", pump, valve]
}

test "pasting nothing changes nothing" { expect after_typing("pr\x16\x1b") == after_typing("") }
