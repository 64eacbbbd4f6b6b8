import ./helpers { first_note, hour, marked, written }

fn dated(pasted: Str, sources: [Paragraph]) -> Text {
  marked(text_for(:new_paragraph, pasted, sources, Stamp.new(9, hour(96), :pasted)))
}

test "each line that's a whole paragraph keeps its age, but the rows of a wrapped one don't" {
  expect dated("Inlet at 62 bar\r\nPump A is running", first_note().paragraphs)
    == "<1>Inlet at 62 bar<9> <1>Pump A is running"
  expect dated("Valve 7 is\r\nlocked shut", first_note().paragraphs) == "<9>Valve 7 is locked shut"
}

test "other words, and parts of a paragraph, have no age" {
  expect dated("7 is locked", first_note().paragraphs) == "<9>7 is locked"
  expect dated("Inlet at 64 bar", first_note().paragraphs) == "<9>Inlet at 64 bar"
  expect dated("62 bar", first_note().paragraphs) == "<9>62 bar"
  expect dated("a\tb\r\rc\n", []) == "<9>a b c"
}

test "of two copies, the older one counts" {
  older = first_note().paragraphs[1]
  newer = Paragraph { ..older, text: written("Pump A is running", 2) }
  expect dated("Pump A is running", each([older, newer], [newer, older])) == "<1>Pump A is running"
}

test "of two copies from one shift, the earlier counts, and one of unknown age outweighs both" {
  earlier = first_note().paragraphs[1]
  origin = each(aged.Origin.confirmed, :pasted)
  other = Paragraph {
    ..earlier,
    text: AgedText.stamped("Pump A is running", Stamp.new(1, hour(1), origin)),
  }

  pasted = text_for(
    :new_paragraph,
    "Pump A is running",
    each([earlier, other], [other, earlier]),
    Stamp.new(9, hour(96), :pasted),
  )
  expect pasted == if origin is :pasted { other.text } else { earlier.text }
}

test "a line that's only found inside other words says something else, and has no age" {
  source = Paragraph { ..first_note().paragraphs[1], text: written("Tank 12 is unsafe at 6.5", 1) }
  line = each("2 is unsafe", "12 is un", "is unsafe at 6", "is unsafe at 6.")
  expect dated(line, [source]) == "<9>{line}"
}

test "words that leave out a paragraph's \"not\" aren't credited to its author" {
  text = written("It is not safe to enter tank 12", 2)
  source = Paragraph { ..first_note().paragraphs[1], text }
  expect dated("safe to enter tank 12", [source]) == "<9>safe to enter tank 12"
}

// Each of these is part of another.
table Word | text: Str {
  safe     | "safe"
  unsafe   | "unsafe"
  five     | "5"
  minus    | "-5"
  fraction | "5.5"
  stop     | "5."
}

fn sentences(size: Int) -> List<List<Word>> {
  if size == 0 { return [[]] }
  sentences(size - 1).flat_map(start => Word.all.map(word => start + [word]))
}

fn spelled(words: [Word]) -> Text { words.map(word => word.text).join(" ") }

type Words = List<Word> where 1 <= it.size <= 4

test "a pasted line has an age just if it's the whole of a paragraph" (draft: Words) {
  (start, end) = (each("", "  "), each("", " "))
  text = written("{start}{spelled(draft)}{end}", 1)
  source = Paragraph { ..first_note().paragraphs[1], text }
  for line in sentences(1) + sentences(2) + sentences(3) + [draft] {
    words = spelled(line)
    expect dated(words, [source]) == "<{if line == draft { 1 } else { 9 }}>{words}"
    expect dated(" {words}\t ", [source])
      == if line == draft { "<9> <1>{words}<9>  " } else { "<9> {words}  " }
  }
}
