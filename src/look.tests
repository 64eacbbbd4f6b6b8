import ./helpers { hour, readings, written }

test "text fades a step at a time as it's carried forward" {
  stamp = written("x", 1).glyphs[0].stamp
  expect Band.of(stamp, Present { shift: 1, now: hour(11) }) == :this_shift
  later =
    [12, 23, 24, 47, 48, 167, 168].map(at => Band.of(stamp, Present { shift: 2, now: hour(at) }))
  expect later == [:under_a_day, :under_a_day, :a_day, :a_day, :days, :days, :a_week]
}

test "the margin has the age of the oldest text, and marks it if it's overdue" {
  var text = written("62 bar", 1)
  text.replace(0, 2, written("64", 2))
  paragraph = Paragraph { id: note.Id { shift: 1, serial: 1 }, section: readings, text }
  expect margin(paragraph, Present { shift: 2, now: hour(13) }).text == "  ! 13h "
  expect margin(paragraph, Present { shift: 2, now: hour(3) }).text == "    ! ? "
}

expect [0s, 59m, 1h, 47h, 48h, 240h].map(age => age_label(age))
  == ["now", "59m", "1h", "47h", "2d", "10d"]
