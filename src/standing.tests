import system { FakeDisk }
import ./helpers { hour, written }
import ./shifts { Phrase, Record, Turn, Turns, work_through }

with Fs, Disk, FileInfo, FileControl = FakeDisk.new()

// The run is whatever can be read after the last note that lacks the wording.
fn expected_start(wording: Str, readable: [Record]) -> Occasion? {
  lacking = readable.last_where(note => note.kept().all(entry => entry.phrase.wording != wording))
  earliest = (lacking?.duty.shift else 0) + 1
  Occasion { earliest, duty: try readable.first_where(note => note.duty.shift >= earliest)?.duty }
}

test "a wording has stood since the first of the unbroken run of notes that have it" (
  turns: Turns,
) {
  worked = work_through(turns)
  standing = Standing.read(worked.store)
  for phrase in Phrase.all {
    expect standing.start_of(written(phrase.typed, 1))
      == expected_start(phrase.wording, worked.readable)
  }
}

test "a wording is unchanged for long only after more than seven days" {
  turns: Turns = [Turn { name: :ann, edits: [:add(:tanks, :open)] }, Turn { name: :bob, edits: [] }]
  standing = Standing.read(work_through(turns).store)
  (text, filed) = (written("is open", 2), hour(12))
  expect standing.unchanged_for(text, filed + each(-9000h, 0s, 168h)) is none
  expect standing.unchanged_for(text, filed + 168h + 1ms) == 168h + 1ms
  expect standing.unchanged_for(written("is shut", 1), filed + 9000h) is none
}
