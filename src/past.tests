import system { FakeDisk }
import ./helpers { marked }
import ./shifts { Ending, Entry, Record, Turn, Turns, work_through }

with Fs, Disk, FileInfo, FileControl = FakeDisk.new()

// This model goes forward, and hands each paragraph's whole past on from note to note.
fn expected_pasts(records: [Record]) -> Map<Int, List<Version>> {
  var pasts = Map<Int, List<Version>>(), before = List<Entry>(), earliest = 1
  for record in records {
    occasion = Occasion { earliest, duty: record.duty }
    var next = Map<Int, List<Version>>()
    for entry in record.entries {
      wording = entry.phrase.wording
      source = before.first_where(was => was.key == entry.key)
        else before.first_where(was => was.phrase.wording == wording)
      var past: List<Version> = if source is some(was) { pasts[was.key] } else { [] }
      if source?.phrase.wording != some(wording) {
        past.push(Version { wording, given: occasion })
      } else if entry.is_checked and entry.closed_with is none {
        past[past.size - 1].confirmations.push(record.duty)
      }

      if source is some(was) and was.area != entry.area {
        past[past.size - 1].transfers.push(Transfer {
          from: was.area.name,
          to: entry.area.name,
          is_copy: was.key != entry.key,
          occasion,
        })
      }

      for shift in earliest..record.duty.shift { past[past.size - 1].lost.push(shift) }
      next[entry.key] = past
    }

    pasts = next
    before = record.kept().sorted_by(entry => Int(entry.area))
    earliest = record.duty.shift + 1
  }

  pasts
}

fn check_pasts(turns: Turns) {
  worked = work_through(turns)
  expected = expected_pasts(worked.readable + [worked.current])
  for at, paragraph in worked.draft.paragraphs {
    expect versions_of(paragraph, worked.draft, worked.store, worked.current.duty.ended)
      == expected[worked.current.entries[at].key]
  }
}

test "each paragraph's past is what the shifts did to it" (turns: Turns) { check_pasts(turns) }

test "of several in its wording, an added paragraph takes on the past of the one that's shown first" {
  turns: Turns = [
    Turn { name: :ann, edits: [:add(:pumps, :open), :add(:tanks, :shut)] },
    Turn { name: :bob, edits: [:retype(1, :spaced)] },
    Turn { name: :cy, edits: [:add(:pumps, :open)] },
  ]

  worked = work_through(turns)
  found = versions_of(worked.draft.paragraphs[2], worked.draft, worked.store, Moment.epoch())
  expect found.map(version => version.wording) == ["is shut", "is open"]
  expect found[1].given.operator() == "bob"
}

test "a paragraph's previous wording is the last other one that it was filed with" (turns: Turns) {
  worked = work_through(turns)
  for at, paragraph in worked.draft.paragraphs {
    entry = worked.current.entries[at]
    record = worked.readable.last_where(each => {
      each.kept().any(was => was.key == entry.key and was.phrase.wording != entry.phrase.wording)
    })

    // It has the spaces and ages that it has in that note.
    var expected: AgedText? = none
    if record is some(filed)
        and filed.kept().find_where(was => was.key == entry.key) is some(place) {
      expected = worked.store.read_note(filed.duty.shift).paragraphs[place].text
    }

    expect previous_text(paragraph, worked.draft.shift, worked.store) == expected
  }
}

test "two paragraphs in one wording each have their own previous one, and a copy has none" {
  ending = each(Ending.signed, :taken_over, :signed_and_lost(:deleted), :signed_and_lost(:damaged))
  turns: Turns = [
    Turn { name: :ann, edits: [:add(:pumps, :open), :add(:pumps, :typo)] },
    Turn { name: :bob, edits: [:retype(0, :spaced), :retype_first_character(1)] },
    Turn { name: :cy, edits: [:retype(0, :shut), :retype(1, :shut)] },
    Turn { name: :ann, edits: [:duplicate(1, :tanks)], ending },
    Turn { name: :bob, edits: [] },
    Turn { name: :cy, edits: [] },
  ]

  worked = work_through(turns)
  found = worked.draft.paragraphs.filter_map(paragraph => previous_text(paragraph, 6, worked.store))
  expect found.map(text => marked(text)) == ["<2> is   open ", "<2>I<1>s shut"]
}
