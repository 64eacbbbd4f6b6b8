// How long each wording of the last note has stood, however often it has been confirmed since.
import ./aged { AgedText }
import ./note { Note }
import ./occasion { Occasion, blames_nobody_for_a_lost_note }
import ./store { Duty, Store, is_lost, shift_was_read }

// `starts` says where each wording's unbroken run of filed notes, up to `last_shift`, began.
pub type Standing { pub readonly last_shift: Int, starts: Map<Text, Occasion> }

pub fn Standing.empty() -> Standing { Standing { last_shift: 0, starts: Map() } }

// Reads back from the last note as far as its oldest wording goes. Fails only if the last note
// can't be read.
pub fn Standing.read(store: Store) -> Standing {
  // Every wording of the last note has a start.
  claim if succeeds {
    every Store.read_note(_, _) returned note {
      if note.shift == store.last_shift {
        every paragraph in note.paragraphs { result.starts.has(paragraph.text.wording()) }
      }
    }
  }

  // Each start agrees with all the notes that were read, and no note that bears on it was skipped.
  claim if succeeds {
    every wording, start in result.starts {
      every Store.read_note(_, _) returned note { agrees(note, wording, start) }
    }
  }

  claim if succeeds {
    every _, start in result.starts { is_traced(start, store.last_shift) }
  }

  claim if succeeds {
    every _, start in result.starts { blames_nobody_for_a_lost_note(start) }
  }

  claim if succeeds and store.last_shift > 0 { shift_was_read(store.last_shift) }
  claim if fails { is_lost(store.last_shift) }

  last = store.read_last_note() else return Standing.empty()
  var standing = Standing { last_shift: last.shift, starts: Map() }
  var unbroken = wordings_in(last), first = Duty.of(last)
  for shift in reverse 1..last.shift {
    // `first` is of the oldest note read so far, and `unbroken` has the wordings that reach it.
    invariant shift <= first.shift <= last.shift and shift_was_read(first.shift)
    invariant every skipped in shift..first.shift { is_lost(skipped) }
    invariant every later in first.shift..last.shift { shift_was_read(later) or is_lost(later) }
    invariant every wording in wordings_in(last) {
      unbroken.has(wording) or standing.starts.has(wording)
    }

    invariant every _, start in standing.starts {
      start.earliest > shift and is_traced(start, last.shift)
    }

    invariant every Store.read_note(_, _) returned note {
      (note.shift < last.shift or note == last)
        and (note.shift > first.shift or Duty.of(note) == first)
    }

    invariant every Store.read_note(_, _) returned note {
      every wording in unbroken { has_wording(note, wording) }
    }

    invariant every wording, start in standing.starts {
      every Store.read_note(_, _) returned note { agrees(note, wording, start) }
    }

    if unbroken.is_empty() { break }
    note = store.read_note(shift) catch _ { continue }
    had = wordings_in(note)
    standing.set_starts(unbroken.difference(had), Occasion { earliest: shift + 1, duty: first })
    unbroken.retain_all(had)
    first = Duty.of(note)
  }

  standing.set_starts(unbroken, Occasion { earliest: 1, duty: first })
  standing
}

fn Standing.set_starts(edit self, wordings: Set<Text>, start: Occasion) {
  claim every wording: Text {
    @starts.get(wording)
      == if wordings.has(wording) { some(start) } else { (old @starts).get(wording) }
  }

  for wording in wordings { @starts[wording] = start }
}

pub spec fn has_wording(note: Note, wording: Str) -> Bool {
  any paragraph in note.paragraphs { paragraph.text.wording() == wording }
}

// Every note from the start on has the wording, and the one before the run lacks it.
spec fn agrees(note: Note, wording: Str, start: Occasion) -> Bool {
  (note.shift < start.duty.shift or has_wording(note, wording))
    and (note.shift != start.duty.shift or Duty.of(note) == start.duty)
    and (note.shift != start.earliest - 1 or not has_wording(note, wording))
}

// The notes on both sides of the start were read, and so was each later one that could be.
spec fn is_traced(start: Occasion, last_shift: Int) -> Bool {
  start.earliest <= start.duty.shift <= last_shift
    and (start.earliest == 1 or shift_was_read(start.earliest - 1))
    and (every shift in start.earliest..start.duty.shift { is_lost(shift) })
    and shift_was_read(start.duty.shift)
    and every shift in start.duty.shift..last_shift { shift_was_read(shift) or is_lost(shift) }
}

fn wordings_in(note: Note) -> Set<Text> {
  claim every wording: Text { result.has(wording) == has_wording(note, wording) }

  Set.of(note.paragraphs.map(paragraph => paragraph.text.wording()))
}

// Returns none if the last note lacks this text's wording.
pub fn Standing.start_of(self, text: AgedText) -> Occasion? { @starts.get(text.wording()) }

// Returns how long this text's wording has stood, if that's more than seven days.
pub fn Standing.unchanged_for(self, text: AgedText, now: Moment) -> Duration? {
  claim if @start_of(text) is some(start) and now - start.duty.ended > 24h * 7 {
    result == some(now - start.duty.ended)
  } else {
    result is none
  }

  stood = now - (try @start_of(text)).duty.ended
  if stood > 168h { stood } else { none }
}

// Nothing calls this. It's here for its claims, that a paragraph's time goes only by its
// characters, which confirming, moving, copying and retyping leave as they were. The calls that it
// compares edit nothing, so the claims can make them, and it's a `proof fn` with no code.
pub proof fn same_words_stand_as_long(
  standing: Standing,
  one: AgedText,
  other: AgedText,
  now: Moment,
) {
  require one.glyphs.map(glyph => glyph.char) == other.glyphs.map(glyph => glyph.char)

  claim standing.start_of(one) == standing.start_of(other)
  claim standing.unchanged_for(one, now) == standing.unchanged_for(other, now)
}
