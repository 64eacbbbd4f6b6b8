// How long each wording of the last note has stood, however often it has been confirmed since.
import ./aged { AgedText, Shift }
import ./note { Note }
import ./store { Duty, Store }

// When something was changed. `duty` is of the first note that's known to have the change. If the
// notes just before that one can't be read, any shift from `earliest` on may have made it.
pub data Occasion { earliest: Shift, duty: Duty }

// Returns none if there's no telling who it was.
pub fn Occasion.operator(self) -> Text? {
  if @earliest == @duty.shift { @duty.operator } else { none }
}

// `starts` says where each wording's unbroken run of filed notes, up to `last_shift`, began.
pub type Standing { pub readonly last_shift: Int, starts: Map<Text, Occasion> }

pub fn Standing.empty() -> Standing { Standing { last_shift: 0, starts: Map() } }

// Reads back from the last note as far as its oldest wording goes. Fails only if the last note
// can't be read.
pub fn Standing.read(store: Store) -> Standing {
  last = store.read_last_note() else return Standing.empty()
  var standing = Standing { last_shift: last.shift, starts: Map() }
  var unbroken = wordings_in(last), first = Duty.of(last)
  for shift in reverse 1..last.shift {
    if unbroken.is_empty() { break }
    note = store.read_note(shift) catch _ { continue }
    had = wordings_in(note)
    for wording in unbroken.difference(had) {
      standing.starts[wording] = Occasion { earliest: shift + 1, duty: first }
    }

    unbroken.retain_all(had)
    first = Duty.of(note)
  }

  for wording in unbroken {
    standing.starts[wording] = Occasion { earliest: 1, duty: first }
  }

  standing
}

fn wordings_in(note: Note) -> Set<Text> {
  Set.of(note.paragraphs.map(paragraph => paragraph.text.wording()))
}

// Returns none if the last note lacks this text's wording.
pub fn Standing.start_of(self, text: AgedText) -> Occasion? { @starts.get(text.wording()) }

// Returns how long this text's wording has stood, if that's more than seven days.
pub fn Standing.unchanged_for(self, text: AgedText, now: Moment) -> Duration? {
  stood = now - (try @start_of(text)).duty.ended
  if stood > 168h { stood } else { none }
}
