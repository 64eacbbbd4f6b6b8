// The folder that holds the notes. Each shift's note is a file that's written once, and the draft
// is one more that's replaced as it changes. Between shifts, the draft's file holds a copy of the
// last note instead.
import codec
import io
import json { Json }
import sha256
import ./aged { Shift }
import ./draft { Draft }
import ./note { Note, Section }

const draft_file = "draft.json"
const sections_file = "sections.json"

const first_sections: List<Section> = [
  Section { name: "Safety", limit_hours: 24 },
  Section { name: "Readings", limit_hours: 4 },
  Section { name: "Equipment", limit_hours: 72 },
  Section { name: "Work in progress", limit_hours: 48 },
  Section { name: "General", limit_hours: 168 },
]

// The part of a note that's kept in memory. The rest is read when it's needed.
pub data Duty is Json { shift: Shift, operator: Text, ended: Moment, is_signed: Bool }

pub fn Duty.of(note: Note) -> Duty {
  Duty { shift: note.shift, operator: note.operator, ended: note.ended, is_signed: note.is_signed }
}

// The checksum is of the content's exact text, and shows if anything else has changed the file.
data Sealed is Json { sha256: Text, content: json.RawJson }

pub data BadFile { name: Text, problem: Text }

pub BadFile is Shown {
  fn text(self) -> Text { "{@name} {@problem}" }
}

// What went wrong after a note was filed, when it could no longer be taken back.
pub type Warning = not_durable(io.Error) | only_copied(io.Error)

// `duties` has the notes that could be read, oldest first. `last_shift` is 0 in a new folder.
// `put_back` names the last note's file, if that was missing when the folder was opened.
pub type Store {
  folder: Path,
  pub readonly duties: Map<Shift, Duty>,
  pub readonly last_shift: Size,
  pub readonly put_back: Text?,
}

// An old note that can't be read mustn't stop a handover, so it's only left out of `duties`. The
// last one has to be sound, since the next is made from it.
pub fn Store.open(folder: Path) -> Store {
  files = io.Folder.open_to_read(folder)
  var shifts = files.list_names().filter_map(name => shift_of(name)).sorted()
  var put_back: Text? = none
  if copied_shift(files) is some(shift) and shift > (shifts.last() else 0) {
    io.Folder.open_to_edit(folder).save_new(note_file(shift), files.read(draft_file))
    shifts.push(shift)
    put_back = note_file(shift)
  }

  last_shift = Size(shifts.last() else 0)
  var duties = Map<Shift, Duty>()
  for shift in shifts {
    duties[shift] = read_duty(files, shift) catch e {
      if shift == last_shift { fail e }
      continue
    }
  }

  Store { folder, duties, last_shift, put_back }
}

// Returns none unless the draft's file holds a note. A draft isn't a Duty, since it hasn't ended.
fn copied_shift(files: io.Folder) -> Shift? {
  if not files.exists(draft_file) { return none }
  json.try_decode<Duty>(unseal(files, draft_file))?.shift
}

// Counts the notes from before that shift that were missing or damaged when the folder was opened.
pub fn Store.lost_before(self, end: Int) -> Int {
  max(end - 1, 0) - @duties.count((shift, _) => shift < end)
}

// Whether every note could be read when the folder was opened, and still can.
pub fn Store.has_every_note(self) -> Bool {
  if @duties.size < @last_shift { return false }
  files = io.Folder.open_to_read(@folder) catch _ { return false }
  for shift, _ in @duties {
    _ = read_duty(files, shift) catch _ { return false }
  }

  true
}

fn note_file(shift: Shift) -> Text { "shift-{shift.zero_pad(6)}.json" }

fn shift_of(name: Str) -> Shift? {
  digits = try (try name.strip_prefix("shift-")).strip_suffix(".json")
  shift = try Shift.of(try Size.of(try digits.to_int()))
  if note_file(shift) == name { shift } else { none }
}

fn read_duty(files: io.Folder, shift: Shift) -> Duty {
  name = note_file(shift)
  duty = json.decode<Duty>(unseal(files, name)) catch json.Error(e) { fail unreadable(name, e) }
  if duty.shift != shift { fail BadFile { name, problem: "holds another shift's note" } }
  duty
}

pub fn Store.read_note(self, shift: Shift) -> Note {
  claim if succeeds { result.shift == shift }

  name = note_file(shift)
  content = unseal(io.Folder.open_to_read(@folder), name)
  note = json.decode_saved<Note>(content) catch e { fail unreadable(name, e) }
  if note.shift != shift { fail BadFile { name, problem: "holds another shift's note" } }
  note
}

// These three say how the calls of `read_note` ended, in the function whose claim uses them.
pub spec fn is_lost(shift: Int) -> Bool {
  any Store.read_note(_, tried) failed _ { tried == shift }
}

pub spec fn shift_was_read(shift: Int) -> Bool {
  any Store.read_note(_, tried) returned _ { tried == shift }
}

pub spec fn note_was_read(note: Note) -> Bool {
  any Store.read_note(_, _) returned found { found == note }
}

pub fn Store.read_last_note(self) -> Note? { @read_note(try Shift.of(@last_shift)) }

// Fails if the shift already has a note. The copy is saved first, so that there's never a note's
// file whose loss would bring back the draft. The note is filed from then on, since `open` would
// put it back, and so any later failure is returned as a warning.
pub fn Store.file(edit self, note: Note) -> Warning? {
  require note.shift == @last_shift + 1

  // A note counts as filed without a warning only once it has been saved, and so has a copy.
  claim if succeeds and result is none { io.Folder.save_new returned _ }
  claim if succeeds and result is none { io.Folder.save returned _ }
  claim @last_shift == if succeeds { note.shift } else { old @last_shift }

  files = io.Folder.open_to_edit(@folder)
  name = note_file(note.shift)
  if files.exists(name) { fail files.error(name, :exists) }
  sealed = seal(json.encode_raw(note))
  var warning: Warning? = none
  files.save(draft_file, sealed) catch e {
    if not holds(files, draft_file, sealed) { fail e }
    warning = :not_durable(e)
  }

  files.save_new(name, sealed) catch e {
    warning = if holds(files, name, sealed) { :not_durable(e) } else { :only_copied(e) }
  }

  @duties[note.shift] = Duty.of(note)
  @last_shift += 1
  @put_back = none
  warning
}

// A save can fail after the file has its name. One that can't be read back doesn't count as saved.
fn holds(files: io.Folder, name: Str, sealed: Str) -> Bool {
  (files.read(name) == sealed.bytes) catch _ { false }
}

// A draft that doesn't follow the last note is refused, since the next shift would save over it.
pub fn Store.read_draft(self) -> Draft? {
  files = io.Folder.open_to_read(@folder)
  if not files.exists(draft_file) or copied_shift(files) is not none { return none }
  content = unseal(files, draft_file)
  draft = json.decode_saved<Draft>(content) catch e { fail unreadable(draft_file, e) }
  if draft.shift <= @last_shift {
    own = note_file(draft.shift)
    filed = if files.exists(own) { own } else { note_file(@last_shift) }
    fail BadFile {
      name: draft_file,
      problem: "is a draft of shift {draft.shift}, but {filed} has already been filed. "
        + "To carry on, move {draft_file} out of the folder, and keep it",
    }
  }

  if draft.shift - 1 > @last_shift {
    fail BadFile { name: note_file(draft.shift - 1), problem: "is missing" }
  }

  draft
}

// This reads the file each time, since anything may have deleted or replaced it. One that can't be
// read doesn't count as saved.
pub fn Store.holds_draft(self, draft: Draft) -> Bool {
  files = io.Folder.open_to_read(@folder) catch _ { return false }
  holds(files, draft_file, seal(json.encode_raw(draft)))
}

pub fn Store.save_draft(self, draft: Draft) {
  files = io.Folder.open_to_edit(@folder)

  // `read_draft` would refuse this one, so saving it would only seem to work.
  name = note_file(draft.shift)
  if files.exists(name) { fail BadFile { name, problem: "has already been filed" } }
  files.save(draft_file, seal(json.encode_raw(draft)))
}

// If there's no such file, this writes one with the first limits, which the staff can then edit.
pub fn Store.sections(self) -> List<Section> {
  files = io.Folder.open_to_edit(@folder)
  if not files.exists(sections_file) {
    files.save_new(sections_file, "{json.pretty(json.encode(first_sections))}\n")
  }

  content = files.read(sections_file)
  sections = json.decode_strict<List<Section>>(content) catch e {
    fail unreadable(sections_file, e)
  }

  names = Set.of(sections.map(section => section.name))
  if names.is_empty() or names.size < sections.size or names.any(name => name.is_blank()) {
    fail BadFile { name: sections_file, problem: "must list sections, each with a name of its own" }
  }

  sections
}

fn checksum(content: json.RawJson) -> Text { codec.hex(sha256.sha256(content.text())) }

fn seal(take content: json.RawJson) -> Text {
  "{json.encode(Sealed { sha256: checksum(content), content })}\n"
}

fn unseal(files: io.Folder, name: Str) -> Text {
  bytes = files.read(name)
  sealed = json.decode<Sealed>(bytes) catch e { fail unreadable(name, e) }
  if sealed.sha256 != checksum(sealed.content) {
    fail BadFile { name, problem: "has been changed since it was saved" }
  }

  sealed.content.json()
}

fn unreadable(name: Str, cause: json.Error) -> BadFile {
  BadFile { name, problem: "can't be read: {cause}" }
}
