// Which screen is up, and how one leads to the next.
import zone { Zone }
import ./aged { Shift }
import ./draft { Draft }
import ./editor { Editor }
import ./note { Note }
import ./operator
import ./pages { Page }
import ./sheet { Viewport }
import ./store { Store }

pub type Screen = sign_in | editing | closing | review(Page)

// `editor` has the draft of the shift that's under way, if there is one, and `saved` is what the
// folder has of that. `typed` is the answer to the current question, and `notice` is shown until
// the next key.
pub data App {
  store: Store,
  zone: Zone,
  editor: Editor?,
  saved: Draft?,
  screen: Screen = :sign_in,
  viewport: Viewport = Viewport {},
  typed: Text = "",
  notice: Text = "",
  save_failure: Text? = none,
}

pub fn App.open(folder: Path, take zone: Zone) -> App {
  store = Store.open(folder)
  _ = store.sections()  // A mistake in them is better found now than at the next handover.
  saved = store.read_draft()
  App { store, zone, editor: saved.map(draft => Editor.new(draft)), saved }
}

pub fn App.show(edit self, take screen: Screen) { (@screen, @typed) = (screen, "") }

pub fn App.sign_in(edit self, now: Moment) {
  name = operator.tidy_name(@typed) else return
  @take_duty(name, now) catch e { @notice = "Can't start the shift: {e}" }
}

// Resumes the operator's draft, or starts one from the last note.
fn App.take_duty(edit self, name: Str, now: Moment) {
  if @editor is some(editor) {
    if not operator.is_same(editor.draft.operator, name) {
      @notice = "{editor.draft.operator} hasn't signed yet."
      return
    }
  } else {
    @editor = Editor.new(Draft.begin(@store.read_last_note(), name, @store.sections()))
  }

  @working().select_first_overdue(now)
  @show(:editing)
}

pub fn App.working(self) -> edit Editor {
  @editor else panic("there's a draft while a shift is under way")
}

pub fn App.close_or_reopen(edit self) {
  if @working().is_closed() {
    @working().reopen()
  } else if @working().paragraph() is not none {
    @show(:closing)
  }
}

// Returns none, and goes to what has to be confirmed, if the draft can't be signed yet.
fn App.signed_note(edit self, now: Moment) -> Note? {
  note = @working().draft.to_note(now).signed()
  if note is none {
    @working().select_first_overdue(now)
    @show(:editing)
    @notice = "Not signed: confirm, rewrite or close each paragraph that's marked !"
  }

  note
}

pub fn App.review(edit self, now: Moment) {
  note = @signed_note(now) else return
  @show(:review(pages.review(@working().draft, note)))
}

// The ages are checked again, since a limit may have passed during the review.
pub fn App.sign(edit self, now: Moment) {
  note = @signed_note(now) else return
  @notice = "Shift {note.shift} is signed."
  @file(note) catch e { @notice = "Not signed: {e}" }
}

// Ends the shift that's under way.
fn App.file(edit self, note: Note) {
  if @store.file(note) is some(warning) {
    @notice = "Shift {note.shift} is filed, but may not survive a power cut: {warning}"
  }

  (@editor, @saved, @save_failure) = (none, none, none)
  @show(:sign_in)
}

// Work goes on after a failure, which stays on the screen until a later call succeeds.
pub fn App.save_draft(edit self) {
  editor = @editor else return
  if @saved is some(saved) and saved == editor.draft and @save_failure is none { return }
  @store.save_draft(editor.draft) catch e {
    @save_failure = "{e}"
    return
  }

  (@saved, @save_failure) = (editor.draft, none)
}

pub fn App.operator_of(self, shift: Shift) -> Text {
  if @editor is some(editor) and editor.draft.shift == shift { return editor.draft.operator }
  @store.duties.get(shift)?.operator else "someone"
}

pub fn App.when(self, moment: Moment) -> Text { @zone.format("%a %-d %b %Y %H:%M", moment) }
