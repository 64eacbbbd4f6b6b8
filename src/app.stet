// Which screen is up, and how one leads to the next.
import zone { Zone }
import ./aged { Shift }
import ./briefing { Briefing }
import ./draft { Draft }
import ./editor { Editor }
import ./field { Field }
import ./look { Present }
import ./note { Note }
import ./operator
import ./pages/briefing_page
import ./pages/history_page
import ./pages/page { Page }
import ./pages/past_page
import ./pages/review_page
import ./past
import ./sheet { Viewport }
import ./standing { Standing }
import ./store { Store }

pub type Screen =
  | sign_in
  | briefing(name: Text, Page, ages_at: Moment)
  | editing
  | closing
  | review(Page, ages_at: Moment)
  | past(Page)
  | history(Shift, Page, back: Screen)

// `editor` has the draft of the shift that's under way, if there is one. `typed` is the answer to
// the current question, and `notice` is shown until the next key. `standing` is read at each
// sign-in and takeover, so that typing reads no notes.
pub data App {
  store: Store,
  zone: Zone,
  editor: Editor?,
  standing: Standing = Standing.empty(),
  screen: Screen = :sign_in,
  viewport: Viewport = Viewport {},
  typed: Field = Field.new(),
  notice: Text = "",
  save_failure: Text? = none,
}

pub fn App.open(folder: Path, take zone: Zone) -> App {
  store = Store.open(folder)
  editor = store.read_draft().map(draft => Editor.new(draft))
  _ = store.sections()  // A mistake in them is better found now than at the next handover.
  App { store, zone, editor }
}

pub fn App.show(edit self, take screen: Screen) { (@screen, @typed) = (screen, Field.new()) }

// Signing in only shows the briefing, so anyone can read it without starting a shift.
pub fn App.sign_in(edit self, now: Moment) {
  name = operator.tidy_name(@typed.text()) else return
  @standing = Standing.read(@store) catch e {
    @notice = "Can't read the last note: {e}"
    return
  }

  @show_briefing(name, now)
}

// A page has its ages built in, so one that's left on the screen is made again each minute.
pub fn App.age_page(edit self, now: Moment) {
  minute = now.round_down(1m)
  match @screen {
    :briefing(name, _, ages_at) if ages_at.round_down(1m) != minute => @show_briefing(name, now)
    :review(_, ages_at) if ages_at.round_down(1m) != minute =>
      @show_review(@working().draft.to_note(now))
    else => {}
  }
}

fn App.show_briefing(edit self, name: Str, now: Moment) {
  briefing = Briefing.for_operator(name, @store, @left_unsigned(name, now)) catch e {
    @notice = "Can't read the last note: {e}"
    return
  }

  present = Present { shift: (briefing.latest?.shift else 0) + 1, now }
  @show(:briefing(name, briefing_page.build(briefing, @standing, present, @zone), now))
}

// Returns the note of the shift that's under way, if that isn't this operator's.
pub fn App.left_unsigned(self, name: Str, now: Moment) -> Note? {
  editor = try @editor
  if operator.is_same(editor.draft.operator, name) { none } else { editor.draft.to_note(now) }
}

// Resumes the operator's own draft, or starts one. Someone else's is first filed unsigned.
pub fn App.take_duty(edit self, name: Str, now: Moment) {
  @prepare_draft(name, now) catch e {
    @notice = "Can't start the shift: {e}"
    return
  }

  @working().select_first_overdue(now)
  @show(:editing)
}

fn App.prepare_draft(edit self, name: Str, now: Moment) {
  unsigned = @left_unsigned(name, now)
  if @editor is not none and unsigned is none { return }
  sections = @store.sections()
  if unsigned is some(note) { @file(note) }
  if @standing.last_shift != @store.last_shift { @standing = Standing.read(@store) }
  @editor = Editor.new(Draft.begin(@store.read_last_note(), name, sections))
}

pub fn App.working(self) -> edit Editor {
  @editor else panic("there's a draft while a shift is under way")
}

pub fn App.close_or_reopen(edit self) {
  if @working().is_closed() {
    @working().reopen()
  } else if @working().paragraph() is not none {
    @show(:closing)
  }
}

// Returns none, and goes to what has to be confirmed, if the draft can't be signed yet.
fn App.signed_note(edit self, now: Moment) -> Note? {
  note = @working().draft.to_note(now).signed()
  if note is none {
    @working().select_first_overdue(now)
    @show(:editing)
    @notice = "Not signed: confirm, rewrite or close each paragraph that's marked !"
  }

  note
}

pub fn App.review(edit self, now: Moment) {
  note = @signed_note(now) else return
  @show_review(note)
}

fn App.show_review(edit self, note: Note) {
  @show(:review(review_page.build(@working().draft, note, @standing), note.ended))
}

// The ages are checked again, since a limit may have passed during the review.
pub fn App.sign(edit self, now: Moment) {
  claim before Store.file(_, note) { note.is_signed and note.ended == now }

  note = @signed_note(now) else return
  @notice = "Shift {note.shift} is signed."
  @file(note) catch e { @notice = "Not signed: {e}" }
}

// Ends the shift that's under way.
fn App.file(edit self, note: Note) {
  if @store.file(note) is some(warning) {
    @notice = match warning {
      :not_durable(e) => "Shift {note.shift} is filed, but may not survive a power cut: {e}"
      :only_copied(e) => "Shift {note.shift} is filed, but restart the program to write it out: {e}"
    }
  }

  (@editor, @save_failure) = (none, none)
  @show(:sign_in)
}

// Does nothing if that shift has no note.
pub fn App.show_history(edit self, shift: Int, take back: Screen) {
  if not 1 <= shift <= @store.last_shift { return }
  page = history_page.build(@store.read_note(shift), @zone) catch e {
    history_page.unreadable("{e}")
  }

  @show(:history(shift, page, back))
}

// Does nothing in an empty section.
pub fn App.show_past(edit self, now: Moment) {
  // Only the screen changes, and no file is written.
  claim identical(self, App { ..old self, screen: @screen, typed: @typed })
  claim never uses files except [files.read]

  editor = @working()
  paragraph = editor.paragraph() else return
  versions = past.versions_of(paragraph, editor.draft, @store, now)
  @show(:past(past_page.build(versions, editor.draft.shift, @zone)))
}

// Gives the selected paragraph its previous wording, or says why it can't.
pub fn App.restore_wording(edit self) {
  // Only an open paragraph is reworded, once, and with what was found for that paragraph.
  claim before Editor.reword(reworded, text) {
    not reworded.is_closed() and any past.previous_text(asked, _, _) returned found {
      reworded.paragraph() == some(asked) and found == some(text)
    }
  }

  claim Editor.reword.calls.size <= 1

  // Otherwise there's a notice, and nothing else changes.
  claim if Editor.reword never called {
    not @notice.is_empty() and identical(self, App { ..old self, notice: @notice })
  }

  editor = @working()
  paragraph = editor.paragraph() else {
    @notice = "Not changed: this section has no paragraph."
    return
  }

  if editor.is_closed() {
    @notice = "Not changed: this paragraph is closed."
  } else if past.previous_text(paragraph, editor.draft.shift, @store) is some(text) {
    @working().reword(text)
  } else {
    @notice = "Not changed: no previous wording was found."
  }
}

// Work goes on after a failure, which stays on the screen until a later call succeeds.
pub fn App.save_draft(edit self) {
  draft = @editor?.draft_to_save() else return
  if @save_failure is none and @store.holds_draft(draft) { return }
  @store.save_draft(draft) catch e {
    @save_failure = "{e}"
    return
  }

  @save_failure = none
}

// Returns when the last note was filed, if the clock is too far behind that for ages to be trusted.
pub fn App.filed_ahead_of(self, now: Moment) -> Moment? {
  filed = try @store.duties.get(try Shift.of(@store.last_shift))?.ended
  if filed - now > aged.clock_tolerance { filed } else { none }
}

pub fn App.operator_of(self, shift: Shift) -> Text {
  if @editor is some(editor) and editor.draft.shift == shift { return editor.draft.operator }
  @store.duties.get(shift)?.operator else "someone"
}

pub fn App.when(self, moment: Moment) -> Text { look.when(moment, @zone) }
