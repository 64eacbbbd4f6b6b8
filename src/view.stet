// What each screen shows, and the keys that lead from one to another.
import extra/term_ui as ui
import extra/tui { Event, Key, Run }
import ./aged { Shift, Stamp }
import ./app { App, Screen }
import ./command
import ./editor { Editor }
import ./field { Field }
import ./heights { Heights }
import ./keys
import ./labels
import ./look { Band, Present }
import ./pages/page { Page }
import ./sheet

pub const save_interval = 500ms
const recent_shifts = 6

const closing_help: List<(Str, Str)> = [
  ("Enter", "close it, with or without a reason"),
  ("Esc", "keep it"),
]

pub fn show(edit app: App, now: Moment) {
  ui.intercept_keys(event => {
    is_redraw = event is :key(:char('l'), :ctrl)
    if not is_redraw { app.notice = "" }
    false
  })

  // This also redraws the screen, so that text ages while nobody touches it.
  if ui.every("save", save_interval) {
    app.save_draft()
    app.age_page(now)
  }

  ui.with_size((columns, rows) => ui.column(height: :fill, style: look.paper, () => {
    match copy app.screen {
      :sign_in => sign_in(edit app, now)
      :briefing(name, page, _) => briefing(edit app, name, page, now)
      :editing | :closing => editing(edit app, columns, rows, now)
      :review(page, _) => review(edit app, page, now)
      :past(page) => past(edit app, page, now)
      :history(shift, page, back) => history(edit app, shift, page, back)
    }
  }))
}

fn sign_in(edit app: App, now: Moment) {
  title_with_clock(app, "Shift handover", now)
  ui.column(height: :fill, padding: (2, 1), () => {
    if question("Who is coming on duty?", edit app.typed) { app.sign_in(now) }
    ui.label("")
    if app.editor is some(editor) {
      ui.label(labels.draft_label(editor.draft.shift, editor.draft.operator))
    }

    for shift in reverse max(app.store.last_shift - recent_shifts + 1, 1)..=app.store.last_shift {
      duty = app.store.duties.get(shift) else continue
      ui.label(labels.duty_label(duty, app.zone), style: look.muted)
    }

    if app.store.put_back is some(name) {
      ui.label("")
      ui.text("{name} was missing, and has been put back as it was filed.", style: look.warning)
    }

    damaged = app.store.lost_before(app.store.last_shift)
    if damaged > 0 {
      ui.label("")
      notes = damaged.with_noun("older note is", "older notes are")
      ui.text("{notes} missing or damaged.", style: look.warning)
    }
  })

  if ui.is_pressed(:escape) { ui.quit() }
  footer(app, [("Enter", "sign in"), ("Esc", "quit")])
}

fn briefing(edit app: App, name: Str, page: Page, now: Moment) {
  title_with_clock(app, "Handover for {name}", now)
  scrolling("briefing", page)
  legend()

  // A takeover can't be undone, so it has a key that a second Enter can't press by accident.
  (key, label, meaning): (Key, Str, Text) = match app.left_unsigned(name, now) {
    some(note) => (:char('T'), "T", "take over, and file {note.operator}'s note unsigned")
    none => (:enter, "Enter", if app.editor is none { "start your shift" } else { "carry on" })
  }

  footer(app, [(label, meaning), ("↑↓", "scroll"), ("h", "history"), ("Esc", "back")])
  if ui.is_pressed(:char('h')) { app.show_history(app.store.last_shift, app.screen) }
  if ui.is_pressed(key) { app.take_duty(name, now) }
  if ui.is_pressed(:escape) { app.show(:sign_in) }
}

fn editing(edit app: App, columns: Size, rows: Size, now: Moment) {
  editor = app.working()
  is_closing = app.screen is :closing
  (clock, slip) = (clock_warning(app, now), slip_warning(app))
  (save_failure, notice) = (save_warning(app), notice_runs(app))
  help = help_runs(
    if is_closing {
      closing_help
    } else if editor.typing is none {
      command.help
    } else {
      keys.typing_help
    }
  )

  heights = Heights {
    clock: wrapped_height(clock, columns),
    slip: wrapped_height(slip, columns),
    question: if is_closing { 1 } else { 0 },
    save_failure: wrapped_height(save_failure, columns),
    notice: wrapped_height(notice, columns),
    help: wrapped_height(help, columns),
  }.fitted(rows)

  in_rows(heights.title, () => title_bar(draft_title(editor, now), app.when(now)))
  in_rows(heights.clock, () => wrapped(clock))

  var viewport = app.viewport
  ui.canvas((edit frame) => sheet.draw(edit frame, edit viewport, editor, app.standing, now))
  in_rows(heights.separator, () => ui.separator())
  ui.column(height: :fixed(heights.provenance), padding: (1, 0), () => provenance(app, editor, now))
  app.viewport = viewport

  in_rows(heights.legend, () => legend())
  in_rows(heights.slip, () => wrapped(slip))
  if is_closing {
    closing(edit app)
  } else {
    ui.on_event(event => keys.handle(edit app, event, now))
  }

  in_rows(heights.save_failure, () => wrapped(save_failure))
  in_rows(heights.notice, () => wrapped(notice))
  in_rows(heights.help, () => wrapped(help))
}

fn in_rows(height: Size, children: fn()) { ui.column(height: :fixed(height), children) }

fn draft_title(editor: Editor, now: Moment) -> Text {
  draft = editor.draft
  overdue = draft.paragraphs.count(paragraph => draft.must_confirm(paragraph, now))
  status = if overdue > 0 { "{overdue} to confirm" } else { "nothing overdue" }
  "Shift {draft.shift} · {draft.operator} · {status}"
}

// Says who answers for the selected paragraph's text, who worded it, and since when.
fn provenance(app: App, editor: Editor, now: Moment) {
  paragraph =
    editor.paragraph() else return ui.label("Press a to add a paragraph here.", style: look.muted)
  if editor.draft.closed.get(paragraph.id) is some(reason) {
    ui.label(if reason.is_empty() { "Closed." } else { "Closed: {reason}" })
    return ui.label("Press x to reopen it.", style: look.muted)
  }

  present = Present { shift: editor.draft.shift, now }
  match look.stamps_by_age(paragraph.text, now)[..] {
    [] => return
    [only] => stamp_label(app, "All of it", only, present)
    [oldest, .., newest] => {
      stamp_label(app, "Oldest part", oldest, present)
      stamp_label(app, "Newest part", newest, present)
    }
  }

  start = app.standing.start_of(paragraph.text) else return ui.label("Worded in this shift")
  ui.label(labels.worded_label(start, app.zone))
}

fn stamp_label(app: App, part: Str, stamp: Stamp, present: Present) {
  who = "{app.operator_of(stamp.shift)} in shift {stamp.shift}"
  style = Band.of(stamp, present).style()
  since = if stamp.origin is :pasted { "so its age is unknown" } else { app.when(stamp.at) }
  ui.label("{part}: {stamp.origin.name} by {who}, {since}", style: style)
}

fn closing(edit app: App) {
  ui.row(padding: (1, 0), () => {
    if question("Why is it closed?", edit app.typed) {
      app.working().close(app.typed.text())
      app.show(:editing)
    }
  })

  if ui.is_pressed(:escape) { app.show(:editing) }
}

fn review(edit app: App, page: Page, now: Moment) {
  draft = app.working().draft
  title_with_clock(app, "Sign shift {draft.shift} as {draft.operator}?", now)
  scrolling("review", page)
  footer(app, [
    ("Y", "sign it, after which it can't be changed"),
    ("↑↓", "scroll"),
    ("Esc", "back"),
  ])

  // It's a capital so that a word typed by mistake, such as "system", can't sign the note.
  if ui.is_pressed(:char('Y')) { app.sign(now) }
  if ui.is_pressed(:escape) { app.show(:editing) }
}

fn past(edit app: App, page: Page, now: Moment) {
  title_with_clock(app, "This paragraph's past · newest first", now)
  scrolling("past", page)
  footer(app, [("↑↓", "scroll"), ("Esc", "back")])
  if ui.is_pressed(:escape) { app.show(:editing) }
}

fn history(edit app: App, shift: Shift, page: Page, back: Screen) {
  title_bar("History · note {shift} of {app.store.last_shift}", "ages as they were then")
  scrolling("history {shift}", page)
  legend()
  footer(app, [("←", "earlier"), ("→", "later"), ("↑↓", "scroll"), ("Esc", "back")])
  if ui.is_pressed(:left) { app.show_history(shift - 1, back) }
  if ui.is_pressed(:right) { app.show_history(shift + 1, back) }
  if ui.is_pressed(:escape) { app.show(back) }
}

// The scroll position starts afresh for each name.
fn scrolling(name: Str, page: Page) {
  ui.scroll_list(name, page.size, at => {
    block = page.value[at]
    ui.row(padding: (1, 0), () => {
      if block.margin is some(margin) {
        ui.label(margin.text, style: margin.style, width: :fixed(look.margin_width))
      }

      ui.styled_text(block.body, width: :fill)
    })
  })

  ui.separator()
}

// Returns true at Enter.
fn question(prompt: Str, edit answer: Field) -> Bool {
  var is_answered = false
  ui.row(gap: 1, () => {
    ui.label(prompt, style: look.accent)
    is_answered = answer.show()
  })

  is_answered
}

fn title_with_clock(app: App, title: Str, now: Moment) {
  title_bar(title, app.when(now))
  wrapped(clock_warning(app, now))
}

fn title_bar(title: Str, aside: Str) {
  ui.row(gap: 1, padding: (1, 0), style: look.bar, () => {
    ui.label(title, width: :fill)
    ui.label(aside)
  })
}

fn legend() {
  ui.row(padding: (1, 0), () => ui.styled_text(look.legend(), wraps: false))
}

fn footer(app: App, help: [(Str, Str)]) {
  wrapped(save_warning(app))
  wrapped(notice_runs(app))
  wrapped(help_runs(help))
}

// Text with a blank column on each side. With no runs, it takes no rows.
fn wrapped(runs: [Run]) {
  if not runs.is_empty() { ui.column(padding: (1, 0), () => ui.styled_text(runs)) }
}

fn wrapped_height(runs: [Run], columns: Size) -> Size {
  if runs.is_empty() { 0 } else { tui.wrap(runs, max(columns - 2, 0)).size }
}

// It only warns, since it may be the note's date that's wrong.
fn clock_warning(app: App, now: Moment) -> List<Run> {
  filed = app.filed_ahead_of(now) else return []
  text = "Clock is behind the last note ({app.when(filed)}). Ages may be too low."
  [Run { text, style: look.warning }]
}

fn slip_warning(app: App) -> List<Run> {
  selected = app.working().paragraph() else return []
  if app.screen is not :closing or app.working().draft.is_carried(selected.id) { return [] }
  text = "You added it in this shift. With no reason, it's a slip, and isn't listed."
  [Run { text, style: look.accent }]
}

fn save_warning(app: App) -> List<Run> {
  cause = app.save_failure else return []
  [Run { text: "NOT SAVED: {cause}", style: look.warning }]
}

// A notice may be good news, such as that a shift is signed. The style just makes it stand out.
fn notice_runs(app: App) -> List<Run> {
  if app.notice.is_empty() { [] } else { [Run { text: app.notice, style: look.warning }] }
}

// Non-breaking spaces keep each key on one row with its meaning.
fn help_runs(help: [(Str, Str)]) -> List<Run> {
  help.flat_map(((key, meaning)) => [
    Run { text: key, style: look.accent },
    Run { text: "\u{a0}{meaning.replace(" ", "\u{a0}")}  ", style: look.muted },
  ])
}
