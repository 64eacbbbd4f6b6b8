// The screen on which the draft is worked on.
import extra/term_ui as ui
import extra/tui { Run }
import ./aged { Stamp }
import ./app { App }
import ./command
import ./editor { Editor }
import ./heights { Heights }
import ./keys
import ./labels
import ./look { Band, Present }
import ./sheet
import ./widgets {
  clock_warning, footer, help_runs, in_rows, legend, notice_runs, question, save_warning,
  title_with_clock, wrapped, wrapped_height,
}

const closing_help: List<(Str, Str)> = [
  ("Enter", "close it, with or without a reason"),
  ("Esc", "keep it"),
]

// The most rows that `provenance` draws: the oldest part, the newest part and the wording. It
// always takes that many, so that the draft doesn't jump as the selection moves.
const provenance_rows = 3

pub fn show(edit app: App, columns: Size, rows: Size, now: Moment) {
  is_closing = app.screen is :closing
  help = help_runs(current_help(app))
  draw(edit app, measure(app, help, columns, now).fitted(rows), help, now)

  // While a paragraph is being closed, the keys go to the question.
  if not is_closing { ui.on_event(event => keys.handle(edit app, event, now)) }
}

fn current_help(app: App) -> [(Str, Str)] {
  if app.screen is :closing { return closing_help }
  if app.working().typing is none { command.help } else { keys.typing_help }
}

// Returns the rows that each part takes if there's room.
fn measure(app: App, help: [Run], columns: Size, now: Moment) -> Heights {
  Heights {
    clock: wrapped_height(clock_warning(app, now), columns),
    provenance: provenance_rows,
    slip: wrapped_height(slip_warning(app), columns),
    question: if app.screen is :closing { 1 } else { 0 },
    save_failure: wrapped_height(save_warning(app), columns),
    notice: wrapped_height(notice_runs(app), columns),
    help: wrapped_height(help, columns),
  }
}

fn draw(edit app: App, heights: Heights, help: [Run], now: Moment) {
  editor = app.working()
  title_with_clock(app, draft_title(editor, now), now, heights)

  var viewport = app.viewport
  ui.canvas((edit frame) => sheet.draw(edit frame, edit viewport, editor, app.standing, now))
  in_rows(heights.separator, () => ui.separator())
  ui.column(height: :fixed(heights.provenance), padding: (1, 0), () => provenance(app, editor, now))
  app.viewport = viewport

  in_rows(heights.legend, () => legend())
  in_rows(heights.slip, () => wrapped(slip_warning(app)))
  if app.screen is :closing { closing_question(edit app) }
  footer(app, help, heights)
}

fn draft_title(editor: Editor, now: Moment) -> Text {
  draft = editor.draft
  overdue = draft.paragraphs.count(paragraph => draft.must_confirm(paragraph, now))
  status = if overdue > 0 { "{overdue} to confirm" } else { "nothing overdue" }
  "Shift {draft.shift} · {draft.operator} · {status}"
}

// Says who answers for the selected paragraph's text, who worded it, and since when.
fn provenance(app: App, editor: Editor, now: Moment) {
  paragraph =
    editor.paragraph() else return ui.label("Press a to add a paragraph here.", style: look.muted)
  if editor.draft.closed.get(paragraph.id) is some(reason) {
    ui.label(if reason.is_empty() { "Closed." } else { "Closed: {reason}" })
    return ui.label("Press x to reopen it.", style: look.muted)
  }

  present = Present { shift: editor.draft.shift, now }
  match look.stamps_by_age(paragraph.text, now)[..] {
    [] => return
    [only] => stamp_label(app, "All of it", only, present)
    [oldest, .., newest] => {
      stamp_label(app, "Oldest part", oldest, present)
      stamp_label(app, "Newest part", newest, present)
    }
  }

  start = app.standing.start_of(paragraph.text) else return ui.label("Worded in this shift")
  ui.label(labels.worded_label(start, app.zone))
}

fn stamp_label(app: App, part: Str, stamp: Stamp, present: Present) {
  who = "{app.operator_of(stamp.shift)} in shift {stamp.shift}"
  style = Band.of(stamp, present).style()
  since = if stamp.origin is :pasted { "so its age is unknown" } else { app.when(stamp.at) }
  ui.label("{part}: {stamp.origin.name} by {who}, {since}", style: style)
}

fn slip_warning(app: App) -> List<Run> {
  selected = app.working().paragraph() else return []
  if app.screen is not :closing or app.working().draft.is_carried(selected.id) { return [] }
  text = "You added it in this shift. With no reason, it's a slip, and isn't listed."
  [Run { text, style: look.accent }]
}

fn closing_question(edit app: App) {
  ui.row(padding: (1, 0), () => {
    if question("Why is it closed?", edit app.typed) {
      app.working().close(app.typed.text())
      app.show(:editing)
    }
  })

  if ui.is_pressed(:escape) { app.show(:editing) }
}
