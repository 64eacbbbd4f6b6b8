// The screen on which the draft is worked on.
import extra/term_ui as ui
import extra/tui { Run }
import ./aged { Stamp }
import ./app { App }
import ./command
import ./editor { Editor }
import ./heights { Heights }
import ./keys
import ./labels
import ./look { Band, Present }
import ./sheet
import ./widgets {
  clock_warning, help_runs, in_rows, legend, notice_runs, question, save_warning, title_bar,
  wrapped, wrapped_height,
}

const closing_help: List<(Str, Str)> = [
  ("Enter", "close it, with or without a reason"),
  ("Esc", "keep it"),
]

pub fn show(edit app: App, columns: Size, rows: Size, now: Moment) {
  editor = app.working()
  is_closing = app.screen is :closing
  (clock, slip) = (clock_warning(app, now), slip_warning(app))
  (save_failure, notice) = (save_warning(app), notice_runs(app))
  help = help_runs(
    if is_closing {
      closing_help
    } else if editor.typing is none {
      command.help
    } else {
      keys.typing_help
    }
  )

  heights = Heights {
    clock: wrapped_height(clock, columns),
    slip: wrapped_height(slip, columns),
    question: if is_closing { 1 } else { 0 },
    save_failure: wrapped_height(save_failure, columns),
    notice: wrapped_height(notice, columns),
    help: wrapped_height(help, columns),
  }.fitted(rows)

  in_rows(heights.title, () => title_bar(draft_title(editor, now), app.when(now)))
  in_rows(heights.clock, () => wrapped(clock))

  var viewport = app.viewport
  ui.canvas((edit frame) => sheet.draw(edit frame, edit viewport, editor, app.standing, now))
  in_rows(heights.separator, () => ui.separator())
  ui.column(height: :fixed(heights.provenance), padding: (1, 0), () => provenance(app, editor, now))
  app.viewport = viewport

  in_rows(heights.legend, () => legend())
  in_rows(heights.slip, () => wrapped(slip))
  if is_closing {
    closing(edit app)
  } else {
    ui.on_event(event => keys.handle(edit app, event, now))
  }

  in_rows(heights.save_failure, () => wrapped(save_failure))
  in_rows(heights.notice, () => wrapped(notice))
  in_rows(heights.help, () => wrapped(help))
}

fn draft_title(editor: Editor, now: Moment) -> Text {
  draft = editor.draft
  overdue = draft.paragraphs.count(paragraph => draft.must_confirm(paragraph, now))
  status = if overdue > 0 { "{overdue} to confirm" } else { "nothing overdue" }
  "Shift {draft.shift} · {draft.operator} · {status}"
}

// Says who answers for the selected paragraph's text, who worded it, and since when.
fn provenance(app: App, editor: Editor, now: Moment) {
  paragraph =
    editor.paragraph() else return ui.label("Press a to add a paragraph here.", style: look.muted)
  if editor.draft.closed.get(paragraph.id) is some(reason) {
    ui.label(if reason.is_empty() { "Closed." } else { "Closed: {reason}" })
    return ui.label("Press x to reopen it.", style: look.muted)
  }

  present = Present { shift: editor.draft.shift, now }
  match look.stamps_by_age(paragraph.text, now)[..] {
    [] => return
    [only] => stamp_label(app, "All of it", only, present)
    [oldest, .., newest] => {
      stamp_label(app, "Oldest part", oldest, present)
      stamp_label(app, "Newest part", newest, present)
    }
  }

  start = app.standing.start_of(paragraph.text) else return ui.label("Worded in this shift")
  ui.label(labels.worded_label(start, app.zone))
}

fn stamp_label(app: App, part: Str, stamp: Stamp, present: Present) {
  who = "{app.operator_of(stamp.shift)} in shift {stamp.shift}"
  style = Band.of(stamp, present).style()
  since = if stamp.origin is :pasted { "so its age is unknown" } else { app.when(stamp.at) }
  ui.label("{part}: {stamp.origin.name} by {who}, {since}", style: style)
}

fn slip_warning(app: App) -> List<Run> {
  selected = app.working().paragraph() else return []
  if app.screen is not :closing or app.working().draft.is_carried(selected.id) { return [] }
  text = "You added it in this shift. With no reason, it's a slip, and isn't listed."
  [Run { text, style: look.accent }]
}

fn closing(edit app: App) {
  ui.row(padding: (1, 0), () => {
    if question("Why is it closed?", edit app.typed) {
      app.working().close(app.typed.text())
      app.show(:editing)
    }
  })

  if ui.is_pressed(:escape) { app.show(:editing) }
}
