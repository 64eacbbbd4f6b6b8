// What each screen shows, and the keys that lead from one to another.
import extra/term_ui as ui
import extra/tui { Key }
import ./aged { Shift }
import ./app { App, Screen }
import ./draft_screen
import ./labels
import ./look
import ./pages/page { Page }
import ./widgets { footer, help_runs, legend, question, title_bar, title_with_clock }

pub const save_interval = 500ms
const recent_shifts = 6

pub fn show(edit app: App, now: Moment) {
  ui.intercept_keys(event => {
    is_redraw = event is :key(:char('l'), :ctrl)
    if not is_redraw { app.notice = "" }
    false
  })

  // This also redraws the screen, so that text ages while nobody touches it.
  if ui.every("save", save_interval) {
    app.save_draft()
    app.age_page(now)
  }

  ui.with_size((columns, rows) => ui.column(height: :fill, style: look.paper, () => {
    match copy app.screen {
      :sign_in => sign_in(edit app, now)
      :briefing(name, page, _) => briefing(edit app, name, page, now)
      :editing | :closing => draft_screen.show(edit app, columns, rows, now)
      :review(page, _) => review(edit app, page, now)
      :past(page) => past(edit app, page, now)
      :history(shift, page, back) => history(edit app, shift, page, back)
    }
  }))
}

fn sign_in(edit app: App, now: Moment) {
  title_with_clock(app, "Shift handover", now)
  ui.column(height: :fill, padding: (2, 1), () => {
    if question("Who is coming on duty?", edit app.typed) { app.sign_in(now) }
    ui.label("")
    if app.editor is some(editor) {
      ui.label(labels.draft_label(editor.draft.shift, editor.draft.operator))
    }

    for shift in reverse max(app.store.last_shift - recent_shifts + 1, 1)..=app.store.last_shift {
      duty = app.store.duties.get(shift) else continue
      ui.label(labels.duty_label(duty, app.zone), style: look.muted)
    }

    if app.store.put_back is some(name) {
      ui.label("")
      ui.text("{name} was missing, and has been put back as it was filed.", style: look.warning)
    }

    damaged = app.store.lost_before(app.store.last_shift)
    if damaged > 0 {
      ui.label("")
      notes = damaged.with_noun("older note is", "older notes are")
      ui.text("{notes} missing or damaged.", style: look.warning)
    }
  })

  if ui.is_pressed(:escape) { ui.quit() }
  footer(app, help_runs([("Enter", "sign in"), ("Esc", "quit")]))
}

fn briefing(edit app: App, name: Str, page: Page, now: Moment) {
  title_with_clock(app, "Handover for {name}", now)
  scrolling("briefing", page)
  legend()

  // A takeover can't be undone, so it has a key that a second Enter can't press by accident.
  (key, label, meaning): (Key, Str, Text) = match app.left_unsigned(name, now) {
    some(note) => (:char('T'), "T", "take over, and file {note.operator}'s note unsigned")
    none => (:enter, "Enter", if app.editor is none { "start your shift" } else { "carry on" })
  }

  footer(app, help_runs([(label, meaning), ("↑↓", "scroll"), ("h", "history"), ("Esc", "back")]))
  if ui.is_pressed(:char('h')) { app.show_history(app.store.last_shift, app.screen) }
  if ui.is_pressed(key) { app.take_duty(name, now) }
  if ui.is_pressed(:escape) { app.show(:sign_in) }
}

fn review(edit app: App, page: Page, now: Moment) {
  draft = app.working().draft
  title_with_clock(app, "Sign shift {draft.shift} as {draft.operator}?", now)
  scrolling("review", page)
  footer(app, help_runs([
    ("Y", "sign it, after which it can't be changed"),
    ("↑↓", "scroll"),
    ("Esc", "back"),
  ]))

  // It's a capital so that a word typed by mistake, such as "system", can't sign the note.
  if ui.is_pressed(:char('Y')) { app.sign(now) }
  if ui.is_pressed(:escape) { app.show(:editing) }
}

fn past(edit app: App, page: Page, now: Moment) {
  title_with_clock(app, "This paragraph's past · newest first", now)
  scrolling("past", page)
  footer(app, help_runs([("↑↓", "scroll"), ("Esc", "back")]))
  if ui.is_pressed(:escape) { app.show(:editing) }
}

fn history(edit app: App, shift: Shift, page: Page, back: Screen) {
  title_bar("History · note {shift} of {app.store.last_shift}", "ages as they were then")
  scrolling("history {shift}", page)
  legend()
  footer(app, help_runs([("←", "earlier"), ("→", "later"), ("↑↓", "scroll"), ("Esc", "back")]))
  if ui.is_pressed(:left) { app.show_history(shift - 1, back) }
  if ui.is_pressed(:right) { app.show_history(shift + 1, back) }
  if ui.is_pressed(:escape) { app.show(back) }
}

// The scroll position starts afresh for each name.
fn scrolling(name: Str, page: Page) {
  ui.scroll_list(name, page.size, at => {
    block = page.value[at]
    ui.row(padding: (1, 0), () => {
      if block.margin is some(margin) {
        ui.label(margin.text, style: margin.style, width: :fixed(look.margin_width))
      }

      ui.styled_text(block.body, width: :fill)
    })
  })

  ui.separator()
}
