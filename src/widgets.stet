// The parts that several screens have.
import extra/term_ui as ui
import extra/tui { Run }
import ./app { App }
import ./field { Field }
import ./heights { Heights }
import ./look

// Here and in `footer`, a screen that shares out its rows passes their `heights`.
pub fn title_with_clock(app: App, title: Str, now: Moment, heights: Heights? = none) {
  in_rows(heights?.title, () => title_bar(title, app.when(now)))
  in_rows(heights?.clock, () => wrapped(clock_warning(app, now)))
}

pub fn title_bar(title: Str, aside: Str) {
  ui.row(gap: 1, padding: (1, 0), style: look.bar, () => {
    ui.label(title, width: :fill)
    ui.label(aside)
  })
}

pub fn legend() {
  ui.row(padding: (1, 0), () => ui.styled_text(look.legend(), wraps: false))
}

// Returns true at Enter.
pub fn question(prompt: Str, edit answer: Field) -> Bool {
  var is_answered = false
  ui.row(gap: 1, () => {
    ui.label(prompt, style: look.accent)
    is_answered = answer.show()
  })

  is_answered
}

pub fn footer(app: App, help: [Run], heights: Heights? = none) {
  in_rows(heights?.save_failure, () => wrapped(save_warning(app)))
  in_rows(heights?.notice, () => wrapped(notice_runs(app)))
  in_rows(heights?.help, () => wrapped(help))
}

// With no height, the children take the rows that they need.
pub fn in_rows(height: Size?, children: fn()) {
  if height is some(rows) { ui.column(height: :fixed(rows), children) } else { children() }
}

// Text with a blank column on each side. With no runs, it takes no rows.
pub fn wrapped(runs: [Run]) {
  if not runs.is_empty() { ui.column(padding: (1, 0), () => ui.styled_text(runs)) }
}

pub fn wrapped_height(runs: [Run], columns: Size) -> Size {
  if runs.is_empty() { 0 } else { tui.wrap(runs, max(columns - 2, 0)).size }
}

// It only warns, since it may be the note's date that's wrong.
pub fn clock_warning(app: App, now: Moment) -> List<Run> {
  filed = app.filed_ahead_of(now) else return []
  text = "Clock is behind the last note ({app.when(filed)}). Ages may be too low."
  [Run { text, style: look.warning }]
}

pub fn save_warning(app: App) -> List<Run> {
  cause = app.save_failure else return []
  [Run { text: "NOT SAVED: {cause}", style: look.warning }]
}

// A notice may be good news, such as that a shift is signed. The style just makes it stand out.
pub fn notice_runs(app: App) -> List<Run> {
  if app.notice.is_empty() { [] } else { [Run { text: app.notice, style: look.warning }] }
}

// Non-breaking spaces keep each key on one row with its meaning.
pub fn help_runs(help: [(Str, Str)]) -> List<Run> {
  help.flat_map(((key, meaning)) => [
    Run { text: key, style: look.accent },
    Run { text: "\u{a0}{meaning.replace(" ", "\u{a0}")}  ", style: look.muted },
  ])
}
