// What each screen shows, and what its keys do.
import extra/term_ui as ui
import ./app { App }

pub fn show(edit app: App) {
  if app.on_duty is some(name) {
    ui.label("{name} is on duty.")
  } else {
    ui.label("Who is coming on duty?")
    if ui.text_input("name", edit app.typed_name) { app.sign_in() }
  }

  if ui.is_pressed(:escape, help: "quit") { ui.quit() }
  ui.key_help()
}
