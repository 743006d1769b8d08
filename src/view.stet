// What the screen shows, and what each key does.
import extra/term_ui as ui
import extra/tui { Style }
import ./app { App }
import ./panels

// This runs again after every key or timer, so it changes the state only inside a handler.
pub fn show(edit app: App) {
  ui.label(" {app.review.summary}", style: Style { bold: true })
  panels.show(edit app)
  if ui.is_pressed(:char('z'), help: "zoom") { app.is_zoomed = not app.is_zoomed }
  if ui.is_pressed(:char('q'), help: "quit") { ui.quit() }
  ui.key_help()
}
