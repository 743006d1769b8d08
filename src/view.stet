// What the screen shows, and what each key does.
import extra/term_ui as ui
import extra/tui { Style }
import ./app { App, step }
import ./panels
import ./pieces { Piece }

// This runs again after every key or timer, so it changes the state only inside a handler.
pub fn show(edit app: App) {
  // A notice lasts until the next key, which goes on to its own handler.
  ui.intercept_keys(_ => {
    app.notice.clear()
    false
  })

  title_line(app)
  panels.show(edit app)
  status_line(app)
  match copy app.mode {
    :browsing => browsing_keys(edit app)
    :carrying(name) => carrying_keys(edit app, name)
  }

  ui.key_help()
}

fn browsing_keys(edit app: App) {
  if is_typed(' ', "pick up") { app.pick_up() }
  if is_typed('t') { app.take_down() }
  adjusting_keys(edit app)
  if is_typed('z', "zoom") { app.is_zoomed = not app.is_zoomed }
  if is_typed('q', "quit") { ui.quit() }
}

fn carrying_keys(edit app: App, carried: Str) {
  if is_typed(' ', "hang it here") or ui.is_pressed(:enter) { app.put_down(carried) }
  if is_typed('w', "swap with this") { app.swap_with_selected(carried) }
  if ui.is_pressed(:escape, help: "leave it where it was") { app.mode = :browsing }
}

fn is_typed(char: Char, help: Str = "") -> Bool { ui.is_pressed(:char(char), help: help) }

fn title_line(app: App) {
  if app.saving is :failed(reason) {
    return ui.label("NOT SAVED: {reason}", style: Style { color: :red, bold: true, reverse: true })
  }

  ui.row(gap: 1, () => {
    ui.label(app.review.summary, style: Style { bold: true }, width: :fill)
    if app.saving is :scratch {
      ui.label("Example, not saved", style: Style { color: :yellow })
    }
  })
}

fn status_line(app: App) {
  if not app.notice.is_empty() {
    ui.label(app.notice, style: Style { color: :yellow, bold: true })
  } else if app.mode is :carrying(name) {
    ui.label("Carrying {name}. Choose a rod, the pile or the ceiling.", style: Style {
      color: :cyan,
      bold: true,
    })
  } else if app.selected_name() is some(name) {
    ui.label(measurements(app.studio.get(name).piece))
  } else {
    ui.label("")
  }
}

fn measurements(piece: Piece) -> Text {
  match piece.body {
    :shape(shape) => "{piece.name}: a {shape.grams} g {shape.form.name}, {shape.width} mm wide and {shape.height} mm tall"
    :rod(rod) =>
      "{piece.name}: a {rod.length} mm rod of {rod.wire} g/m wire, which weighs {rod.grams()} g"
  }
}

fn adjusting_keys(edit app: App) {
  if ui.is_pressed(:left) { app.slide(-step) }
  if ui.is_pressed(:right) { app.slide(step) }
  if is_typed('-') { app.lengthen_string(-step) }
  if is_typed('+') or is_typed('=') { app.lengthen_string(step) }
  if is_typed('[') { app.lengthen_rod(-step) }
  if is_typed(']') { app.lengthen_rod(step) }
  if is_typed('f') { app.flip() }
  if is_typed('x') or ui.is_pressed(:delete) { app.delete() }
  if is_typed('u', "undo") { app.undo() }
  if is_typed('U') { app.redo() }
}
