// What the screen shows, and what each key does.
import extra/term_ui as ui
import extra/tui { Style }
import ./app { App, step }
import ./card { Card, Input }
import ./panels
import ./pieces { Form, Piece }

const key_guide: List<(Text, Text)> = [
  ("↑ ↓", "select a piece"),
  ("s  r", "add a shape or a rod, on the selected rod or in the pile"),
  ("a", "add a rod above it"),
  ("Enter", "change its name and measurements"),
  ("Space", "pick it up, to hang it elsewhere or swap it"),
  ("t", "take it down to the pile"),
  ("← →", "slide it along its rod by {step} mm"),
  ("-  +", "shorten or lengthen its string by {step} mm"),
  ("[  ]", "shorten or lengthen the rod by {step} mm"),
  ("f", "flip the rod end for end"),
  ("x", "delete it, after asking if anything hangs from it"),
  ("d", "set the drop: how far below the ceiling it all may reach"),
  ("k", "clear the clashes below the rod, within the drop"),
  ("u  U", "undo or redo"),
  ("z", "zoom the sketch in or out"),
  ("c", "read the warnings, cutting list and assembly order"),
  ("q", "quit"),
]

// This runs again after every key or timer, so it changes the state only inside a handler.
pub fn show(edit app: App) {
  // A notice lasts until the next key, which goes on to its own handler.
  ui.intercept_keys(_ => {
    app.notice.clear()
    false
  })

  title_line(app)
  if app.mode is not :reading(_) {
    panels.show(edit app)
    status_line(app)
  }

  match copy app.mode {
    :browsing => browsing_keys(edit app)
    :carrying(name) => carrying_keys(edit app, name)
    :measuring(_) => card_dialog(edit app)
    :reading(lines) => sheet_panel(edit app, lines.value)
    :helping => help_dialog(edit app)
    :confirming_quit => quit_dialog(edit app)
    :confirming_delete(name) => delete_dialog(edit app, name)
  }

  ui.key_help()
}

fn browsing_keys(edit app: App) {
  if is_typed('s', "shape") { app.add_shape() }
  if is_typed('r', "rod") { app.add_rod() }
  if is_typed('a') { app.add_rod_above() }
  if ui.is_pressed(:enter, help: "change") { app.measure_again() }
  if is_typed(' ', "pick up") { app.pick_up() }
  if is_typed('t') { app.take_down() }
  if is_typed('d') { app.measure_drop() }
  adjusting_keys(edit app)
  if is_typed('z') { app.is_zoomed = not app.is_zoomed }
  if is_typed('c', "cutting list") { app.read_sheet() }
  if is_typed('?', "keys") { app.mode = :helping }
  if is_typed('q', "quit") { quit_or_ask(edit app) }
}

fn quit_or_ask(edit app: App) {
  if app.would_lose_work() { app.mode = :confirming_quit } else { ui.quit() }
}

fn carrying_keys(edit app: App, carried: Str) {
  if is_typed(' ', "hang it here") or ui.is_pressed(:enter) { app.put_down(carried) }
  if is_typed('w', "swap with this") { app.swap_with_selected(carried) }
  if ui.is_pressed(:escape, help: "leave it where it was") { app.mode = :browsing }
}

fn is_typed(char: Char, help: Str = "") -> Bool { ui.is_pressed(:char(char), help: help) }

fn title_line(app: App) {
  if app.saving is :failed(reason) {
    return panels.message("NOT SAVED: {reason}", Style { color: :red, bold: true, reverse: true })
  }

  ui.row(gap: 1, () => {
    ui.label(app.review.summary, style: Style { bold: true }, width: :fill)
    if app.saving is :scratch {
      ui.label("Example, not saved", style: Style { color: :yellow })
    }
  })
}

fn status_line(app: App) {
  if not app.notice.is_empty() {
    panels.message(app.notice, Style { color: :yellow, bold: true })
  } else if app.mode is :carrying(name) {
    panels.message("Carrying {name}. Choose a rod, the pile or the ceiling.", Style {
      color: :cyan,
      bold: true,
    })
  } else if app.selected_name() is some(name) {
    panels.message(measurements(app.studio.get(name).piece))
  } else {
    ui.label("")
  }
}

fn measurements(piece: Piece) -> Text {
  match piece.body {
    :shape(shape) => "{piece.name}: a {shape.grams} g {shape.form.name}, {shape.width} mm wide and {shape.height} mm tall"
    :rod(rod) =>
      "{piece.name}: a {rod.length} mm rod of {rod.wire} g/m wire, which weighs {rod.grams()} g"
  }
}

fn adjusting_keys(edit app: App) {
  if ui.is_pressed(:left) { app.slide(-step) }
  if ui.is_pressed(:right) { app.slide(step) }
  if is_typed('-') { app.lengthen_string(-step) }
  if is_typed('+') or is_typed('=') { app.lengthen_string(step) }
  if is_typed('[') { app.lengthen_rod(-step) }
  if is_typed(']') { app.lengthen_rod(step) }
  if is_typed('f') { app.flip() }
  if is_typed('k') { app.clear() }
  if is_typed('x') or ui.is_pressed(:delete) { app.delete() }
  if is_typed('u') { app.undo() }
  if is_typed('U') { app.redo() }
}

fn card_dialog(edit app: App) {
  :measuring(shown) = copy app.mode else return
  ui.dialog("card", shown.title, width: :fixed(68), () => {
    is_entered = if edit app.mode is :measuring(open) { card_fields(edit open) } else { false }
    if shown.problem.is_empty() {
      ui.label("Enter goes on to what's missing, or finishes. ↑ and ↓ move.", style: Style {
        dim: true,
      })
    } else {
      panels.message(shown.problem, Style { color: :red })
    }

    if is_entered or ui.is_pressed(:enter) {
      if copy app.mode is :measuring(filled) and app.submit(filled) is some(input) {
        ui.focus(control_name(input))
      }
    }

    if ui.is_pressed(:escape, help: "cancel") { app.mode = :browsing }
  })
}

// Returns true when Enter is pressed in a field.
fn card_fields(edit open: Card) -> Bool {
  var is_entered = false
  if edit open.subject is :piece(draft) {
    is_entered = input_row(:piece_name, edit draft.typed_name, hint: draft.spare_name)
  }

  for field, edit text in open.typed {
    if input_row(:number(field), edit text) { is_entered = true }
  }

  if edit open.subject is :piece(draft) and edit draft.kind is :shape(form) { form_row(edit form) }
  is_entered
}

fn input_row(input: Input, edit text: Text, hint: Str = "") -> Bool {
  (title, unit, width): (Str, Str, ui.Length) = match input {
    :piece_name => ("Name", "", :fill)
    :number(field) => (field.title, field.unit, :fixed(8))
  }

  control = control_name(input)
  var is_entered = false
  ui.row(gap: 1, () => {
    ui.label(title, style: Style { bold: ui.has_focus(control) }, width: :fixed(8))
    is_entered = ui.text_input(control, edit text, placeholder: hint, width: width)
    ui.label(unit, style: Style { dim: true })
  })

  is_entered
}

fn form_row(edit form: Form) {
  ui.row(gap: 1, () => {
    ui.label("Drawn as", style: Style { bold: ui.has_focus("form") }, width: :fixed(8))
    var chosen: Size = Int(form)
    ui.tabs("form", Form.all.map(each => each.name), edit chosen)
    form = Form.all[chosen]
  })
}

fn control_name(input: Input) -> Str {
  match input {
    :piece_name => "piece_name"
    :number(field) => field.name
  }
}

fn sheet_panel(edit app: App, lines: [Text]) {
  ui.panel("Cutting list and assembly order", height: :fill, () => {
    ui.scroll_list(
      "sheet",
      lines.size,
      index => ui.text(if lines[index].is_empty() { " " } else { lines[index] }),
    )
  })

  if ui.is_pressed(:escape, help: "back") or is_typed('c') or is_typed('q') { app.mode = :browsing }
  if is_typed('p', "print it and quit") {
    app.prints_at_exit = true
    quit_or_ask(edit app)
  }
}

fn help_dialog(edit app: App) {
  ui.dialog("keys", "Keys", width: :fixed(70), () => {
    for (keys, meaning) in key_guide {
      ui.row(() => {
        ui.label(keys, style: Style { bold: true }, width: :fixed(8))
        ui.label(meaning)
      })
    }

    ui.label("")
    ui.label("* could strike another piece    ! balances too near an end")
    if ui.is_pressed(:escape, help: "back") or is_typed('?') or is_typed('q') {
      app.mode = :browsing
    }
  })
}

fn quit_dialog(edit app: App) {
  ui.dialog("quit", "Quit without saving?", () => {
    ui.text("Changes to the example aren't saved. To keep your work, start with a file's name.")
    if is_typed('y', "quit") { ui.quit() }
    if ui.is_pressed(:escape, help: "stay") or is_typed('n') {
      app.prints_at_exit = false
      app.mode = :browsing
    }
  })
}

fn delete_dialog(edit app: App, rod: Str) {
  below = app.studio.get(rod).piece.count_below().with_noun("piece", "pieces")
  ui.dialog("delete", "Are you sure?", width: :fixed(76), () => {
    panels.message("Delete {rod} and the {below} below it?")
    if is_typed('y', "delete") { app.confirm_delete(rod) }
    if is_typed('n', "keep") or ui.is_pressed(:escape) { app.mode = :browsing }
  })
}
