// What the screen shows, and what each key does.
import extra/term_ui as ui
import extra/tui { Style }
import ./app { App }
import ./outline { Row }
import ./pieces { Form }
import ./sketch
import ./warnings

table Column | title: Str | width: ui.Length | align: ui.Align {
  piece      | "Piece"    | :fill            | :left
  at         | "At"       | :fixed(6)        | :right
  string     | "String"   | :fixed(6)        | :right
  load       | "Load"     | :fixed(6)        | :right
  mark       | "Balance"  | :fixed(7)        | :right
}

const warning_lines = 3

const good = Style { color: :green }
const caution = Style { color: :yellow }
const danger = Style { color: :red }

// This runs again after every key or timer, so it changes the state only inside a handler.
pub fn show(edit app: App) {
  ui.row(height: :fill, () => {
    if not app.is_zoomed { outline_panel(edit app) }
    sketch_panel(app)
  })

  warnings_panel(app)
  if ui.is_pressed(:char('z'), help: "zoom") { app.is_zoomed = not app.is_zoomed }
  if ui.is_pressed(:char('q'), help: "quit") { ui.quit() }
  ui.key_help()
}

fn outline_panel(edit app: App) {
  ui.panel("Outline (mm, g)", width: :fill, height: :fill, () => {
    columns = Column.all.map(column => ui.TableColumn {
      title: column.title,
      width: column.width,
      align: column.align,
    })

    app.selected = ui.table_list(
      "outline",
      columns,
      app.review.rows.size,
      app.selected,
      (row, index) => {
        cell(app.review.rows[row], Column.all[index], app.review.striking)
      },
    )
  })
}

// A warning has a mark as well as a color, for a terminal that has no colors.
fn cell(row: Row, column: Column, striking: Set<Text>) {
  (text, style) = match column {
    :piece if striking.has(row.name) => ("{row.branch}{row.name} *", danger)
    :piece => ("{row.branch}{row.name}", Style {})
    :at => (if row.at is some(at) { "{at}" } else { "" }, Style {})
    :string => ("{row.string}", Style {})
    :load => ("{row.load}", Style {})
    :mark => match row.point {
      some(point) if point.is_near_end => ("! {point.mark}", caution)
      some(point) => ("{point.mark}", Style { bold: true })
      none => ("", Style {})
    }
  }

  ui.label(text, style: style, align: column.align)
}

fn sketch_panel(app: App) {
  ui.panel("From the side", width: :fill, height: :fill, () => ui.canvas((edit frame) => {
    sketch.draw(edit frame, app.review.figures, figure => figure_style(app, figure))
  }))
}

fn figure_style(app: App, figure: sketch.Figure) -> Style {
  if figure.name == app.selected_row().name { return Style { color: :cyan, bold: true } }
  if app.review.striking.has(figure.name) { return danger }
  Style { color: if figure.form is some(form) { form_color(form) } else { :usual } }
}

// Red and yellow are kept for warnings, and cyan for the selection.
table form_color(form: Form) -> tui.Color {
  :disc or :crescent => :blue
  :leaf or :triangle => :green
  :block or :star    => :magenta
}

// The warnings about the selected piece come first, since there may not be room for them all.
fn warnings_panel(app: App) {
  (all, name) = (app.review.warnings[..], app.selected_row().name[..])
  ui.panel(all.size.with_noun("warning", "warnings"), height: :fixed(warning_lines + 2), () => {
    if all.is_empty() { ui.label(warnings.all_clear, style: good) }

    var shown = 0
    for is_selected in [true, false] {
      for warning in all {
        if shown == warning_lines { return }
        if warning.is_about(name) != is_selected { continue }
        (mark, style) = if warning is :clash(_) { ("*", danger) } else { ("!", caution) }
        ui.label("{mark} {warning.message()}", style: Style { ..style, bold: is_selected })
        shown += 1
      }
    }
  })
}
