// The three panels of the main screen: the outline, the sketch and the warnings.
import unicode
import extra/term_ui as ui
import extra/tui { Style }
import ./app { App, Review }
import ./outline { Line, Row }
import ./pieces { Form }
import ./sketch
import ./warnings { Warning }

const warning_lines = 3
const message_lines = 3

const good = Style { color: :green }
const caution = Style { color: :yellow }
const danger = Style { color: :red }

table Column | title: Str | align: ui.Align {
  piece      | "Piece"    | :left
  at         | "At"       | :right
  string     | "String"   | :right
  load       | "Load"     | :right
  mark       | "Balance"  | :right
}

pub fn show(edit app: App) {
  ui.with_size((screen_width, _) => ui.row(height: :fill, () => {
    if app.is_zoomed { selection_keys(edit app) } else { outline_panel(edit app, screen_width) }
    sketch_panel(app)
  }))

  warnings_panel(app)
}

// Wraps a message, since a name in it may be long. It ends in … if its lines can't hold it.
pub fn message(text: Str, style: Style = Style {}) {
  ui.column(height: :at_most(message_lines), () => ui.text(text, style: style))
}

// The outline handles these itself when it's on the screen.
fn selection_keys(edit app: App) {
  if app.selected > 0 and ui.is_pressed(:up) { app.selected -= 1 }
  if app.selected + 1 < app.review.lines.size and ui.is_pressed(:down) { app.selected += 1 }
}

// This takes the width that its text needs, but leaves the sketch a third of the screen.
fn outline_panel(edit app: App, screen_width: Size) {
  widths = Column.all.map(column => column_width(app.review, column))
  columns = Column.all.map(column => ui.TableColumn {
    title: column.title,
    width: if column is :piece { :fill } else { :fixed(widths[Int(column)]) },
    align: column.align,
  })

  // Besides the text, there are the gaps between columns, a scroll bar and the border.
  width = min(widths.sum() + 2 * widths.size + 4, screen_width * 2 / 3)

  // The first column gets what's left by the others, a gap before each, the scroll bar and border.
  name_room = width - widths[1..].sum() - (widths.size - 1) - 3
  ui.panel("Outline (mm, g)", width: :fixed(width), height: :fill, () => {
    app.selected = ui.table_list(
      "outline",
      columns,
      app.review.lines.size,
      app.selected,
      (row, index) => {
        (text, style) =
          cell(app.review.lines[row], Column.all[index], app.review.striking, name_room)
        ui.label(text, style: style, align: Column.all[index].align)
      },
    )
  })
}

fn column_width(review: Review, column: Column) -> Size {
  var width = column.title.size
  for line in review.lines {
    width = max(width, tui.display_width(cell(line, column, review.striking).0))
  }

  width
}

fn cell(line: Line, column: Column, striking: Set<Text>, name_room: Int? = none) -> (Text, Style) {
  match line {
    :piece(row) => piece_cell(row, column, striking.has(row.name), name_room)
    _ if column is not :piece => ("", Style {})
    :ceiling => ("CEILING", Style { dim: true })
    :pile => ("PILE", Style { dim: true })
  }
}

// A warning has a mark as well as a color, for a terminal that has no colors.
fn piece_cell(row: Row, column: Column, is_striking: Bool, name_room: Int?) -> (Text, Style) {
  match column {
    :piece if is_striking => (indented(row.branch, "* ", row.name, name_room), danger)
    :piece => (indented(row.branch, "", row.name, name_room), Style {})
    :at => (if row.at is some(at) { "{at}" } else { "" }, Style {})
    :string => ("{row.string}", Style {})
    :load => ("{row.load}", Style {})
    :mark => match row.point {
      some(point) if point.is_near_end => ("! {point.mark}", caution)
      some(point) => ("{point.mark}", Style { bold: true })
      none => ("", Style {})
    }
  }
}

// A deep row gives up the start of its branch, down to half of the room, before its name is cut.
fn indented(branch: Str, mark: Str, name: Str, room: Int?) -> Text {
  columns = room else return "{branch}{mark}{name}"
  spare = columns - tui.display_width("{mark}{name}")
  lead = unicode.truncate_start(branch, max(spare, columns / 2)) + mark
  lead + truncate_middle(name, columns - tui.display_width(lead))
}

// Names that are alike often differ only at one end, so both are kept.
fn truncate_middle(name: Str, columns: Int) -> Text {
  if tui.display_width(name) <= columns { return name }
  start = unicode.truncate(name, columns / 2, ellipsis: "")
  start + unicode.truncate_start(name, columns - tui.display_width(start))
}

fn sketch_panel(app: App) {
  selected = app.selected_name()
  ui.panel("From the side", width: :fill, height: :fill, () => {
    if app.studio.mobile is none {
      return ui.text(
        "Nothing hangs from the ceiling yet. Select CEILING and press r for the top rod, or select PILE and press s for a shape."
      )
    }

    ui.canvas((edit frame) => sketch.draw(edit frame, app.review.figures, figure => {
      figure_style(figure, selected == figure.name, app.review.striking.has(figure.name))
    }))
  })
}

fn figure_style(figure: sketch.Figure, is_selected: Bool, is_striking: Bool) -> Style {
  if is_selected { return Style { color: :cyan, bold: true } }
  if is_striking { return danger }
  Style { color: if figure.form is some(form) { form_color(form) } else { :usual } }
}

// Red and yellow are kept for warnings, and cyan for the selection.
table form_color(form: Form) -> tui.Color {
  :disc or :crescent => :blue
  :leaf or :triangle => :green
  :block or :star    => :magenta
}

fn warnings_panel(app: App) {
  all = app.review.warnings[..]
  var title = all.size.with_noun("warning", "warnings")
  if app.studio.drop is some(drop) { title.add(", with a {drop} mm drop") }
  ui.panel(title, height: :fixed(warning_lines + 2), () => {
    if app.studio.mobile is none { return }
    if not all.is_empty() {
      ui.with_size((columns, _) => list_warnings(all, app.selected_name(), columns))
    } else if app.review.is_pile_sound {
      message(warnings.all_clear, good)
    } else {
      message("The mobile has no warnings, but there are pieces marked * or ! in the pile.")
    }
  })
}

// The warnings about the selected piece come first, since there may not be room for them all. Only
// the first may be cut.
fn list_warnings(all: [Warning], selected: Text?, columns: Size) {
  var lines = 0
  for wants_selected in [true, false] {
    for warning in all {
      is_selected = selected is some(name) and warning.is_about(name)
      if is_selected != wants_selected { continue }
      (mark, style) = match warning {
        :too_low(_) => ("↓", caution)
        :near_end(_) => ("!", caution)
        :too_close(_) | :clash(_) => ("*", danger)
      }

      text = "{mark} {warning.message()}"
      needed = tui.wrap([tui.Run { text }], columns).size
      if lines > 0 and lines + needed > warning_lines { return }
      message(text, Style { ..style, bold: is_selected })
      lines += needed
    }
  }
}
