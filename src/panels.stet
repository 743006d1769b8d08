// The three panels of the main screen: the outline, the sketch and the warnings.
import unicode
import extra/term_ui as ui
import extra/tui { Style }
import ./app { App, Review }
import ./outline { Line, Row }
import ./pieces { Form }
import ./sketch
import ./warnings { Warning }

const warning_lines = 3
const message_lines = 3

// The space that term_ui takes between a table's columns, beside it, and on each side of a panel.
const column_gap = 1
const scroll_bar = 1
const border = 1

// What's left blank after the outline's longest name, if the screen is wide enough.
const space_after_names = 7

const good = Style { color: :green }
const caution = Style { color: :yellow }
const danger = Style { color: :red }

table Column | title: Str | align: ui.Align {
  piece      | "Piece"    | :left
  at         | "At"       | :right
  string     | "String"   | :right
  load       | "Load"     | :right
  mark       | "Balance"  | :right
}

pub fn show(edit app: App) {
  ui.with_size((screen_width, _) => ui.row(height: :fill, () => {
    if app.is_zoomed { selection_keys(edit app) } else { outline_panel(edit app, screen_width) }
    sketch_panel(app)
  }))

  warnings_panel(app)
}

// Wraps a message, since a name in it may be long. It ends in … if its lines can't hold it.
pub fn message(text: Str, style: Style = Style {}, max_lines: Size = message_lines) {
  ui.column(height: :at_most(max_lines), () => ui.text(text, style: style))
}

// The outline handles these itself when it's on the screen.
fn selection_keys(edit app: App) {
  if app.selected > 0 and ui.is_pressed(:up) { app.selected -= 1 }
  if app.selected + 1 < app.review.lines.size and ui.is_pressed(:down) { app.selected += 1 }
}

// This takes the width that its text needs, but leaves the sketch a third of the screen.
fn outline_panel(edit app: App, screen_width: Size) {
  widths = Column.all.map(column => column_width(app.review, column))
  columns = Column.all.map(column => ui.TableColumn {
    title: column.title,
    width: if column is :piece { :fill } else { :fixed(widths[Int(column)]) },
    align: column.align,
  })

  figures = widths[1..]
  beside_names = figures.sum() + figures.size * column_gap + scroll_bar + 2 * border
  width = min(widths[0] + space_after_names + beside_names, screen_width * 2 / 3)
  name_width = width - beside_names
  ui.panel("Outline (mm, g)", width: :fixed(width), height: :fill, () => {
    app.selected = ui.table_list(
      "outline",
      columns,
      app.review.lines.size,
      app.selected,
      (row, index) => {
        column = Column.all[index]
        (content, style) = cell(app.review.lines[row], column, app.review.striking)
        ui.label(content.fitted(name_width), style: style, align: column.align)
      },
    )
  })
}

fn column_width(review: Review, column: Column) -> Size {
  var width = column.title.size
  for line in review.lines {
    (content, _) = cell(line, column, review.striking)
    width = max(width, content.width())
  }

  width
}

// What a cell of the outline holds. A name keeps its parts, since it may have to be cut.
type Content = plain(Text) | name(branch: Str, mark: Str, name: Str)

fn cell(line: Line, column: Column, striking: Set<Text>) -> (Content, Style) {
  match line {
    :piece(row) => piece_cell(row, column, striking.has(row.name))
    _ if column is not :piece => (:plain(""), Style {})
    :ceiling => (:plain("CEILING"), Style { dim: true })
    :pile => (:plain("PILE"), Style { dim: true })
  }
}

// A warning has a mark as well as a color, for a terminal that has no colors.
fn piece_cell(row: Row, column: Column, is_striking: Bool) -> (Content, Style) {
  match column {
    :piece if is_striking => (:name(row.branch, "* ", row.name), danger)
    :piece => (:name(row.branch, "", row.name), Style {})
    :at => (:plain(if row.at is some(at) { "{at}" } else { "" }), Style {})
    :string => (:plain("{row.string}"), Style {})
    :load => (:plain("{row.load}"), Style {})
    :mark => match row.point {
      some(point) if point.is_near_end => (:plain("! {point.mark}"), caution)
      some(point) => (:plain("{point.mark}"), Style { bold: true })
      none => (:plain(""), Style {})
    }
  }
}

// The width that it takes with nothing cut.
fn Content.width(self) -> Size {
  match self {
    :plain(text) => tui.display_width(text)
    :name(branch, mark, name) => tui.display_width("{branch}{mark}{name}")
  }
}

fn Content.fitted(take self, name_width: Int) -> Text {
  match take self {
    :plain(text) => text
    :name(branch, mark, name) => indented(branch, mark, name, name_width)
  }
}

// A deep row gives up the start of its branch, down to half of the columns, before its name is cut.
fn indented(branch: Str, mark: Str, name: Str, columns: Int) -> Text {
  spare = columns - tui.display_width("{mark}{name}")
  lead = unicode.truncate_start(branch, max(spare, columns / 2)) + mark
  lead + truncate_middle(name, columns - tui.display_width(lead))
}

// Names that are alike often differ only at one end, so both are kept.
fn truncate_middle(name: Str, columns: Int) -> Text {
  if tui.display_width(name) <= columns { return name }
  start = unicode.truncate(name, columns / 2, ellipsis: "")
  start + unicode.truncate_start(name, columns - tui.display_width(start))
}

fn sketch_panel(app: App) {
  selected = app.selected_name()
  ui.panel("From the side", width: :fill, height: :fill, () => {
    if app.studio.mobile is none {
      return ui.text(
        "Nothing hangs from the ceiling yet. Select CEILING and press r for the top rod, or select PILE and press s for a shape."
      )
    }

    ui.canvas((edit frame) => sketch.draw(edit frame, app.review.figures, figure => {
      figure_style(figure, selected == figure.name, app.review.striking.has(figure.name))
    }))
  })
}

fn figure_style(figure: sketch.Figure, is_selected: Bool, is_striking: Bool) -> Style {
  if is_selected { return Style { color: :cyan, bold: true } }
  if is_striking { return danger }
  Style { color: if figure.form is some(form) { form_color(form) } else { :usual } }
}

// Red and yellow are kept for warnings, and cyan for the selection.
table form_color(form: Form) -> tui.Color {
  :disc or :crescent => :blue
  :leaf or :triangle => :green
  :block or :star    => :magenta
}

fn warnings_panel(app: App) {
  all = app.review.warnings[..]
  var title = all.size.with_noun("warning", "warnings")
  if app.studio.drop is some(drop) { title.add(", with a {drop} mm drop") }
  ui.panel(title, height: :fixed(warning_lines + 2 * border), () => {
    if app.studio.mobile is none { return }
    if not all.is_empty() {
      ui.with_size((columns, _) => list_warnings(all, app.selected_name(), columns))
    } else if app.review.is_pile_sound {
      message(warnings.all_clear, good, warning_lines)
    } else {
      message(
        "The mobile has no warnings, but there are pieces marked * or ! in the pile.",
        max_lines: warning_lines,
      )
    }
  })
}

// The warnings about the selected piece come first, since there may not be room for them all. Only
// the first may be cut.
fn list_warnings(all: [Warning], selected: Text?, columns: Size) {
  var lines = 0
  for wants_selected in [true, false] {
    for warning in all {
      is_selected = selected is some(name) and warning.is_about(name)
      if is_selected != wants_selected { continue }
      (mark, style) = match warning {
        :too_low(_) => ("↓", caution)
        :near_end(_) => ("!", caution)
        :too_close(_) | :clash(_) => ("*", danger)
      }

      text = "{mark} {warning.message()}"
      needed = tui.wrap([tui.Run { text }], columns).size
      if lines > 0 and lines + needed > warning_lines { return }
      message(text, Style { ..style, bold: is_selected }, warning_lines)
      lines += needed
    }
  }
}
