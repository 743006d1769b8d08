// What the screen shows, and what each key does.
import extra/term_ui as ui
import ./app { App }
import ./outline { Row }

table Column | title: Str | width: ui.Length | align: ui.Align {
  piece      | "Piece"    | :fill            | :left
  at         | "At"       | :fixed(6)        | :right
  string     | "String"   | :fixed(6)        | :right
  load       | "Load"     | :fixed(6)        | :right
  mark       | "Balance"  | :fixed(7)        | :right
}

// This runs again after every key or timer, so it changes the state only inside a handler.
pub fn show(edit app: App) {
  ui.panel("Outline (mm, g)", height: :fill, () => {
    columns = Column.all.map(column => ui.TableColumn {
      title: column.title,
      width: column.width,
      align: column.align,
    })

    app.selected = ui.table_list("outline", columns, app.rows.size, app.selected, (row, index) => {
      column = Column.all[index]
      ui.label(cell(app.rows[row], column), align: column.align)
    })
  })

  if ui.is_pressed(:char('q'), help: "quit") { ui.quit() }
  ui.key_help()
}

fn cell(row: Row, column: Column) -> Text {
  match column {
    :piece => "{row.branch}{row.name}"
    :at => if row.at is some(at) { "{at}" } else { "" }
    :string => "{row.string}"
    :load => "{row.load}"
    :mark => match row.point {
      some(point) if point.is_near_end => "! {point.mark}"
      some(point) => "{point.mark}"
      none => ""
    }
  }
}
