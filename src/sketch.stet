// Draws a mobile from the side, to scale, with every arm turned flat to the viewer.
import extra/tui { Frame, Style }
import ./balance
import ./dots { Dots }
import ./pieces { Form, Piece }

// Where a piece is, in millimetres to the right of the hook and below it.
pub data Figure {
  name: Text,
  // A rod has none.
  form: Form?,
  string_x: Int,
  string_top: Int,
  left: Int,
  right: Int,
  top: Int,
  bottom: Int,
}

pub fn figures(mobile: Piece) -> List<Figure> {
  var placed = List<Figure>()
  add_figures(edit placed, mobile, 0, 0)
  placed
}

fn add_figures(edit placed: List<Figure>, piece: Piece, string_x: Int, string_top: Int) {
  (left, width, form): (Int, Int, Form?) = match piece.body {
    :shape(shape) => (string_x - shape.width / 2, shape.width, shape.form)
    :rod(rod) => (string_x - balance.point(rod).mark, rod.length, none)
  }

  top = string_top + piece.string
  placed.push(Figure {
    name: piece.name,
    form,
    string_x,
    string_top,
    left,
    right: left + width,
    top,
    bottom: top + piece.height(),
  })

  :rod(rod) = piece.body else return
  for hanger in rod.hangers {
    add_figures(edit placed, hanger.piece, left + hanger.at, top)
  }
}

// Turns millimetres into dots.
data Scale { dots_per_mm: F64, hook_x: F64 }

fn Scale.x(self, mm: Int) -> Int { nearest_dot(@hook_x + F64(mm) * @dots_per_mm) }
fn Scale.y(self, mm: Int) -> Int { nearest_dot(F64(mm) * @dots_per_mm) }
fn nearest_dot(dot: F64) -> Int { dot.round().to_int() else panic("the scale fits the frame") }

// The largest scale that shows it all, with a column to spare at each side and a row for names at
// the bottom. There's none if there's nothing to draw, or no room.
fn fitting_scale(placed: [Figure], columns: Size, rows: Size) -> Scale? {
  left = try placed.map(figure => figure.left).min()
  right = try placed.map(figure => figure.right).max()
  bottom = try placed.map(figure => figure.bottom).max()
  (across, down) = ((columns - 2) * dots.per_column - 1, (rows - 1) * dots.per_row - 1)
  if across <= 0 or down <= 0 { return none }

  dots_per_mm = min(F64(across) / F64(right - left), F64(down) / F64(bottom))
  middle = F64(columns * dots.per_column - 1) / 2.0
  Scale { dots_per_mm, hook_x: middle - F64(left + right) / 2.0 * dots_per_mm }
}

pub fn draw(edit frame: Frame, placed: [Figure], style_of: fn(Figure) -> Style) {
  scale = fitting_scale(placed, frame.columns, frame.rows) else return
  var picture = Dots.new(frame.columns, frame.rows)
  for figure in placed {
    for y in scale.y(figure.string_top)..=scale.y(figure.top) {
      picture.put(scale.x(figure.string_x), y, Style { dim: true })
    }
  }

  for figure in placed { fill(edit picture, figure, scale, style_of(figure)) }
  picture.draw(edit frame)
  for figure in placed {
    label(edit frame, edit picture, figure, scale, style_of(figure))
  }
}

fn fill(edit picture: Dots, figure: Figure, scale: Scale, style: Style) {
  (left, top) = (scale.x(figure.left), scale.y(figure.top))
  (width, height) = (scale.x(figure.right) - left + 1, scale.y(figure.bottom) - top + 1)
  for y in 0..height {
    for x in 0..width {
      (across, down) = (F64(2 * x + 1) / F64(width) - 1.0, F64(2 * y + 1) / F64(height) - 1.0)

      // An outline means nothing in a few dots, and might miss them all.
      is_solid = min(width, height) < 3 or covers(figure.form else :block, across, down)
      if is_solid { picture.put(left + x, top + y, style) }
    }
  }
}

// Whether a form covers this point of its box, where x and y run from -1 to 1, and y points down.
fn covers(form: Form, x: F64, y: F64) -> Bool {
  match form {
    :disc => x.hypot(y) <= 1.0
    :leaf => x.abs() <= (1.0 - y * y) * (1.0 + 0.3 * y)
    :triangle => x.abs() <= (y + 1.0) / 2.0
    :block => true
    :crescent => x.hypot(y) <= 1.0 and (x - 0.65).hypot(y) > 0.85
    :star => x.abs().pow(0.7) + y.abs().pow(0.7) <= 1.05
  }
}

// Writes the name at the first place beside the piece where it hides nothing, if there is one.
fn label(edit frame: Frame, edit picture: Dots, figure: Figure, scale: Scale, style: Style) {
  width = tui.display_width(figure.name)
  string = scale.x(figure.string_x) / dots.per_column
  (left, right) = (scale.x(figure.left) / dots.per_column, scale.x(figure.right) / dots.per_column)
  (top, bottom) = (scale.y(figure.top) / dots.per_row, scale.y(figure.bottom) / dots.per_row)
  places = if figure.form is none {
    [(string + 2, top - 1), (string - 1 - width, top - 1), (string + 1, top + 1), (right + 2, top)]
  } else {
    [
      (string - width / 2, bottom + 1),
      (right + 1, bottom),
      (left - width, bottom),
      (left, bottom + 1),
    ]
  }

  for (column, row) in places {
    if picture.reserve(column, row, width) { return frame.put(column, row, figure.name, style) }
  }
}
