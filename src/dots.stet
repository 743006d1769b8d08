// A picture made of Braille characters, each of which holds two dots across and four down. That
// makes the dots about square.
import extra/tui { Frame, Style }

pub const per_column = 2
pub const per_row = 4

const braille_blank = 0x2800
const braille_bits: [[u8; 2]; 4] = [[0x01, 0x08], [0x02, 0x10], [0x04, 0x20], [0x40, 0x80]]

// A cell has one style, which is that of the last dot put in it.
data Cell { bits: u8 = 0, style: Style = Style {}, has_text: Bool = false }

pub type Dots { columns: Size, rows: Size, cells: List<Cell> }

pub fn Dots.new(columns: Size, rows: Size) -> Dots {
  Dots { columns, rows, cells: List.filled(columns * rows, Cell {}) }
}

// A dot outside the picture isn't drawn.
pub fn Dots.put(edit self, x: Int, y: Int, style: Style) {
  index = @index_of(x.floor_div(per_column), y.floor_div(per_row)) else return
  @cells[index].bits |= braille_bits[y % per_row][x % per_column]
  @cells[index].style = style
}

// Sets aside some cells of one row for text. Returns false if any is taken, or outside the picture.
pub fn Dots.reserve(edit self, column: Int, row: Int, width: Size) -> Bool {
  first = @index_of(column, row) else return false
  if column + width > @columns { return false }
  if @cells[first..first + width].any(cell => cell.bits != 0 or cell.has_text) { return false }
  for edit cell in @cells[first..first + width] { cell.has_text = true }
  true
}

pub fn Dots.draw(self, edit frame: Frame) {
  for index, cell in @cells {
    if cell.bits == 0 { continue }
    char = Char.of(u32(braille_blank + Int(cell.bits))) else panic("Braille has every pattern")
    frame.put(index % @columns, index / @columns, "{char}", cell.style)
  }
}

fn Dots.index_of(self, column: Int, row: Int) -> Int? {
  if 0 <= column < @columns and 0 <= row < @rows { row * @columns + column } else { none }
}
