// Draws the plane in terminal cells: braille dots for stars, and box lines for squares.
import extra/tui { Color, Frame, Style }
import ./camera { Camera }
import ./square { Square }
import ./vector { Vector }

pub const sky: Color = :numbered(16)
const line_color: Color = :numbered(242)

// A cell's lines are a set of these arms, which indexes the glyphs below.
const north: u8 = 1
const east: u8 = 2
const south: u8 = 4
const west: u8 = 8
const thin_glyphs = " ╵╶└╷│┌├╴┘─┴┐┤┬┼".char_list()
const heavy_glyphs = " ╹╺┗╻┃┏┣╸┛━┻┓┫┳╋".char_list()

// The bit for each dot of a braille character, by row and then column.
const dot_bits: [[u8; 2]; 4] = [[0x01, 0x08], [0x02, 0x10], [0x04, 0x20], [0x40, 0x80]]

// A cell shows the first of these that it has: a mark, dots on heavy lines, heavy lines, dots,
// thin lines.
data Cell {
  mark: Char? = none,
  mark_color: Color = :usual,
  heavy: u8 = 0,
  dots_on_heavy: u8 = 0,
  dots: u8 = 0,
  dot_color: Color = :usual,
  thin: u8 = 0,
  background: Color = sky,
}

pub const highlight: Color = :numbered(220)

// This is behind a star that takes the place of a heavy line, so that the square can still be seen.
const heavy_shade: Color = :numbered(94)

type Weight = thin | heavy

// Places the plane on a grid of cells, each of which is twice as tall as it's wide.
pub data Projection { camera: Camera, columns: Size, rows: Size }

// Returns how many rows a length covers.
fn Projection.in_rows(self, length: F64) -> F64 {
  length / @camera.span * F64(max(min(@rows - 1, (@columns - 1) / 2), 1))
}

// Returns a column and a row, with fractions.
fn Projection.locate(self, point: Vector) -> (F64, F64) {
  offset = @camera.offset_of(point)
  (F64(@columns) / 2.0 + 2.0 * @in_rows(offset.x), F64(@rows) / 2.0 - @in_rows(offset.y))
}

// Returns the point at the middle of a cell.
pub fn Projection.point_at(self, column: Int, row: Int) -> Vector {
  across = (F64(column) + 0.5 - F64(@columns) / 2.0) / 2.0
  up = F64(@rows) / 2.0 - F64(row) - 0.5
  @camera.middle().plus(Vector { x: across, y: up }.times(1.0 / @in_rows(1.0)))
}

// A point that's out of sight gets a cell just beyond the edge.
pub fn Projection.cell_of(self, point: Vector) -> (Int, Int) {
  (column, row) = @locate(point)
  (column.floor().to_int_clamped(-1, @columns), row.floor().to_int_clamped(-1, @rows))
}

// Returns the bit of the point's dot within its cell.
fn Projection.dot_of(self, point: Vector) -> u8 {
  (x, y) = @locate(point)
  across = (2.0 * (x - x.floor())).to_int_clamped(0, 1)
  down = (4.0 * (y - y.floor())).to_int_clamped(0, 3)
  dot_bits[down][across]
}

// Returns the left column, the top row, the right column and the bottom row.
fn Projection.cells_of(self, square: Square) -> (Int, Int, Int, Int) {
  (left, top) = @cell_of(Vector { x: square.left, y: square.top })
  (right, bottom) = @cell_of(Vector { x: square.right, y: square.bottom })
  (left, top, right, bottom)
}

pub type Plot { projection: Projection, cells: List<Cell> }

pub fn Plot.new(projection: Projection) -> Plot {
  Plot { projection, cells: List.filled(projection.columns * projection.rows, Cell {}) }
}

// Returns none for a cell that's out of sight.
fn Plot.index_of(self, column: Int, row: Int) -> Size? {
  is_in_sight = 0 <= column < @projection.columns and 0 <= row < @projection.rows
  if is_in_sight { row * @projection.columns + column } else { none }
}

fn Plot.change(edit self, column: Int, row: Int, apply: fn(edit Cell)) {
  if @index_of(column, row) is some(at) { apply(edit @cells[at]) }
}

fn Plot.has_dots_in_cell_of(self, point: Vector) -> Bool {
  (column, row) = @projection.cell_of(point)
  @index_of(column, row) is some(at) and @cells[at].dots != 0
}

// Returns true if the square is large enough that lines across it would leave room for its stars.
pub fn Plot.resolves(self, square: Square) -> Bool { @projection.in_rows(square.side()) >= 3.0 }

// A cell has one color, which is that of its latest dot.
pub fn Plot.dot(edit self, point: Vector, color: Color) {
  (column, row) = @projection.cell_of(point)
  bit = @projection.dot_of(point)
  @change(column, row, cell => {
    cell.dots |= bit
    cell.dot_color = color
  })
}

// If a heavy line has been drawn through the point's cell, shows the point there instead.
pub fn Plot.uncover(edit self, point: Vector, color: Color) {
  (column, row) = @projection.cell_of(point)
  bit = @projection.dot_of(point)
  @change(column, row, cell => if cell.heavy != 0 {
    cell.dots_on_heavy |= bit
    cell.dot_color = color
  })
}

pub fn Plot.mark(edit self, point: Vector, mark: Char, color: Color) {
  (column, row) = @projection.cell_of(point)
  @mark_cell(column, row, mark, color)
}

// Marks the cells on either side of a point that's in sight, which leaves its own mark showing.
pub fn Plot.bracket(edit self, point: Vector, color: Color) {
  (column, row) = @projection.cell_of(point)
  if not 0 <= column < @projection.columns { return }
  @mark_cell(column - 1, row, '[', color)
  @mark_cell(column + 1, row, ']', color)
}

fn Plot.mark_cell(edit self, column: Int, row: Int, mark: Char, color: Color) {
  @change(column, row, cell => {
    cell.mark = mark
    cell.mark_color = color
  })
}

// Draws a dotted line, through the cells that have no dots yet.
pub fn Plot.connect(edit self, from: Vector, to: Vector) {
  offset = to.minus(from)

  // `from` is in sight, so the line has left the plot after this many rows.
  length = @projection.in_rows(offset.length())
  visible = min(length, F64(@projection.columns + @projection.rows))
  for at in 1..(visible * 2.0).to_int_clamped() {
    point = from.plus(offset.times(F64(at) / 2.0 / length))
    if not @has_dots_in_cell_of(point) { @dot(point, highlight) }
  }
}

// Colors the background inside a square's lines, or the middle cell of one too small to have any.
pub fn Plot.shade(edit self, square: Square, color: Color) {
  (left, top, right, bottom) = @projection.cells_of(square)
  for row in top + 1..bottom {
    for column in left + 1..right { @change(column, row, cell => cell.background = color) }
  }

  (column, row) = @projection.cell_of(square.middle())
  @change(column, row, cell => cell.background = color)
}

pub fn Plot.outline(edit self, square: Square) { @border(square, :thin) }

pub fn Plot.emphasize(edit self, square: Square) { @border(square, :heavy) }

// Draws the cross that quarters a square.
pub fn Plot.divide(edit self, square: Square) {
  if not @resolves(square) { return }
  (left, top, right, bottom) = @projection.cells_of(square)
  (column, row) = @projection.cell_of(square.middle())
  @line_across(row, left, right, :thin)
  @line_down(column, top, bottom, :thin)
}

fn Plot.border(edit self, square: Square, weight: Weight) {
  (left, top, right, bottom) = @projection.cells_of(square)
  for row in [top, bottom] { @line_across(row, left, right, weight) }
  for column in [left, right] { @line_down(column, top, bottom, weight) }
}

fn Plot.line_across(edit self, row: Int, left: Int, right: Int, weight: Weight) {
  for column in left..right {
    @add_arm(column, row, east, weight)
    @add_arm(column + 1, row, west, weight)
  }
}

fn Plot.line_down(edit self, column: Int, top: Int, bottom: Int, weight: Weight) {
  for row in top..bottom {
    @add_arm(column, row, south, weight)
    @add_arm(column, row + 1, north, weight)
  }
}

fn Plot.add_arm(edit self, column: Int, row: Int, arm: u8, weight: Weight) {
  @change(column, row, cell => match weight {
    :thin => cell.thin |= arm
    :heavy => cell.heavy |= arm
  })
}

pub fn Plot.paint(self, edit frame: Frame) {
  for at, cell in @cells {
    (glyph, style) = cell.appearance()
    frame.put(at % @projection.columns, at / @projection.columns, "{glyph}", style)
  }
}

fn Cell.appearance(self) -> (Char, Style) {
  background = @background
  if @mark is some(mark) {
    return (mark, Style { color: @mark_color, background, bold: true })
  }

  if @dots_on_heavy != 0 {
    return (
      braille(@dots_on_heavy),
      Style { color: @dot_color, background: heavy_shade, bold: true },
    )
  }

  if @heavy != 0 {
    return (heavy_glyphs[@heavy], Style { color: highlight, background })
  }

  if @dots != 0 {
    return (braille(@dots), Style { color: @dot_color, background })
  }

  (thin_glyphs[@thin], Style { color: line_color, background })
}

fn braille(dots: u8) -> Char {
  Char.of(0x2800 + u32(dots)) else panic("braille has all 256 patterns")
}
