// Draws a puzzle's grid: thin lines between cells, thick walls between cages, and the labels.
import markup { Html }
import ./drawing { bold, centered, page_width, size_to_fit }
import ./puzzle { Cage, Cell, Puzzle, Square, all_cells }

// The grid is drawn with cells of this size, and then scaled.
const unit = 100
const rim = 4

fn cell_box(cell: Cell) -> Html {
  "<rect x='{cell.column * unit}' y='{cell.row * unit}' width='{unit}' height='{unit}'/>\n"
}

// Draws a line between two corners, each named by the cell below it and to its right.
fn wall(from: Cell, to: Cell) -> Html {
  (x1, y1, x2, y2) = (from.column * unit, from.row * unit, to.column * unit, to.row * unit)
  "<line class='wall' x1='{x1}' y1='{y1}' x2='{x2}' y2='{y2}'/>\n"
}

// A cage draws its walls on the right and below. The rest are its neighbors', or the frame.
fn walls(cage: Cage, side: Size) -> List<Html> {
  var found = List<Html>()
  for cell in cage.cells {
    right = Cell { row: cell.row, column: cell.column + 1 }
    below = Cell { row: cell.row + 1, column: cell.column }
    corner = Cell { row: below.row, column: right.column }
    if right.is_inside(side) and not cage.cells.has(right) { found.push(wall(right, corner)) }
    if below.is_inside(side) and not cage.cells.has(below) { found.push(wall(below, corner)) }
  }

  found
}

fn label(cage: Cage) -> Html {
  first = cage.cells.min_by(cell => (cell.row, cell.column)) else panic("a cage has a cell")
  size = size_to_fit(cage.label(), unit - 14, 23)
  bold(cage.label(), first.column * unit + 8, first.row * unit + 5 + size, size)
}

fn numbers(answer: Square) -> List<Html> {
  all_cells(answer.rows.size).map(cell => {
    number = "{answer.at(cell)}"
    size = size_to_fit(number, unit - 16, 46)
    centered(number, cell.column * unit + unit / 2, cell.row * unit + 60 + size / 3, size)
  })
}

// Draws the grid in the middle of the page, `size` wide and high.
pub fn draw(
  puzzle: Puzzle,
  top: Int,
  size: Int,
  answer: Square? = none,
  shaded: [Cell] = [],
) -> Html {
  filled_in = if answer is some(square) { numbers(square) } else { List<Html>() }
  extent = puzzle.side() * unit
  """
    <svg x='{(page_width - size) / 2}' y='{top}' width='{size}' height='{size}'
    viewBox='{-rim} {-rim} {extent + 2 * rim} {extent + 2 * rim}'>
    <g class='shaded' fill='#e2e2e2'>
    {shaded.map(cell => cell_box(cell))}</g>
    <g fill='none' stroke='#999'>
    {all_cells(puzzle.side()).map(cell => cell_box(cell))}</g>
    <g fill='none' stroke='black' stroke-width='5' stroke-linecap='square'>
    <rect width='{extent}' height='{extent}'/>
    {puzzle.cages.flat_map(cage => walls(cage, puzzle.side()))}</g>
    {puzzle.cages.map(cage => label(cage))}{filled_in}</svg>

    """
}
