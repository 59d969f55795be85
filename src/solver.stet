// Solves a puzzle as a pupil would, by crossing out pencil marks. It never guesses, so a puzzle
// that it finishes has no second solution, and can be done in class by reasoning alone.
import ./arithmetic { Number, result_of }
import ./puzzle { Cage, Cell, Puzzle, Square, solves }

// For each cell, the numbers that it could still hold.
data Marks { rows: List<List<List<Number>>> }

// One way to fill a cage: a number for each of its cells.
type Filling = List<Number>

fn is_filling(cage: Cage, numbers: [Number]) -> Bool {
  result_of(cage.operation, numbers) == cage.result
}

// Returns every way to make the cage's result from its cells' marks.
fn Marks.fillings(self, cage: Cage) -> List<Filling> {
  var found = List<Filling>()
  match cage.cells {
    [_] => if Number.of(cage.result) is some(x) { found.push([x]) }
    [a, b] => for x in @rows[a.row][a.column] {
      for y in @rows[b.row][b.column] {
        if x == y and a.sees(b) { continue }
        if is_filling(cage, [x, y]) { found.push([x, y]) }
      }
    }
    [a, b, c] => for x in @rows[a.row][a.column] {
      for y in @rows[b.row][b.column] {
        if x == y and a.sees(b) { continue }
        for z in @rows[c.row][c.column] {
          if (x == z and a.sees(c)) or (y == z and b.sees(c)) { continue }
          if is_filling(cage, [x, y, z]) { found.push([x, y, z]) }
        }
      }
    }
    else => {}
  }

  found
}

// Whether a cell can't hold the number once the cage is filled this way.
fn clashes(cells: [Cell], filling: [Number], cell: Cell, number: Number) -> Bool {
  for i, caged in cells {
    if caged == cell and filling[i] != number { return true }
    if caged.sees(cell) and filling[i] == number { return true }
  }

  false
}

fn Marks.cross_out_clashes(edit self, cells: [Cell], fillings: [Filling], cell: Cell) {
  @rows[cell.row][cell.column].retain(number => {
    fillings.any(filling => not clashes(cells, filling, cell, number))
  })
}

// Crosses out each mark, in the cage or in line with it, that no way of filling the cage allows.
fn Marks.apply_cage(edit self, cage: Cage, fillings: [Filling]) {
  for caged in cage.cells {
    for i in 0..@rows.size {
      @cross_out_clashes(cage.cells, fillings, Cell { row: caged.row, column: i })
      @cross_out_clashes(cage.cells, fillings, Cell { row: i, column: caged.column })
    }
  }
}

// Whether the number has nowhere else to go in the cell's row, or nowhere else in its column.
fn Marks.is_only_place(self, cell: Cell, number: Number) -> Bool {
  var is_elsewhere_in_row = false, is_elsewhere_in_column = false
  for i in 0..@rows.size {
    if i != cell.column and @rows[cell.row][i].has(number) { is_elsewhere_in_row = true }
    if i != cell.row and @rows[i][cell.column].has(number) { is_elsewhere_in_column = true }
    if is_elsewhere_in_row and is_elsewhere_in_column { return false }
  }

  true
}

fn Marks.apply_only_place(edit self, cell: Cell) {
  marks = @rows[cell.row][cell.column]
  if marks.size == 1 { return }
  forced = marks.first_where(number => @is_only_place(cell, number)) else return
  @rows[cell.row][cell.column] = [forced]
}

fn Marks.count(self) -> Int { @rows.sum(row => row.sum(marks => marks.size)) }

// Returns the puzzle's solution, or none if it has several or none, or needs a guess.
pub fn solve(puzzle: Puzzle) -> Square? {
  claim if result is some(square) { solves(square, puzzle) }

  side = puzzle.side()
  if not puzzle.cages.all(cage => cage.cells.all(cell => cell.is_inside(side))) { return none }

  var marks = Marks { rows: List.filled(side, List.filled(side, puzzle.numbers)) }
  var ways_applied = List<Size?>.filled(puzzle.cages.size, none)
  loop {
    before = marks.count()
    for at, cage in puzzle.cages {
      // A cage has nothing new to say until it has lost a filling.
      fillings = marks.fillings(cage)
      if ways_applied[at] != fillings.size { marks.apply_cage(cage, fillings) }
      ways_applied[at] = fillings.size
    }

    for row in 0..side {
      for column in 0..side { marks.apply_only_place(Cell { row, column }) }
    }

    if marks.count() == before { break }
  }

  if not marks.rows.all(row => row.all(left => left.size == 1)) { return none }
  square = Square { rows: marks.rows.map(row => row.map(left => left[0])) }
  if puzzle.is_solved_by(square) { square } else { none }
}
