// What a puzzle is, and what it means to solve one.
import ./arithmetic { Number, Operation, makes, result_of }

pub const max_side = 12

// The numbers that go in each row and column.
pub type Numbers = List<Number>
  where 2 <= it.size <= max_side,
    every i in 0..it.size {
      every j in 0..i { it[i] != it[j] }
    }

pub data Cell { row: Size, column: Size }

pub fn Cell.is_inside(self, side: Size) -> Bool { @row < side and @column < side }

// Whether these are two cells of one row or one column, which can't hold the same number.
pub fn Cell.sees(self, other: Cell) -> Bool { (@row == other.row) != (@column == other.column) }

pub fn Cell.touches(self, other: Cell) -> Bool {
  (@row - other.row).abs() + (@column - other.column).abs() == 1
}

// This is what judges `touches`, so it mustn't call it.
spec fn share_a_side(a: Cell, b: Cell) -> Bool {
  (a.row == b.row and (a.column + 1 == b.column or b.column + 1 == a.column))
    or (a.column == b.column and (a.row + 1 == b.row or b.row + 1 == a.row))
}

// Whether you can walk from any of the cells to any other without leaving them. Two steps are
// enough for a cage of three.
pub spec fn are_joined(cells: [Cell]) -> Bool {
  every from in cells {
    every to in cells {
      from == to
        or share_a_side(from, to)
        or any between in cells { share_a_side(from, between) and share_a_side(between, to) }
    }
  }
}

// Whether the cells could be a cage: up to three different cells, joined along their sides.
pub fn is_one_piece(cells: [Cell]) -> Bool {
  claim result == (1 <= cells.size <= 3 and cells.all_distinct(cell => cell) and are_joined(cells))

  match cells {
    [_] => true
    [a, b] => a.touches(b)
    [a, b, c] => a != b
      and b != c
      and a != c
      and Int(a.touches(b)) + Int(b.touches(c)) + Int(a.touches(c)) == 2
    else => false
  }
}

// Returns a square's cells in reading order.
pub fn all_cells(side: Size) -> List<Cell> {
  List.filled_by(side * side, at => Cell { row: at / side, column: at % side })
}

// A cage of one cell has no operation, and its result is the cell's number.
pub data Cage { cells: List<Cell>, operation: Operation?, result: Int }

pub fn Cage.label(self) -> Text {
  if @operation is some(operation) { "{@result}{operation.symbol}" } else { "{@result}" }
}

pub data Puzzle { numbers: Numbers, cages: List<Cage> }

pub fn Puzzle.side(self) -> Size { @numbers.size }

pub fn Puzzle.given_count(self) -> Size { @cages.count(cage => cage.cells.size == 1) }

// Whether over a third of the cells show their number.
pub fn Puzzle.gives_much_away(self) -> Bool { 3 * @given_count() > @side() * @side() }

// A filled square, which may or may not be right.
pub data Square { rows: List<List<Number>> }

pub fn Square.at(self, cell: Cell) -> Number { @rows[cell.row][cell.column] }

pub fn Square.numbers_in(self, cells: [Cell]) -> List<Number> { cells.map(cell => @at(cell)) }

// Returns the cage that these cells make, or none if the operation doesn't suit their numbers.
pub fn Square.cage(self, cells: [Cell], operation: Operation?) -> Cage? {
  Cage { cells, operation, result: try result_of(operation, @numbers_in(cells)) }
}

// Whether the square has each of the numbers once in every row and every column, and no others.
pub spec fn is_latin(square: Square, numbers: [Number]) -> Bool {
  side = numbers.size
  rows = square.rows
  if rows.size != side or any row in rows { row.size != side } { return false }

  only_these = every i in 0..side {
    every j in 0..side { numbers.has(rows[i][j]) }
  }

  none_missing = every i in 0..side {
    every number in numbers {
      (any j in 0..side { rows[i][j] == number }) and (any j in 0..side { rows[j][i] == number })
    }
  }

  none_twice = every i in 0..side {
    every j in 0..side {
      every k in 0..j { rows[i][j] != rows[i][k] and rows[j][i] != rows[k][i] }
    }
  }

  only_these and none_missing and none_twice
}

pub spec fn meets(square: Square, cage: Cage) -> Bool {
  (every cell in cage.cells {
    cell.row < square.rows.size and cell.column < square.rows[cell.row].size
  })
    and makes(
      cage.operation,
      cage.cells.map(cell => square.rows[cell.row][cell.column]),
      cage.result,
    )
}

pub spec fn solves(square: Square, puzzle: Puzzle) -> Bool {
  is_latin(square, puzzle.numbers) and every cage in puzzle.cages { meets(square, cage) }
}

fn Square.has_each_once(self, numbers: Numbers) -> Bool {
  claim result == is_latin(self, numbers)

  side = numbers.size
  if @rows.size != side or @rows.any(row => row.size != side) { return false }
  for i in 0..side {
    for j in 0..side {
      if not numbers.has(@rows[i][j]) { return false }
      if not @rows[i].has(numbers[j]) or not @rows.any(row => row[i] == numbers[j]) { return false }
      for k in 0..j {
        if @rows[i][j] == @rows[i][k] or @rows[j][i] == @rows[k][i] { return false }
      }
    }
  }

  true
}

pub fn Puzzle.is_solved_by(self, square: Square) -> Bool {
  claim result == solves(square, self)

  square.has_each_once(@numbers) and @cages.all(cage => {
    cage.cells.all(cell => cell.is_inside(@side()))
      and result_of(cage.operation, square.numbers_in(cage.cells)) == cage.result
  })
}
