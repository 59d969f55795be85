// What it means to solve a puzzle without guessing. A pupil pencils every number into every cell,
// and crosses marks out by two rules, one about cages and one about rows and columns. This judges
// the solver, so it mustn't call the solver's functions.
part of solver

spec fn has_side(marks: Marks, side: Int) -> Bool {
  marks.rows.size == side and every row in 0..side { marks.rows[row].size == side }
}

spec fn has_mark(marks: Marks, cell: Cell, number: Number) -> Bool {
  cell.row < marks.rows.size
    and cell.column < marks.rows[cell.row].size
    and marks.rows[cell.row][cell.column].has(number)
}

// Whether the cell could hold the number, if these cells held the numbers of `way`.
spec fn leaves_room(cells: [Cell], way: [Number], cell: Cell, number: Number) -> Bool {
  way.size == cells.size and every i in 0..cells.size {
    if cells[i] == cell {
      way[i] == number
    } else {
      way[i] != number or (cells[i].row != cell.row and cells[i].column != cell.column)
    }
  }
}

// Whether these numbers are still marked in the cage's cells, make its result, and don't repeat in
// a row or a column.
spec fn is_way(marks: Marks, cage: Cage, way: [Number]) -> Bool {
  way.size == cage.cells.size
    and makes(cage.operation, way, cage.result)
    and every i in 0..way.size {
      has_mark(marks, cage.cells[i], way[i]) and leaves_room(cage.cells, way, cage.cells[i], way[i])
    }
}

// The first rule crosses out a mark that no way of filling some one cage leaves room for.
spec fn cage_is_spent(marks: Marks, cage: Cage) -> Bool {
  every cell: Cell {
    every number: Number {
      if has_mark(marks, cell, number) {
        any way: List<Number> {
          is_way(marks, cage, way) and leaves_room(cage.cells, way, cell, number)
        }
      }
    }
  }
}

// Whether no other cell of the row has this mark, or no other cell of the column.
spec fn has_no_other_place(marks: Marks, cell: Cell, number: Number) -> Bool {
  (every i in 0..marks.rows.size {
    i == cell.column or not has_mark(marks, Cell { row: cell.row, column: i }, number)
  })
    or every i in 0..marks.rows.size {
      i == cell.row or not has_mark(marks, Cell { row: i, column: cell.column }, number)
    }
}

// The second rule puts a number in its only place, and crosses out that cell's other marks.
spec fn places_are_spent(marks: Marks, numbers: [Number]) -> Bool {
  every cell: Cell {
    every number in numbers {
      every other: Number {
        if has_no_other_place(marks, cell, number) and has_mark(marks, cell, other) {
          other == number
        }
      }
    }
  }
}

// Whether these are marks for the puzzle, and neither rule can cross out any more of them.
spec fn is_dead_end(marks: Marks, puzzle: Puzzle) -> Bool {
  has_side(marks, puzzle.numbers.size)
    and (every cell: Cell {
      every number: Number {
        if has_mark(marks, cell, number) { puzzle.numbers.has(number) }
      }
    })
    and (every cage in puzzle.cages { cage_is_spent(marks, cage) })
    and places_are_spent(marks, puzzle.numbers)
}

// In whatever order a pupil uses the rules, they don't run out while a wrong mark is left.
pub spec fn needs_no_guess(puzzle: Puzzle, answer: Square) -> Bool {
  every marks: Marks {
    every cell: Cell {
      every number: Number {
        if is_dead_end(marks, puzzle) and has_mark(marks, cell, number) {
          cell.row < answer.rows.size
            and cell.column < answer.rows[cell.row].size
            and answer.rows[cell.row][cell.column] == number
        }
      }
    }
  }
}

// The rules never cross out a mark of a solution. So dead ends do exist, and `needs_no_guess` can't
// be true just for want of one.
pub proof fn solution_is_dead_end(puzzle: Puzzle, square: Square, marks: Marks) {
  require solves(square, puzzle), has_side(marks, puzzle.side())
  require every cell: Cell {
    every number: Number {
      has_mark(marks, cell, number)
        == (cell.is_inside(puzzle.side()) and square.rows[cell.row][cell.column] == number)
    }
  }

  claim is_dead_end(marks, puzzle)

  prove has_no_repeat(square)
  prove every cage in puzzle.cages { cage_is_spent(marks, cage) } by {
    way = cage.cells.map(cell => square.rows[cell.row][cell.column])
    prove is_way(marks, cage, way)
  }

  prove every cell: Cell {
    every number in puzzle.numbers {
      if cell.is_inside(puzzle.side()) and has_no_other_place(marks, cell, number) {
        square.rows[cell.row][cell.column] == number
      }
    }
  } by {
    if cell.is_inside(puzzle.side()) {
      prove is_in_lines(square, cell, number)
      prove every i in 0..puzzle.side() {
        has_mark(marks, Cell { row: cell.row, column: i }, square.rows[cell.row][i])
          and has_mark(marks, Cell { row: i, column: cell.column }, square.rows[i][cell.column])
      }
    }
  }
}
