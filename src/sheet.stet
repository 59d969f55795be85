// A puzzle that's fit to hand out. Only this module makes one.
import ./arithmetic { MaxResult, Operation, is_within }
import ./lesson { Lesson }
import ./puzzle { Cage, Cell, Puzzle, Square, are_joined, is_one_piece, solves }
import ./solver

pub type Sheet {
  pub readonly puzzle: Puzzle,
  pub readonly answer: Square,
  pub readonly allowed: List<Operation>,
  pub readonly max_result: MaxResult?,
}
  claim solves(@answer, @puzzle)
  claim every other: Square {
    if solves(other, @puzzle) { other == @answer }
  }
  claim solver.needs_no_guess(@puzzle, @answer)
  claim every cage in @puzzle.cages {
    if cage.operation is some(operation) { @allowed.has(operation) } else { cage.cells.size == 1 }
  }
  claim keeps_to(@puzzle, @max_result)
  claim every cage in @puzzle.cages {
    if cage.operation is some(:subtract | :divide) { cage.cells.size == 2 }
  }
  claim every cage in @puzzle.cages {
    if cage.operation == :divide { divides_evenly(@answer, cage) }
  }
  claim every cage in @puzzle.cages {
    1 <= cage.cells.size <= 3 and cage.cells.all_distinct(cell => cell) and are_joined(cage.cells)
  }
  claim every row in 0..@puzzle.numbers.size {
    every column in 0..@puzzle.numbers.size {
      @puzzle.cages.count(cage => cage.cells.has(Cell { row, column })) == 1
    }
  }

spec fn divides_evenly(answer: Square, cage: Cage) -> Bool {
  [first, second] = cage.cells else return false
  a = answer.rows[first.row][first.column]
  b = answer.rows[second.row][second.column]
  (b != 0 and a % b == 0) or (a != 0 and b % a == 0)
}

// This is what judges `is_within`, so it mustn't call it.
pub spec fn keeps_to(puzzle: Puzzle, max_result: MaxResult?) -> Bool {
  every cage in puzzle.cages {
    if max_result is some(limit) and cage.cells.size > 1 { cage.result <= limit }
  }
}

// Whether the sheet has numbers that the lesson offers, and only the operations and results that
// the lesson allows.
pub spec fn suits(sheet: Sheet, lesson: Lesson) -> Bool {
  lesson.offers(sheet.puzzle.numbers)
    and keeps_to(sheet.puzzle, lesson.max_result)
    and every cage in sheet.puzzle.cages {
      if cage.operation is some(operation) { lesson.operations.has(operation) }
    }
}

// Returns none if the puzzle breaks one of a Sheet's rules, or can't be solved without guessing.
pub fn Sheet.of(puzzle: Puzzle, allowed: [Operation], max_result: MaxResult? = none) -> Sheet? {
  claim if result is some(sheet) {
    sheet.puzzle == puzzle and sheet.allowed == allowed and sheet.max_result == max_result
  }

  for cage in puzzle.cages {
    if cage.operation is some(operation) and not allowed.has(operation) { return none }
    if not is_one_piece(cage.cells) { return none }
    if cage.cells.size > 1 and not is_within(cage.result, max_result) { return none }
  }

  for row in 0..puzzle.side() {
    for column in 0..puzzle.side() {
      if puzzle.cages.count(cage => cage.cells.has(Cell { row, column })) != 1 { return none }
    }
  }

  Sheet { puzzle, answer: try solver.solve(puzzle), allowed, max_result }
}
