// Slow, plain searches that are written from the spec, and call none of the program's functions.
import ./arithmetic { Number, Operation }
import ./puzzle { Cage, Cell, Puzzle, Square }

// Returns none unless the answer is a whole number, from zero up.
pub fn answer_to(left: Int, operation: Operation, right: Int) -> Int? {
  match operation {
    :add => left + right
    :multiply => left * right
    :subtract if left >= right => left - right
    :divide if right != 0 and left / right * right == left => left / right
    else => none
  }
}

fn is_met(cage: Cage, values: [Int]) -> Bool {
  low = values.min() else return false
  high = values.max() else return false
  var product = 1
  for value in values { product *= value }
  match cage.operation {
    none => values == [cage.result]
    some(:add) => values.sum() == cage.result
    some(:multiply) => product == cage.result
    some(:subtract) => values.size == 2 and high - low == cage.result
    some(:divide) => values.size == 2
      and if low == 0 { high > 0 and cage.result == 0 } else { low * cage.result == high }
  }
}

// Tries every number in the next empty cell. `filled` has the cells so far, in reading order.
fn search(puzzle: Puzzle, edit filled: List<Number>, edit found: List<Square>) {
  side = puzzle.numbers.size
  if filled.size == side * side {
    found.push(Square { rows: filled.chunks(side).map(row => copy row) })
    return
  }

  (row, column) = (filled.size / side, filled.size % side)
  for number in puzzle.numbers {
    var is_taken = filled[row * side..].has(number)
    for above in 0..row {
      is_taken = is_taken or filled[above * side + column] == number
    }

    if is_taken { continue }

    filled.push(number)
    is_possible = puzzle.cages.all(cage => {
      cage.cells.any(cell => cell.row * side + cell.column >= filled.size)
        or is_met(cage, cage.cells.map(cell => Int(filled[cell.row * side + cell.column])))
    })

    if is_possible { search(puzzle, edit filled, edit found) }
    _ = filled.pop()
  }
}

pub fn all_solutions(puzzle: Puzzle) -> List<Square> {
  var filled = List<Number>(), found = List<Square>()
  search(puzzle, edit filled, edit found)
  found
}

fn are_neighbors(a: Cell, b: Cell) -> Bool {
  (a.row - b.row).pow(2) + (a.column - b.column).pow(2) == 1
}

// Returns each way to label these cells of the square as one cage.
fn cages_of(
  cells: [Cell],
  square: Square,
  operations: [Operation],
  max_result: Int?,
) -> List<Cage> {
  values = cells.map(cell => square.rows[cell.row][cell.column])
  if values is [value] { return [Cage { cells, operation: none, result: value }] }

  operations.filter_map(operation => {
    amount = try match values {
      [a, b] => answer_to(a, operation, b) else answer_to(b, operation, a)
      [a, b, c] if operation == :add => a + b + c
      [a, b, c] if operation == :multiply => a * b * c
      else => none
    }

    if max_result is some(limit) and amount > limit { return none }
    Cage { cells, operation, result: amount }
  })
}

// Returns each way to divide these cells of the square into cages, with at most `givens` alone.
pub fn all_cagings(
  cells: [Cell],
  givens: Int,
  square: Square,
  operations: [Operation],
  max_result: Int?,
) -> List<List<Cage>> {
  first = cells.first() else return [[]]
  var shapes: List<List<Cell>> = if givens > 0 { [[first]] } else { [] }
  for second in cells.filter(cell => are_neighbors(first, cell)) {
    shapes.push([first, second])
    for third in cells[1..] {
      if third != second and (are_neighbors(first, third) or are_neighbors(second, third)) {
        shapes.push([first, second, third])
      }
    }
  }

  var found = List<List<Cage>>()
  for shape in shapes {
    cages = cages_of(shape, square, operations, max_result)
    if cages.is_empty() { continue }

    rest = cells.filter(cell => not shape.has(cell))
    for others in all_cagings(rest, givens - Int(shape.size == 1), square, operations, max_result) {
      found += cages.map(cage => [cage] + others)
    }
  }

  found
}
