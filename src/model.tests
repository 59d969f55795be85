// A slow, plain solver that's written from the spec, and calls none of the program's functions.
import ./arithmetic { Number, Operation }
import ./puzzle { Cage, Puzzle, Square }

// Returns none unless the answer is a whole number, from zero up.
pub fn answer_to(left: Int, operation: Operation, right: Int) -> Int? {
  match operation {
    :add => left + right
    :multiply => left * right
    :subtract if left >= right => left - right
    :divide if right != 0 and left / right * right == left => left / right
    else => none
  }
}

fn is_met(cage: Cage, values: [Int]) -> Bool {
  low = values.min() else return false
  high = values.max() else return false
  var product = 1
  for value in values { product *= value }
  match cage.operation {
    none => values == [cage.result]
    some(:add) => values.sum() == cage.result
    some(:multiply) => product == cage.result
    some(:subtract) => values.size == 2 and high - low == cage.result
    some(:divide) => values.size == 2
      and if low == 0 { high > 0 and cage.result == 0 } else { low * cage.result == high }
  }
}

// Tries every number in the next empty cell. `filled` has the cells so far, in reading order.
fn search(puzzle: Puzzle, edit filled: List<Number>, edit found: List<Square>) {
  side = puzzle.numbers.size
  if filled.size == side * side {
    found.push(Square { rows: filled.chunks(side).map(row => copy row) })
    return
  }

  (row, column) = (filled.size / side, filled.size % side)
  for number in puzzle.numbers {
    var is_taken = filled[row * side..].has(number)
    for above in 0..row {
      is_taken = is_taken or filled[above * side + column] == number
    }

    if is_taken { continue }

    filled.push(number)
    is_possible = puzzle.cages.all(cage => {
      cage.cells.any(cell => cell.row * side + cell.column >= filled.size)
        or is_met(cage, cage.cells.map(cell => Int(filled[cell.row * side + cell.column])))
    })

    if is_possible { search(puzzle, edit filled, edit found) }
    _ = filled.pop()
  }
}

pub fn all_solutions(puzzle: Puzzle) -> List<Square> {
  var filled = List<Number>(), found = List<Square>()
  search(puzzle, edit filled, edit found)
  found
}
