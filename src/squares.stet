// Builds the square that a puzzle hides, with the numbers of the wished-for facts side by side.
import random { Rng }
import ./arithmetic { Number, Operation }
import ./facts { Fact }
import ./puzzle { Cell, Numbers, Square, all_cells }
import ./wishes { Wishes, cost }

const rearrangements = 200

// Completes a row that can go below the others, by backtracking.
fn complete_row(
  edit row: List<Number>,
  above: [List<Number>],
  numbers: Numbers,
  edit rng: Rng,
) -> Bool {
  if row.size == numbers.size { return true }

  var choices = numbers.filter(number => {
    not row.has(number) and above.all(other => other[row.size] != number)
  })

  rng.shuffle(edit choices)
  for number in choices {
    row.push(number)
    if complete_row(edit row, above, numbers, edit rng) { return true }
    _ = row.pop()
  }

  false
}

fn random_square(numbers: Numbers, edit rng: Rng) -> Square {
  var rows = List<List<Number>>()
  for _ in numbers {
    var row = List<Number>()
    if not complete_row(edit row, rows, numbers, edit rng) {
      panic("by Hall's theorem, another row always fits")
    }

    rows.push(row)
  }

  Square { rows }
}

// Swaps two rows, two columns or two numbers, which keeps each number once in each row and column.
fn rearranged(take square: Square, edit rng: Rng) -> Square {
  (i, j) = (rng.below(square.rows.size), rng.below(square.rows.size))
  match rng.below(3) {
    0 => square.rows.swap(i, j)
    1 => for edit row in square.rows { row.swap(i, j) }
    else => {
      (a, b) = (square.rows[0][i], square.rows[0][j])
      for edit row in square.rows {
        for edit number in row {
          number = if number == a { b } else if number == b { a } else { number }
        }
      }
    }
  }

  square
}

// Returns each group of cells that could be a cage of two or three.
pub fn cage_shapes(side: Size) -> List<List<Cell>> {
  cells = all_cells(side)
  var shapes = List<List<Cell>>()
  for at, cell in cells {
    for next in cells[at + 1..] {
      if cell.touches(next) { shapes.push([cell, next]) }
    }

    neighbors = cells.filter(other => cell.touches(other))
    for i, first in neighbors {
      for last in neighbors[i + 1..] { shapes.push([first, cell, last]) }
    }
  }

  shapes
}

// Estimates what the square's cages could score, without minding that they may overlap.
fn promise(square: Square, shapes: [List<Cell>], operations: [Operation], wishes: Wishes) -> Int {
  var costs = Map<Fact, List<Int>>()
  for shape in shapes {
    // Three cells exercise a fact only if the two ends make a double.
    if shape is [first, _, last] and square.at(first) != square.at(last) { continue }
    for operation in operations {
      cage = square.cage(shape, operation) else continue
      fact = wishes.granted_by(cage, square) else continue
      costs.get_or_insert(fact, []).push(cost(cage))
    }
  }

  var total = 0
  for fact, found in costs {
    cheapest = found.min() else panic("a fact is listed with its first cage")
    total += wishes.points(fact, found.size) - cheapest
  }

  total
}

pub fn promising_square(
  numbers: Numbers,
  operations: [Operation],
  wishes: Wishes,
  edit rng: Rng,
) -> Square {
  shapes = cage_shapes(numbers.size)
  var best = random_square(numbers, edit rng)
  var best_promise = promise(best, shapes, operations, wishes)
  for _ in 0..rearrangements {
    trial = rearranged(best, edit rng)
    trial_promise = promise(trial, shapes, operations, wishes)
    if trial_promise >= best_promise { (best, best_promise) = (trial, trial_promise) }
  }

  best
}
