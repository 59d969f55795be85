// Builds the square that a puzzle hides, with the numbers of the wished-for facts side by side.
import random { Rng }
import ./arithmetic { Number }
import ./facts { Fact }
import ./lesson { Lesson }
import ./puzzle { Cell, Numbers, Square, all_cells, is_latin }
import ./wishes { Wishes, cost, given_number_cost }

const rearrangements = 200

// Whether the square has these rows at the top, and its next row starts with these numbers.
spec fn begins_with(square: Square, above: [List<Number>], row: [Number]) -> Bool {
  above.size <= square.rows.size
    and (every i in 0..above.size { square.rows[i] == above[i] })
    and every j in 0..row.size {
      above.size < square.rows.size
        and j < square.rows[above.size].size
        and square.rows[above.size][j] == row[j]
    }
}

// Finishes a square from its first rows and the start of the next, by backtracking. By Hall's
// theorem another row always fits, so it only takes back a whole row if a square isn't wanted.
fn finish_square(
  above: [List<Number>],
  row: [Number],
  numbers: Numbers,
  edit rng: Rng,
  is_wanted: fn(Square) -> Bool,
) -> Square? {
  proved require above.size <= numbers.size and row.size <= numbers.size
  claim if result is none {
    every square: Square {
      if is_latin(square, numbers) and begins_with(square, above, row) { not is_wanted(square) }
    }
  }

  if above.size == numbers.size {
    square = Square { rows: copy above }
    return if is_wanted(square) { square } else { none }
  }

  if row.size == numbers.size {
    return finish_square(above + [copy row], [], numbers, edit rng, is_wanted)
  }

  var choices = numbers.filter(number => {
    not row.has(number) and above.all(other => other[row.size] != number)
  })

  rng.shuffle(edit choices)
  for at, number in choices {
    invariant every square: Square {
      if is_latin(square, numbers) and begins_with(square, above, row) and is_wanted(square) {
        not choices[..at].has(square.rows[above.size][row.size])
      }
    }

    if finish_square(above, row + [number], numbers, edit rng, is_wanted) is some(square) {
      return square
    }
  }

  none
}

// Returns none only after trying every square, so with many numbers, some square must be wanted.
fn random_square(numbers: Numbers, edit rng: Rng, is_wanted: fn(Square) -> Bool) -> Square? {
  finish_square([], [], numbers, edit rng, is_wanted)
}

// Whether any square of these numbers is wanted. It has a generator of its own, so that asking
// doesn't change what a seed makes.
pub fn any_square(numbers: Numbers, is_wanted: fn(Square) -> Bool) -> Bool {
  claim if not result {
    every square: Square {
      if is_latin(square, numbers) { not is_wanted(square) }
    }
  }

  var rng = random.new(0)
  random_square(numbers, edit rng, is_wanted) is not none
}

// Swaps two rows, two columns or two numbers, which keeps each number once in each row and column.
fn rearranged(take square: Square, edit rng: Rng) -> Square {
  (i, j) = (rng.below(square.rows.size), rng.below(square.rows.size))
  match rng.below(3) {
    0 => square.rows.swap(i, j)
    1 => for edit row in square.rows { row.swap(i, j) }
    else => {
      (a, b) = (square.rows[0][i], square.rows[0][j])
      for edit row in square.rows {
        for edit number in row {
          number = if number == a { b } else if number == b { a } else { number }
        }
      }
    }
  }

  square
}

// Returns each group of cells that could be a cage of two or three.
pub fn cage_shapes(side: Size) -> List<List<Cell>> {
  cells = all_cells(side)
  var shapes = List<List<Cell>>()
  for at, cell in cells {
    for next in cells[at + 1..] {
      if cell.touches(next) { shapes.push([cell, next]) }
    }

    neighbors = cells.filter(other => cell.touches(other))
    for i, first in neighbors {
      for last in neighbors[i + 1..] { shapes.push([first, cell, last]) }
    }
  }

  shapes
}

pub fn has_room_for_cage(square: Square, lesson: Lesson) -> Bool {
  cage_shapes(square.rows.size).any(shape => {
    lesson.operations.any(operation => lesson.cage(square, shape, operation) is not none)
  })
}

// Counts the cells that are left over when cages of two are made in reading order.
fn unpaired_cells(square: Square, shapes: [List<Cell>], lesson: Lesson) -> Int {
  var paired = Set<Cell>()
  for shape in shapes {
    if shape.size != 2 or shape.any(cell => paired.has(cell)) { continue }
    if lesson.operations.any(operation => lesson.cage(square, shape, operation) is not none) {
      paired.extend(shape)
    }
  }

  square.rows.size * square.rows.size - paired.size
}

// Estimates what the square's cages could score, without minding that they may overlap.
fn promise(square: Square, shapes: [List<Cell>], lesson: Lesson, wishes: Wishes) -> Int {
  var costs = Map<Fact, List<Int>>()
  for shape in shapes {
    // Three cells exercise a fact only if the two ends make a double.
    if shape is [first, _, last] and square.at(first) != square.at(last) { continue }
    for operation in lesson.operations {
      cage = lesson.cage(square, shape, operation) else continue
      fact = wishes.granted_by(cage, square) else continue
      costs.get_or_insert(fact, []).push(cost(cage))
    }
  }

  var total = 0
  if wishes.shuns_givens {
    total -= given_number_cost * unpaired_cells(square, shapes, lesson)
  }

  for fact, found in costs {
    cheapest = found.min() else panic("a fact is listed with its first cage")
    total += wishes.points(fact, found.size) - cheapest
  }

  total
}

// Returns a square that suits the wishes, from among those that aren't taken.
pub fn promising_square(
  numbers: Numbers,
  lesson: Lesson,
  wishes: Wishes,
  taken: Set<Square>,
  edit rng: Rng,
) -> Square {
  shapes = cage_shapes(numbers.size)
  var best = random_square(numbers, edit rng, square => not taken.has(square)) else {
    panic("every square is taken")
  }

  var best_promise = promise(best, shapes, lesson, wishes)
  for _ in 0..rearrangements {
    trial = rearranged(best, edit rng)
    if taken.has(trial) { continue }

    trial_promise = promise(trial, shapes, lesson, wishes)
    if trial_promise >= best_promise { (best, best_promise) = (trial, trial_promise) }
  }

  best
}
