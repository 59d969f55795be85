// Solves a puzzle as a pupil would, by crossing out pencil marks. It never guesses, so a puzzle
// that it finishes has no second solution, and can be done in class by reasoning alone.
part reasoning

import ./arithmetic { Number, makes, result_of }
import ./puzzle { Cage, Cell, Puzzle, Square, is_latin, meets, solves }

// For each cell, the numbers that it could still hold.
pub data Marks { rows: List<List<List<Number>>> }

// Whether none of the square's numbers has been crossed out. The solver is right because each of
// its steps keeps this true of every solution.
spec fn allows(marks: Marks, square: Square) -> Bool {
  side = marks.rows.size
  square.rows.size == side
    and (every i in 0..side { marks.rows[i].size == side and square.rows[i].size == side })
    and every i in 0..side {
      every j in 0..side { marks.rows[i][j].has(square.rows[i][j]) }
    }
}

// Whether `marks` has every mark that `fewer` has. The solver never guesses because each of its
// steps keeps this true of every dead end that a pupil could reach.
spec fn includes(marks: Marks, fewer: Marks) -> Bool {
  has_side(marks, marks.rows.size) and has_side(fewer, marks.rows.size) and every cell: Cell {
    every number: Number {
      if has_mark(fewer, cell, number) { has_mark(marks, cell, number) }
    }
  }
}

// Whether one of the fillings leaves room for each mark.
spec fn is_supported(marks: Marks, cells: [Cell], fillings: [Filling]) -> Bool {
  every cell: Cell {
    every number: Number {
      if has_mark(marks, cell, number) {
        any filling in fillings { leaves_room(cells, filling, cell, number) }
      }
    }
  }
}

// Whether cells that are in line hold different numbers.
spec fn has_no_repeat(square: Square) -> Bool {
  side = square.rows.size
  (every i in 0..side { square.rows[i].size == side }) and every i in 0..side {
    every j in 0..side {
      every k in 0..side {
        j == k
          or (square.rows[i][j] != square.rows[i][k] and square.rows[j][i] != square.rows[k][i])
      }
    }
  }
}

// Whether the square has these numbers in these cells.
spec fn is_filled(square: Square, cells: [Cell], filling: [Number]) -> Bool {
  filling.size == cells.size and every i in 0..cells.size {
    cells[i].row < square.rows.size
      and cells[i].column < square.rows[cells[i].row].size
      and square.rows[cells[i].row][cells[i].column] == filling[i]
  }
}

// Whether the number is somewhere in the cell's row, and somewhere in its column.
spec fn is_in_lines(square: Square, cell: Cell, number: Number) -> Bool {
  (any i in 0..square.rows.size { square.rows[cell.row][i] == number })
    and any i in 0..square.rows.size { square.rows[i][cell.column] == number }
}

// One way to fill a cage: a number for each of its cells.
type Filling = List<Number>

fn is_filling(cage: Cage, numbers: [Number]) -> Bool {
  result_of(cage.operation, numbers) == cage.result
}

fn Marks.at(self, cell: Cell) -> [Number] { @rows[cell.row][cell.column] }

fn pairs(cage: Cage, a: Cell, b: Cell, xs: [Number], ys: [Number]) -> List<Filling> {
  claim every x in xs {
    every y in ys {
      if not (x == y and a.sees(b)) and makes(cage.operation, [x, y], cage.result) {
        result.has([x, y])
      }
    }
  }

  var found = List<Filling>()
  for x in xs {
    for y in ys {
      if x == y and a.sees(b) { continue }
      if is_filling(cage, [x, y]) { found.push([x, y]) }
    }
  }

  found
}

fn triples(
  cage: Cage,
  a: Cell,
  b: Cell,
  c: Cell,
  xs: [Number],
  ys: [Number],
  zs: [Number],
) -> List<Filling> {
  claim every x in xs {
    every y in ys {
      every z in zs {
        if not (x == y and a.sees(b))
            and not (x == z and a.sees(c))
            and not (y == z and b.sees(c))
            and makes(cage.operation, [x, y, z], cage.result) {
          result.has([x, y, z])
        }
      }
    }
  }

  var found = List<Filling>()
  for x in xs {
    for y in ys {
      if x == y and a.sees(b) { continue }
      for z in zs {
        if (x == z and a.sees(c)) or (y == z and b.sees(c)) { continue }
        if is_filling(cage, [x, y, z]) { found.push([x, y, z]) }
      }
    }
  }

  found
}

// Returns every way to make the cage's result from its cells' marks.
fn Marks.fillings(self, cage: Cage) -> List<Filling> {
  claim every square: Square {
    if allows(self, square) and has_no_repeat(square) and meets(square, cage) {
      any filling in result { is_filled(square, cage.cells, filling) }
    }
  }

  claim every fewer: Marks {
    every way: Filling {
      if includes(self, fewer) and is_way(fewer, cage, way) { result.has(way) }
    }
  }

  match cage.cells {
    [_] => if Number.of(cage.result) is some(x) { [[x]] } else { [] }
    [a, b] => pairs(cage, a, b, @at(a), @at(b))
    [a, b, c] => triples(cage, a, b, c, @at(a), @at(b), @at(c))
    else => []
  }
}

// Whether a cell can't hold the number once the cage is filled this way.
fn clashes(cells: [Cell], filling: [Number], cell: Cell, number: Number) -> Bool {
  claim every square: Square {
    if has_no_repeat(square)
        and is_filled(square, cells, filling)
        and cell.is_inside(square.rows.size)
        and result {
      square.rows[cell.row][cell.column] != number
    }
  }

  claim if leaves_room(cells, filling, cell, number) { not result }

  for i, caged in cells {
    if caged == cell and filling[i] != number { return true }
    if caged.sees(cell) and filling[i] == number { return true }
  }

  false
}

fn Marks.cross_out_clashes(edit self, cells: [Cell], fillings: [Filling], cell: Cell) {
  claim every square: Square {
    if allows(old self, square)
        and has_no_repeat(square)
        and any filling in fillings { is_filled(square, cells, filling) } {
      allows(self, square)
    }
  }

  claim every fewer: Marks {
    if includes(old self, fewer) and is_supported(fewer, cells, fillings) { includes(self, fewer) }
  }

  @rows[cell.row][cell.column].retain(number => {
    fillings.any(filling => not clashes(cells, filling, cell, number))
  })
}

// Crosses out each mark, in the cage or in line with it, that no way of filling the cage allows.
fn Marks.apply_cage(edit self, cage: Cage, fillings: [Filling]) {
  claim every square: Square {
    if allows(old self, square)
        and has_no_repeat(square)
        and any filling in fillings { is_filled(square, cage.cells, filling) } {
      allows(self, square)
    }
  }

  claim every fewer: Marks {
    if includes(old self, fewer) and is_supported(fewer, cage.cells, fillings) {
      includes(self, fewer)
    }
  }

  for caged in cage.cells {
    for i in 0..@rows.size {
      @cross_out_clashes(cage.cells, fillings, Cell { row: caged.row, column: i })
      @cross_out_clashes(cage.cells, fillings, Cell { row: i, column: caged.column })
    }
  }
}

// Whether the number has nowhere else to go in the cell's row, or nowhere else in its column.
fn Marks.is_only_place(self, cell: Cell, number: Number) -> Bool {
  claim every square: Square {
    if result
        and allows(self, square)
        and cell.is_inside(@rows.size)
        and is_in_lines(square, cell, number) {
      square.rows[cell.row][cell.column] == number
    }
  }

  claim if result { has_no_other_place(self, cell, number) }

  var is_elsewhere_in_row = false, is_elsewhere_in_column = false
  for i in 0..@rows.size {
    invariant is_elsewhere_in_row
      or every j in 0..i { j == cell.column or not @rows[cell.row][j].has(number) }

    // The column is searched just as the row is.
    invariant is_elsewhere_in_column
      or every j in 0..i { j == cell.row or not @rows[j][cell.column].has(number) }
    invariant not (is_elsewhere_in_row and is_elsewhere_in_column)

    if i != cell.column and @rows[cell.row][i].has(number) { is_elsewhere_in_row = true }
    if i != cell.row and @rows[i][cell.column].has(number) { is_elsewhere_in_column = true }
    if is_elsewhere_in_row and is_elsewhere_in_column { return false }
  }

  true
}

fn Marks.apply_only_place(edit self, cell: Cell, numbers: [Number]) {
  claim every square: Square {
    if allows(old self, square) and is_latin(square, numbers) { allows(self, square) }
  }

  claim every fewer: Marks {
    if includes(old self, fewer) and places_are_spent(fewer, numbers) { includes(self, fewer) }
  }

  marks = @at(cell)
  if marks.size == 1 { return }
  forced =
    marks.first_where(number => numbers.has(number) and @is_only_place(cell, number)) else return

  @rows[cell.row][cell.column] = [forced]
}

fn Marks.count(self) -> Int { @rows.sum(row => row.sum(marks => marks.size)) }

// Returns the puzzle's solution, or none if it has several or none, or needs a guess.
pub fn solve(puzzle: Puzzle) -> Square? {
  claim if result is some(square) { solves(square, puzzle) }
  claim if result is some(square) {
    every other: Square {
      if solves(other, puzzle) { other == square }
    }
  }

  claim if result is some(square) { needs_no_guess(puzzle, square) }

  side = puzzle.side()
  if not puzzle.cages.all(cage => cage.cells.all(cell => cell.is_inside(side))) { return none }

  var marks = Marks { rows: List.filled(side, List.filled(side, puzzle.numbers)) }
  var ways_applied = List<Size?>.filled(puzzle.cages.size, none)
  loop {
    invariant every other: Square {
      if solves(other, puzzle) { allows(marks, other) }
    }

    invariant every stuck: Marks {
      if is_dead_end(stuck, puzzle) { includes(marks, stuck) }
    }

    before = marks.count()
    for at, cage in puzzle.cages {
      // A cage has nothing new to say until it has lost a filling.
      fillings = marks.fillings(cage)
      if ways_applied[at] != fillings.size { marks.apply_cage(cage, fillings) }
      ways_applied[at] = fillings.size
    }

    for row in 0..side {
      for column in 0..side { marks.apply_only_place(Cell { row, column }, puzzle.numbers) }
    }

    if marks.count() == before { break }
  }

  if not marks.rows.all(row => row.all(left => left.size == 1)) { return none }
  square = Square { rows: marks.rows.map(row => row.map(left => left[0])) }
  if puzzle.is_solved_by(square) { square } else { none }
}
