import ./arithmetic { Operation }
import ./model
import ./puzzle { all_cells }
import ./samples { cage, small_answer, small_puzzle }

test "solves a puzzle that has no number given" { expect solve(small_puzzle()) == small_answer() }

test "refuses a puzzle with two solutions, until a number is given" {
  rows = [cage(:multiply, 42, [(0, 0), (0, 1)]), cage(:multiply, 42, [(1, 0), (1, 1)])]
  expect solve(Puzzle { numbers: [6, 7], cages: rows }) is none
  expect solve(Puzzle { numbers: [6, 7], cages: [rows[0], cage(none, 7, [(1, 0)])] })
    == Square { rows: [[6, 7], [7, 6]] }
}

test "refuses a puzzle with no solution" {
  cages = [cage(none, 6, [(0, 0)]), cage(none, 6, [(0, 1)])]
  expect solve(Puzzle { numbers: [6, 7], cages }) is none
  expect solve(Puzzle { numbers: [6, 7], cages: [cage(none, 6, [(2, 0)])] }) is none
}

test "refuses a puzzle with one solution, if the two rules don't reach it" {
  cages = [
    cage(:add, 7, [(0, 0), (1, 0), (1, 1)]),
    cage(:add, 5, [(0, 1), (0, 2)]),
    cage(:add, 8, [(0, 3), (1, 3), (1, 2)]),
    cage(:add, 7, [(2, 0), (2, 1), (3, 1)]),
    cage(:add, 7, [(2, 2), (3, 2), (3, 3)]),
    cage(none, 2, [(2, 3)]),
    cage(none, 4, [(3, 0)]),
  ]

  puzzle = Puzzle { numbers: [1, 2, 3, 4], cages }
  expect model.all_solutions(puzzle).size == 1 and solve(puzzle) is none
}

// Cuts a square into cages, in reading order, with a size and an operation for each.
test "what it solves has that solution and no other" (cuts: List<(Bool, Operation)>) {
  answer = Square { rows: [[0, 2, 4, 6], [2, 0, 6, 4], [6, 4, 0, 2], [4, 6, 2, 0]] }
  var left = all_cells(4), cages = List<Cage>()
  for (is_long, operation) in cuts {
    made = answer.cage(left.first_items(if is_long { 3 } else { 2 }), operation) else continue
    left.remove_range(0, made.cells.size)
    cages.push(made)
  }

  cages += left.filter_map(cell => answer.cage([cell], none))
  puzzle = Puzzle { numbers: [0, 2, 4, 6], cages }
  if solve(puzzle) is some(found) { expect model.all_solutions(puzzle) == [found] }
  if left.size >= 12 { expect solve(puzzle) == answer }
}
