import ./samples { cage, small_answer, small_puzzle }

fn is_accepted(cages: [Cage]) -> Bool {
  Sheet.of(Puzzle { numbers: [6, 7], cages }, Operation.all) is not none
}

test "a sheet has the puzzle's answer" {
  expect Sheet.of(small_puzzle(), [:multiply, :subtract])?.answer == small_answer()
}

test "refuses an operation that wasn't allowed" {
  expect Sheet.of(small_puzzle(), [:multiply, :add, :divide]) is none
}

test "refuses a cell that's in no cage or in two, and a cage that's in pieces" {
  corner = cage(none, 6, [(0, 0)])
  top = cage(:add, 13, [(0, 0), (0, 1)])
  bottom = cage(:add, 13, [(1, 0), (1, 1)])
  diagonal = cage(:add, 14, [(0, 1), (1, 0)])
  expect is_accepted([corner, cage(none, 7, [(0, 1)]), bottom])
  expect not is_accepted([corner, bottom])
  expect not is_accepted([corner, top, bottom])
  expect not is_accepted([corner, diagonal, cage(none, 6, [(1, 1)])])
  expect not is_accepted([top, bottom])
}

test "refuses a result above the limit, unless its cage has one cell" {
  expect Sheet.of(small_puzzle(), Operation.all, 72) is not none
  expect Sheet.of(small_puzzle(), Operation.all, 71) is none

  cages: List<Cage> = [
    cage(none, 84, [(0, 0)]),
    cage(none, 7, [(0, 1)]),
    cage(:divide, 12, [(1, 0), (1, 1)]),
  ]
  expect Sheet.of(Puzzle { numbers: [7, 84], cages }, [:divide], 12) is not none
  expect Sheet.of(Puzzle { numbers: [7, 84], cages }, [:divide], 11) is none
}
