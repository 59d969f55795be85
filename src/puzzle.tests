import ./samples { cage, small_answer, small_puzzle }

test "a square solves a puzzle only if it meets every cage" {
  expect small_puzzle().is_solved_by(small_answer())
  expect not small_puzzle().is_solved_by(Square { rows: [[7, 6, 2], [2, 7, 6], [6, 2, 7]] })
}

test "a solution has each number once in every row and column" {
  uncaged = Puzzle { numbers: [6, 7], cages: [] }
  expect uncaged.is_solved_by(Square { rows: [[6, 7], [7, 6]] })
  expect not uncaged.is_solved_by(Square { rows: [[6, 7], [6, 7]] })
  expect not uncaged.is_solved_by(Square { rows: [[6, 6], [7, 7]] })
  expect not uncaged.is_solved_by(Square { rows: [[6, 8], [8, 6]] })
  expect not uncaged.is_solved_by(Square { rows: [[6, 7], [7]] })
}

test "nothing solves a cage that's off the square" {
  puzzle = Puzzle { numbers: [2, 6, 7], cages: [cage(none, 6, [(3, 0)])] }
  expect not puzzle.is_solved_by(small_answer())
}

expect small_puzzle().cages.map(each_cage => each_cage.label()) == ["42×", "5−", "14×", "72×"]
expect cage(none, 6, [(0, 0)]).label() == "6"

fn is_cage(places: [(Size, Size)]) -> Bool { is_one_piece(cage(none, 0, places).cells) }

test "a cage is one, two or three different cells that share sides, in any order" {
  expect is_cage([(1, 1)]) and is_cage([(1, 1), (0, 1)])
  expect is_cage([(0, 0), (0, 2), (0, 1)]) and is_cage([(0, 0), (1, 1), (1, 0)])
  expect not is_cage([]) and not is_cage([(0, 0), (0, 1), (0, 2), (0, 3)])
  expect not is_cage([(0, 1), (1, 0)]) and not is_cage([(0, 0), (0, 1), (1, 2)])
  expect not is_cage([(0, 0), (0, 0)]) and not is_cage([(0, 0), (0, 1), (0, 0)])
}
