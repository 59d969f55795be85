// What a teacher might ask for, and what to check on the pages that come back. The checks see
// only the request and the SVG.
import random
import ./arithmetic { Number, Operation }
import ./model
import ./pictures { grid_of, texts }
import ./reading { answer_on, cages_on, puzzle_on, sign_of }

// Each fact is written as it's printed, as in "6 × 7".
pub data Request { facts: List<Text>, numbers: List<Number>, operations: List<Operation> }

pub fn Request.options(self) -> Text {
  numbers = @numbers.map(number => "{number}").join(",")
  operations = @operations.map(operation => sign_of(operation)).join(",")
  "--facts '{@facts.join(",")}' --numbers {numbers} --operations {operations}"
}

// A request with two to four small numbers, and facts that are mostly about those.
pub fn random_request(seed: Int) -> Request {
  var rng = random.new(seed)
  var pool: List<Number> = [0, 1, 2, 3, 4, 6, 7, 12]
  rng.shuffle(edit pool)
  side = 2 + rng.below(3)

  // Division alone might make no cage, which is refused.
  var operations = Operation.all.filter(_ => rng.below(2) == 0)
  if operations.all(operation => operation == :divide) { operations.push(:multiply) }

  var facts = List<Text>()
  wanted = 1 + rng.below(12)
  while facts.size < wanted {
    (left, right) = (pool[rng.below(side + 1)], pool[rng.below(side + 1)])
    operation = Operation.all[rng.below(4)]
    if model.answer_to(left, operation, right) is not none {
      facts.push("{left} {sign_of(operation)} {right}")
    }
  }

  Request { facts, numbers: copy pool[..side], operations }
}

// Solves the pupil's sheet, and expects the key to have that answer and no other to exist.
pub fn expect_fair_pages(request: Request, sheet: Str, key: Str) {
  puzzle = puzzle_on(sheet)
  expect puzzle.numbers == request.numbers.sorted()
  expect model.all_solutions(puzzle) == [answer_on(key)]
  expect cages_on(key) == puzzle.cages

  for cage in puzzle.cages {
    expect (cage.operation is none) == (cage.cells.size == 1) and cage.cells.size <= 3
    if cage.operation is some(operation) { expect request.operations.has(operation) }
  }

  // The pupil's grid has nothing in it but the labels, and isn't just the answer written out.
  expect texts(grid_of(sheet)).size == puzzle.cages.size
  expect puzzle.cages.any(cage => cage.operation is not none)
}
