// Small puzzles for the tests to share.
import ./arithmetic { MaxResult, Number, Operation }
import ./lesson { ChoiceSize, Lesson }
import ./notation
import ./puzzle { Cage, Cell, Puzzle, Square }
import ./sheet { Sheet }

pub fn cage(operation: Operation?, result: Int, places: [(Size, Size)]) -> Cage {
  Cage { cells: places.map(((row, column)) => Cell { row, column }), operation, result }
}

pub fn small_answer() -> Square { Square { rows: [[6, 7, 2], [2, 6, 7], [7, 2, 6]] } }

//   A A B
//   C D B
//   C D D
pub fn small_puzzle() -> Puzzle {
  cages: List<Cage> = [
    cage(:multiply, 42, [(0, 0), (0, 1)]),
    cage(:subtract, 5, [(0, 2), (1, 2)]),
    cage(:multiply, 14, [(1, 0), (2, 0)]),
    cage(:multiply, 72, [(1, 1), (2, 1), (2, 2)]),
  ]

  Puzzle { numbers: [2, 6, 7], cages }
}

pub fn small_sheet() -> Sheet {
  Sheet.of(small_puzzle(), [:multiply, :subtract]) else panic("the sample is a good puzzle")
}

// Has 6 × 7 twice, and 6 ÷ 2.
pub fn other_sheet() -> Sheet {
  cages = [
    cage(:multiply, 42, [(0, 0), (0, 1)]),
    cage(:multiply, 42, [(1, 1), (1, 2)]),
    cage(none, 2, [(0, 2)]),
    cage(none, 2, [(1, 0)]),
    cage(none, 7, [(2, 0)]),
    cage(:divide, 3, [(2, 1), (2, 2)]),
  ]

  Sheet.of(Puzzle { numbers: [2, 6, 7], cages }, [:multiply, :divide]) else panic("no sheet")
}

pub fn lesson_of(
  facts: Str,
  numbers: Str,
  operations: Str,
  size: ChoiceSize? = none,
  max_result: MaxResult? = none,
) -> Lesson {
  Lesson {
    facts: notation.read_facts(facts, 12),
    numbers: notation.read_pool(numbers),
    operations: notation.read_operations(operations),
    size,
    max_result,
  }
}

pub fn small_lesson(facts: Str) -> Lesson { lesson_of(facts, "2,6,7", "x,-") }
