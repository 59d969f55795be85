import ./puzzle { is_one_piece }
import ./samples { cage, lesson_of, small_answer, small_lesson, small_puzzle }
import ./sheet { Sheet }

test "a new cage splits those that it overlaps, and their other cells merge or stand alone" {
  var rng = random.new(1)
  before = small_puzzle().cages
  added = cage(:multiply, 42, [(1, 1), (1, 2)])
  after = with_cage(before, added, small_answer(), lesson_of("6x7", "2,6,7", "x"), edit rng)

  expect after.size == 5 and after.has(added) and after.has(before[0]) and after.has(before[2])
  expect after.has(cage(none, 2, [(0, 2)]))
  expect after.any(found => found.result == 12 and is_one_piece(found.cells))
}

test "however soon the search stops, its cages make a sheet" (steps: u8, seed: u8) {
  lesson = small_lesson("6x")
  var rng = random.new(seed)
  cages = find_cages(small_answer(), lesson.numbers, lesson, Wishes.of(lesson), steps, edit rng)
  sheet = Sheet.of(Puzzle { numbers: lesson.numbers, cages }, lesson.operations)
  expect sheet?.answer == small_answer()
}

test "the same square is caged differently for different facts" {
  for facts in ["6x7", "2x7", "7-2"] {
    lesson = small_lesson(facts)
    wishes = Wishes.of(lesson)
    var rng = random.new(1)
    cages = find_cages(small_answer(), lesson.numbers, lesson, wishes, 1000, edit rng)
    expect cages.count(found => wishes.granted_by(found, small_answer()) is not none) >= 2
  }
}
