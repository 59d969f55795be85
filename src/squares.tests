import ./puzzle { Puzzle, is_one_piece }
import ./samples { lesson_of }

test "a square has each number once in each row and column" (numbers: Numbers, seed: u8) {
  var rng = random.new(seed)
  square = random_square(numbers, edit rng, _ => true) else panic("there's no square")
  uncaged = Puzzle { numbers, cages: [] }
  expect uncaged.is_solved_by(square) and uncaged.is_solved_by(rearranged(square, edit rng))
}

test "a square of three has 12 pairs, 6 lines and 16 corners" {
  expect cage_shapes(3).size == 12 + 6 + 16
  expect cage_shapes(3).all(shape => is_one_piece(shape))
}

test "the numbers of a wished-for fact end up side by side" {
  lesson = lesson_of("7x8", "3-8", "x")
  var rng = random.new(each(1, 2, 3))
  square = promising_square(lesson.numbers, lesson, Wishes.of(lesson), Set(), edit rng)

  // By chance, there would be four such pairs.
  expect cage_shapes(6).count(shape => square.numbers_in(shape).sorted() == [7, 8]) >= 7
}
