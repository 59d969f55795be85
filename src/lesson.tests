import ./arithmetic { Number }
import ./samples { lesson_of }

fn obstacle_to(left: Number, operation: Operation, right: Number) -> Obstacle? {
  lesson = Lesson { facts: [], numbers: [0, 6, 7], operations: [:multiply, :divide] }
  lesson.obstacle(Fact { left, operation, right })
}

test "says why a fact is out of reach" {
  expect obstacle_to(7, :multiply, 6) is none and obstacle_to(6, :multiply, 6) is none
  expect obstacle_to(6, :add, 7) == :not_allowed(:add)
  expect obstacle_to(6, :multiply, 8) == :missing_number
  expect obstacle_to(6, :divide, 6) == :same_number_twice
  expect obstacle_to(0, :multiply, 0) == :only_zero
}

test "the facts that can fit are those that nothing rules out, in the teacher's order" {
  lesson = lesson_of("7x6,6+7,6x8,6x6,7x7,2x6", "2,6,7", "x", max_result: 72)
  expect lesson.facts_that_can_fit().map(fact => "{fact}") == ["7 × 6", "6 × 6", "2 × 6"]
}

fn obstacle_under(max_result: MaxResult, fact: Str, numbers: Str) -> Obstacle? {
  lesson = lesson_of(fact, numbers, "+,x,/", max_result: max_result)
  lesson.obstacle(lesson.facts[0])
}

test "a fact's answer may be the largest result, but no more" {
  (fact, answer) = each(("7x8", 56), ("7+8", 15), ("84/7", 12))
  expect obstacle_under(answer, fact, "7,8,84") is none
  expect obstacle_under(answer - 1, fact, "7,8,84") == :result_above(answer - 1)
}

test "a double needs room for its smallest cage of three" {
  (fact, numbers, smallest, reason) = each(
    ("6x6", "1,6,7", 36, Obstacle.result_above(35)),
    ("6x6", "0,2,6", 72, Obstacle.cage_of_three_above(71)),
    ("6x6", "6-9", 252, Obstacle.cage_of_three_above(251)),
    ("1x1", "0-3", 2, Obstacle.cage_of_three_above(1)),
    ("6+6", "0,6,7", 12, Obstacle.result_above(11)),
    ("6+6", "6-9", 19, Obstacle.cage_of_three_above(18)),
    ("0+0", "0,5", 5, Obstacle.cage_of_three_above(4)),
  )

  expect obstacle_under(smallest, fact, numbers) is none
  expect obstacle_under(smallest - 1, fact, numbers) == reason
}

test "any other reason comes before the largest result" {
  expect obstacle_under(1, "9-6", "6,9") == :not_allowed(:subtract)
  expect obstacle_under(1, "6x8", "6,9") == :missing_number
  expect obstacle_under(1, "6/6", "6,9") == :same_number_twice
  expect obstacle_under(1, "6x6", "0,6") == :only_zero
  expect obstacle_under(36, "6x6", "0,6") == :only_zero
  expect obstacle_under(36, "6x6", "2,7") == :missing_number
}
