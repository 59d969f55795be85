import ./arithmetic { Number }

fn obstacle_to(left: Number, operation: Operation, right: Number) -> Obstacle? {
  lesson = Lesson { facts: [], numbers: [0, 6, 7], operations: [:multiply, :divide] }
  lesson.obstacle(Fact { left, operation, right })
}

test "says why a fact is out of reach" {
  expect obstacle_to(7, :multiply, 6) is none and obstacle_to(6, :multiply, 6) is none
  expect obstacle_to(6, :add, 7) == :not_allowed(:add)
  expect obstacle_to(6, :multiply, 8) == :missing_number
  expect obstacle_to(6, :divide, 6) == :same_number_twice
  expect obstacle_to(0, :multiply, 0) == :only_zero
}
