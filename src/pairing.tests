import ./samples { lesson_of }

fn filled(group: [Number], pool: Str, size: Size, operations: Str = "/") -> List<Number> {
  lesson = lesson_of("8/4", pool, operations, 3)
  with_partners(group, lesson.numbers, size, lesson).sorted()
}

test "a spare place goes to a partner of the numbers that have too few" {
  expect filled([7, 14, 21], "1-30", 4) == [1, 7, 14, 21]
  expect filled([7, 77], "2-13,77", 3) == [7, 11, 77]
}

test "two spare places may go to numbers that are partners only of each other" {
  expect filled([4, 8], "3,4,7,8,11,13,17,35", 4) == [4, 7, 8, 35]
}

test "the first spares stay if no others would make more cages" {
  expect filled([7, 77], "2-13,77", 4, "/,+") == [2, 3, 7, 77]
  expect filled([4, 8], "3,4,5,7,8,11", 4) == [3, 4, 5, 8]
  expect filled([4, 8], "3,4,8", 4) == [3, 4, 8]
}

test "numbers aren't partners if their cage would be above the largest result" {
  lesson = lesson_of("84/7", "2,3,7,42,84", "x,/", 3, 12)
  expect with_partners([7, 84], lesson.numbers, 3, lesson).sorted() == [7, 42, 84]
}
