import ./notation { read_facts }

const spares: List<Number> = [1, 2, 3, 6, 7, 8, 0]

fn covering_of(facts: Str, side: Size, max_result: MaxResult? = none) -> Covering {
  Covering.new(read_facts(facts, 12), side, max_result, spares)
}

fn group_for(facts: Str, side: Size) -> List<Number> {
  covering_of(facts, side).groups()[0].sorted()
}

test "a group has the numbers that hold the most facts" {
  expect group_for("9x12,6x7,6x8,7x8", 3) == [6, 7, 8]
  expect group_for("2x,20x30,30x40,20x40", 3) == [20, 30, 40]
  expect group_for("6x7,8x9,4x12", 5) == [6, 7, 8, 9]
}

test "a group leaves the places that no fact needs" {
  expect group_for("7x8", 12) == [7, 8] and group_for("6x6", 3) == [6]
}

// The estimate depends on the order of the facts, so this keeps them as they're written.
fn room_in_order(facts: Str, group: [Number]) -> Int {
  Covering { facts: read_facts(facts, 12), side: group.size, max_result: none, spares }.room_in(
    group
  )
}

test "a number has only so many cells, however many facts it's in" {
  expect room_in_order("6x,6+", [1, 2, 3, 6]) == 4
  expect room_in_order("6x6,6+6,6x1", [1, 2, 3, 6]) == 2
  expect group_for("6x,6+,7x", 5).has(7)
}

test "smaller groups follow the best one, down to one fact" {
  expect Covering.new(read_facts("7/", 12)[1..], 4, none, spares).groups()
    == [[14, 7, 21, 28], [14, 7, 21], [14, 7]]
}

test "under a largest result, a double brings a third number, unless the group has one" {
  expect covering_of("6x6,7x7,8x8", 3, 100).groups() == [[6, 1, 7], [6, 1]]
  expect covering_of("6+6", 3, 12).groups() == [[6, 0]]
  expect covering_of("6x6,6x2,2x3", 3, 72).groups()[0].sorted() == [2, 3, 6]
}
