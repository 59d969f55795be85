// Facts such as 6 × 7 = 42, and which of them a cage exercises.
import ./arithmetic { MaxResult, Number, Operation, is_within, makes }

pub data Fact { left: Number, operation: Operation, right: Number }
  where operation.apply(left, right) is not none

Fact is Shown {
  fn text(self) -> Text { "{@left} {@operation.symbol} {@right}" }
}

// Returns none unless the answer is a whole number, from zero up.
pub fn Fact.of(left: Number, operation: Operation, right: Number) -> Fact? {
  if operation.apply(left, right) is none { none } else { Fact { left, operation, right } }
}

pub fn Fact.answer(self) -> Int {
  @operation.apply(@left, @right) else panic("every Fact has an answer")
}

// Returns the numbers that a square needs for this fact. A double needs only one.
pub fn Fact.numbers(self) -> List<Number> {
  if @left == @right { [@left] } else { [@left, @right] }
}

pub fn Fact.is_among(self, numbers: [Number]) -> Bool { numbers.has(@left) and numbers.has(@right) }

// Whether this fact is a double that could share a cage with the number, and keep to the limit.
fn Fact.takes_third(self, third: Number, max_result: MaxResult?) -> Bool {
  third != @left and match @operation {
    :add => is_within(@answer() + third, max_result)
    :multiply => third != 0 and is_within(@answer() * third, max_result)
    else => false
  }
}

// Whether a cage of this fact can keep to the limit. A double's cage has one of these numbers too.
pub fn Fact.keeps_to(self, max_result: MaxResult?, numbers: [Number]) -> Bool {
  if max_result is none { return true }
  if @left != @right { return is_within(@answer(), max_result) }
  numbers.any(third => @takes_third(third, max_result))
}

// Whether these numbers have all that a cage of this fact needs, if it's to keep to the limit.
pub fn Fact.is_held_by(self, numbers: [Number], max_result: MaxResult?) -> Bool {
  @is_among(numbers) and @keeps_to(max_result, numbers)
}

// 6 × 7 and 7 × 6 are one fact, since a cage can't tell them apart. They have the same key.
pub fn Fact.key(self) -> Fact {
  if @operation.combines_many and @left > @right {
    Fact { left: @right, operation: @operation, right: @left }
  } else {
    self
  }
}

// Whether a pupil uses this fact to solve a cage with this operation and these numbers.
pub spec fn exercises(operation: Operation?, numbers: [Number], fact: Fact) -> Bool {
  if operation != fact.operation { return false }
  if numbers == [fact.left, fact.right] or numbers == [fact.right, fact.left] { return true }

  is_double = fact.left == fact.right and numbers.size == 3 and numbers.count_of(fact.left) == 2
  is_double and (operation == :add or (operation == :multiply and not numbers.has(0)))
}

// A fact is never said to be above a limit, if a cage that's within the limit could exercise it.
pub proof fn cage_bounds_fact(
  operation: Operation?,
  numbers: [Number],
  amount: Int,
  fact: Fact,
  limit: MaxResult,
  pool: [Number],
) {
  require exercises(operation, numbers, fact), makes(operation, numbers, amount), amount <= limit
  require if numbers.size == 2 { numbers[0] != numbers[1] }
  require every number in numbers { pool.has(number) }
  claim fact.keeps_to(limit, pool)
}

// Returns the key of the fact that a cage exercises. A double can't fill a cage of two, so it
// counts as the first step of a cage of three, unless a zero gives the product away.
pub fn fact_in(operation: Operation?, numbers: [Number]) -> Fact? {
  claim every fact: Fact {
    exercises(operation, numbers, fact) == (result == fact.key())
  }

  chosen = try operation
  match numbers {
    [a, b] => (Fact.of(a, chosen, b) else Fact.of(b, chosen, a)).map(fact => fact.key())
    [_, _, _] if not chosen.combines_many or (chosen == :multiply and numbers.has(0)) => none
    [a, b, c] if (a == b) != (a == c) => Fact.of(a, chosen, a)
    [a, b, c] if b == c and a != b => Fact.of(b, chosen, b)
    else => none
  }
}

test "a cage of two exercises its fact, whichever way round it is" {
  expect fact_in(:multiply, [7, 6]) == Fact.of(6, :multiply, 7)
  expect fact_in(:subtract, [8, 15]) == Fact.of(15, :subtract, 8)
  expect fact_in(:divide, [6, 42]) == Fact.of(42, :divide, 6)
  expect fact_in(none, [6]) is none
}

test "a cage of three exercises only a double" {
  expect fact_in(:multiply, [6, 2, 6]) == Fact.of(6, :multiply, 6)
  expect fact_in(:add, [0, 7, 7]) == Fact.of(7, :add, 7)
  expect fact_in(:multiply, [6, 0, 6]) is none
  expect fact_in(:multiply, [6, 2, 7]) is none
}
