// Facts such as 6 × 7 = 42, and which of them a cage exercises.
import ./arithmetic { MaxResult, Number, Operation, is_within, makes }

pub data Fact { left: Number, operation: Operation, right: Number }
  where operation.apply(left, right) is not none

Fact is Shown {
  fn text(self) -> Text { "{@left} {@operation.symbol} {@right}" }
}

// Returns none unless the answer is a whole number, from zero up.
pub fn Fact.of(left: Number, operation: Operation, right: Number) -> Fact? {
  if operation.apply(left, right) is none { none } else { Fact { left, operation, right } }
}

pub fn Fact.answer(self) -> Int {
  @operation.apply(@left, @right) else panic("every Fact has an answer")
}

pub fn Fact.is_double(self) -> Bool { @left == @right }

// Returns the numbers that a square needs for this fact. A double needs only one.
pub fn Fact.numbers(self) -> List<Number> {
  if @is_double() { [@left] } else { [@left, @right] }
}

// Whether a square has to have a third number that suits this fact. A double's cage has three
// cells, so under a limit it matters what's in the third.
fn Fact.needs_third(self, max_result: MaxResult?) -> Bool {
  @is_double() and max_result is not none
}

// Whether this fact, a double, could share a cage with the number and stay within the limit.
pub fn Fact.takes_third(self, third: Number, max_result: MaxResult?) -> Bool {
  third != @left and match @operation {
    :add => is_within(@answer() + third, max_result)
    :multiply => third != 0 and is_within(@answer() * third, max_result)
    else => false
  }
}

// Whether these numbers have all that a cage of this fact needs, if it's to stay within the limit.
pub fn Fact.is_held_by(self, numbers: [Number], max_result: MaxResult?) -> Bool {
  if not numbers.has(@left) or not numbers.has(@right) { return false }
  if @needs_third(max_result) { return numbers.any(third => @takes_third(third, max_result)) }
  is_within(@answer(), max_result)
}

// A core is the fewest numbers that hold a fact that can fit. Most facts have one, their own
// numbers. A double under a limit has one for each third number that it takes, and there may be
// thousands, so they're made one at a time.
pub type Cores { fact: Fact, max_result: MaxResult?, thirds: [Number], is_done: Bool = false }

// Whether these numbers include one of the cores that are still to come.
pub spec fn Cores.has_one_in(self, numbers: [Number]) -> Bool {
  not @is_done
    and numbers.has(@fact.left)
    and if @fact.needs_third(@max_result) {
      any third in @thirds { numbers.has(third) and @fact.takes_third(third, @max_result) }
    } else {
      numbers.has(@fact.right)
    }
}

pub Cores is Iterator {
  fn next(edit self) -> List<Number>? {
    // No core is skipped.
    claim every numbers: List<Number> {
      if (old self).has_one_in(numbers) {
        result is some(core)
          and (@has_one_in(numbers) or every number in core { numbers.has(number) })
      }
    }

    claim if result is some(core) { core.size <= 2 }

    if @is_done { return none }
    if not @fact.needs_third(@max_result) {
      @is_done = true
      return @fact.numbers()
    }

    at = try @thirds.find_where(third => @fact.takes_third(third, @max_result))
    core: List<Number> = [@fact.left, @thirds[at]]
    @thirds = @thirds[at + 1..]
    core
  }
}

// Returns this fact's cores. Any third numbers come from `thirds`, in that order.
pub fn Fact.cores(self, thirds: [Number], max_result: MaxResult?) -> Cores {
  Cores { fact: self, max_result, thirds }
}

// 6 × 7 and 7 × 6 are one fact, since a cage can't tell them apart. They have the same key.
pub fn Fact.key(self) -> Fact {
  if @operation.combines_many and @left > @right {
    Fact { left: @right, operation: @operation, right: @left }
  } else {
    self
  }
}

// Whether a pupil uses this fact to solve a cage with this operation and these numbers.
pub spec fn exercises(operation: Operation?, numbers: [Number], fact: Fact) -> Bool {
  if operation != fact.operation { return false }
  if numbers == [fact.left, fact.right] or numbers == [fact.right, fact.left] { return true }

  is_double = fact.left == fact.right and numbers.size == 3 and numbers.count_of(fact.left) == 2
  is_double and (operation == :add or (operation == :multiply and not numbers.has(0)))
}

// A fact is never said to be above a limit, if a cage that's within the limit could exercise it.
pub proof fn cage_bounds_fact(
  operation: Operation?,
  numbers: [Number],
  amount: Int,
  fact: Fact,
  limit: MaxResult,
  pool: [Number],
) {
  require exercises(operation, numbers, fact), makes(operation, numbers, amount), amount <= limit
  require if numbers.size == 2 { numbers[0] != numbers[1] }
  require every number in numbers { pool.has(number) }
  claim fact.answer() <= limit and fact.is_held_by(pool, limit)
}

// Returns the key of the fact that a cage exercises. A double can't fill a cage of two, so it
// counts as the first step of a cage of three, unless a zero gives the product away.
pub fn fact_in(operation: Operation?, numbers: [Number]) -> Fact? {
  claim every fact: Fact {
    exercises(operation, numbers, fact) == (result == fact.key())
  }

  chosen = try operation
  match numbers {
    [a, b] => (Fact.of(a, chosen, b) else Fact.of(b, chosen, a)).map(fact => fact.key())
    [_, _, _] if not chosen.combines_many or (chosen == :multiply and numbers.has(0)) => none
    [a, b, c] if (a == b) != (a == c) => Fact.of(a, chosen, a)
    [a, b, c] if b == c and a != b => Fact.of(b, chosen, b)
    else => none
  }
}

test "a cage of two exercises its fact, whichever way round it is" {
  expect fact_in(:multiply, [7, 6]) == Fact.of(6, :multiply, 7)
  expect fact_in(:subtract, [8, 15]) == Fact.of(15, :subtract, 8)
  expect fact_in(:divide, [6, 42]) == Fact.of(42, :divide, 6)
  expect fact_in(none, [6]) is none
}

test "a cage of three exercises only a double" {
  expect fact_in(:multiply, [6, 2, 6]) == Fact.of(6, :multiply, 6)
  expect fact_in(:add, [0, 7, 7]) == Fact.of(7, :add, 7)
  expect fact_in(:multiply, [6, 0, 6]) is none
  expect fact_in(:multiply, [6, 2, 7]) is none
}

test "a fact's core is its own numbers, but a double under a limit needs a third" {
  (fact, double) = (
    Fact { left: 7, operation: :multiply, right: 6 },
    Fact { left: 6, operation: :multiply, right: 6 },
  )
  thirds: List<Number> = [2, 6, 3, 1, 0]
  expect fact.cores(thirds, 42).list() == [[7, 6]] and fact.cores([], none).list() == [[7, 6]]
  expect double.cores(thirds, none).list() == [[6]]
  expect double.cores(thirds, 72).list() == [[6, 2], [6, 1]]
  expect double.cores([3, 6], 72).list().is_empty()
}
