// What the teacher asks for, and why some of it may be out of reach.
import ./arithmetic { MaxResult, Number, Operation, is_within, result_of }
import ./facts { Fact, exercises }
import ./puzzle { Cage, Cell, Numbers, Square, max_side }

// The numbers that a lesson's sheets may have.
pub type Pool = List<Number>
  where every i in 0..it.size {
    every j in 0..i { it[i] != it[j] }
  }

pub type ChoiceSize = Int where 3 <= it <= max_side

// Each sheet has `size` of the numbers, or all of them if there's no size.
pub data Lesson {
  facts: List<Fact>,
  numbers: Pool,
  operations: List<Operation>,
  size: ChoiceSize? = none,
  max_result: MaxResult? = none,
} where if size is some(count) { count <= numbers.size } else { 2 <= numbers.size <= max_side }

pub fn Lesson.side(self) -> Size { @size else @numbers.size }

// Whether a sheet may have these numbers, whatever facts they can hold.
pub fn Lesson.offers(self, numbers: Numbers) -> Bool {
  size = @size else return numbers == @numbers
  numbers.size == size and numbers.all(number => @numbers.has(number))
}

// Whether these numbers may be chosen for a sheet. If there's a size, they have to hold a fact.
pub fn Lesson.is_choice(self, numbers: Numbers) -> Bool {
  @offers(numbers)
    and (@size is none
      or @facts.any(fact => fact.is_held_by(numbers, @max_result) and @can_fit(fact)))
}

// Returns the cage that two or three cells make, or none if the operation doesn't suit their
// numbers or the result is too large.
pub fn Lesson.cage(self, square: Square, cells: [Cell], operation: Operation) -> Cage? {
  cage = try square.cage(cells, operation)
  if is_within(cage.result, @max_result) { cage } else { none }
}

// Whether two numbers can be a cage. Only with division alone, or a largest result, may they not.
pub fn Lesson.can_pair(self, a: Number, b: Number) -> Bool {
  a != b and @operations.any(operation => {
    result_of(operation, [a, b]) is some(amount) and is_within(amount, @max_result)
  })
}

// Whether every two of these numbers can be a cage.
pub fn Lesson.pairs_all(self, numbers: [Number]) -> Bool {
  numbers.all(a => numbers.all(b => a == b or @can_pair(a, b)))
}

// Whether some two of these numbers can be a cage. With division alone, none of 2, 3 and 7 can.
pub fn Lesson.pairs_any(self, numbers: [Number]) -> Bool {
  numbers.any(a => numbers.any(b => @can_pair(a, b)))
}

// Why a fact isn't on a sheet. All but `no_room` keep it off every sheet of the lesson.
pub type Obstacle =
  | not_allowed(Operation)
  | missing_number
  | same_number_twice
  | only_zero
  | result_above(MaxResult)
  | cage_of_three_above(MaxResult)
  | no_room

Obstacle is Shown {
  fn text(self) -> Text {
    match self {
      :not_allowed(operation) => "{operation.noun} isn't allowed"
      :missing_number => "needs a number that isn't in the square"
      :same_number_twice => "a cage of two can't hold the same number twice"
      :only_zero => "a zero in the cage would give the answer away"
      :result_above(limit) => "needs a result above {limit}"
      :cage_of_three_above(limit) => "a double needs a cage of three, which would be above {limit}"
      :no_room => "no room was found"
    }
  }
}

// Whether what the reason says, as a teacher reads it, is true of the fact.
spec fn is_true_of(reason: Obstacle, fact: Fact, lesson: Lesson) -> Bool {
  is_double = fact.left == fact.right
  match reason {
    :not_allowed(operation) => operation == fact.operation and not lesson.operations.has(operation)
    :missing_number => not (lesson.numbers.has(fact.left) and lesson.numbers.has(fact.right))
    :same_number_twice => is_double and fact.operation is :subtract | :divide
    :only_zero => is_double
      and fact.operation == :multiply
      and every third in lesson.numbers { third == fact.left or [fact.left, third].has(0) }
    :result_above(limit) => lesson.max_result == limit and fact.answer() > limit
    :cage_of_three_above(limit) => is_double
      and lesson.max_result == limit
      and fact.answer() <= limit
      and every third in lesson.numbers {
        cage = [fact.left, fact.left, third]
        if exercises(fact.operation, cage, fact) {
          result_of(fact.operation, cage) is some(amount) and amount > limit
        }
      }
    :no_room => false  // Only a search can tell.
  }
}

// Returns what keeps a fact out of every puzzle for this lesson, if anything does.
pub fn Lesson.obstacle(self, fact: Fact) -> Obstacle? {
  claim if result is some(reason) { is_true_of(reason, fact, self) }

  if not @operations.has(fact.operation) { return :not_allowed(fact.operation) }
  if fact.is_double() and not fact.operation.combines_many { return :same_number_twice }
  if not @numbers.has(fact.left) or not @numbers.has(fact.right) { return :missing_number }
  if fact.is_double() and fact.operation == :multiply {
    if fact.left == 0 or @numbers.all(number => number == 0 or number == fact.left) {
      return :only_zero
    }
  }

  limit = try @max_result
  if fact.answer() > limit { return :result_above(limit) }
  if fact.is_double() and not @numbers.any(third => fact.takes_third(third, limit)) {
    return :cage_of_three_above(limit)
  }

  none
}

// Whether nothing rules the fact out, so that enough sheets will have it.
pub fn Lesson.can_fit(self, fact: Fact) -> Bool {
  // The claims on a run use this too, so a slip here mustn't change what they say.
  claim result == (@obstacle(fact) is none)

  @obstacle(fact) is none
}

pub fn Lesson.facts_that_can_fit(self) -> List<Fact> { @facts.filter(fact => @can_fit(fact)) }

// Groups facts that were left out by the reason for it, in the order that the reasons come up.
pub fn Lesson.by_obstacle(self, left_out: [Fact]) -> Map<Obstacle, List<Fact>> {
  // Each fact is under its own reason and no other, and nothing is added.
  claim every fact in left_out { result.has(@obstacle(fact) else :no_room) }
  claim every reason, facts in result {
    facts == left_out.filter(fact => (@obstacle(fact) else :no_room) == reason)
  }

  left_out.group_by(fact => @obstacle(fact) else :no_room)
}
