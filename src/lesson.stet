// What the teacher asks for, and why some of it may be out of reach.
import ./arithmetic { Operation, result_of }
import ./facts { Fact }
import ./puzzle { Numbers }

pub data Lesson { facts: List<Fact>, numbers: Numbers, operations: List<Operation> }

// Whether any cage can be made. Division alone makes none of 2, 3 and 7, for example.
pub fn Lesson.has_cages(self) -> Bool {
  @operations.any(operation => {
    @numbers.any(a => @numbers.any(b => a != b and result_of(operation, [a, b]) is not none))
  })
}

// Why a fact isn't on a sheet. All but `no_room` keep it off every sheet of the lesson.
pub type Obstacle =
  | not_allowed(Operation)
  | missing_number
  | same_number_twice
  | only_zero
  | no_room

Obstacle is Shown {
  fn text(self) -> Text {
    match self {
      :not_allowed(operation) => "{operation.noun} isn't allowed"
      :missing_number => "needs a number that isn't in the square"
      :same_number_twice => "a cage of two can't hold the same number twice"
      :only_zero => "a zero in the cage would give the answer away"
      :no_room => "no room was found"
    }
  }
}

// Returns what keeps a fact out of every puzzle for this lesson, if anything does.
pub fn Lesson.obstacle(self, fact: Fact) -> Obstacle? {
  if not @operations.has(fact.operation) { return :not_allowed(fact.operation) }
  is_double = fact.left == fact.right
  if is_double and not fact.operation.combines_many { return :same_number_twice }
  if not @numbers.has(fact.left) or not @numbers.has(fact.right) { return :missing_number }
  if is_double and fact.operation == :multiply {
    if fact.left == 0 or @numbers.all(number => number == 0 or number == fact.left) {
      return :only_zero
    }
  }

  none
}

// Groups facts that were left out by the reason for it, in the order that the reasons come up.
pub fn Lesson.by_obstacle(self, left_out: [Fact]) -> Map<Obstacle, List<Fact>> {
  // Each fact is under its own reason and no other, and nothing is added.
  claim every fact in left_out { result.has(@obstacle(fact) else :no_room) }
  claim every reason, facts in result {
    facts == left_out.filter(fact => (@obstacle(fact) else :no_room) == reason)
  }

  left_out.group_by(fact => @obstacle(fact) else :no_room)
}
