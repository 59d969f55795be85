// The numbers and operations that a class works with.

pub const max_number = 9999

pub type Number = Int where 0 <= it <= max_number

// The largest result that a cage of two or three cells may have.
pub type MaxResult = Int where it >= 1

pub fn is_within(amount: Int, max_result: MaxResult?) -> Bool {
  limit = max_result else return true
  amount <= limit
}

// `combines_many` is true if the numbers may come in any order, so that a cage can have three.
pub table Operation | symbol: Str | noun: Str        | combines_many: Bool {
  add               | "+"         | "addition"       | true
  subtract          | "−"         | "subtraction"    | false
  multiply          | "×"         | "multiplication" | true
  divide            | "÷"         | "division"       | false
}

// Returns none unless the answer is a whole number, from zero up.
pub fn Operation.apply(self, left: Number, right: Number) -> Int? {
  match self {
    :add => left + right
    :subtract => if left >= right { left - right } else { none }
    :multiply => left * right
    :divide => if right > 0 and left % right == 0 { left / right } else { none }
  }
}

// Whether these numbers, in some order, make the result. With no operation, one number stands
// alone.
pub spec fn makes(operation: Operation?, numbers: [Number], result: Int) -> Bool {
  match (operation, numbers) {
    (none, [a]) => a == result
    (some(:add), [a, b]) => a + b == result
    (some(:add), [a, b, c]) => a + b + c == result
    (some(:multiply), [a, b]) => a * b == result
    (some(:multiply), [a, b, c]) => a * b * c == result
    (some(:subtract), [a, b]) => result >= 0 and (a == b + result or b == a + result)
    (some(:divide), [a, b]) => (b != 0 and a == b * result) or (a != 0 and b == a * result)
    else => false
  }
}

// Returns what a cage with these numbers would be labeled, or none if there can't be such a cage.
pub fn result_of(operation: Operation?, numbers: [Number]) -> Int? {
  claim every label: Int { makes(operation, numbers, label) == (result == label) }

  match (operation, numbers) {
    (none, [a]) => a
    (some(chosen), [a, b]) => chosen.apply(a, b) else chosen.apply(b, a)
    (some(:add), [a, b, c]) => a + b + c
    (some(:multiply), [a, b, c]) => a * b * c
    else => none
  }
}

test "subtraction and division take their two numbers in either order" {
  expect result_of(:subtract, [3, 8]) == 5 and result_of(:subtract, [8, 3]) == 5
  expect result_of(:divide, [6, 42]) == 7 and result_of(:divide, [42, 6]) == 7
  expect result_of(each(Operation.subtract, Operation.divide), [8, 2, 1]) is none
}

test "division comes out even, and is never by zero" {
  expect result_of(:divide, [7, 2]) is none
  expect result_of(:divide, [0, 0]) is none
  expect result_of(:divide, [5, 0]) == 0
}

test "sums and products have two or three numbers" {
  expect result_of(:add, [6, 7]) == 13 and result_of(:add, [6, 7, 6]) == 19
  expect result_of(:multiply, [6, 7]) == 42 and result_of(:multiply, [6, 2, 6]) == 72
  expect result_of(:add, [6]) is none and result_of(none, [6]) == 6
}
