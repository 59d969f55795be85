// Reads the lists of facts, numbers and operations that a teacher types.
import ./arithmetic { MaxResult, Number, Operation, max_number }
import ./facts { Fact }
import ./lesson { Pool }
import ./puzzle { Numbers, max_side }

pub data Mistake { message: Text }

// Every way to type each operation. Its name, such as "add", works too in a list of operations.
const signs: List<(Text, Operation)> = [
  ("+", :add),
  ("-", :subtract),
  ("−", :subtract),
  ("x", :multiply),
  ("X", :multiply),
  ("*", :multiply),
  ("×", :multiply),
  ("/", :divide),
  ("÷", :divide),
]

fn items(list: Str) -> List<Str> { list.split(',').map(item => item.trim()) }

fn read_number(text: Str) -> Number? { Number.of(try text.trim().parse_digits(10)) }

// Refuses a number such as 000 or 050, which is what a comma leaves of 1,000 or 1,050.
fn refuse_thousands_comma(list: Str) {
  for text in items(list).flat_map(item => item.split('-').map(end => end.trim())) {
    if text.size == 3 and text.starts_with("0") and read_number(text) is not none {
      fail Mistake {
        message: "'{text}' looks like the end of a larger number: write 1000 with no comma",
      }
    }
  }
}

// Reads numbers and ranges, as in "3,4,6-8", and sorts them.
pub fn read_pool(list: Str) -> Pool {
  // This comes first, or "995-1,000" would be called a range that runs backward.
  refuse_thousands_comma(list)

  var numbers = List<Number>()
  for item in items(list) {
    (first, last) = item.cut('-')
    (some(low), some(high)) = (read_number(first), read_number(last else first)) else fail Mistake {
      message: "'{item}' isn't a number from 0 to {max_number}, or a range such as 6-9",
    }

    if low > high { fail Mistake { message: "the range '{item}' runs backward" } }
    for number in low..=high {
      if numbers.has(number) { fail Mistake { message: "{number} is in the numbers twice" } }
      numbers.push(number)
    }
  }

  numbers.sorted()
}

// Reads a pool that's all to go in one square.
pub fn read_numbers(list: Str) -> Numbers {
  numbers = read_pool(list)
  Numbers.of(numbers)
    else fail Mistake { message: "a square needs from 2 to {max_side} numbers, not {numbers.size}" }
}

// A number that's too long for an Int is read as 2^56. No cage comes near either, so that never
// shows.
pub fn read_max_result(text: Str) -> MaxResult {
  if text.trim().parse_size_clamped() is some(limit) and limit >= 1 { return limit }
  fail Mistake { message: "--max-result must be a whole number, 1 or more, not '{text}'" }
}

// Reads signs or names, as in "x,+" or "multiply,add".
pub fn read_operations(list: Str) -> List<Operation> {
  var operations = List<Operation>()
  for item in items(list) {
    operation = signs.first_where(((sign, _)) => sign == item)?.1
      else Operation.from_name(item)
      else fail Mistake {
        message: "'{item}' isn't an operation: use +, -, x or /, with commas between",
      }

    operations.push_unique(operation)
  }

  operations
}

// Returns a line of a table. For 6 and step 7, the lines are 6 + 7, 13 − 6, 6 × 7 and 42 ÷ 6.
fn table_line(number: Number, operation: Operation, step: Number) -> Fact? {
  match operation {
    :add | :multiply => Fact.of(number, operation, step)
    :subtract => Fact.of(try Number.of(number + step), operation, number)
    :divide => Fact.of(try Number.of(number * step), operation, number)
  }
}

fn read_table(item: Str, number: Number, operation: Operation, table_end: Number) -> List<Fact> {
  if operation == :divide and number == 0 { fail Mistake { message: "'{item}' divides by zero" } }

  var lines = List<Fact>()
  for step in 1..=table_end {
    lines.push(table_line(number, operation, step)
      else fail Mistake { message: "the table '{item}' has numbers above {max_number}" })
  }

  lines
}

fn read_fact_or_table(item: Str, table_end: Number) -> List<Fact> {
  for (sign, operation) in signs {
    (before, some(after)) = item.cut_text(sign) else continue
    left = read_number(before) else break
    if after.is_empty() { return read_table(item, left, operation, table_end) }

    right = read_number(after) else break
    fact = Fact.of(left, operation, right)
      else fail Mistake { message: "the answer to '{item}' isn't a whole number from 0 up" }

    return [fact]
  }

  fail Mistake {
    message: "'{item}' isn't a fact such as 6x7 or a table such as 6x, with numbers up to {max_number}",
  }
}

// Reads facts and whole tables, as in "6x,7x8,15-9". A fact that's named twice is kept once.
pub fn read_facts(list: Str, table_end: Number) -> List<Fact> {
  claim if succeeds { result.all_distinct(fact => fact.key()) }

  var facts = List<Fact>(), seen = Set<Fact>()
  for item in items(list) {
    for fact in read_fact_or_table(item, table_end) {
      invariant every kept in facts { seen.has(kept.key()) }
      invariant facts.all_distinct(kept => kept.key())

      if seen.add(fact.key()) { facts.push(fact) }
    }
  }

  facts
}
