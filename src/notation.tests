fn shown_facts(list: Str, table_end: Number = 12) -> Text {
  read_facts(list, table_end).map(fact => "{fact}").join(", ")
}

test "reads numbers and ranges" {
  expect read_numbers("8, 3,5-7") == [3, 5, 6, 7, 8]
  expect read_numbers("0,9999") == [0, 9999]
  expect read_numbers("1-12").size == 12
}

test "refuses numbers that can't make a square" {
  list = each("", "6", "6,6", "1-13", "0-9999", "1,2,7-6", "-1,2", "1,10000", "1,2.5", "1,,2", "1-")
  expect read_numbers(list) fails Mistake { .. }
}

type Digit = Int where 1 <= it <= 9
type BelowHundred = Int where 0 <= it <= 99

test "a number such as 1,050 is refused for its comma, whatever is around it" (
  thousands: Digit,
  rest: BelowHundred,
  other: Number,
) {
  written = (1000 * thousands + rest).with_commas().replace(",", each(",", ", "))
  item = each(written, "{other}-{written}", "{written} - {other}", "{written}-{written}")
  list = each(item, "{other},{item}", "{thousands},{item}", "{item},{other}")
  expect read_pool(list) fails Mistake {
    message: "'{rest.zero_pad(3)}' looks like the end of a larger number: write 1000 with no comma",
  }
}

test "a number with any other leading zeros is read as it is without them" (number: Number) {
  written = number.zero_pad(each(1..=6))
  if written.size == 3 and number < 100 { return }
  expect read_pool(each(written, "{written}-{written}")) == [number]
}

test "reads operations by sign or name" {
  expect read_operations("x, ÷,add,-,*") == [:multiply, :divide, :add, :subtract]
  expect read_operations(each("", "x+", "times")) fails Mistake { .. }
}

test "reads single facts" {
  expect shown_facts("6x7, 8 + 5,15-9,42/6,3×4,8÷2") == "6 × 7, 8 + 5, 15 − 9, 42 ÷ 6, 3 × 4, 8 ÷ 2"
}

test "reads a table for each operation" {
  expect shown_facts("6+,6-", 2) == "6 + 1, 6 + 2, 7 − 6, 8 − 6"
  expect shown_facts("6x,6/", 2) == "6 × 1, 6 × 2, 6 ÷ 6, 12 ÷ 6"
}

test "a fact and its turnaround are one fact" {
  expect shown_facts("7x6,6x7") == "7 × 6"
  expect read_facts("6x,7x", 12).size == 23
}

test "refuses what isn't a fact" {
  list = each("", "6", "x7", "6x7x8", "6x 7x", "6x7=42", "6x-7", "3-8", "7/2", "7/0", "0/", "1000/")
  expect read_facts(list, 12) fails Mistake { .. }
}

test "reads a fact back as it's printed" (left: Number, operation: Operation, right: Number) {
  if Fact.of(left, operation, right) is some(fact) { expect read_facts("{fact}", 12) == [fact] }
}

test "no text makes a reader panic" (text: Text) {
  _ = read_facts(text, 12) catch _ {}
  _ = read_numbers(text) catch _ {}
  _ = read_operations(text) catch _ {}
}
