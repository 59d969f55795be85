// Picks out the pages that an earlier, longer run left in the folder.

// Returns the K of sheet-K.svg or key-K.svg. It stays as text, since it may not fit in an Int.
fn page_number(name: Str) -> Str? {
  rest = try (name.strip_prefix("sheet-") else name.strip_prefix("key-"))
  digits = try rest.strip_suffix(".svg")
  is_number = digits.get(0) is some('1'..='9') and digits.bytes.all(byte => byte.is_digit())
  if is_number { digits } else { none }
}

// Of two numbers with no leading zero, the longer is the larger.
fn by_value(digits: Str) -> (Size, Str) { (digits.size, digits) }

// Returns the pages whose number is above the count of sheets, in order, each sheet before its key.
pub fn among(names: [Text], sheets: Int) -> List<Text> {
  last = "{sheets}"
  names
    .filter_map(name => page_number(name).map(digits => (by_value(digits), name[..])))
    .filter(((number, _)) => number > by_value(last))
    .sorted_by(((number, name)) => (number, name.starts_with("key-")))
    .map(((_, name)) => "{name}")
}

test "pages are in order of their numbers, however long, each sheet before its key" {
  huge = "9".repeat(30)
  in_order: List<Text> = [
    "sheet-3.svg",
    "key-3.svg",
    "key-9.svg",
    "sheet-10.svg",
    "sheet-{huge}.svg",
    "key-{huge}.svg",
  ]
  expect among(in_order.sorted(), 2) == in_order and among(in_order.reversed(), 2) == in_order
}

test "a page is left over if its number is above the count of sheets" (number: u16, sheets: u16) {
  names: List<Text> = ["sheet-{number}.svg", "key-{number}.svg"]
  expect among(names, sheets).size == if number > sheets { 2 } else { 0 }
  expect among(names, number).is_empty()
}

test "other files aren't pages" {
  number = each("", "0", "04", "+4", "-4", " 4", "4 ", "4.0", "1_000", "4a", "six", "٤")
  expect among(["sheet-{number}.svg", "key-{number}.svg"], 1).is_empty()
  expect among(["sheet-5.svg.bak", "my-key-5.svg", "Key-5.svg", "key-5.SVG", "sheet-key-5.svg"], 1)
    .is_empty()
}
