// Picks out the pages that an earlier run left in the folder.
import ./summary

// Returns the K of sheet-K.svg or key-K.svg. It stays as text, since it may not fit in an Int.
fn page_number(name: Str) -> Str? {
  rest = try (name.strip_prefix("sheet-") else name.strip_prefix("key-"))
  digits = try rest.strip_suffix(".svg")
  is_number = digits.get(0) is some('1'..='9') and digits.bytes.all(byte => byte.is_digit())
  if is_number { digits } else { none }
}

// Of two numbers with no leading zero, the longer is the larger.
fn by_value(digits: Str) -> (Size, Str) { (digits.size, digits) }

// Returns the pages whose number is above the count of sheets, in order, each sheet before its key.
fn pages_above(names: [Text], sheets: Int) -> List<Text> {
  last = "{sheets}"
  names
    .filter_map(name => page_number(name).map(digits => (by_value(digits), name[..])))
    .filter(((number, _)) => number > by_value(last))
    .sorted_by(((number, name)) => (number, name.starts_with("key-")))
    .map(((_, name)) => "{name}")
}

// Returns the names of the pages that this run didn't save. An old summary comes last.
pub fn among(names: [Text], sheets: Int, has_new_summary: Bool) -> List<Text> {
  var found = pages_above(names, sheets)
  if not has_new_summary and names.has(summary.file_name) { found.push(summary.file_name) }
  found
}
