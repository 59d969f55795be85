import ./notation { read_facts }
import ./samples { other_sheet, small_sheet }

fn shown(lines: [Line]) -> List<Text> { lines.map(line => "{line.fact}: {line.cages}") }

test "sorts facts into requested, other and left out" {
  tally = Tally.of(small_sheet(), read_facts("7x6,6x6,6x2,7+2", 12))
  expect shown(tally.requested) == ["7 × 6: 1", "6 × 6: 1"]
  expect shown(tally.others) == ["7 − 2: 1", "2 × 7: 1"]
  expect tally.left_out == read_facts("6x2,7+2", 12)
}

test "counts each cage of a fact that comes up twice" {
  sheet = other_sheet()
  expect shown(Tally.of(sheet, read_facts("6x7", 12)).requested) == ["6 × 7: 2"]
  expect shown(Tally.of(sheet, []).others) == ["6 × 7: 2", "6 ÷ 2: 1"]
}
