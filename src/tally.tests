import ./notation { read_facts }
import ./puzzle { Puzzle }
import ./samples { cage, small_sheet }

fn shown(lines: [Line]) -> List<Text> { lines.map(line => "{line.fact}: {line.cages}") }

test "sorts facts into requested, other and left out" {
  tally = Tally.of(small_sheet(), read_facts("7x6,6x6,6x2,7+2", 12))
  expect shown(tally.requested) == ["7 × 6: 1", "6 × 6: 1"]
  expect shown(tally.others) == ["7 − 2: 1", "2 × 7: 1"]
  expect tally.left_out == read_facts("6x2,7+2", 12)
}

test "counts each cage of a fact that comes up twice" {
  cages: List<Cage> = [
    cage(:multiply, 42, [(0, 0), (0, 1)]),
    cage(:multiply, 42, [(1, 1), (1, 2)]),
    cage(none, 2, [(0, 2)]),
    cage(none, 2, [(1, 0)]),
    cage(none, 7, [(2, 0)]),
    cage(:divide, 3, [(2, 1), (2, 2)]),
  ]

  sheet =
    Sheet.of(Puzzle { numbers: [2, 6, 7], cages }, [:multiply, :divide]) else panic("no sheet")
  expect shown(Tally.of(sheet, read_facts("6x7", 12)).requested) == ["6 × 7: 2"]
  expect shown(Tally.of(sheet, []).others) == ["6 × 7: 2", "6 ÷ 2: 1"]
}
