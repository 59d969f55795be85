import ./maker { Effort, Maker }
import ./pictures { grid_of, texts, writings }
import ./puzzle { all_cells }
import ./reading { walls_in }
import ./samples { cage, lesson_of, small_puzzle }

fn heading(title: Str = "Week 3") -> Heading { Heading { title, sheet: 2, seed: 99 } }

test "the page has the rules and the labels, and no other writing" {
  expect texts(draw(small_puzzle(), heading())) == [
    "Week 3",
    "Name",
    "Date",
    "Write 2, 6 and 7 once in every row and every column.",
    "The numbers in each outlined cage make its result, using its operation.",
    "To subtract or divide, take the cage's two numbers in either order.",
    "A cage that turns a corner may hold the same number twice.",
    "42×",
    "5−",
    "14×",
    "72×",
    "Sheet 2 · seed 99",
  ]
}

test "a cage of one cell is explained" {
  puzzle = Puzzle { numbers: [6, 7], cages: [cage(none, 7, [(1, 0)])] }
  expect instructions(puzzle)[2..] == ["A cage of one cell shows its own number."]
}

test "walls part the cages, and each cage has its label inside it" (seed: u8) {
  var maker = Maker.new(lesson_of("6x", "2,3,6,12", "x,+,-,/"), seed, Effort {
    squares: 1,
    steps_per_cell: 3,
  })

  puzzle = maker.next_sheet().puzzle
  svg = draw(puzzle, heading())
  grid = grid_of(svg)
  walls = walls_in(grid)

  for cell in all_cells(4) {
    for next in all_cells(4) {
      if not cell.touches(next) or next.row + next.column < cell.row + cell.column { continue }
      is_same_cage =
        puzzle.cages.any(each_cage => each_cage.cells.has(cell) and each_cage.cells.has(next))
      expect walls.has((cell, next)) == not is_same_cage
    }
  }

  for shown in puzzle.cages {
    inside = writings(grid).filter(writing => {
      shown.cells.any(cell => cell.row == writing.y / 100 and cell.column == writing.x / 100)
    })

    expect inside.map(writing => writing.text) == [shown.label()]
  }
}

test "a title can't break the file" {
  svg = draw(small_puzzle(), heading("<b> & \u{1}"))
  expect svg.contains(">&lt;b&gt; &amp; \u{fffd}</text>") and not svg.contains("<b>")
}
