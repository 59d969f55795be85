// Draws the page that a pupil gets. It's given only the puzzle, so it can't give the answer away.
import ./drawing { Flow, Heading, footer_height, inner_width, margin, page_height, plain, stroke }
import ./grid
import ./puzzle { Puzzle }

const largest_cell = 130

// Returns the rules, leaving out those that this puzzle has no use for.
fn instructions(puzzle: Puzzle) -> List<Text> {
  numbers = puzzle.numbers.map(number => "{number}")
  listed = "{numbers[..numbers.size - 1].join(", ")} and {numbers[numbers.size - 1]}"
  var rules: List<Text> = [
    "Write {listed} once in every row and every column.",
    "The numbers in each outlined cage make its result, using its operation.",
  ]

  if puzzle.cages.any(cage => cage.operation is some(:subtract | :divide)) {
    rules.push("To subtract or divide, take the cage's two numbers in either order.")
  }

  if puzzle.cages.any(cage => cage.cells.size == 3) {
    rules.push("A cage that turns a corner may hold the same number twice.")
  }

  if puzzle.cages.any(cage => cage.operation is none) {
    rules.push("A cage of one cell shows its own number.")
  }

  rules
}

pub fn draw(puzzle: Puzzle, heading: Heading) -> Text {
  var flow = Flow { bottom: 120 }
  flow.parts += [plain("Name", margin, 96, 16), stroke(76, 98, 470, 98)]
  flow.parts += [plain("Date", 494, 96, 16), stroke(538, 98, margin + inner_width, 98)]
  for rule in instructions(puzzle) { flow.add_paragraph(rule, 16) }

  top = flow.bottom + 28
  size = min(puzzle.side() * largest_cell, min(inner_width, page_height - footer_height - top))
  flow.parts.push(grid.draw(puzzle, top, size))
  drawing.page(heading.title, "Sheet {heading.sheet}", heading.seed, page_height, flow.parts)
}
