import ./arithmetic { Number, Operation }
import ./handout
import ./maker { Effort, Maker }
import ./pictures { attribute, grid_of, texts, writings }
import ./puzzle { Cage, Cell }
import ./reading { answer_on, cages_on, puzzle_on, shaded_on }
import ./requests { Problem, Request, expect_clear_layout, expect_true_key }
import ./samples { lesson_of, small_answer, small_lesson, small_sheet }

fn key_for(lesson: Lesson) -> Text {
  draw(small_sheet(), lesson, Heading { title: "Week 3", sheet: 2, seed: 99 })
}

fn below_grid(svg: Str) -> List<Text> {
  texts(svg.cut_text("<g transform").1 else panic("the key has no lists"))
}

test "the key has the answer in its cells" {
  in_cells = writings(grid_of(key_for(small_lesson("6x7")))).filter(found => found.x % 100 == 50)
  expect in_cells.size == 9
  for found in in_cells {
    expect found.text == "{small_answer().rows[found.y / 100][found.x / 100]}"
  }
}

test "the key tallies each fact, and says why the rest were left out" {
  expect below_grid(key_for(small_lesson("7x6,6x6,6x2,6x8,6x9,6+7"))).join("|")
    == [
      "Cages for each fact that you asked for (shaded)|7 × 6 = 42|(1)|6 × 6 = 36|(1)",
      "Cages for other facts|7 − 2 = 5|(1)|2 × 7 = 14|(1)",
      "Couldn't be worked in",
      "6 × 2 (no room was found)",
      "6 × 8, 6 × 9 (needs a number that isn't in the square)",
      "6 + 7 (addition isn't allowed)",
      "Key to sheet 2 · seed 99",
    ].join("|")
}

test "the key says so when nothing was left out" {
  expect below_grid(key_for(small_lesson("6x7")))
    .has("Every fact that you asked for is on this sheet.")
}

test "just the cages of requested facts are shaded" {
  expect shaded_on(key_for(small_lesson("7x2")))
    == [Cell { row: 1, column: 0 }, Cell { row: 2, column: 0 }]
}

test "there's a mark for each cage, and every fifth crosses the others" {
  marks = tally_marks(12, 10, 20).map(mark => copy mark.text())
  expect marks.map(mark => attribute(mark, "x1") != attribute(mark, "x2"))
    == List.filled_by(12, at => at == 4 or at == 9)
}

test "a list too long for the page lengthens it, and loses nothing" {
  lesson = small_lesson(List.filled_by(40, at => "{at + 1}x").join(","))
  svg = key_for(lesson)
  listed = below_grid(svg).join(" ")

  expect not svg.contains("height='250mm'")
    and key_for(small_lesson("6x,7x")).contains("height='250mm'")
  expect lesson.facts.all(fact => listed.contains("{fact}"))
  expect_clear_layout(svg)
}

fn in_reading_order(cages: [Cage]) -> List<Cage> {
  cages
    .map(cage => Cage { ..cage, cells: cage.cells.sorted_by(cell => (cell.row, cell.column)) })
    .sorted_by(cage => (cage.cells[0].row, cage.cells[0].column))
}

// These are too large for the plain search. But a Sheet is proved to have one solution, so it's
// enough that the pages read back as that Sheet.
test "large sheets and their keys read back as they were made" {
  set_time_limit(120s)
  numbers: List<Number> = [0, 2, 3, 6, 7, 12, 42, 84, 1111, 3333, 9998, 9999]
  request = Request {
    facts: [(7, 6), (42, 6), (6, 6), (9999, 3333), (9999, 9998)].flat_map(((left, right)) => {
      Operation.all
        .filter(operation => operation != :divide or left % right == 0)
        .map(operation => Problem { left, operation, right })
    }),
    numbers: copy numbers[..each(5, 8, 12)],
    operations: Operation.all,
  }

  lesson = lesson_of(
    request.facts.map(fact => "{fact}").join(","),
    request.numbers.map(number => "{number}").join(","),
    "+,-,x,/",
  )

  var maker = Maker.new(lesson, 1, Effort { squares: 1, steps_per_cell: 5 })
  sheet = maker.next_sheet()
  heading = Heading { title: "Week 3", sheet: 1, seed: 1 }
  (page, key) = (handout.draw(sheet.puzzle, heading), draw(sheet, lesson, heading))

  expect puzzle_on(page).numbers == request.numbers
  expect cages_on(page) == in_reading_order(sheet.puzzle.cages) and cages_on(key) == cages_on(page)
  expect texts(grid_of(page)).size == sheet.puzzle.cages.size
  expect answer_on(key) == sheet.answer
  expect_true_key(request, key)
  expect_clear_layout(page)
  expect_clear_layout(key)
}
