import ./pictures { attribute, grid_of, texts, writings }
import ./samples { small_answer, small_lesson, small_sheet }

fn key_for(lesson: Lesson) -> Text {
  draw(small_sheet(), lesson, Heading { title: "Week 3", sheet: 2, seed: 99 })
}

fn below_grid(svg: Str) -> List<Text> {
  texts(svg.cut_text("<g transform").1 else panic("the key has no lists"))
}

test "the key has the answer in its cells" {
  in_cells = writings(grid_of(key_for(small_lesson("6x7")))).filter(found => found.x % 100 == 50)
  expect in_cells.size == 9
  for found in in_cells {
    expect found.text == "{small_answer().rows[found.y / 100][found.x / 100]}"
  }
}

test "the key tallies each fact, and says why the rest were left out" {
  expect below_grid(key_for(small_lesson("7x6,6x6,6x2,6x8,6x9,6+7"))).join("|")
    == [
      "Cages for each fact that you asked for (shaded)|7 × 6 = 42|(1)|6 × 6 = 36|(1)",
      "Cages for other facts|7 − 2 = 5|(1)|2 × 7 = 14|(1)",
      "Couldn't be worked in",
      "6 × 2 (no room was found)",
      "6 × 8, 6 × 9 (needs a number that isn't in the square)",
      "6 + 7 (addition isn't allowed)",
      "Key to sheet 2 · seed 99",
    ].join("|")
}

test "the key says so when nothing was left out" {
  expect below_grid(key_for(small_lesson("6x7")))
    .has("Every fact that you asked for is on this sheet.")
}

test "just the cages of requested facts are shaded" {
  (_, some(rest)) = key_for(small_lesson("7x2")).cut_text("class='shaded'") else panic("no shading")
  boxes = rest.cut_text("</g>").0.split('\n').filter(line => line.contains("<rect"))
  expect boxes.map(box => (attribute(box, "x"), attribute(box, "y"))) == [(0, 100), (0, 200)]
}

test "there's a mark for each cage, and every fifth crosses the others" {
  marks = tally_marks(12, 10, 20).map(mark => copy mark.text())
  expect marks.map(mark => attribute(mark, "x1") != attribute(mark, "x2"))
    == List.filled_by(12, at => at == 4 or at == 9)
}

test "a list too long for the page lengthens it, and loses nothing" {
  lesson = small_lesson(List.filled_by(40, at => "{at + 1}x").join(","))
  svg = key_for(lesson)
  listed = below_grid(svg).join(" ")

  expect not svg.contains("height='250mm'")
    and key_for(small_lesson("6x,7x")).contains("height='250mm'")
  expect lesson.facts.all(fact => listed.contains("{fact}"))
}
