// Draws the teacher's page: the solved square, the tally, and the facts that were left out.
import markup { Html }
import ./drawing {
  Flow, Heading, footer_height, inner_width, margin, page_height, plain, stroke, text_width,
}
import ./fact_lists { add_left_out, equation, font_size }
import ./grid
import ./lesson { Lesson }
import ./sheet { Sheet }
import ./tally { Line, Tally, fact_of }

const grid_top = 96
const largest_cell = 100
const smallest_cell = 30
const line_height = 22

// Tally marks come in bundles of five, the last of which crosses the others.
const mark_width = 5
const bundle_width = 27

fn tally_marks(count: Size, x: Int, y: Int) -> List<Html> {
  List.filled_by(count, at => {
    left = x + at / 5 * bundle_width
    across = left + at % 5 * mark_width
    if at % 5 == 4 {
      stroke(left - 3, y - 2, across - 2, y - 10)
    } else {
      stroke(across, y - 12, across, y)
    }
  })
}

// Sets the lines in as many columns as fit, to be read downward.
fn add_tally(edit flow: Flow, heading: Str, lines: [Line]) {
  widest = lines.map(line => text_width(equation(line.fact), font_size)).max() else return
  most = lines.map(line => line.cages).max() else return
  marks_width = most / 5 * bundle_width + most % 5 * mark_width + 2
  column_width = widest + marks_width + 56
  columns = inner_width / column_width
  rows = lines.size.ceil_div(columns)

  flow.add_heading(heading)
  for at, line in lines {
    x = margin + at / rows * (inner_width / columns)
    y = flow.bottom + (at % rows + 1) * line_height
    flow.parts.push(plain(equation(line.fact), x, y, font_size))
    flow.parts += tally_marks(line.cages, x + widest + 8, y)
    flow.parts.push(plain("({line.cages})", x + widest + 8 + marks_width, y, font_size))
  }

  flow.bottom += rows * line_height
}

// Lays out all that goes below the grid, starting from a height of 0.
fn lists(tally: Tally, lesson: Lesson) -> Flow {
  var flow = Flow { bottom: 0 }
  add_tally(edit flow, "Cages for each fact that you asked for (shaded)", tally.requested)
  add_tally(edit flow, "Cages for other facts", tally.others)
  if tally.left_out.is_empty() {
    flow.add_heading("Every fact that you asked for is on this sheet.")
  } else {
    add_left_out(edit flow, lesson, tally.left_out)
  }

  flow
}

// Long lists shrink the grid, and if that isn't enough, they lengthen the page.
pub fn draw(sheet: Sheet, lesson: Lesson, heading: Heading) -> Text {
  below = lists(Tally.of(sheet, lesson.facts), lesson)
  side = sheet.puzzle.side()
  room = min(page_height - footer_height - below.bottom - grid_top, inner_width)
  size = max(min(room, side * largest_cell), side * smallest_cell)
  height = max(page_height, grid_top + size + below.bottom + footer_height)

  shaded = sheet.puzzle.cages
    .filter(cage => lesson.facts.any(fact => fact_of(cage, sheet.answer) == fact.key()))
    .flat_map(cage => copy cage.cells)

  name = "Key to sheet {heading.sheet}"
  body: List<Html> = [
    plain(name, margin, 76, 18),
    grid.draw(sheet.puzzle, grid_top, size, sheet.answer, shaded),
    "<g transform='translate(0 {grid_top + size})'>\n{below.parts}</g>\n",
  ]

  drawing.page(heading.title, name, heading.seed, height, body)
}
