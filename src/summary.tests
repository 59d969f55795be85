import ./pictures { texts, view_box, writings }
import ./reading { summary_on }
import ./samples { other_sheet, small_lesson, small_sheet }

test "the summary lists the numbers, then the facts in the teacher's order, then the rest" {
  sheets = [small_sheet(), other_sheet(), small_sheet()]
  lesson = small_lesson("6x8,7x6,6x2,7-2,6x9,6x6")
  expect texts(draw(sheets[..2], lesson, "Week 3", 99)) == [
    "Week 3",
    "Summary",
    "The numbers on each sheet",
    "Sheet 1: 2, 6, 7",
    "Sheet 2: 2, 6, 7",
    "The facts that you asked for",
    "7 × 6 = 42: sheets 1, 2",
    "7 − 2 = 5: sheet 1",
    "6 × 6 = 36: sheet 1",
    "Couldn't be worked in",
    "6 × 8, 6 × 9 (needs a number that isn't in the square)",
    "6 × 2 (no room was found)",
    "Summary · seed 99",
  ]

  expect texts(draw(sheets, lesson, "Week 3", 99)).has("6 × 6 = 36: sheets 1, 3")
}

test "a long run lengthens the page, wraps its lists and loses nothing" {
  lesson = small_lesson("6x7")
  svg = draw(List.filled(200, small_sheet()), lesson, "Week 3", 99)
  all_sheets = List.filled_by(200, at => "{at + 1}").join(", ")
  expect summary_on(svg)[200..] == ["6 × 7 = 42: sheets {all_sheets}"]

  lines = writings(svg)
  expect lines.all(line => line.x + drawing.text_width(line.text, font_size) < view_box(svg)[2])
  for at in 1..lines.size {
    expect lines[at - 1].y + font_size < lines[at].y < view_box(svg)[3]
  }

  expect draw([small_sheet()], lesson, "Week 3", 99).contains("height='250mm'")
}
