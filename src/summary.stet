// Draws the page that says which sheet has which numbers, and which of the facts.
import ./drawing { Flow, footer_height, margin, page_height, plain }
import ./fact_lists { add_left_out, equation, font_size }
import ./facts { Fact }
import ./lesson { Lesson }
import ./sheet { Sheet }
import ./tally { sheets_with }

pub const file_name = "summary.svg"

fn listed(numbers: [Int]) -> Text { numbers.map(number => "{number}").join(", ") }

// `sheets` are a whole run's, in order. Long lists lengthen the page.
pub fn draw(sheets: [Sheet], lesson: Lesson, title: Str, seed: Int) -> Text {
  var flow = Flow { parts: [plain("Summary", margin, 76, 18)], bottom: 76 }
  flow.add_heading("The numbers on each sheet")
  for at, sheet in sheets {
    flow.add_paragraph("Sheet {at + 1}: {listed(sheet.puzzle.numbers)}", font_size)
  }

  flow.add_heading("The facts that you asked for")
  var on_no_sheet = List<Fact>()
  for fact in lesson.facts {
    places = sheets_with(sheets, fact)
    if places.is_empty() {
      on_no_sheet.push(fact)
    } else {
      noun = if places.size == 1 { "sheet" } else { "sheets" }
      flow.add_paragraph("{equation(fact)}: {noun} {listed(places)}", font_size)
    }
  }

  if not on_no_sheet.is_empty() { add_left_out(edit flow, lesson, on_no_sheet) }
  drawing.page(title, "Summary", seed, max(page_height, flow.bottom + footer_height), flow.parts)
}
