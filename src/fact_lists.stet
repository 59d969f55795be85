// How the teacher's pages, the keys and the summary, write their lists of facts.
import ./drawing { Flow }
import ./facts { Fact }
import ./lesson { Lesson }

pub const font_size = 14

pub fn equation(fact: Fact) -> Text { "{fact} = {fact.answer()}" }

pub fn add_left_out(edit flow: Flow, lesson: Lesson, left_out: [Fact]) {
  flow.add_heading("Couldn't be worked in")
  for obstacle, facts in lesson.by_obstacle(left_out) {
    unbroken = facts.map(fact => "{fact}".replace(" ", "\u{a0}"))
    flow.add_paragraph("{unbroken.join(", ")} ({obstacle})", font_size)
    flow.bottom += 6
  }
}
