// Words and prints what the teacher is told about a run.
import io
import ./arithmetic { Operation }
import ./facts { Fact }
import ./lesson { Lesson }
import ./puzzle { Puzzle }
import ./summary
import ./tally { Tally }

table giveaway_advice(can_add_or_multiply: Bool, is_limit_enough: Bool) -> Str {
  true  | true  => ""
  true  | false => " Try a higher --max-result."
  false | true  => " Try allowing + or x."
  false | false => " Try allowing + or x, and a higher --max-result."
}

fn giveaway_warning(puzzle: Puzzle, lesson: Lesson, number: Int) -> Text? {
  if not puzzle.gives_much_away() { return none }

  (given, cells) = (puzzle.given_count(), puzzle.side() * puzzle.side())
  can_add_or_multiply = lesson.operations.has(:add) or lesson.operations.has(:multiply)

  // Once + or x is allowed, only the limit can keep two numbers from being a cage.
  suggested: List<Operation> = if can_add_or_multiply { [] } else { [:add, :multiply] }
  advised = Lesson { ..lesson, operations: lesson.operations + suggested }
  advice = giveaway_advice(can_add_or_multiply, advised.pairs_all(puzzle.numbers))
  "Sheet {number} gives away {given} of its {cells} cells.{advice}"
}

pub fn print_sheet(puzzle: Puzzle, tally: Tally, lesson: Lesson, number: Int) {
  pages = "sheet-{number}.svg and key-{number}.svg"
  Console.print("Saved {pages}, with {tally.requested.size} of your {lesson.facts.size} facts.")
  if giveaway_warning(puzzle, lesson, number) is some(line) { Console.print(line) }
}

pub fn print_summary(lesson: Lesson, left_out: [Fact]) {
  (covered, asked) = (lesson.facts.size - left_out.size, lesson.facts.size)
  Console.print(
    "Saved {summary.file_name}. Together the sheets have {covered} of your {asked} facts."
  )
}

// Returns an indented line for each reason that some of these facts are left out for.
fn reasons(lesson: Lesson, left_out: [Fact]) -> Text {
  lesson.by_obstacle(left_out)
    .map((obstacle, facts) => "  {facts.map(fact => "{fact}").join(", ")} ({obstacle})")
    .join("\n")
}

pub fn print_left_out(lesson: Lesson, left_out: [Fact]) {
  if not left_out.is_empty() {
    Console.print("Couldn't be worked in:\n{reasons(lesson, left_out)}")
  }
}

pub fn print_refusal(lesson: Lesson) {
  io.print_error("cages: none of your facts can fit:\n{reasons(lesson, lesson.facts)}")
}

// `square_count` is none unless the run has used every square.
pub fn print_repeats(square_count: Size?, sheets: Size) {
  if square_count is some(count) and count < sheets {
    Console.print(
      "These numbers have only {count} different answers, so answers repeat from sheet {count + 1}."
    )
  }
}

pub fn print_leftovers(names: [Text]) {
  if not names.is_empty() {
    Console.print("Left from an earlier run: {names.join(", ")}.")
  }
}

pub fn print_seed(seed: Int) {
  Console.print("To make the same puzzles again, use --seed {seed}.")
}
