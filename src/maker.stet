// Makes a lesson's sheets, one after another.
import random { Rng }
import ./caging
import ./lesson { Lesson }
import ./puzzle { Puzzle, Square }
import ./sheet { Sheet, suits }
import ./squares
import ./tally { Tally }
import ./wishes { Wishes }

// How hard to search for each sheet: how many squares to try, and how long to spend caging each.
pub data Effort { squares: Int, steps_per_cell: Size } where squares >= 1, steps_per_cell >= 1

// A large square is slow to cage, but has so much room that one is about as good as another.
pub fn Effort.usual(side: Size) -> Effort {
  Effort { squares: if side <= 7 { 6 } else if side <= 9 { 3 } else { 1 }, steps_per_cell: 100 }
}

// Pupils who sit together shouldn't have the same answer, unless it's the only way to fit a fact.
const repeated_answer_cost = 60

pub type Maker {
  pub readonly lesson: Lesson,
  effort: Effort,
  rng: Rng,
  wishes: Wishes,
  answers: Set<Square>,
}

pub fn Maker.new(lesson: Lesson, seed: Int, effort: Effort) -> Maker {
  claim result.lesson == lesson

  Maker { lesson, effort, rng: random.new(seed), wishes: Wishes.of(lesson), answers: Set() }
}

fn Maker.attempt(edit self) -> Sheet {
  claim suits(result, @lesson) and @lesson == old @lesson

  square = squares.promising_square(@lesson.numbers, @lesson.operations, @wishes, edit @rng)
  steps = @effort.steps_per_cell * @lesson.numbers.size * @lesson.numbers.size
  cages = caging.find_cages(square, @lesson, @wishes, steps, edit @rng)
  Sheet.of(Puzzle { numbers: @lesson.numbers, cages }, @lesson.operations) else {
    panic("the search proposed a puzzle that breaks a rule")
  }
}

fn Maker.score(self, sheet: Sheet) -> Int {
  repeat_cost = if @answers.has(sheet.answer) { repeated_answer_cost } else { 0 }
  @wishes.score(sheet.puzzle.cages, sheet.answer) - repeat_cost
}

// Whether a sheet is just its answer written out, or brings in none of the facts that are still
// lacking. Another square can always do better, since any one cage fits among given numbers.
fn Maker.falls_short(self, sheet: Sheet) -> Bool {
  cages = sheet.puzzle.cages
  (@lesson.has_cages() and cages.all(cage => cage.operation is none))
    or @wishes.are_stalled_by(cages, sheet.answer)
}

// Returns a new sheet, which favors the facts that the sheets so far have had least. It has one
// that they all lack, if any such fact is within reach.
pub fn Maker.next_sheet(edit self) -> Sheet {
  claim suits(result, @lesson) and @lesson == old @lesson

  var best = @attempt()
  for _ in 1..@effort.squares {
    trial = @attempt()
    if @score(trial) > @score(best) { best = trial }
  }

  while @falls_short(best) { best = @attempt() }

  @answers.add(best.answer)
  for line in Tally.of(best, @lesson.facts).requested { @wishes.note_granted(line.fact) }
  best
}
