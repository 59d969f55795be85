// Makes a lesson's sheets, one after another.
part size_three

import random { Rng }
import ./caging
import ./choices { Candidate }
import ./facts { Fact }
import ./lesson { Lesson }
import ./puzzle { Numbers, Puzzle, Square, is_latin }
import ./sheet { Sheet, suits }
import ./squares
import ./tally { Tally }
import ./wishes { Wishes }

// How hard to search for each sheet: how many squares to try, and how long to spend caging each.
pub data Effort { squares: Int, steps_per_cell: Size } where squares >= 1, steps_per_cell >= 1

// A large square is slow to cage, but has so much room that one is about as good as another.
pub fn Effort.usual(side: Size) -> Effort {
  Effort { squares: if side <= 7 { 6 } else if side <= 9 { 3 } else { 1 }, steps_per_cell: 100 }
}

pub type Maker {
  pub readonly lesson: Lesson,
  effort: Effort,
  rng: Rng,
  wishes: Wishes,
  taken: Set<Square>,  // the answers so far, until every square has been used, and then none
  pub readonly square_count: Size? = none,  // known once every square has been used
  pub readonly answers: ProofOnly<List<Square>> = proof_only([]),
}
  claim if @square_count is none {
    every answer in @answers { @taken.has(answer) }
  } else {
    has_every_square(@answers, @lesson)
  }
  claim every square in @taken { @answers.has(square) }

pub spec fn has_every_square(answers: [Square], lesson: Lesson) -> Bool {
  every numbers: Numbers {
    every square: Square {
      if lesson.is_choice(numbers) and is_latin(square, numbers) { answers.has(square) }
    }
  }
}

pub fn Maker.new(lesson: Lesson, seed: Int, effort: Effort) -> Maker {
  claim result.lesson == lesson and result.answers.size == 0

  Maker { lesson, effort, rng: random.new(seed), wishes: Wishes.of(lesson), taken: Set() }
}

fn Maker.attempt(edit self, numbers: Numbers, wishes: Wishes) -> Sheet {
  claim result.puzzle.numbers == numbers and result.allowed == @lesson.operations
  claim result.max_result == @lesson.max_result
  claim not @taken.has(result.answer)
  claim identical(self, Maker { ..old self, rng: @rng })

  square = squares.promising_square(numbers, @lesson, wishes, @taken, edit @rng)
  steps = @effort.steps_per_cell * numbers.size * numbers.size
  cages = caging.find_cages(square, numbers, @lesson, wishes, steps, edit @rng)
  sheet = Sheet.of(Puzzle { numbers, cages }, @lesson.operations, @lesson.max_result) else {
    panic("the search proposed a puzzle that breaks a rule")
  }

  if @taken.has(sheet.answer) { panic("the search proposed an answer that's taken") }
  sheet
}

// With a size, giving little away comes before the facts.
fn Maker.score(self, sheet: Sheet) -> (Bool, Int) {
  is_fair = not @wishes.shuns_givens or not sheet.puzzle.gives_much_away()
  (is_fair, @wishes.score(sheet.puzzle.cages, sheet.answer))
}

fn Maker.is_unused(self, square: Square) -> Bool { not @taken.has(square) }

// With division alone, the last few unused squares may have no number beside one that divides it,
// and with a largest result, none beside one that's small enough. Their sheets would be all answer.
fn Maker.is_worth_using(self, square: Square) -> Bool {
  @is_unused(square) and squares.has_room_for_cage(square, @lesson)
}

fn Maker.has_square_worth_using(self, numbers: Numbers) -> Bool {
  // The first test spares a search through every square.
  @lesson.pairs_any(numbers) and squares.any_square(numbers, square => @is_worth_using(square))
}

// Whether a sheet is needlessly just its answer written out, or brings in none of the facts that
// are still lacking. Another square can always do better, since any one cage fits among given
// numbers. An unused one can bring in a fact too: with two or three numbers every square has room
// for every fact, and with more, far more squares have room for each fact than there are facts.
fn Maker.falls_short(self, sheet: Sheet, wishes: Wishes) -> Bool {
  cages = sheet.puzzle.cages
  (cages.all(cage => cage.operation is none) and @has_square_worth_using(sheet.puzzle.numbers))
    or wishes.are_stalled_by(cages, sheet.answer)
}

fn Maker.best_sheet(edit self, candidate: Candidate) -> Sheet {
  require @lesson.is_choice(candidate.numbers)
  claim suits(result, @lesson) and result.puzzle.numbers == candidate.numbers
  claim not @taken.has(result.answer)
  claim identical(self, Maker { ..old self, rng: @rng })

  numbers = candidate.numbers
  wishes = @wishes.narrowed(fact => fact.is_held_by(candidate.focus, @lesson.max_result))
  var best = @attempt(numbers, wishes)
  for _ in 1..@effort.squares {
    trial = @attempt(numbers, wishes)
    if @score(trial) > @score(best) { best = trial }
  }

  while @falls_short(best, wishes) { best = @attempt(numbers, wishes) }
  best
}

// The squares that can hold no cage wait until no choice of numbers has any other left.
fn Maker.candidates(self) -> List<Candidate> {
  with_cages = choices.candidates(@lesson, @wishes, square => @is_worth_using(square))
  if not with_cages.is_empty() { return with_cages }
  choices.candidates(@lesson, @wishes, square => @is_unused(square))
}

// A sheet is fair unless it gives much away. Returns the first candidate's sheet, which aims for
// the most facts, unless it's unfair and a fair one is found.
fn Maker.fairest_sheet(edit self) -> Sheet {
  claim suits(result, @lesson) and @lesson.is_choice(result.puzzle.numbers)
  claim not @taken.has(result.answer)
  claim identical(self, Maker { ..old self, rng: @rng })

  candidates = @candidates()
  fullest = @best_sheet(candidates.first() else panic("no numbers can hold a fact"))
  if not fullest.puzzle.gives_much_away() { return fullest }

  for candidate in candidates[1..] {
    sheet = @best_sheet(candidate)
    if not sheet.puzzle.gives_much_away() { return sheet }
  }

  if @lesson.size == 3 { @fairest_of_three(fullest) } else { fullest }
}

fn Maker.note_answer(edit self, answer: Square) {
  @answers = proof_only(@answers + [answer])
  if @square_count is not none { return }

  @taken.add(answer)
  if not choices.any_square(@lesson, square => @is_unused(square)) {
    @square_count = @taken.size
    @taken.clear()
  }
}

// Returns a new sheet, which favors the facts that the sheets so far have had least. It has one
// that they all lack, if any such fact is within reach, and a new answer, if any square is unused.
pub fn Maker.next_sheet(edit self) -> Sheet {
  claim suits(result, @lesson) and @lesson == old @lesson
  claim @lesson.is_choice(result.puzzle.numbers)
  claim @answers == old @answers + [result.answer]
  claim if (old @answers).has(result.answer) { has_every_square(old @answers, @lesson) }

  best = @fairest_sheet()
  @note_answer(best.answer)
  for line in Tally.of(best, @lesson.facts).requested { @wishes.note_granted(line.fact) }
  best
}
