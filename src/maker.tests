import ./arithmetic { Number, Operation }
import ./model
import ./puzzle { Numbers, all_cells }
import ./samples { lesson_of }

fn sheets_for(lesson: Lesson, count: Size, seed: Int) -> List<Sheet> {
  var maker = Maker.new(lesson, seed, Effort.usual(lesson.side()))
  List.filled_by(count, _ => maker.next_sheet())
}

// A maker, with the facts that can fit but are on none of its sheets yet.
type Run { maker: Maker, lacking: List<Fact> }

fn Run.new(lesson: Lesson, seed: Int, effort: Effort) -> Run {
  Run { maker: Maker.new(lesson, seed, effort), lacking: lesson.facts_that_can_fit() }
}

// Expects the sheet to bring in a fact that's lacking, if any is.
fn Run.next_sheet(edit self) -> Sheet {
  sheet = @maker.next_sheet()
  tally = Tally.of(sheet, @lacking)
  expect @lacking.is_empty() or not tally.requested.is_empty()
  @lacking = tally.left_out
  sheet
}

// Returns sheets until every fact that can fit has been on one.
fn covering_sheets(lesson: Lesson, seed: Int, effort: Effort? = none) -> List<Sheet> {
  var run = Run.new(lesson, seed, effort else Effort.usual(lesson.side())), sheets = List<Sheet>()
  while not run.lacking.is_empty() { sheets.push(run.next_sheet()) }
  sheets
}

// Numbers this small often share sums and products, which is what makes a second solution.
type Small = Int where 0 <= it <= 12

test "any lesson gets a puzzle that a plain search finds one solution for" (
  first: Small,
  more: (Small, Small, Small, Small),
  operations: List<Operation>,
  seed: u8,
) {
  picked: List<Number> = [first, more.0, more.1, more.2, more.3]
  numbers = Numbers.of(Set.of(picked).into_list()) else return
  facts = operations.flat_map(operation => numbers.filter_map(n => Fact.of(n, operation, first)))
  effort = Effort { squares: 1, steps_per_cell: 10 }
  var maker = Maker.new(Lesson { facts, numbers, operations }, seed, effort)
  sheet = maker.next_sheet()

  expect sheet.puzzle.numbers == numbers and sheet.allowed == operations
  expect model.all_solutions(sheet.puzzle) == [sheet.answer]

  // What's said to be out of reach never turns up.
  tally = Tally.of(sheet, facts)
  for line in tally.requested + tally.others { expect maker.lesson.can_fit(line.fact) }
}

test "most of a sheet for the 6 and 7 times tables practices them" {
  lesson = lesson_of("6x,7x", "3,4,6,7,8", "x")
  sheet = sheets_for(lesson, 1, each(1, 2, 3))[0]
  requested = Tally.of(sheet, lesson.facts).requested

  expect model.all_solutions(sheet.puzzle) == [sheet.answer]
  expect requested.size >= 7  // Nine are within reach.
  expect requested.any(line => "{line.fact}" == "6 × 7")
  expect 2 * requested.sum(line => line.cages) > sheet.puzzle.cages.size
  expect sheet.puzzle.cages.count(cage => cage.operation is none) <= 2
}

test "later sheets work in the facts that the first had no room for" {
  lesson = lesson_of("6x,7x", "3,4,6,7", "x")
  tallies = sheets_for(lesson, 3, each(1, 2, 3)).map(sheet => Tally.of(sheet, lesson.facts))
  within_reach = lesson.facts_that_can_fit()

  expect within_reach.any(fact => tallies[0].left_out.has(fact))
  expect within_reach.all(fact => tallies.any(tally => not tally.left_out.has(fact)))
}

// Whole tables, for some of the square's numbers in some of the operations, which compete for room.
fn crowded_lesson(edit rng: Rng) -> Lesson {
  var pool: List<Number> = [0, 1, 2, 3, 4, 6, 8, 12]
  rng.shuffle(edit pool)
  numbers = pool[..2 + rng.below(3)].map(number => "{number}")
  var signs: List<Text> = ["+", "-", "x"]
  rng.shuffle(edit signs)
  signs.truncate(1 + rng.below(3))

  var tables = numbers[..1 + rng.below(2)].flat_map(number => signs.map(sign => number + sign))
  if rng.below(2) == 0 and numbers[0] != "0" { tables.push("{numbers[0]}/") }
  lesson_of(tables.join(","), numbers.join(","), "{signs.join(",")},/")
}

test "each sheet brings in a new fact, until none is left for want of room" (
  seed: u16,
  is_hasty: Bool,
) {
  set_time_limit(120s)
  var rng = random.new(seed)
  lesson = crowded_lesson(edit rng)
  effort = if is_hasty { Effort { squares: 1, steps_per_cell: 2 } } else { Effort.usual(4) }
  _ = covering_sheets(lesson, seed, effort)
}

test "a set of sheets has different answers, and its seed makes it again" {
  lesson = lesson_of("6x,7x", "3,4,6,7", "x")
  puzzles = sheets_for(lesson, 4, 1).map(sheet => sheet.puzzle)

  expect Set.of(sheets_for(lesson, 4, 1).map(sheet => sheet.answer)).size == 4
  expect sheets_for(lesson, 4, 1).map(sheet => sheet.puzzle) == puzzles
  expect sheets_for(lesson, 1, 2)[0].puzzle != puzzles[0]
}

const hasty = Effort { squares: 1, steps_per_cell: 1 }

test "thirty sheets of four numbers have thirty answers" {
  set_time_limit(120s)
  sheets = sheets_for(lesson_of("6x,7x", "6-9", "x"), 30, 1)
  expect Set.of(sheets.map(sheet => sheet.answer)).size == 30
}

// Makes a sheet for each square and one more, and returns all but that last one.
fn expect_every_square_first(lesson: Lesson, seed: Int, choices: Int = 1) -> List<Sheet> {
  count = choices * [2, 12, 576][lesson.side() - 2]
  var run = Run.new(lesson, seed, hasty), sheets = List<Sheet>()
  for _ in 0..count {
    expect run.maker.square_count is none
    sheets.push(run.next_sheet())
  }

  expect Set.of(sheets.map(sheet => sheet.answer)).size == count
  expect run.next_sheet().puzzle.cages.any(cage => cage.cells.size > 1)
  expect run.maker.square_count == count
  sheets
}

test "every square is used before any is used again, and new facts still come in" (seed: u16) {
  set_time_limit(120s)
  var rng = random.new(seed)
  lesson = crowded_lesson(edit rng)
  if lesson.numbers.size <= 3 { _ = expect_every_square_first(lesson, seed) }
}

test "the squares with no room for a cage are used too, but last" {
  set_time_limit(120s)
  sheets = expect_every_square_first(lesson_of("8/4", "4,5,7,8", "/"), 1)

  // 32 of the 576 squares have no 4 beside an 8.
  for at, sheet in sheets {
    expect sheet.puzzle.cages.any(cage => cage.cells.size > 1) == (at < 544)
  }
}

test "the squares in which every cage would be above the largest result are used last" {
  set_time_limit(120s)
  sheets = expect_every_square_first(lesson_of("4x5", "4,5,7,8", "x", max_result: 20), 1)
  for at, sheet in sheets {
    expect sheet.puzzle.cages.any(cage => cage.cells.size > 1) == (at < 544)
  }
}

test "with a size, every square of every choice that can hold a fact is used before any repeats" {
  (facts, numbers, choices) = each(
    ("6x7", "0-7", 6),
    ("6x6", "0,5,6,7", 3),
    ("1x2,2x3,4x5,1+4", "1-5", 8),
    ("6x,7x,6+,7-", "5-8", 4),
  )

  _ = expect_every_square_first(lesson_of(facts, numbers, "x,-", 3), 1, choices)
}

test "a choice counts for a double only if it has a third number that's small enough" {
  (facts, numbers, limit, choices) = each(
    ("6x6", "0-6", 72, 9),
    ("6+6", "0-6", 12, 5),
    ("6x6,7x7", "2,6-9", 100, 5),
    ("6x6,3x4", "1,3-6", 36, 6),
  )

  _ = expect_every_square_first(lesson_of(facts, numbers, "x,+", 3, limit), 1, choices)
}

test "the squares with no room for a cage wait for those of the other choices" {
  set_time_limit(300s)
  sheets = expect_every_square_first(lesson_of("8/4", "4,5,7,8,9", "/", 4), 1, 3)
  for at, sheet in sheets {
    expect sheet.puzzle.cages.any(cage => cage.cells.size > 1) == (at < 3 * 544)
  }
}

fn largest_result(sheets: [Sheet]) -> Int? {
  sheets
    .flat_map(sheet => sheet.puzzle.cages.filter(cage => cage.cells.size > 1))
    .map(cage => cage.result)
    .max()
}

test "the facts that fit under a largest result are covered, and no cage is above it" {
  (facts, numbers, limit) = each(("7x", "6-9", 56), ("6x", "2,3,6,7", 72), ("6+", "0,5,6,7", 12))
  sheets = covering_sheets(lesson_of(facts, numbers, "+,x", max_result: limit), each(1, 2))
  expect largest_result(sheets) == limit
}

test "doubles are covered within a largest result, though the other facts' numbers are too large" {
  (facts, limit) = each(("7x", 84), ("6x6,7x7,8x8,9x9,6x7", 81), ("6+6,5+7,4+8", 12))
  sheets = covering_sheets(lesson_of(facts, "0-12", "+,x", each(3, 4), limit), 1)
  expect largest_result(sheets) is some(largest) and largest <= limit
}

test "with division alone, other numbers or more sheets keep the given cells to a third" {
  set_time_limit(120s)
  (facts, numbers, size, most_sheets) = each(
    ("7/", "1-84", 4, 5),
    ("7/", "2-84", 5, 5),
    ("11/", "1-132", 6, 3),
    ("8/4", "4,6,7,8,9,25,35", 4, 1),
    ("14/2,4/2,26/2", "2,4,9,10,13,14,26", 4, 2),
    ("77/7", "0,2,3,5,7,13,77", 4, 1),
  )

  sheets = covering_sheets(lesson_of(facts, numbers, "/", size), each(1, 2))
  expect sheets.size <= most_sheets
  for sheet in sheets {
    expect 3 * sheet.puzzle.cages.count(cage => cage.operation is none) <= size * size
  }
}

test "if every choice gives much away, no sheet is spent on avoiding it" {
  [sheet] = covering_sheets(lesson_of("4/2,6/2", "2,4,6,7,11,13", "/", 5), 1) else {
    panic("one sheet can hold both facts")
  }

  expect sheet.puzzle.numbers == [2, 4, 6, 7, 11] and sheet.puzzle.gives_much_away()
}

// A few facts for sheets of three, with operations and a limit that leave some pairs without a
// cage.
fn sparse_lesson(edit rng: Rng) -> Lesson {
  var pool: List<Number> = [0, 1, 2, 3, 4, 5, 6, 7, 9, 12, 14]
  rng.shuffle(edit pool)
  pool.truncate(3 + rng.below(5))

  var facts = List<Fact>()
  wanted = 1 + rng.below(3)
  while facts.size < wanted {
    operation = Operation.all[rng.below(4)]
    fact = Fact.of(pool[rng.below(3)], operation, pool[rng.below(3)]) else continue
    if facts.is_empty() and fact.left == fact.right { continue }
    facts.push_unique(fact.key())
  }

  operations = Set.of(facts.map(fact => fact.operation)).into_list()
  max_result = max(facts[0].answer(), 1) + [0, 0, 1, 3, 100][rng.below(5)]
  Lesson { facts, numbers: pool, operations, size: 3, max_result }
}

// Whether some puzzle with this answer has the fact, one solution and at most three given numbers.
fn could_be_fair(answer: Square, fact: Fact, lesson: Lesson) -> Bool {
  model.all_cagings(all_cells(3), 3, answer, lesson.operations, lesson.max_result).any(cages => {
    has_fact = cages.any(cage => {
      cage.operation == fact.operation
        and answer.numbers_in(cage.cells).sorted() == [fact.left, fact.right].sorted()
    })

    has_fact and model.all_solutions(Puzzle { numbers: answer.rows[0], cages }) == [answer]
  })
}

test "a sheet of three gives much away only if no unused answer would do better for its facts" (
  seed: u16,
  is_hasty: Bool,
) {
  set_time_limit(120s)
  var rng = random.new(seed)
  lesson = sparse_lesson(edit rng)
  effort = Effort { squares: 1, steps_per_cell: if is_hasty { 1 } else { 20 } }
  var run = Run.new(lesson, seed, effort), used = Set<Square>()
  for _ in 0..30 {
    // Until every fact has had a turn, a sheet is for those that haven't.
    wanted = if run.lacking.is_empty() { copy lesson.facts } else { copy run.lacking }
    sheet = run.next_sheet()
    for fact in Tally.of(sheet, wanted).requested.map(line => line.fact) {
      if fact.left == fact.right or sheet.puzzle.given_count() <= 3 { continue }
      for third in lesson.numbers.filter(number => not fact.numbers().has(number)) {
        answers = model.all_solutions(Puzzle { numbers: [fact.left, fact.right, third], cages: [] })
        expect answers.all(answer => used.has(answer) or not could_be_fair(answer, fact, lesson))
      }
    }

    used.add(sheet.answer)
  }
}

test "every square of three can give little away, even if its cages all look alike" {
  (fact, numbers, operation, limit) = each(
    ("9-6", "3,6,9", "-", 3),
    ("8/4", "2,4,8", "/", 2),
    ("0/7", "0,5,7", "/", 1),
    ("1+2,1+1,2+2", "1,2,4", "+", 5),
  )

  lesson = lesson_of(fact, numbers, operation, 3, limit)
  var maker = Maker.new(lesson, 1, Effort.usual(3))
  for _ in 0..12 {
    sheet = maker.fair_sheet_for(lesson.facts[0]) else panic("a square is still unused")
    expect sheet.puzzle.given_count() <= 3 and not maker.taken.has(sheet.answer)
    expect not Tally.of(sheet, lesson.facts[..1]).requested.is_empty()
    maker.note_answer(sheet.answer)
  }
}

test "a sheet is never just its answer, even if only one pair of numbers makes a cage" {
  lesson = lesson_of("9/3", "2,4,5,7", "/")
  var maker = Maker.new(lesson, 1, hasty)
  for _ in 0..50 {
    expect maker.next_sheet().puzzle.cages.any(cage => cage.cells.size > 1)
  }
}
