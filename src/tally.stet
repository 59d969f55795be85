// Counts the facts that a sheet exercises.
import ./facts { Fact, cage_bounds_fact, exercises, fact_in }
import ./lesson { Lesson }
import ./puzzle { Cage, Square }
import ./sheet { Sheet, suits }

pub data Line { fact: Fact, cages: Size }

pub data Tally {
  requested: List<Line>,
  others: List<Line>,  // These came up without being asked for.
  left_out: List<Fact>,
}

pub spec fn cages_exercising(sheet: Sheet, fact: Fact) -> Int {
  sheet.puzzle.cages.count(cage => {
    numbers = cage.cells.map(cell => sheet.answer.rows[cell.row][cell.column])
    exercises(cage.operation, numbers, fact)
  })
}

// Returns the key of the fact that the cage exercises.
pub fn fact_of(cage: Cage, answer: Square) -> Fact? {
  fact_in(cage.operation, answer.numbers_in(cage.cells))
}

fn line_for(sheet: Sheet, fact: Fact) -> Line {
  claim result.fact == fact and result.cages == cages_exercising(sheet, fact)

  Line { fact, cages: sheet.puzzle.cages.count(cage => fact_of(cage, sheet.answer) == fact.key()) }
}

// Returns the facts that the sheet's cages exercise, each once.
fn facts_on(sheet: Sheet) -> List<Fact> {
  claim every fact: Fact {
    if cages_exercising(sheet, fact) > 0 { result.has(fact.key()) }
  }

  claim every fact in result { fact.key() == fact }
  claim result.all_distinct(fact => fact.key())

  var found = List<Fact>()
  for at, cage in sheet.puzzle.cages {
    invariant every done in sheet.puzzle.cages[..at] {
      if fact_of(done, sheet.answer) is some(fact) { found.has(fact) }
    }

    invariant every fact in found { fact.key() == fact }
    invariant found.all_distinct(fact => fact.key())

    if fact_of(cage, sheet.answer) is some(fact) { found.push_unique(fact) }
  }

  prove every fact: Fact {
    if cages_exercising(sheet, fact) > 0 { found.has(fact.key()) }
  } by {
    prove line_for(sheet, fact).cages > 0
  }

  spec unsorted = found
  found.sort_by(fact => (Int(fact.operation), fact.left, fact.right))
  proof permutation_distinct(unsorted, found, fact => fact.key())
  found
}

// Returns a line for each of these facts that the sheet exercises.
fn lines_for(sheet: Sheet, facts: [Fact]) -> List<Line> {
  claim every line in result {
    line.cages > 0 and line.cages == cages_exercising(sheet, line.fact)
  }

  claim every fact in facts {
    if cages_exercising(sheet, fact) > 0 {
      any line in result { line.fact == fact }
    }
  }

  claim every line in result { facts.has(line.fact) }
  claim if facts.all_distinct(fact => fact.key()) { result.all_distinct(line => line.fact.key()) }

  facts.map(fact => line_for(sheet, fact)).filter(line => line.cages > 0)
}

pub fn Tally.of(sheet: Sheet, requested: [Fact]) -> Tally {
  claim every line in result.requested + result.others {
    line.cages > 0 and line.cages == cages_exercising(sheet, line.fact)
  }

  claim every fact in result.left_out { cages_exercising(sheet, fact) == 0 }

  // No fact that was asked for goes unmentioned.
  claim every fact in requested {
    result.left_out.has(fact) or any line in result.requested { line.fact == fact }
  }

  // Nor does any that the sheet exercises.
  claim every fact: Fact {
    if cages_exercising(sheet, fact) > 0 {
      (any line in result.requested { line.fact.key() == fact.key() })
        or any line in result.others { line.fact == fact.key() }
    }
  }

  // Only what was asked for is called requested or left out, and none of it is among the others.
  claim every line in result.requested { requested.has(line.fact) }
  claim every fact in result.left_out { requested.has(fact) }
  claim every line in result.others {
    every fact in requested { fact.key() != line.fact.key() }
  }

  // No fact is listed twice, even as its turnaround, unless it was asked for twice.
  claim result.others.all_distinct(line => line.fact.key())
  claim if requested.all_distinct(fact => fact.key()) {
    result.requested.all_distinct(line => line.fact.key())
      and result.left_out.all_distinct(fact => fact.key())
  }

  unasked = facts_on(sheet).filter(key => not requested.any(fact => fact.key() == key))

  // Without this step, the proof that every fact is mentioned takes a long search.
  prove every fact: Fact {
    if cages_exercising(sheet, fact) > 0 {
      cages_exercising(sheet, fact.key()) > 0
        and (unasked.has(fact.key()) or any asked in requested {
          asked.key() == fact.key() and cages_exercising(sheet, asked) > 0
        })
    }
  }

  Tally {
    requested: lines_for(sheet, requested),
    others: lines_for(sheet, unasked),
    left_out: requested.filter(fact => line_for(sheet, fact).cages == 0),
  }
}

// Returns the numbers of the sheets whose keys tally the fact. The first sheet is number 1.
pub fn sheets_with(sheets: [Sheet], fact: Fact) -> List<Int> {
  claim every number: Int {
    result.has(number)
      == (1 <= number <= sheets.size and cages_exercising(sheets[number - 1], fact) > 0)
  }

  var found = List<Int>()
  for at, sheet in sheets {
    if line_for(sheet, fact).cages > 0 { found.push(at + 1) }
  }

  found
}

// A teacher is never told that a fact can't be done, when some sheet for the lesson could have it.
pub proof fn obstacles_are_real(lesson: Lesson, sheet: Sheet, fact: Fact) {
  require suits(sheet, lesson), not lesson.can_fit(fact)
  claim cages_exercising(sheet, fact) == 0

  prove every cage in sheet.puzzle.cages {
    not exercises(
      cage.operation,
      cage.cells.map(cell => sheet.answer.rows[cell.row][cell.column]),
      fact,
    )
  } by {
    numbers = cage.cells.map(cell => sheet.answer.rows[cell.row][cell.column])
    prove every number in numbers { lesson.numbers.has(number) }
    prove if numbers.size == 2 { numbers[0] != numbers[1] }
    if lesson.max_result is some(limit) and exercises(cage.operation, numbers, fact) {
      cage_bounds_fact(cage.operation, numbers, cage.result, fact, limit, lesson.numbers)
    }
  }
}
