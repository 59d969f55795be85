// Counts the facts that a sheet exercises.
import ./facts { Fact, exercises, fact_in }
import ./puzzle { Cage, Square }
import ./sheet { Sheet }

pub data Line { fact: Fact, cages: Size }

pub data Tally {
  requested: List<Line>,
  others: List<Line>,  // These came up without being asked for.
  left_out: List<Fact>,
}

pub spec fn cages_exercising(sheet: Sheet, fact: Fact) -> Int {
  sheet.puzzle.cages.count(cage => {
    numbers = cage.cells.map(cell => sheet.answer.rows[cell.row][cell.column])
    exercises(cage.operation, numbers, fact)
  })
}

// Returns the key of the fact that the cage exercises.
pub fn fact_of(cage: Cage, answer: Square) -> Fact? {
  fact_in(cage.operation, answer.numbers_in(cage.cells))
}

fn line_for(sheet: Sheet, fact: Fact) -> Line {
  claim result.fact == fact and result.cages == cages_exercising(sheet, fact)

  Line { fact, cages: sheet.puzzle.cages.count(cage => fact_of(cage, sheet.answer) == fact.key()) }
}

// Returns the facts that the sheet's cages exercise, each once.
fn facts_on(sheet: Sheet) -> List<Fact> {
  claim every fact: Fact {
    if cages_exercising(sheet, fact) > 0 { result.has(fact.key()) }
  }

  var found = List<Fact>()
  for cage in sheet.puzzle.cages {
    if fact_of(cage, sheet.answer) is some(fact) { found.push_unique(fact) }
  }

  found.sort_by(fact => (Int(fact.operation), fact.left, fact.right))
  found
}

// Returns a line for each of these facts that the sheet exercises.
fn lines_for(sheet: Sheet, facts: [Fact]) -> List<Line> {
  claim every line in result {
    line.cages > 0 and line.cages == cages_exercising(sheet, line.fact)
  }

  claim every fact in facts {
    if cages_exercising(sheet, fact) > 0 {
      any line in result { line.fact == fact }
    }
  }

  facts.map(fact => line_for(sheet, fact)).filter(line => line.cages > 0)
}

pub fn Tally.of(sheet: Sheet, requested: [Fact]) -> Tally {
  claim every line in result.requested + result.others {
    line.cages > 0 and line.cages == cages_exercising(sheet, line.fact)
  }

  claim every fact in result.left_out { cages_exercising(sheet, fact) == 0 }

  // No fact that was asked for goes unmentioned.
  claim every fact in requested {
    result.left_out.has(fact) or any line in result.requested { line.fact == fact }
  }

  // Nor does any that the sheet exercises.
  claim every fact: Fact {
    if cages_exercising(sheet, fact) > 0 {
      (any line in result.requested { line.fact.key() == fact.key() })
        or any line in result.others { line.fact == fact.key() }
    }
  }

  unasked = facts_on(sheet).filter(key => not requested.any(fact => fact.key() == key))
  Tally {
    requested: lines_for(sheet, requested),
    others: lines_for(sheet, unasked),
    left_out: requested.filter(fact => line_for(sheet, fact).cages == 0),
  }
}
