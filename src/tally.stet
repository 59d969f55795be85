// Counts the facts that a sheet exercises.
import ./facts { Fact, exercises, fact_in }
import ./puzzle { Cage, Square }
import ./sheet { Sheet }

pub data Line { fact: Fact, cages: Size }

pub data Tally {
  requested: List<Line>,
  others: List<Line>,  // These came up without being asked for.
  left_out: List<Fact>,
}

pub spec fn cages_exercising(sheet: Sheet, fact: Fact) -> Int {
  sheet.puzzle.cages.count(cage => {
    numbers = cage.cells.map(cell => sheet.answer.rows[cell.row][cell.column])
    exercises(cage.operation, numbers, fact)
  })
}

// Returns the key of the fact that the cage exercises.
pub fn fact_of(cage: Cage, answer: Square) -> Fact? {
  fact_in(cage.operation, answer.numbers_in(cage.cells))
}

fn line_for(sheet: Sheet, fact: Fact) -> Line {
  claim result.fact == fact and result.cages == cages_exercising(sheet, fact)

  Line { fact, cages: sheet.puzzle.cages.count(cage => fact_of(cage, sheet.answer) == fact.key()) }
}

pub fn Tally.of(sheet: Sheet, requested: [Fact]) -> Tally {
  claim every line in result.requested + result.others {
    line.cages > 0 and line.cages == cages_exercising(sheet, line.fact)
  }

  claim every fact in result.left_out { cages_exercising(sheet, fact) == 0 }

  // No fact that was asked for goes unmentioned.
  claim every fact in requested {
    result.left_out.has(fact) or any line in result.requested { line.fact == fact }
  }

  var tally = Tally { requested: [], others: [], left_out: [] }
  for fact in requested {
    line = line_for(sheet, fact)
    if line.cages > 0 { tally.requested.push(line) } else { tally.left_out.push(fact) }
  }

  var listed = Set.of(requested.map(fact => fact.key()))
  for cage in sheet.puzzle.cages {
    fact = fact_of(cage, sheet.answer) else continue
    if listed.add(fact) { tally.others.push(line_for(sheet, fact)) }
  }

  tally.others.sort_by(line => (Int(line.fact.operation), line.fact.left, line.fact.right))
  tally
}
