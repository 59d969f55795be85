// The last resort for a sheet of three numbers, once every candidate has given much away.
//
// A fact of two different numbers leaves just one place to fill, so every choice can be tried. If
// the third number makes a cage with neither of the fact's two, a sheet with the fact shows at
// least four cells, which is over a third. If it does make one, every square can do with three,
// though perhaps only by dropping the other facts. A double leaves two places, so it isn't tried.
part of maker

// Returns the facts that a sheet is for, one of which any sheet in its place has to have. Those are
// the new ones that it brings in, or if there are none, all that it has of the teacher's.
fn Maker.aims_of(self, sheet: Sheet) -> List<Fact> {
  new_facts = @wishes.new_facts_in(sheet.puzzle.cages, sheet.answer)
  if new_facts.is_empty() { @wishes.facts_in(sheet.puzzle.cages, sheet.answer) } else { new_facts }
}

// Returns the fact's two numbers, and the first third that makes a cage with one of them and leaves
// an unused square.
fn Maker.fair_choice_for(self, fact: Fact) -> Numbers? {
  require not fact.is_double()

  own = fact.numbers()
  thirds = @lesson.numbers.filter(third => own.any(number => @lesson.can_pair(number, third)))
  choices.fill_choice(own, choices.in_order_of_preference(thirds), 3, square => @is_unused(square))
}

// Returns a fair sheet that has the fact, if any unused square allows one.
fn Maker.fair_sheet_for(edit self, fact: Fact) -> Sheet? {
  claim if result is some(sheet) {
    suits(sheet, @lesson)
      and @lesson.is_choice(sheet.puzzle.numbers)
      and not @taken.has(sheet.answer)
  }

  claim identical(self, Maker { ..old self, rng: @rng })

  numbers = try @fair_choice_for(fact)

  // The other facts get one chance to share the sheet, and are then dropped.
  var sheet = @best_sheet(Candidate { numbers, focus: numbers })
  while sheet.puzzle.gives_much_away() or Tally.of(sheet, [fact]).requested.is_empty() {
    sheet = @attempt(numbers, @wishes.narrowed(wished => wished == fact))
  }

  sheet
}

// Returns a fair sheet for one of the facts that `fullest` is for, or else `fullest` itself.
fn Maker.fairest_of_three(edit self, take fullest: Sheet) -> Sheet {
  for fact in @aims_of(fullest) {
    if not fact.is_double() and @fair_sheet_for(fact) is some(sheet) { return sheet }
  }

  fullest
}
