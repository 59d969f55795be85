// Chooses each sheet's numbers from a lesson's pool.
import ./arithmetic { Number }
import ./covering { Covering }
import ./facts { Fact }
import ./lesson { Lesson }
import ./pairing { with_partners }
import ./puzzle { Numbers, Square, is_latin }
import ./squares
import ./wishes { Wishes }

// Small numbers come first, and 0 comes last.
pub fn in_order_of_preference(pool: [Number]) -> List<Number> {
  pool.sorted_by(number => (number == 0, number))
}

// Whether the numbers have all of those that are chosen, and the rest are spares.
spec fn extends(numbers: [Number], chosen: [Number], spares: [Number]) -> Bool {
  (every number in chosen { numbers.has(number) })
    and every number in numbers { chosen.has(number) or spares.has(number) }
}

// Fills the spare places so that the numbers have a wanted square. It tries every way to fill them
// from the earlier spares before it uses a later one.
pub fn fill_choice(
  chosen: [Number],
  spares: [Number],
  size: Size,
  is_wanted: fn(Square) -> Bool,
) -> Numbers? {
  claim if result is none and chosen.size <= size {
    every numbers: Numbers {
      every square: Square {
        if numbers.size == size and extends(numbers, chosen, spares) and is_latin(square, numbers) {
          not is_wanted(square)
        }
      }
    }
  }

  if chosen.size == size {
    in_order: Numbers = chosen.sorted()
    if squares.any_square(in_order, is_wanted) { return in_order }

    prove every numbers: Numbers {
      every square: Square {
        if numbers.size == size and extends(numbers, chosen, spares) and is_latin(square, numbers) {
          is_latin(square, in_order)
        }
      }
    } by {
      if numbers.size == size and extends(numbers, chosen, spares) {
        pigeonhole(in_order, number => number, numbers)
      }
    }

    return none
  }

  prove every numbers: Numbers {
    if chosen.size < numbers.size { not extends(numbers, chosen, []) }
  } by {
    if extends(numbers, chosen, []) { pigeonhole(numbers, number => number, chosen) }
  }

  for at, spare in spares {
    invariant every numbers: Numbers {
      every square: Square {
        if chosen.size < size
            and numbers.size == size
            and extends(numbers, chosen, spares[..at])
            and is_latin(square, numbers) {
          not is_wanted(square)
        }
      }
    }

    if chosen.has(spare) { continue }
    if fill_choice(chosen + [spare], spares[..at], size, is_wanted) is some(numbers) {
      return numbers
    }
  }

  none
}

// Whether no choice that could hold the fact has a wanted square.
spec fn is_spent(fact: Fact, lesson: Lesson, size: Size, is_wanted: fn(Square) -> Bool) -> Bool {
  size < 2 or not lesson.can_fit(fact) or every numbers: Numbers {
    every square: Square {
      if numbers.size == size
          and extends(numbers, [fact.left, fact.right], lesson.numbers)
          and fact.is_held_by(numbers, lesson.max_result)
          and is_latin(square, numbers) {
        not is_wanted(square)
      }
    }
  }
}

// Returns a choice that has a wanted square, and holds the fact.
fn choice_for(
  fact: Fact,
  lesson: Lesson,
  size: Size,
  spares: [Number],
  is_wanted: fn(Square) -> Bool,
) -> Numbers? {
  claim if result is none and every number in lesson.numbers { spares.has(number) } {
    is_spent(fact, lesson, size, is_wanted)
  }

  for core in fact.cores(spares, lesson.max_result) {
    invariant every numbers: Numbers {
      every square: Square {
        if numbers.size == size
            and extends(numbers, [fact.left, fact.right], spares)
            and fact.is_held_by(numbers, lesson.max_result)
            and is_latin(square, numbers)
            and is_wanted(square) {
          _rest.has_one_in(numbers)
        }
      }
    }

    if fill_choice(core, spares, size, is_wanted) is some(numbers) { return numbers }
  }

  none
}

// Returns a choice that has a wanted square, and holds the earliest of these facts that it can.
fn first_choice(
  lesson: Lesson,
  size: Size,
  facts: [Fact],
  is_wanted: fn(Square) -> Bool,
) -> Numbers? {
  claim if result is none {
    every fact in facts { is_spent(fact, lesson, size, is_wanted) }
  }

  spares = in_order_of_preference(lesson.numbers)
  for fact in facts {
    if not lesson.can_fit(fact) { continue }
    if choice_for(fact, lesson, size, spares, is_wanted) is some(numbers) { return numbers }
  }

  none
}

// Whether any square of any of the lesson's choices is wanted.
pub fn any_square(lesson: Lesson, is_wanted: fn(Square) -> Bool) -> Bool {
  claim if not result {
    every numbers: Numbers {
      every square: Square {
        if lesson.is_choice(numbers) and is_latin(square, numbers) { not is_wanted(square) }
      }
    }
  }

  size = lesson.size else return squares.any_square(lesson.numbers, is_wanted)
  first_choice(lesson, size, lesson.facts, is_wanted) is not none
}

// Numbers for a sheet. The search aims only for the facts that the numbers in `focus` hold.
pub data Candidate { numbers: Numbers, focus: List<Number> }

// Returns choices to try for the next sheet, each with a wanted square. The first holds the most
// facts. The later ones aim for fewer, and have more room for cages. A lesson with no size always
// gets just its own numbers.
pub fn candidates(
  lesson: Lesson,
  wishes: Wishes,
  is_wanted: fn(Square) -> Bool,
) -> List<Candidate> {
  size = lesson.size else return [Candidate { numbers: lesson.numbers, focus: lesson.numbers }]
  spares = in_order_of_preference(lesson.numbers)
  nonzero = spares.filter(spare => spare != 0)
  var found = List<Candidate>()
  for group in Covering.new(wishes.due(), size, lesson.max_result, spares).groups() {
    var starts: List<List<Number>> = [group, with_partners(group, nonzero, size, lesson)]

    // Every number divides 0, but it's a partner only when the others won't do.
    if spares.has(0) { starts.push(with_partners(group, spares, size, lesson)) }
    for start in starts {
      numbers = fill_choice(start, spares, size, is_wanted) else continue

      // The first aims for every fact that its numbers hold, even one that its spares bring in. The
      // rest are tried only if it gives much away. A fact scores far more than a given number
      // costs, so they aim for just their group's facts, or they'd give as much away to fit more.
      focus = if found.is_empty() { numbers } else { group }
      found.push_unique(Candidate { numbers, focus })
    }
  }

  if found.is_empty()
      and first_choice(lesson, size, wishes.rarest_first(), is_wanted) is some(numbers) {
    found.push(Candidate { numbers, focus: numbers })
  }

  found
}
