// Fills a choice's spare places with partners, which are numbers that make a cage together. A cell
// that's beside no partner has to show its number. That matters with division alone, where only a
// multiple or a divisor is a partner, and under a low limit, which rules out many pairs.
import random
import ./arithmetic { Number }
import ./lesson { Lesson }

const shortlist_size = 20
const replacements = 1000

// How much likelier a cell is to join a free partner than to stay alone.
const eagerness = 10.0

// A smaller gain than this, in cells of a row, isn't worth a larger number.
const least_gain = 0.01

// Estimates how many of a row's cells would be left out of every cage. Each number's cells are
// shared among its partners, in proportion to how many those have to spare.
fn left_alone(numbers: [Number], lesson: Lesson) -> F64 {
  pairs = numbers.map(a => numbers.map(b => lesson.can_pair(a, b)))
  var alone = List.filled(numbers.size, 1.0)
  for _ in 0..10 {
    for i, partners in pairs {
      var spare = 0.0
      for j, is_partner in partners {
        if is_partner { spare += alone[j] }
      }

      alone[i] = 1.0 / (1.0 + eagerness * spare)
    }
  }

  alone.sum()
}

// Returns the group and enough of the spares to make `size` numbers, or all if there are too few.
// Where it makes no difference to the cages, they're the first spares.
pub fn with_partners(
  group: [Number],
  spares: [Number],
  size: Size,
  lesson: Lesson,
) -> List<Number> {
  unused = spares.filter(spare => not group.has(spare))
  var best = group + unused.first_items(size - group.size)
  if lesson.pairs_all(best) or best.size == group.size { return best }

  friendliest = unused.sorted_by(spare => -group.count(number => lesson.can_pair(spare, number)))
  shortlist = unused.first_items(shortlist_size) + friendliest.first_items(shortlist_size)

  // It has a generator of its own, so that asking doesn't change what a seed makes.
  var rng = random.new(0), least = left_alone(best, lesson)
  for _ in 0..replacements {
    // Two new numbers may be partners only of each other, so two are often replaced at once.
    var trial = best
    for _ in 0..=rng.below(2) {
      spare = shortlist[rng.below(shortlist.size)]
      if not trial.has(spare) {
        trial[group.size + rng.below(best.size - group.size)] = spare
      }
    }

    alone = left_alone(trial, lesson)
    if alone < least - least_gain { (best, least) = (trial, alone) }
  }

  best
}
