// Finds a few numbers that hold many of the facts. It's greedy, so it may miss the best.
import ./arithmetic { MaxResult, Number }
import ./facts { Fact }

// How many facts to try as a group's first. The time for a sheet grows with it.
const starts = 32

// Estimates how many of the facts could be on one sheet, where each number has only `side` cells.
fn room_for(facts: [Fact], numbers: [Number], side: Size, max_result: MaxResult? = none) -> Int {
  var used = Map<Number, Int>(), count = 0
  for fact in facts {
    if not fact.is_held_by(numbers, max_result) { continue }

    var trial = used
    trial.increment(fact.left)
    trial.increment(fact.right)
    if trial.all((_, cells) => cells <= side) { (used, count) = (trial, count + 1) }
  }

  count
}

// Returns what the group lacks of one of the fact's cores. It draws on the spares only if it must.
fn needed_for(
  fact: Fact,
  group: [Number],
  max_result: MaxResult?,
  spares: [Number],
) -> List<Number> {
  core = fact.cores(group, max_result).first()
    else fact.cores(spares, max_result).first()
    else panic("{fact} can't fit")

  core.filter(number => not group.has(number))
}

// Adds the number that completes the most facts, or else both numbers of a fact, if there's room.
// Of equals, it takes the one that comes first in the facts.
fn grown(
  group: [Number],
  facts: [Fact],
  side: Size,
  max_result: MaxResult?,
  spares: [Number],
) -> List<Number>? {
  lacking = facts
    .map(fact => needed_for(fact, group, max_result, spares))
    .filter(numbers => 1 <= numbers.size <= side - group.size)

  var counts = Map<List<Number>, Int>()
  for numbers in lacking { counts.increment(numbers) }
  best = try counts.entry_list().min_by(entry => (entry.key.size, -entry.value))
  group + best.key
}

// Facts whose numbers are in many others come first, since those numbers do the most work.
fn busiest_first(facts: [Fact]) -> List<Fact> {
  uses = facts.flat_map(fact => fact.numbers()).group_by(number => number)
  facts.sorted_by(fact => -uses[fact.left].size - uses[fact.right].size)
}

// Returns the best group of up to `side` numbers, and then the smaller ones that it grew from. Each
// number is there for one of the facts, and each group can hold at least one.
pub fn groups(
  facts: [Fact],
  side: Size,
  max_result: MaxResult? = none,
  spares: [Number] = [],
) -> List<List<Number>> {
  ranked = busiest_first(facts)
  series = ranked.first_items(starts).map(first => {
    var stages: List<List<Number>> = [needed_for(first, [], max_result, spares)]
    while grown(stages[0], ranked, side, max_result, spares) is some(larger) {
      stages.insert(0, larger)
    }

    stages
  })

  series.min_by(stages => -room_for(ranked, stages[0], side, max_result)) else []
}
