// Finds a few numbers that hold many of the facts. It's greedy, so it may miss the best.
import ./arithmetic { MaxResult, Number }
import ./facts { Fact }

// How many facts to try as a group's first. The time for a sheet grows with it.
const starts = 32

// A search for a group of up to `side` numbers. All of its facts can fit.
pub type Covering {
  facts: List<Fact>,
  side: Size,
  max_result: MaxResult?,
  spares: [Number],  // the pool, in order of preference
}

pub fn Covering.new(
  facts: [Fact],
  side: Size,
  max_result: MaxResult?,
  spares: [Number],
) -> Covering {
  from spares

  Covering { facts: busiest_first(facts), side, max_result, spares }
}

// Facts whose numbers are in many others come first, since those numbers do the most work.
fn busiest_first(facts: [Fact]) -> List<Fact> {
  uses = facts.flat_map(fact => fact.numbers()).group_by(number => number)
  facts.sorted_by(fact => -uses[fact.left].size - uses[fact.right].size)
}

// Estimates how many of the facts could be on one sheet, where each number has only `side` cells.
fn Covering.room_in(self, group: [Number]) -> Int {
  var used = Map<Number, Int>(), count = 0
  for fact in @facts {
    if not fact.is_held_by(group, @max_result) { continue }

    var trial = used
    trial.increment(fact.left)
    trial.increment(fact.right)
    if trial.all((_, cells) => cells <= @side) { (used, count) = (trial, count + 1) }
  }

  count
}

// Returns what the group lacks of one of the fact's cores. It draws on the spares only if it must.
fn Covering.needed_for(self, fact: Fact, group: [Number]) -> List<Number> {
  core = fact.cores(group, @max_result).first()
    else fact.cores(@spares, @max_result).first()
    else panic("{fact} can't fit")

  core.filter(number => not group.has(number))
}

// Adds the number that completes the most facts, or else both numbers of a fact, if there's room.
// Of equals, it takes the one that comes first in the facts.
fn Covering.grown(self, group: [Number]) -> List<Number>? {
  lacking = @facts
    .map(fact => @needed_for(fact, group))
    .filter(numbers => 1 <= numbers.size <= @side - group.size)

  var counts = Map<List<Number>, Int>()
  for numbers in lacking { counts.increment(numbers) }
  best = try counts.entry_list().min_by(entry => (entry.key.size, -entry.value))
  group + best.key
}

// Returns the best group, and then the smaller ones that it grew from. Each number is there for one
// of the facts, and each group can hold at least one.
pub fn Covering.groups(self) -> List<List<Number>> {
  series = @facts.first_items(starts).map(first => {
    var stages: List<List<Number>> = [@needed_for(first, [])]
    while @grown(stages[0]) is some(larger) { stages.insert(0, larger) }
    stages
  })

  series.min_by(stages => -@room_in(stages[0])) else []
}
