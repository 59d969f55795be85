// Scores cages by how well they serve a lesson. The searches only propose puzzles, so a change here
// can make a sheet dull, but never wrong.
import ./facts { Fact }
import ./lesson { Lesson }
import ./puzzle { Cage, Square }
import ./tally { fact_of }

// A fact's first cage is worth more than anything that it could cost, and more still if few sheets
// have had it. Further cages of it are worth less and less.
const first_cage_points = 100
const rarity_points = 100
const second_cage_points = 36

// A fact that the sheets so far all lack outweighs the several others that it may push out. The
// maker relies on that, since it searches again until a sheet has such a fact.
const overdue_points = 1000

pub const given_number_cost = 30
const three_cell_cost = 5
const max_easy_product = 60
const max_product_cost = 50

// The lesson's facts that a puzzle could have, by key, each with the number of sheets that had it.
// Only a lesson with a size shuns givens, so that the others' seeds make the sheets they always
// did.
pub type Wishes {
  sheets_with: Map<Fact, Size>,
  is_first_sheet: Bool = true,
  pub readonly shuns_givens: Bool,
}

pub fn Wishes.of(lesson: Lesson) -> Wishes {
  Wishes {
    sheets_with: Map.of(lesson.facts_that_can_fit(), fact => (fact.key(), 0)),
    shuns_givens: lesson.size is not none,
  }
}

// Notes that a sheet has this fact, so that later sheets favor the others.
pub fn Wishes.note_granted(edit self, fact: Fact) {
  if edit @sheets_with.get(fact.key()) is some(count) { count += 1 }
  @is_first_sheet = false
}

// Returns these wishes, but for just some of their facts.
pub fn Wishes.narrowed(self, is_kept: fn(Fact) -> Bool) -> Wishes {
  Wishes { ..self, sheets_with: @sheets_with.filter((fact, _) => is_kept(fact)) }
}

// Returns the facts that have been on fewest sheets.
pub fn Wishes.due(self) -> List<Fact> {
  fewest = @sheets_with.values().min()
  @sheets_with.filter((_, sheets) => sheets == fewest).keys()
}

pub fn Wishes.rarest_first(self) -> List<Fact> {
  @sheets_with.entry_list().sorted_by(entry => entry.value).map(entry => entry.key)
}

// Returns the key of the fact that the cage exercises, if it's one that's wished for.
pub fn Wishes.granted_by(self, cage: Cage, square: Square) -> Fact? {
  fact = try fact_of(cage, square)
  if @sheets_with.has(fact) { fact } else { none }
}

// Returns the wished-for facts that these cages exercise, rarest first.
pub fn Wishes.facts_in(self, cages: [Cage], square: Square) -> List<Fact> {
  cages.filter_map(cage => @granted_by(cage, square)).sorted_by(fact => @sheets_with[fact])
}

// Returns the wished-for facts that these cages exercise, and that no sheet has had yet.
pub fn Wishes.new_facts_in(self, cages: [Cage], square: Square) -> List<Fact> {
  @facts_in(cages, square).filter(fact => @sheets_with[fact] == 0)
}

// Whether some wished-for fact is on no sheet yet, and these cages have no such fact.
pub fn Wishes.are_stalled_by(self, cages: [Cage], square: Square) -> Bool {
  @sheets_with.any((_, sheets) => sheets == 0) and @new_facts_in(cages, square).is_empty()
}

// Returns the points for having this many cages of a wished-for fact.
pub fn Wishes.points(self, fact: Fact, cages: Int) -> Int {
  sheets = @sheets_with.get(fact) else panic("only wishes are scored")

  // A double takes two of a number's few cells, so it waits its turn. Otherwise 6 × 6 and 7 × 7
  // together would push 6 × 7 off the first sheet.
  is_waiting = @is_first_sheet and fact.is_double()
  is_overdue = not @is_first_sheet and sheets == 0
  bonus = if is_waiting {
    0
  } else if is_overdue {
    overdue_points
  } else {
    rarity_points / (1 + sheets)
  }

  var points = first_cage_points + bonus
  for repeat in 1..cages { points += second_cage_points / repeat }
  points
}

// A number that's given away practices nothing, and a large product of three is beyond the class.
pub fn cost(cage: Cage) -> Int {
  match cage.cells.size {
    1 => given_number_cost
    2 => 0
    _ if cage.operation == :multiply and cage.result > max_easy_product => {
      three_cell_cost + min((cage.result - max_easy_product) / 6, max_product_cost)
    }
    else => three_cell_cost
  }
}

pub fn Wishes.score(self, cages: [Cage], square: Square) -> Int {
  var counts = Map<Fact, Int>(), score = 0
  for cage in cages {
    score -= cost(cage)
    if @granted_by(cage, square) is some(fact) { counts.increment(fact) }
  }

  for fact, count in counts { score += @points(fact, count) }
  score
}
