// What a teacher might ask for, and what to check on the pages that come back. The checks see
// only the request and the SVG.
import random
import ./arithmetic { Number, Operation }
import ./model
import ./pictures { attribute, grid_of, texts, view_box, writings }
import ./puzzle { Cage, Square }
import ./reading {
  answer_on, cages_on, facts_with_reasons, left_out_on, puzzle_on, shaded_on, sign_of, summary_on,
  tally_on,
}

// A fact as the teacher writes it. The program's own Fact isn't used, so that it can be judged.
pub data Problem { left: Number, operation: Operation, right: Number }

Problem is Shown {
  fn text(self) -> Text { "{@left} {sign_of(@operation)} {@right}" }
}

pub data Request {
  facts: List<Problem>,
  numbers: List<Number>,
  operations: List<Operation>,
  size: Size? = none,
  max_result: Int? = none,
}

fn Request.side(self) -> Size { @size else @numbers.size }

pub fn Request.options(self) -> Text {
  numbers = @numbers.map(number => "{number}").join(",")
  operations = @operations.map(operation => sign_of(operation)).join(",")
  facts = @facts.map(fact => "{fact}").join(",")
  size = if @size is some(count) { " --size {count}" } else { "" }
  limit = if @max_result is some(most) { " --max-result {most}" } else { "" }
  "--facts '{facts}' --numbers {numbers} --operations {operations}{size}{limit}"
}

// A request with two to four small numbers, or with a size and up to seven to choose from, and
// facts that are mostly about those.
pub fn random_request(seed: Int, has_size: Bool = false) -> Request {
  var rng = random.new(seed)
  var pool: List<Number> = [0, 1, 2, 3, 4, 6, 7, 12]
  rng.shuffle(edit pool)
  size: Size? = if has_size { 3 + rng.below(2) } else { none }
  count = if size is some(side) { side + rng.below(4) } else { 2 + rng.below(3) }

  // Division alone might make no cage, and then no fact could be added to make the request fit.
  var operations = Operation.all.filter(_ => rng.below(2) == 0)
  if operations.all(operation => operation == :divide) { operations.push(:multiply) }

  var facts = List<Problem>()
  wanted = 1 + rng.below(12)
  while facts.size < wanted {
    (left, right) = (pool[rng.below(count + 1)], pool[rng.below(count + 1)])
    operation = Operation.all[rng.below(4)]
    if model.answer_to(left, operation, right) is not none {
      facts.push(Problem { left, operation, right })
    }
  }

  Request { facts, numbers: copy pool[..count], operations, size }
}

fn Problem.answer(self) -> Int {
  model.answer_to(@left, @operation, @right) else panic("{self} has no answer")
}

// Returns the request with a largest result that's at or near the answer to one of its facts.
pub fn Request.with_random_limit(self, seed: Int) -> Request {
  var rng = random.new(seed)
  answer = @facts[rng.below(@facts.size)].answer()
  limit = [answer - 1, answer, answer + 1, answer + 2, 2 * answer][rng.below(5)]
  Request { ..self, max_result: max(limit, 1) }
}

// Expects the whole grid to be on the page, below its text and above any lists, with its walls
// plain to see. The lists have to end above the footer.
pub fn expect_clear_layout(svg: Str) {
  (above, some(rest)) = svg.cut_text("<svg x=") else panic("the page has no grid")
  (grid, some(below)) = rest.cut_text("</svg>") else panic("the grid has no end")
  [0, 0, page_width, page_height] = view_box(above) else panic("the page has an odd view")
  [left, top, width, height] = view_box(grid) else panic("the grid has an odd view")
  extent = 100 * cages_on(svg).sum(cage => cage.cells.size).isqrt()
  expect left < 0 and top < 0 and left + width > extent and top + height > extent
  expect grid.contains("stroke='black' stroke-width='5' stroke-linecap='square'>\n<rect width=")

  tag = " x={grid.cut('>').0}"
  expect attribute(tag, "x") + attribute(tag, "width") <= page_width
  expect writings(above).all(writing => writing.y < attribute(tag, "y"))

  var bottom = attribute(tag, "y") + attribute(tag, "height")
  if below.cut_text("</g>") is (lists, some(_)) {
    expect lists.contains("translate(0 {bottom})")
    expect writings(lists).all(writing => writing.y > 0 and writing.x < page_width)
    bottom += writings(lists).map(writing => writing.y).max() else panic("the lists are empty")
  }

  footer = writings(below).last() else panic("the page has no footer")
  expect bottom + 11 < footer.y < page_height
}

// Solves the pupil's sheet, and expects the key to have that answer and no other to exist.
pub fn expect_fair_pages(request: Request, sheet: Str, key: Str) {
  puzzle = puzzle_on(sheet)
  expect puzzle.numbers.size == request.side()
  expect puzzle.numbers == request.numbers.sorted().filter(number => puzzle.numbers.has(number))
  expect Request { ..request, numbers: puzzle.numbers }.can_fit()
  expect model.all_solutions(puzzle) == [answer_on(key)]
  expect cages_on(key) == puzzle.cages
  expect_clear_layout(sheet)
  expect_clear_layout(key)

  for cage in puzzle.cages {
    expect (cage.operation is none) == (cage.cells.size == 1) and cage.cells.size <= 3
    if cage.operation is some(operation) { expect request.operations.has(operation) }
    if request.max_result is some(limit) { expect cage.cells.size == 1 or cage.result <= limit }
  }

  // The pupil's grid has nothing in it but the labels, and isn't just the answer written out.
  expect texts(grid_of(sheet)).size == puzzle.cages.size
  expect shaded_on(sheet).is_empty()
  expect puzzle.cages.any(cage => cage.operation is not none)
}

// A sum or a product has its smaller number first, so that a fact equals its turnaround.
fn Problem.usual_form(self) -> Problem {
  if @operation is :subtract | :divide { return self }
  Problem { left: min(@left, @right), operation: @operation, right: max(@left, @right) }
}

// Returns the fact that a cage exercises, by the rules in README.md and NOTES.md.
fn problem_in(cage: Cage, answer: Square) -> Problem? {
  operation = try cage.operation
  match cage.cells.map(cell => answer.rows[cell.row][cell.column]).sorted() {
    [low, high] if operation == :subtract or (operation == :divide and low > 0) => {
      Problem { left: high, operation, right: low }
    }
    [low, high] => Problem { left: low, operation, right: high }
    [0, _, _] if operation == :multiply => none
    [low, middle, high] if middle == low or middle == high => {
      Problem { left: middle, operation, right: middle }
    }
    else => none
  }
}

// Returns a fact for each cage that exercises one.
fn problems_on(key: Str) -> List<Problem> {
  answer = answer_on(key)
  cages_on(key).filter_map(cage => problem_in(cage, answer))
}

fn Request.has(self, problem: Problem) -> Bool { @facts.any(fact => fact.usual_form() == problem) }

// A fact that's named twice is kept as it was first written.
fn Request.distinct_facts(self) -> List<Problem> {
  @facts.group_by(fact => fact.usual_form()).map((_, same) => same[0])
}

// Returns the result of each cage that could exercise the fact.
fn Request.results_for(self, fact: Problem) -> List<Int> {
  if fact.left != fact.right { return [fact.answer()] }
  @numbers
    .filter(third => third != fact.left and (third != 0 or fact.operation == :add))
    .filter_map(third => model.answer_to(fact.answer(), fact.operation, third))
}

fn Request.reason_to_omit(self, fact: Problem) -> Text {
  if not @operations.has(fact.operation) {
    noun = ["addition", "subtraction", "multiplication", "division"][Int(fact.operation)]
    return "{noun} isn't allowed"
  }

  is_double = fact.left == fact.right
  can_avoid_zero = fact.left != 0 and @numbers.any(third => third != 0 and third != fact.left)
  if is_double and fact.operation is :subtract | :divide {
    "a cage of two can't hold the same number twice"
  } else if not (@numbers.has(fact.left) and @numbers.has(fact.right)) {
    "needs a number that isn't in the square"
  } else if is_double and fact.operation == :multiply and not can_avoid_zero {
    "a zero in the cage would give the answer away"
  } else if @max_result is some(limit) and fact.answer() > limit {
    "needs a result above {limit}"
  } else if @max_result is some(limit) and @results_for(fact).all(amount => amount > limit) {
    "a double needs a cage of three, which would be above {limit}"
  } else {
    "no room was found"
  }
}

pub fn Request.can_fit(self) -> Bool {
  @facts.any(fact => @reason_to_omit(fact) == "no room was found")
}

// Counts the ways to choose a sheet's numbers so that they can hold a fact.
pub fn Request.choice_count(self) -> Int {
  var subsets: List<List<Number>> = [[]]
  for number in @numbers { subsets += subsets.map(subset => subset + [number]) }
  subsets.count(numbers => numbers.size == @side() and Request { ..self, numbers }.can_fit())
}

// Returns the request with a fact about its first two numbers added, and a limit that allows it.
pub fn Request.with_fitting_fact(self) -> Request {
  operation = @operations.first_where(known => known != :divide) else panic("only division")
  (left, right) = (max(@numbers[0], @numbers[1]), min(@numbers[0], @numbers[1]))
  fact = Problem { left, operation, right }
  Request {
    ..self,
    facts: @facts + [fact],
    max_result: @max_result.map(limit => max(limit, fact.answer())),
  }
}

// Returns the requested facts that aren't among these, each with its reason, sorted.
fn Request.omissions(self, found: [Problem]) -> List<Text> {
  omitted = @distinct_facts().filter(fact => not found.has(fact.usual_form()))
  omitted.map(fact => "{fact} ({@reason_to_omit(fact)})").sorted()
}

// Whether every fact that can fit is in the grid of one of these keys.
pub fn Request.is_covered_by(self, keys: [Text]) -> Bool {
  not @omissions(keys.flat_map(key => problems_on(key))).any(line => line.contains("no room"))
}

// Returns a line for each of the facts that was found, sorted.
fn tally_lines(facts: [Problem], found: [Problem]) -> List<Text> {
  facts
    .filter(fact => found.has(fact.usual_form()))
    .map(fact => {
      count = found.count(problem => problem == fact.usual_form())
      "{fact} = {fact.answer()} {"|".repeat(count)} ({count})"
    })
    .sorted()
}

// Counts the facts in the key's own grid, and expects its lists and its shading to agree.
pub fn expect_true_key(request: Request, key: Str) {
  found = problems_on(key)
  unasked = Set.of(found.filter(problem => not request.has(problem))).into_list()
  expect tally_on(key, "Cages for each fact that you asked for (shaded)").sorted()
    == tally_lines(request.distinct_facts(), found)
  expect tally_on(key, "Cages for other facts").sorted() == tally_lines(unasked, found)
  expect left_out_on(key).sorted() == request.omissions(found)
  expect key.contains("Every fact that you asked for") == request.omissions(found).is_empty()

  answer = answer_on(key)
  wanted =
    cages_on(key).filter(cage => problem_in(cage, answer) is some(fact) and request.has(fact))
  expect Set.of(shaded_on(key)) == Set.of(wanted.flat_map(cage => copy cage.cells))
}

// Expects the summary to give each key's numbers, and to name a sheet beside a fact exactly when
// its key tallies the fact.
pub fn expect_true_summary(request: Request, keys: [Text], summary: Str) {
  var entries = List<Text>(), places = Map<Text, List<Text>>()
  for at, key in keys {
    numbers = answer_on(key).rows[0].sorted().map(number => "{number}")
    entries.push("Sheet {at + 1}: {numbers.join(", ")}")
    for line in tally_on(key, "Cages for each fact that you asked for (shaded)") {
      places.get_or_insert(line.cut_text(" = ").0, []).push("{at + 1}")
    }
  }

  for fact in request.distinct_facts() {
    sheets = places.get("{fact}") else continue
    entries.push(
      "{fact} = {fact.answer()}: sheet{if sheets.size > 1 { "s" } else { "" }} {sheets.join(", ")}"
    )
  }

  expect summary_on(summary) == entries
  expect left_out_on(summary).sorted() == request.omissions(keys.flat_map(key => problems_on(key)))
}

// Returns the end of the warning for a sheet of these numbers. It names the limit if two of them
// would still have no cage once the teacher had allowed all that it suggests.
pub fn Request.advice_for(self, numbers: [Number]) -> Text {
  suggests_more = @operations.all(operation => operation is :subtract | :divide)
  operations = @operations + if suggests_more { [Operation.add, Operation.multiply] } else { [] }
  is_limit_in_the_way = @max_result is some(limit) and numbers.any(a => numbers.any(b => {
    results = operations.flat_map(operation => {
      [(a, b), (b, a)].filter_map(((left, right)) => model.answer_to(left, operation, right))
    })

    a != b and results.all(amount => amount > limit)
  }))

  match (suggests_more, is_limit_in_the_way) {
    (true, true) => " Try allowing + or x, and a higher --max-result."
    (true, false) => " Try allowing + or x."
    (false, true) => " Try a higher --max-result."
    (false, false) => ""
  }
}

// Expects the command to have counted each key's facts and given cells, listed the facts that are
// on none, and said when the answers repeat.
pub fn expect_true_report(request: Request, keys: [Text], has_summary: Bool, printed: Str) {
  lines = printed.lines()
  asked = request.distinct_facts().size
  var opening = List<Text>()
  for at, key in keys {
    granted = asked - request.omissions(problems_on(key)).size
    opening.push(
      "Saved sheet-{at + 1}.svg and key-{at + 1}.svg, with {granted} of your {asked} facts."
    )

    given = cages_on(key).count(cage => cage.operation is none)
    cells = request.side().pow(2)
    if given > cells / 3 {
      advice = request.advice_for(answer_on(key).rows[0])
      opening.push("Sheet {at + 1} gives away {given} of its {cells} cells.{advice}")
    }
  }

  omissions = request.omissions(keys.flat_map(key => problems_on(key)))
  if has_summary {
    opening.push(
      "Saved summary.svg. Together the sheets have {asked - omissions.size} of your {asked} facts."
    )
  }

  expect lines.first_items(opening.size).join("\n") == opening.join("\n")

  squares = [2, 12, 576][request.side() - 2] * request.choice_count()
  has_repeats = keys.size > squares
  expect Set.of(keys.first_items(squares).map(key => answer_on(key))).size
    == min(keys.size, squares)
  if has_repeats {
    expect lines[lines.size - 2]
      == "These numbers have only {squares} different answers, so answers repeat from sheet {squares + 1}."
  }

  list = lines[opening.size..lines.size - 1 - Int(has_repeats)]
  expect list.first_items(1).join("")
    == if omissions.is_empty() { "" } else { "Couldn't be worked in:" }
  expect facts_with_reasons(list.last_items(max(list.size - 1, 0)).join("")).sorted() == omissions
}

pub fn expect_true_refusal(request: Request, printed: Str) {
  lines = printed.lines()
  expect lines[0] == "cages: none of your facts can fit:"
  expect facts_with_reasons(lines[1..].join("")).sorted() == request.omissions([])
}
