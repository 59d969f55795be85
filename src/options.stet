// The command line, and the lesson that it asks for.
import cli
import ./arithmetic { MaxResult, Number, Operation, max_number }
import ./facts { Fact }
import ./lesson { ChoiceSize, Lesson, Pool }
import ./notation { Mistake }

type SheetCount = Int where it >= 1
type TableEnd = Int where 1 <= it <= max_number

// How many sheets to make. `all` is as many as it takes to cover the facts.
pub type Sheets = all | exactly(SheetCount)

pub Sheets is Shown {
  fn text(self) -> Text {
    if self is :exactly(count) { "{count}" } else { "all" }
  }
}

pub Sheets is FromText {
  misfit = "must be at least 1, or all"

  fn read(text: Str) -> Sheets? {
    if text == "all" { :all } else { :exactly(try SheetCount.of(try text.to_int())) }
  }
}

// Makes arithmetic cage puzzles that practice the facts you name, each with a key, as SVG pages.
pub data Options {
  facts: Text,  // facts and whole tables to practice, such as 6x,7x8,15-9,42/6
  // from 2 to 12 numbers to fill the square with, such as 3,4,6-8, or a pool for --size
  numbers: Text?,
  size: ChoiceSize?,  // choose this many numbers for each sheet, to cover the facts
  out: cli.File,  // the folder to save the pages in
  operations: cli.AnyText?,  // what cages may use, such as x,+ (default: what the facts use)
  max_result: Text?,  // the largest result that a cage of two or three cells may have
  up_to: TableEnd = 12,  // where a whole table ends
  sheets: Sheets = :exactly(1),  // how many puzzles to make, or all to cover the facts
  seed: Int?,  // make the same puzzles again, from the seed at the foot of a page
  title: Text = "Arithmetic Cages",  // the heading of each page
}

pub Options is cli.Cli {
  facts as "--facts LIST",
  numbers as "--numbers LIST",
  out as "--out FOLDER",
  operations as "--operations LIST",
  max_result as "--max-result N",
  sheets as "--sheets N"
}

pub fn Options.has_summary(self) -> Bool { @size is not none or @sheets == :all }

spec fn is_in_a_fact(number: Number, facts: [Fact]) -> Bool {
  any fact in facts { fact.left == number or fact.right == number }
}

fn usual_pool(facts: [Fact], up_to: TableEnd) -> Pool {
  claim every number: Number {
    result.has(number) == (1 <= number <= up_to or is_in_a_fact(number, facts))
  }

  var numbers = Set<Number>()
  for number in 1..=up_to { numbers.add(number) }
  for at, fact in facts {
    invariant every number: Number {
      numbers.has(number) == (1 <= number <= up_to or is_in_a_fact(number, facts[..at]))
    }

    numbers.add(fact.left)
    numbers.add(fact.right)
  }

  numbers.into_list().sorted()
}

// Returns the square's numbers, or with a size, the pool to choose them from.
fn lesson_numbers(options: Options, facts: [Fact]) -> Pool {
  claim if succeeds {
    result
      == if options.numbers is some(list) {
        notation.read_pool(list)
      } else {
        usual_pool(facts, options.up_to)
      }
  }

  size = options.size else {
    list = options.numbers
      else fail Mistake { message: "give --numbers, or --size to have them chosen" }
    return notation.read_numbers(list)
  }

  pool: Pool = if options.numbers is some(list) {
    notation.read_pool(list)
  } else {
    usual_pool(facts, options.up_to)
  }

  if pool.size < size {
    fail Mistake {
      message: "--size {size} needs at least {size} numbers to choose from, not {pool.size}",
    }
  }

  pool
}

pub fn read_lesson(options: Options) -> Lesson {
  claim if succeeds {
    result.facts == notation.read_facts(options.facts, options.up_to)
      and result.facts.all_distinct(fact => fact.key())
      and result.numbers == lesson_numbers(options, result.facts)
      and result.size == options.size
  }

  claim if succeeds {
    if options.max_result is some(text) {
      result.max_result == notation.read_max_result(text)
    } else {
      result.max_result is none
    }
  }

  claim if succeeds {
    if options.operations is some(list) {
      result.operations == notation.read_operations(list.text())
    } else {
      every operation: Operation {
        result.operations.has(operation) == any fact in result.facts { fact.operation == operation }
      }
    }
  }

  facts = notation.read_facts(options.facts, options.up_to)
  numbers = lesson_numbers(options, facts)
  operations = if options.operations is some(list) {
    notation.read_operations(list.text())
  } else {
    Set.of(facts.map(fact => fact.operation)).into_list()
  }

  max_result: MaxResult? = if options.max_result is some(text) {
    notation.read_max_result(text)
  } else {
    none
  }

  Lesson { facts, numbers, operations, size: options.size, max_result }
}
