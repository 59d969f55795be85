// cages --facts 6x,7x --numbers 3,4,6,7,8 --out FOLDER
//
// Saves sheets and their keys in the folder, and prints the facts that couldn't be worked in.
import cli
import io
import system
import ./drawing { Heading }
import ./facts { Fact }
import ./leftovers
import ./lesson { Lesson }
import ./maker { Effort, Maker }
import ./notation { Mistake }
import ./options { Options, Sheets, read_lesson }
import ./puzzle { Numbers, Square, is_latin }
import ./report
import ./saving { save_pages, save_summary }
import ./sheet { Sheet, suits }
import ./tally { Tally, cages_exercising, obstacles_are_real }

data NothingFits { lesson: Lesson }

// Every sheet that's saved suits the lesson that was read from the command line.
claim before save_pages(_, sheet, lesson, _) {
  suits(sheet, lesson) and any cli.read<Options>(_, _, _, _, _) returned options {
    read_lesson(options) returned lesson
  }
}

claim never uses files except [
  io.list_names,
  io.make_folders,
  io.Folder.open_to_edit,
  io.Folder.lock,
  save_pages,
  save_summary,
]

// Whether no cage of any sheet that has been saved exercises the fact.
spec fn is_on_no_sheet(fact: Fact) -> Bool {
  every save_pages(_, sheet, _, _) returned _ { cages_exercising(sheet, fact) == 0 }
}

// Whether a sheet with this answer has been saved.
spec fn is_saved(answer: Square) -> Bool {
  any save_pages(_, sheet, _, _) returned _ { sheet.answer == answer }
}

// Whether some fact that can fit is on no sheet that has been saved.
spec fn lacks_a_fact(lesson: Lesson) -> Bool {
  any fact in lesson.facts { lesson.can_fit(fact) and is_on_no_sheet(fact) }
}

// Whether these have been saved as sheet 1, sheet 2 and so on, and no others have.
spec fn are_the_saved_sheets(sheets: [Sheet]) -> Bool {
  (every at in 0..sheets.size {
    any save_pages(_, _, _, heading) returned _ { heading.sheet == at + 1 }
  })
    and every save_pages(_, sheet, _, heading) returned _ {
      1 <= heading.sheet <= sheets.size and sheets[heading.sheet - 1] == sheet
    }
}

spec fn is_useless(lesson: Lesson) -> Bool {
  every sheet: Sheet {
    every fact in lesson.facts {
      if suits(sheet, lesson) { cages_exercising(sheet, fact) == 0 }
    }
  }
}

fn refuse_if_nothing_fits(lesson: Lesson) {
  claim fails == every fact in lesson.facts { not lesson.can_fit(fact) }
  claim if fails { is_useless(lesson) }

  if lesson.facts.any(fact => lesson.can_fit(fact)) { return }

  prove every sheet: Sheet {
    every fact in lesson.facts {
      if suits(sheet, lesson) { cages_exercising(sheet, fact) == 0 }
    }
  } by {
    obstacles_are_real(lesson, sheet, fact)
  }

  fail NothingFits { lesson }
}

fn needs_another(sheets: Sheets, made: Size, lesson: Lesson, on_no_sheet: [Fact]) -> Bool {
  match sheets {
    :all => on_no_sheet.any(fact => lesson.can_fit(fact))
    :exactly(count) => made < count
  }
}

fn run(options: Options) {
  // A lesson is refused only if no sheet could have any of its facts, and before the disk is
  // touched.
  claim if fails NothingFits(_) {
    io.make_folders never called
      and save_pages never called
      and any read_lesson(_) returned lesson { is_useless(lesson) }
  }

  claim before save_pages(_, _, lesson, _) { refuse_if_nothing_fits(lesson) returned _ }

  // With --max-result, no cage of two or three cells has a result above it.
  claim before save_pages(_, sheet, _, _) {
    every cage in sheet.puzzle.cages {
      if options.max_result is some(text) and cage.cells.size > 1 {
        cage.result <= notation.read_max_result(text)
      }
    }
  }

  // With --size, a sheet has that many numbers, all from the pool, and they can hold a fact.
  claim before save_pages(_, sheet, lesson, _) {
    if options.size is some(size) {
      sheet.puzzle.numbers.size == size
        and (every number in sheet.puzzle.numbers { lesson.numbers.has(number) })
        and any fact in lesson.facts {
          lesson.can_fit(fact)
            and sheet.puzzle.numbers.has(fact.left)
            and sheet.puzzle.numbers.has(fact.right)
            and fact.is_held_by(sheet.puzzle.numbers, lesson.max_result)
        }
    }
  }

  // With --sheets all, it saves a sheet only while a fact is lacking, and ends only once none is.
  claim before save_pages(_, _, lesson, _) {
    if options.sheets == :all { lacks_a_fact(lesson) }
  }

  claim before report.print_left_out(lesson, _) {
    if options.sheets == :all { not lacks_a_fact(lesson) }
  }

  // The summary comes after the last key, and is of just the sheets that were saved, each under its
  // own number.
  claim if succeeds and options.has_summary() { save_summary returned _ }
  claim if not options.has_summary() { save_summary never called }
  claim before save_pages(_, _, _, _) { save_summary never called }
  claim before save_summary(_, sheets, lesson, _, _) {
    read_lesson(options) returned lesson and are_the_saved_sheets(sheets)
  }

  // No answer is saved twice while some square is unused.
  claim before save_pages(_, sheet, lesson, _) {
    if is_saved(sheet.answer) {
      every numbers: Numbers {
        every square: Square {
          if lesson.is_choice(numbers) and is_latin(square, numbers) { is_saved(square) }
        }
      }
    }
  }

  // After the last sheet, it lists just the requested facts that are on no sheet, each once.
  claim if succeeds { report.print_left_out called }
  claim before save_pages(_, _, _, _) { report.print_left_out never called }
  claim before report.print_left_out(lesson, listed) {
    read_lesson(options) returned lesson
      and listed.all_distinct(fact => fact.key())
      and every fact: Fact {
        listed.has(fact) == (lesson.facts.has(fact) and is_on_no_sheet(fact))
      }
  }

  lesson = read_lesson(options)
  refuse_if_nothing_fits(lesson)

  // The lock lasts for the whole run, so that a summary is never of another run's sheets.
  path = options.out.path()
  io.make_folders(path)
  folder = io.Folder.open_to_edit(path)
  _lock = folder.lock()

  seed = options.seed else Random.below(1_000_000)
  var maker = Maker.new(lesson, seed, Effort.usual(lesson.side()))
  var on_no_sheet = copy lesson.facts, made: Size = 0, to_summarize = List<Sheet>()
  while needs_another(options.sheets, made, lesson, on_no_sheet) {
    invariant on_no_sheet.all_distinct(fact => fact.key())
    invariant every fact: Fact {
      on_no_sheet.has(fact) == (lesson.facts.has(fact) and is_on_no_sheet(fact))
    }

    invariant every square: Square { maker.answers.has(square) == is_saved(square) }
    invariant if options.has_summary() {
      to_summarize.size == made and are_the_saved_sheets(to_summarize)
    }

    prove if options.sheets == :all { lacks_a_fact(lesson) } by {
      prove any fact in on_no_sheet { lesson.can_fit(fact) and on_no_sheet.has(fact) }
    }

    made += 1
    sheet = maker.next_sheet()
    save_pages(folder, sheet, lesson, Heading { title: copy options.title, sheet: made, seed })
    if options.has_summary() { to_summarize.push(sheet) }

    tally = Tally.of(sheet, lesson.facts)
    on_no_sheet.retain(fact => tally.left_out.has(fact))
    report.print_sheet(sheet.puzzle, tally, lesson, made)
  }

  if options.has_summary() {
    save_summary(folder, to_summarize, lesson, options.title, seed)
    report.print_summary(lesson, on_no_sheet)
  }

  report.print_left_out(lesson, on_no_sheet)
  report.print_repeats(maker.square_count, made)
  report.print_leftovers(leftovers.among(io.list_names(path), made, options.has_summary()))
  report.print_seed(seed)
}

fn main() -> u8 {
  options = cli.read<Options>("cages", reject_repeats: true) catch e { return cli.report(e) }
  run(options) catch e {
    return match e {
      Mistake(mistake) => io.report(2, "cages: {system.unquoted_line(mistake.message)}")
      NothingFits { lesson } => {
        report.print_refusal(lesson)
        2
      }
      io.Error(error) => io.report(1, "cages: {error}")
    }
  }

  0
}
