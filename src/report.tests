// The warnings and notices that the command prints.
import server/scenarios { run_command, write_file }
import ./arithmetic { MaxResult, Number }
import ./puzzle { Numbers }
import ./reading { answer_on, cages_on, left_out_on }
import ./requests { Request }
import ./samples { cage, lesson_of }
import ./tool { page, saved_lines, success, with_tool }

test "a sheet that gives much away is saved, with a warning" with scenarios {
  with_tool(() => {
    options = "--facts 42/6,42/7 --numbers 5-8,42 --seed 1 --out out"
    saved = "Saved sheet-1.svg and key-1.svg, with 2 of your 2 facts."
    warning = "Sheet 1 gives away 15 of its 25 cells. Try allowing + or x."
    expect run_command(options) == success("{saved}\n{warning}")
    expect cages_on(page("sheet-1")).count(cage => cage.cells.size == 1) == 15
    expect run_command("{options} --operations /,+") == success(saved)
  })
}

test "the warning names the largest result if that keeps two numbers from being a cage"
    with scenarios {
  (options, warning) = each(
    (
      "--facts 9-6 --numbers 6,9,20,40 --max-result 3",
      "10 of its 16 cells. Try allowing + or x, and a higher --max-result.",
    ),
    ("--facts 6x7 --numbers 6-8 --max-result 42", "5 of its 9 cells. Try a higher --max-result."),
  )

  printed = """
    Saved sheet-1.svg and key-1.svg, with 1 of your 1 facts.
    Sheet 1 gives away {warning}
    """

  with_tool(() => {
    expect run_command("{options} --seed 1 --out out") == success(printed)
  })
}

fn warning_for(given: Size, operations: Str) -> Text? {
  puzzle = Puzzle { numbers: [2, 6, 7], cages: List.filled(given, cage(none, 6, [(0, 0)])) }
  giveaway_warning(puzzle, lesson_of("6/2", "2,6,7", operations), 5)
}

test "the warning starts above a third, and suggests + or x only if neither is allowed" {
  expect warning_for(each(0..=3), "/") is none
  expect warning_for(4, each("+", "x", "/,x")) == "Sheet 5 gives away 4 of its 9 cells."
  expect warning_for(4, each("-", "/", "-,/"))
    == "Sheet 5 gives away 4 of its 9 cells. Try allowing + or x."
}

type Small = Int where 0 <= it <= 12

test "the advice names the limit just when its other advice would leave two numbers with no cage" (
  picked: (Small, Small, Small, Small),
  first: Operation,
  second: Operation,
) {
  drawn: List<Number> = [picked.0, picked.1, picked.2, picked.3]
  numbers = Numbers.of(Set.of(drawn).into_list()) else return
  puzzle = Puzzle { numbers, cages: List.filled(6, cage(none, 6, [(0, 0)])) }

  // The pool's other numbers aren't on the sheet, so they mustn't count.
  pool = numbers + [9998, 9999]
  for limit in 0..=133 {
    max_result = MaxResult.of(limit)
    lesson = Lesson { facts: [], numbers: pool, operations: [first, second], size: 4, max_result }
    request = Request { facts: [], numbers: pool, operations: [first, second], max_result }
    expect giveaway_warning(puzzle, lesson, 1)
      == "Sheet 1 gives away 6 of its {numbers.size.pow(2)} cells.{request.advice_for(numbers)}"
  }
}

test "three numbers have twelve answers, and a longer run says so once" with scenarios {
  sheets = each(12, 13, 15)
  var printed = """
    {saved_lines(sheets, facts: 2)}
    Couldn't be worked in:
      6 × 9 (needs a number that isn't in the square)
    """

  if sheets > 12 {
    printed += "\nThese numbers have only 12 different answers, so answers repeat from sheet 13."
  }

  with_tool(() => {
    expect run_command("--facts 6x7,6x9 --numbers 6-8 --sheets {sheets} --seed 1 --out out")
      == success(printed)
    expect Set.of(List.filled_by(12, at => answer_on(page("key-{at + 1}")))).size == 12
  })
}

test "with a size, the line on repeats counts the squares of every choice" with scenarios {
  with_tool(() => {
    printed = """
      {saved_lines(25, facts: 2)}
      Saved summary.svg. Together the sheets have 1 of your 2 facts.
      Couldn't be worked in:
        6 × 13 (needs a number that isn't in the square)
      These numbers have only 24 different answers, so answers repeat from sheet 25.
      """

    expect run_command("--facts 6x7,6x13 --numbers 6-9 --size 3 --sheets 25 --seed 1 --out out")
      == success(printed)
    expect Set.of(List.filled_by(24, at => answer_on(page("key-{at + 1}")))).size == 24
  })
}

test "covering the facts may take more sheets than there are answers" with scenarios {
  printed = """
    Saved sheet-1.svg and key-1.svg, with 1 of your 3 facts.
    Sheet 1 gives away 2 of its 4 cells.
    Saved sheet-2.svg and key-2.svg, with 1 of your 3 facts.
    Saved sheet-3.svg and key-3.svg, with 1 of your 3 facts.
    Saved summary.svg. Together the sheets have 3 of your 3 facts.
    These numbers have only 2 different answers, so answers repeat from sheet 3.
    """

  with_tool(() => {
    expect run_command("--facts 6x6,7x7,6x7 --numbers 6,7 --sheets all --seed 1 --out out")
      == success(printed)
  })
}

test "the notices come in order, between the sheets' own lines and the seed" with scenarios {
  with_tool(() => {
    write_file("out/key-4.svg", "old")
    printed = """
      Saved sheet-1.svg and key-1.svg, with 1 of your 2 facts.
      Sheet 1 gives away 2 of its 4 cells.
      Saved sheet-2.svg and key-2.svg, with 1 of your 2 facts.
      Sheet 2 gives away 2 of its 4 cells.
      Saved sheet-3.svg and key-3.svg, with 1 of your 2 facts.
      Sheet 3 gives away 2 of its 4 cells.
      Couldn't be worked in:
        6 × 9 (needs a number that isn't in the square)
      These numbers have only 2 different answers, so answers repeat from sheet 3.
      Left from an earlier run: key-4.svg.
      """

    expect run_command("--facts 6x7,6x9 --numbers 6,7 --sheets 3 --seed 1 --out out")
      == success(printed)
  })
}

test "a late sheet that has none of the facts says 0" with scenarios {
  options = "--facts 21x21 --numbers 1,21,63 --operations x,/ --max-result 442 --size 3"
  with_tool(() => {
    expect run_command("{options} --sheets 10 --seed 2952 --out out").stdout
      .contains("\nSaved sheet-10.svg and key-10.svg, with 0 of your 1 facts.\n")
    expect left_out_on(page("key-10")) == ["21 × 21 (no room was found)"]
  })
}
