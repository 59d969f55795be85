// The numbers that the command chooses with --size, and how many sheets they take.
import server/scenarios { run_command }
import ./reading { cages_on }
import ./tool { numbers_on, page, saved_lines, success, with_tool }

test "each sheet gets the numbers of a fact that's lacking, and small ones for the rest"
    with scenarios {
  with_tool(() => {
    printed = """
      Saved sheet-1.svg and key-1.svg, with 1 of your 3 facts.
      Saved sheet-2.svg and key-2.svg, with 1 of your 3 facts.
      Saved sheet-3.svg and key-3.svg, with 1 of your 3 facts.
      Saved summary.svg. Together the sheets have 3 of your 3 facts.
      """

    expect run_command("--facts 6x7,8x9,4x12 --size 3 --sheets all --seed 1 --out out")
      == success(printed)
    expect [1, 2, 3].map(sheet => numbers_on(sheet)).sorted() == [[1, 4, 12], [1, 6, 7], [1, 8, 9]]

    printed_next = """
      Saved sheet-1.svg and key-1.svg, with 2 of your 2 facts.
      Left from an earlier run: sheet-2.svg, key-2.svg, sheet-3.svg, key-3.svg, summary.svg.
      """

    expect run_command("--facts 6x7,7x8 --numbers 6-9 --seed 2 --out out")
      == success(printed_next, seed: 2)
  })
}

test "the 6 and 7 times tables take at most five sheets of five" with scenarios {
  with_tool(() => {
    printed =
      run_command("--facts 6x,7x --size 5 --sheets all --seed {each(1, 2, 3)} --out out").stdout
    expect printed.contains("have 23 of your 23 facts") and printed.count("Saved sheet-") <= 5
  })
}

test "dividing by 7 takes at most five sheets of five, and none gives much away" with scenarios {
  with_tool(() => {
    printed =
      run_command("--facts 7/ --size 5 --sheets all --seed {each(1, 2, 3)} --out out").stdout
    expect printed.contains("have 11 of your 12 facts.\nCouldn't be worked in:\n  7 ÷ 7 (a cage")
    expect printed.count("Saved sheet-") <= 5 and not printed.contains("gives away")
  })
}

test "multiplying and dividing by 7 are covered within 144, and no sheet gives much away"
    with scenarios {
  set_time_limit(120s)
  options = "--facts 7x,7/ --size 5 --sheets all --max-result 144 --seed {each(1, 2, 3)} --out out"
  with_tool(() => {
    printed = run_command(options).stdout
    expect printed.contains("have 23 of your 24 facts.\nCouldn't be worked in:\n  7 ÷ 7 (a cage")
    for number in 1..=printed.count("Saved sheet-") {
      cages = cages_on(page("sheet-{number}"))
      expect cages.all(cage => cage.cells.size == 1 or cage.result <= 144)
      expect 3 * cages.count(cage => cage.cells.size == 1) <= 25
    }
  })
}

test "two facts of division share a sheet that gives little away" with scenarios {
  with_tool(() => {
    printed = """
      Saved sheet-1.svg and key-1.svg, with 2 of your 2 facts.
      Saved summary.svg. Together the sheets have 2 of your 2 facts.
      """

    expect run_command("--facts 42/6,42/7 --size 5 --sheets all --seed 1 --out out")
      == success(printed)
  })
}

test "a class set of three numbers gives much away only once every better choice is used up"
    with scenarios {
  set_time_limit(120s)
  (options, sheets, warning) = each(
    ("--facts 63/9", 30, ""),
    ("--facts 9-6 --max-result 3", 30, ""),

    // Only 1 and 11 make a cage with 7 or 77.
    ("--facts 77/7", 25, "\nSheet 25 gives away 5 of its 9 cells. Try allowing + or x."),
  )

  printed = """
    {saved_lines(sheets, facts: 1)}{warning}
    Saved summary.svg. Together the sheets have 1 of your 1 facts.
    """

  with_tool(() => {
    expect run_command("{options} --size 3 --sheets {sheets} --seed 1 --out out")
      == success(printed)
  })
}

test "a class set of three numbers for two facts of division gives little away" with scenarios {
  set_time_limit(120s)
  with_tool(() => {
    printed = run_command("--facts 63/9,56/8 --size 3 --sheets 30 --seed 1 --out out").stdout
    expect printed.count("with 1 of your 2 facts") == 30 and not printed.contains("gives away")
  })
}
