// These tests run the real main on a simulated machine.
import server/scenarios { CommandResult, read_file, run_command, write_file }
import ./arithmetic { Operation }
import ./pictures { grid_of, texts }
import ./reading { cages_on, left_out_on }
import ./requests {
  Problem, Request, expect_fair_pages, expect_true_key, expect_true_refusal, expect_true_report,
  expect_true_summary, random_request,
}
import ./tool { disk_contents, numbers_on, page, saved_lines, success, with_tool }

test "saves each sheet with its key, and lists the facts that are on none" with scenarios {
  with_tool(() => {
    printed = """
      Saved sheet-1.svg and key-1.svg, with 2 of your 5 facts.
      Saved sheet-2.svg and key-2.svg, with 2 of your 5 facts.
      Couldn't be worked in:
        6 × 1, 6 × 3 (needs a number that isn't in the square)
        6 + 7 (addition isn't allowed)
      """

    options = "--facts 6x,6x7,6+7 --up-to 3 --numbers 2,6,7 --operations x --title 'Week 3'"
    expect run_command("{options} --sheets 2 --seed 5 --out out") == success(printed, seed: 5)
    for number in 1..=2 {
      (sheet, key) = (page("sheet-{number}"), page("key-{number}"))
      labels = texts(grid_of(sheet))
      expect texts(sheet)[0] == "Week 3" and texts(key).has("Key to sheet {number} · seed 5")
      expect texts(grid_of(key)).starts_with(labels) and texts(grid_of(key)).size == labels.size + 9
      expect not labels.any(label => label.contains("+"))
    }

    expect read_file("out/sheet-3.svg") is none
  })
}

fn expect_fair_run(request: Request, sheets: Size, seed: Int) {
  run = run_command("{request.options()} --sheets {sheets} --seed {seed} --out out")
  if not request.can_fit() {
    expect run.exit_code == 2 and run.stdout == "" and read_file("out/sheet-1.svg") is none
    expect_true_refusal(request, run.stderr)

    // The rest is still tried, with one more fact.
    expect_fair_run(request.with_fitting_fact(), sheets, seed)
    return
  }

  expect run.exit_code == 0 and run.stderr == ""
  keys = List.filled_by(sheets, at => page("key-{at + 1}"))
  for at, key in keys {
    expect_fair_pages(request, page("sheet-{at + 1}"), key)
    expect_true_key(request, key)
  }

  expect_true_report(request, keys, request.size is not none, run.stdout)
  expect (read_file("out/summary.svg") is none) == (request.size is none)
  if request.size is not none { expect_true_summary(request, keys, page("summary")) }
}

test "the keys and the printed report are true of the sheets that a pupil gets" (seed: u16)
    with scenarios {
  set_time_limit(120s)
  with_tool(() => expect_fair_run(random_request(seed), 1 + seed % 3, seed))
}

test "that holds when the numbers are chosen from a pool" (seed: u16) with scenarios {
  set_time_limit(120s)
  with_tool(() => expect_fair_run(random_request(seed, has_size: true), 1 + seed % 3, seed))
}

test "that holds under a largest result, and no cage is above it" (seed: u16, has_size: Bool)
    with scenarios {
  set_time_limit(120s)
  request = random_request(seed, has_size).with_random_limit(seed)
  with_tool(() => expect_fair_run(request, 1 + seed % 3, seed))
}

test "that holds for each operation by itself" with scenarios {
  operation = each(Operation.all)
  fact = Problem { left: 6, operation, right: 3 }
  request = Request { facts: [fact], numbers: [0, 3, 6, 12], operations: [operation] }
  with_tool(() => expect_fair_run(request, 1, 1))
}

test "a fact is listed only if no sheet has it" with scenarios {
  with_tool(() => {
    options = "--facts 6x6,7x7,6x7 --numbers 6,7 --seed 1 --out out"
    expect run_command(options).stdout.contains("(no room was found)")
    expect not run_command("{options} --sheets 3").stdout.contains("Couldn't")
  })
}

test "a fact that the numbers or the operations rule out is listed with its reason" with scenarios {
  (options, lines) = each(
    (
      "--facts 6x,3x6,2x6 --up-to 3 --numbers 2,6,7 --title Sixes",
      """
        Saved sheet-1.svg and key-1.svg, with 1 of your 3 facts.
        Couldn't be worked in:
          6 × 1, 6 × 3 (needs a number that isn't in the square)
        """,
    ),
    (
      "--facts 6x6,0x6 --numbers 0,6",
      """
        Saved sheet-1.svg and key-1.svg, with 1 of your 2 facts.
        Sheet 1 gives away 2 of its 4 cells.
        Couldn't be worked in:
          6 × 6 (a zero in the cage would give the answer away)
        """,
    ),
    (
      "--facts 9−6,9÷3,3*6 --numbers 3,6,9 --operations -,multiply",
      """
        Saved sheet-1.svg and key-1.svg, with 2 of your 3 facts.
        Couldn't be worked in:
          9 ÷ 3 (division isn't allowed)
        """,
    ),
  )

  with_tool(() => {
    expect run_command("{options} --seed 1 --out out") == success(lines)
  })
}

// Expects `--sheets all` to end at the first sheet by which every fact that can fit has been on
// one, and to make the same pages as that count does. Returns the count.
fn expect_all_sheets(request: Request, seed: Int) -> Size {
  run = run_command("{request.options()} --sheets all --seed {seed} --out all")
  count = run.stdout.count("Saved sheet-")
  expect run.exit_code == 0 and read_file("all/sheet-{count + 1}.svg") is none

  expect_fair_run(request, count, seed)
  for number in 1..=count {
    for name in ["sheet-{number}", "key-{number}"] {
      expect read_file("all/{name}.svg") == page(name)
    }
  }

  keys = List.filled_by(count, at => page("key-{at + 1}"))
  expect request.is_covered_by(keys) and not request.is_covered_by(keys[..count - 1])
  expect_true_report(request, keys, true, run.stdout)
  expect_true_summary(request, keys, read_file("all/summary.svg") else panic("no summary"))
  count
}

test "all the sheets are just enough to cover the facts" (seed: u16, has_size: Bool)
    with scenarios {
  set_time_limit(120s)
  with_tool(() => {
    _ = expect_all_sheets(random_request(seed, has_size).with_fitting_fact(), seed)
  })
}

test "so they are under a largest result" (seed: u16, has_size: Bool) with scenarios {
  set_time_limit(120s)
  request = random_request(seed, has_size).with_random_limit(seed).with_fitting_fact()
  with_tool(() => { _ = expect_all_sheets(request, seed) })
}

test "a double gets its turn, though it takes the room of two other facts" with scenarios {
  with_tool(() => {
    run = run_command("--facts 5+,5- --numbers 5-8 --sheets 3 --seed 1 --out out")
    expect run.exit_code == 0 and not run.stdout.contains("no room was found")
    expect ["key-1", "key-2", "key-3"].any(name => texts(page(name)).has("5 + 5 = 10"))
  })
}

test "each sheet gets the numbers of a fact that's lacking, and small ones for the rest"
    with scenarios {
  with_tool(() => {
    printed = """
      Saved sheet-1.svg and key-1.svg, with 1 of your 3 facts.
      Saved sheet-2.svg and key-2.svg, with 1 of your 3 facts.
      Saved sheet-3.svg and key-3.svg, with 1 of your 3 facts.
      Saved summary.svg. Together the sheets have 3 of your 3 facts.
      """

    expect run_command("--facts 6x7,8x9,4x12 --size 3 --sheets all --seed 1 --out out")
      == success(printed)
    expect [1, 2, 3].map(sheet => numbers_on(sheet)).sorted() == [[1, 4, 12], [1, 6, 7], [1, 8, 9]]

    printed_next = """
      Saved sheet-1.svg and key-1.svg, with 2 of your 2 facts.
      Left from an earlier run: sheet-2.svg, key-2.svg, sheet-3.svg, key-3.svg, summary.svg.
      """

    expect run_command("--facts 6x7,7x8 --numbers 6-9 --seed 2 --out out")
      == success(printed_next, seed: 2)
  })
}

test "a fact whose numbers merely weren't chosen is left out for want of room" with scenarios {
  with_tool(() => {
    printed = """
      Saved sheet-1.svg and key-1.svg, with 3 of your 5 facts.
      Saved summary.svg. Together the sheets have 3 of your 5 facts.
      Couldn't be worked in:
        9 × 12 (no room was found)
        6 × 25 (needs a number that isn't in the square)
      """

    expect run_command("--facts 9x12,6x7,6x25,6x8,7x8 --numbers 1-20 --size 3 --seed 1 --out out")
      == success(printed)
    expect left_out_on(page(each("key-1", "summary")))
      == ["9 × 12 (no room was found)", "6 × 25 (needs a number that isn't in the square)"]
  })
}

test "the 6 and 7 times tables take at most five sheets of five" with scenarios {
  with_tool(() => {
    printed =
      run_command("--facts 6x,7x --size 5 --sheets all --seed {each(1, 2, 3)} --out out").stdout
    expect printed.contains("have 23 of your 23 facts") and printed.count("Saved sheet-") <= 5
  })
}

test "so does dividing by 7, and no sheet gives much away" with scenarios {
  with_tool(() => {
    printed =
      run_command("--facts 7/ --size 5 --sheets all --seed {each(1, 2, 3)} --out out").stdout
    expect printed.contains("have 11 of your 12 facts.\nCouldn't be worked in:\n  7 ÷ 7 (a cage")
    expect printed.count("Saved sheet-") <= 5 and not printed.contains("gives away")
  })
}

test "two facts of division share a sheet that gives little away" with scenarios {
  with_tool(() => {
    printed = """
      Saved sheet-1.svg and key-1.svg, with 2 of your 2 facts.
      Saved summary.svg. Together the sheets have 2 of your 2 facts.
      """

    expect run_command("--facts 42/6,42/7 --size 5 --sheets all --seed 1 --out out")
      == success(printed)
  })
}

test "a class set of three numbers gives much away only once every better choice is used up"
    with scenarios {
  set_time_limit(120s)
  (options, sheets, warning) = each(
    ("--facts 63/9", 30, ""),
    ("--facts 9-6 --max-result 3", 30, ""),

    // Only 1 and 11 make a cage with 7 or 77.
    ("--facts 77/7", 25, "\nSheet 25 gives away 5 of its 9 cells. Try allowing + or x."),
  )

  printed = """
    {saved_lines(sheets, facts: 1)}{warning}
    Saved summary.svg. Together the sheets have 1 of your 1 facts.
    """

  with_tool(() => {
    expect run_command("{options} --size 3 --sheets {sheets} --seed 1 --out out")
      == success(printed)
  })
}

test "so does a class set for two facts" with scenarios {
  set_time_limit(120s)
  with_tool(() => {
    printed = run_command("--facts 63/9,56/8 --size 3 --sheets 30 --seed 1 --out out").stdout
    expect printed.count("with 1 of your 2 facts") == 30 and not printed.contains("gives away")
  })
}

test "a fact that needs a result above the largest is listed, unless another reason applies"
    with scenarios {
  (options, lines) = each(
    (
      "--facts 6x7,7x8,8x9 --numbers 6-9 --operations x,+ --max-result 56",
      """
        Saved sheet-1.svg and key-1.svg, with 2 of your 3 facts.
        Couldn't be worked in:
          8 × 9 (needs a result above 56)
        """,
    ),
    (
      "--facts 6x7,8x9,4x12 --size 3 --sheets all --operations x,+ --max-result 50",
      """
        Saved sheet-1.svg and key-1.svg, with 1 of your 3 facts.
        Saved sheet-2.svg and key-2.svg, with 1 of your 3 facts.
        Saved summary.svg. Together the sheets have 2 of your 3 facts.
        Couldn't be worked in:
          8 × 9 (needs a result above 50)
        """,
    ),
    (
      "--facts 84/7,91/7 --numbers 7,84 --max-result 12",
      """
        Saved sheet-1.svg and key-1.svg, with 1 of your 2 facts.
        Sheet 1 gives away 2 of its 4 cells. Try allowing + or x.
        Couldn't be worked in:
          91 ÷ 7 (needs a number that isn't in the square)
        """,
    ),
    (
      "--facts 8x9,9-6,6x13,8+9,7x8 --numbers 6-9 --operations x,- --max-result 16",
      """
        Saved sheet-1.svg and key-1.svg, with 1 of your 5 facts.
        Couldn't be worked in:
          8 × 9, 7 × 8 (needs a result above 16)
          6 × 13 (needs a number that isn't in the square)
          8 + 9 (addition isn't allowed)
        """,
    ),
    (
      "--facts 8+12,9+12 --numbers 1,2,8,9,12 --sheets all --max-result 20",
      """
        Saved sheet-1.svg and key-1.svg, with 1 of your 2 facts.
        Saved summary.svg. Together the sheets have 1 of your 2 facts.
        Couldn't be worked in:
          9 + 12 (needs a result above 20)
        """,
    ),
    (
      "--facts 6+6,6+7 --numbers 0-20 --size 3 --sheets all --max-result 12",
      """
        Saved sheet-1.svg and key-1.svg, with 1 of your 2 facts.
        Saved summary.svg. Together the sheets have 1 of your 2 facts.
        Couldn't be worked in:
          6 + 7 (needs a result above 12)
        """,
    ),
    (
      "--facts 6x6,6x7 --numbers 6-9 --sheets all --max-result 144",
      """
        Saved sheet-1.svg and key-1.svg, with 1 of your 2 facts.
        Saved summary.svg. Together the sheets have 1 of your 2 facts.
        Couldn't be worked in:
          6 × 6 (a double needs a cage of three, which would be above 144)
        """,
    ),
  )

  with_tool(() => {
    expect run_command("{options} --seed 1 --out out") == success(lines)
  })
}

test "a double whose own answer is within the largest result is told of its cage of three"
    with scenarios {
  (options, lines) = each(
    (
      "--facts 5+5,5+4,5+6 --numbers 1-6 --max-result 10",
      """
        Saved sheet-1.svg and key-1.svg, with 1 of your 3 facts.
        Couldn't be worked in:
          5 + 5 (a double needs a cage of three, which would be above 10)
          5 + 6 (needs a result above 10)
        """,
    ),
    (
      "--facts 6x6,8x8,6x7,7x7,5x5 --numbers 6-9 --operations x,+ --max-result 49",
      """
        Saved sheet-1.svg and key-1.svg, with 1 of your 5 facts.
        Couldn't be worked in:
          6 × 6, 7 × 7 (a double needs a cage of three, which would be above 49)
          8 × 8 (needs a result above 49)
          5 × 5 (needs a number that isn't in the square)
        """,
    ),
  )

  with_tool(() => {
    expect run_command("{options} --seed 1 --out out") == success(lines)
  })
}

test "so it is on a key, on the summary and in a refusal" with scenarios {
  line = "5 + 5 (a double needs a cage of three, which would be above 10)"
  options = "--size 5 --sheets all --max-result 10 --seed 1 --out out"
  with_tool(() => {
    expect run_command("--facts 5+ {options}").stdout.contains("\n  {line}\n")
    for name in ["key-1", "summary"] { expect left_out_on(page(name)).has(line) }
    expect run_command("--facts 5+5 {options}")
      == CommandResult { exit_code: 2, stderr: "cages: none of your facts can fit:\n  {line}\n" }
  })
}

test "the largest result doesn't limit the square's numbers" with scenarios {
  with_tool(() => {
    _ = run_command("--facts 84/7 --numbers 7,84 --max-result 12 --seed 1 --out out")
    expect texts(grid_of(page("sheet-1"))).sorted() == ["12÷", "7", "84"]
  })
}

test "multiplying and dividing by 7 are covered within 144, and no sheet gives much away"
    with scenarios {
  set_time_limit(120s)
  options = "--facts 7x,7/ --size 5 --sheets all --max-result 144 --seed {each(1, 2, 3)} --out out"
  with_tool(() => {
    printed = run_command(options).stdout
    expect printed.contains("have 23 of your 24 facts.\nCouldn't be worked in:\n  7 ÷ 7 (a cage")
    for number in 1..=printed.count("Saved sheet-") {
      cages = cages_on(page("sheet-{number}"))
      expect cages.all(cage => cage.cells.size == 1 or cage.result <= 144)
      expect 3 * cages.count(cage => cage.cells.size == 1) <= 25
    }
  })
}

test "the seed that it prints makes the same pages again" with scenarios {
  with_tool(() => {
    options = "--facts 6x --numbers 2,6,7 --out out"
    printed = run_command(options).stdout
    before = (page("sheet-1"), page("key-1"))
    seed = (printed.cut_text("--seed ").1 else panic("no seed was printed")).cut('.').0
    expect run_command("{options} --seed {seed}") == CommandResult { stdout: printed }
    expect (page("sheet-1"), page("key-1")) == before
  })
}

test "a lesson in which no fact can fit is refused, and the disk is left alone" with scenarios {
  (options, lines) = each(
    (
      "--facts 9- --numbers 5-9",
      "  {List.filled_by(12, at => "{10 + at} − 9").join(", ")} (needs a number that isn't in the square)",
    ),
    (
      "--facts 6x7,8-8,7x8 --numbers 5-8 --operations +,-",
      "  6 × 7, 7 × 8 (multiplication isn't allowed)\n  8 − 8 (a cage of two can't hold the same number twice)",
    ),
    (
      "--facts 9- --numbers 1-9 --size 4 --sheets all",
      "  {List.filled_by(12, at => "{10 + at} − 9").join(", ")} (needs a number that isn't in the square)",
    ),
    ("--facts 6x6 --numbers 0,6", "  6 × 6 (a zero in the cage would give the answer away)"),
    (
      "--facts 6x7,84/2,50-8 --size 4 --max-result 41",
      "  6 × 7, 84 ÷ 2, 50 − 8 (needs a result above 41)",
    ),

    // These numbers allow no cage at all.
    (
      "--facts 6/ --up-to 2 --numbers 2,3,7",
      "  6 ÷ 6 (a cage of two can't hold the same number twice)\n  12 ÷ 6 (needs a number that isn't in the square)",
    ),
  )

  with_tool(() => {
    write_file("out/sheet-1.svg", "last week's")
    before = disk_contents()
    for folder in ["out", "new"] {
      expect run_command("{options} --out {folder}")
        == CommandResult { exit_code: 2, stderr: "cages: none of your facts can fit:\n{lines}\n" }
      expect disk_contents() == before
    }
  })
}
