// Whole runs of the command, in which the pages and the report have to agree with the request.
import server/scenarios { CommandResult, read_file, run_command }
import ./arithmetic { Operation }
import ./pictures { grid_of, texts }
import ./requests {
  Problem, Request, expect_fair_pages, expect_true_key, expect_true_refusal, expect_true_report,
  expect_true_summary, random_request,
}
import ./tool { page, success, with_tool }

test "saves each sheet with its key, and lists the facts that are on none" with scenarios {
  with_tool(() => {
    printed = """
      Saved sheet-1.svg and key-1.svg, with 2 of your 5 facts.
      Saved sheet-2.svg and key-2.svg, with 2 of your 5 facts.
      Couldn't be worked in:
        6 × 1, 6 × 3 (needs a number that isn't in the square)
        6 + 7 (addition isn't allowed)
      """

    options = "--facts 6x,6x7,6+7 --up-to 3 --numbers 2,6,7 --operations x --title 'Week 3'"
    expect run_command("{options} --sheets 2 --seed 5 --out out") == success(printed, seed: 5)
    for number in 1..=2 {
      (sheet, key) = (page("sheet-{number}"), page("key-{number}"))
      labels = texts(grid_of(sheet))
      expect texts(sheet)[0] == "Week 3" and texts(key).has("Key to sheet {number} · seed 5")
      expect texts(grid_of(key)).starts_with(labels) and texts(grid_of(key)).size == labels.size + 9
      expect not labels.any(label => label.contains("+"))
    }

    expect read_file("out/sheet-3.svg") is none
  })
}

fn expect_fair_run(request: Request, sheets: Size, seed: Int) {
  run = run_command("{request.options()} --sheets {sheets} --seed {seed} --out out")
  if not request.can_fit() {
    expect run.exit_code == 2 and run.stdout == "" and read_file("out/sheet-1.svg") is none
    expect_true_refusal(request, run.stderr)

    // The rest is still tried, with one more fact.
    expect_fair_run(request.with_fitting_fact(), sheets, seed)
    return
  }

  expect run.exit_code == 0 and run.stderr == ""
  keys = List.filled_by(sheets, at => page("key-{at + 1}"))
  for at, key in keys {
    expect_fair_pages(request, page("sheet-{at + 1}"), key)
    expect_true_key(request, key)
  }

  expect_true_report(request, keys, request.size is not none, run.stdout)
  expect (read_file("out/summary.svg") is none) == (request.size is none)
  if request.size is not none { expect_true_summary(request, keys, page("summary")) }
}

test "the keys and the printed report are true of the sheets that a pupil gets" (seed: u16)
    with scenarios {
  set_time_limit(120s)
  with_tool(() => expect_fair_run(random_request(seed), 1 + seed % 3, seed))
}

test "the keys and the report are true when the numbers are chosen from a pool" (seed: u16)
    with scenarios {
  set_time_limit(120s)
  with_tool(() => expect_fair_run(random_request(seed, has_size: true), 1 + seed % 3, seed))
}

test "the keys and the report are true under a largest result, and no cage is above it" (
  seed: u16,
  has_size: Bool,
) with scenarios {
  set_time_limit(120s)
  request = random_request(seed, has_size).with_random_limit(seed)
  with_tool(() => expect_fair_run(request, 1 + seed % 3, seed))
}

test "the keys and the report are true for each operation by itself" with scenarios {
  operation = each(Operation.all)
  fact = Problem { left: 6, operation, right: 3 }
  request = Request { facts: [fact], numbers: [0, 3, 6, 12], operations: [operation] }
  with_tool(() => expect_fair_run(request, 1, 1))
}

// Expects `--sheets all` to end at the first sheet by which every fact that can fit has been on
// one, and to make the same pages as that count does. Returns the count.
fn expect_all_sheets(request: Request, seed: Int) -> Size {
  run = run_command("{request.options()} --sheets all --seed {seed} --out all")
  count = run.stdout.count("Saved sheet-")
  expect run.exit_code == 0 and read_file("all/sheet-{count + 1}.svg") is none

  expect_fair_run(request, count, seed)
  for number in 1..=count {
    for name in ["sheet-{number}", "key-{number}"] {
      expect read_file("all/{name}.svg") == page(name)
    }
  }

  keys = List.filled_by(count, at => page("key-{at + 1}"))
  expect request.is_covered_by(keys) and not request.is_covered_by(keys[..count - 1])
  expect_true_report(request, keys, true, run.stdout)
  expect_true_summary(request, keys, read_file("all/summary.svg") else panic("no summary"))
  count
}

test "all the sheets are just enough to cover the facts" (seed: u16, has_size: Bool)
    with scenarios {
  set_time_limit(120s)
  with_tool(() => {
    _ = expect_all_sheets(random_request(seed, has_size).with_fitting_fact(), seed)
  })
}

test "all the sheets are just enough to cover the facts under a largest result" (
  seed: u16,
  has_size: Bool,
) with scenarios {
  set_time_limit(120s)
  request = random_request(seed, has_size).with_random_limit(seed).with_fitting_fact()
  with_tool(() => { _ = expect_all_sheets(request, seed) })
}

test "a double gets its turn, though it takes the room of two other facts" with scenarios {
  with_tool(() => {
    run = run_command("--facts 5+,5- --numbers 5-8 --sheets 3 --seed 1 --out out")
    expect run.exit_code == 0 and not run.stdout.contains("no room was found")
    expect ["key-1", "key-2", "key-3"].any(name => texts(page(name)).has("5 + 5 = 10"))
  })
}

test "the seed that it prints makes the same pages again" with scenarios {
  with_tool(() => {
    options = "--facts 6x --numbers 2,6,7 --out out"
    printed = run_command(options).stdout
    before = (page("sheet-1"), page("key-1"))
    seed = (printed.cut_text("--seed ").1 else panic("no seed was printed")).cut('.').0
    expect run_command("{options} --seed {seed}") == CommandResult { stdout: printed }
    expect (page("sheet-1"), page("key-1")) == before
  })
}
