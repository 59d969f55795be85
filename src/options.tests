// How the command reads its options, and what it says of a mistake in them.
import server/scenarios { CommandResult, read_file, run_command }
import ./pictures { texts }
import ./tool { disk_contents, numbers_on, page, small, success, with_tool }

test "the operations are those of the facts, unless they're given" with scenarios {
  with_tool(() => {
    options = "--facts 6x7,7-6 --numbers 2,3,6,7 --seed 1 --out out"
    expect run_command(options).stdout.contains("with 2 of your 2 facts")
    expect not texts(page("sheet-1")).any(text => text.contains("+") or text.contains("÷"))
    expect run_command("{options} --operations +,x").stdout
      .contains("7 − 6 (subtraction isn't allowed)")
  })
}

test "a list of operations may begin with any of them" with scenarios {
  sign = each("+", "-", "x", "/")
  with_tool(() => {
    run = run_command("--facts 6{sign}3 --numbers 3,6 --operations {sign},+ --seed 1 --out out")
    expect run.exit_code == 0 and run.stdout.contains("with 1 of your 1 facts")
  })
}

test "the pool is the numbers given, or else 1 to the tables' end and those of the facts"
    with scenarios {
  (options, numbers) = each(
    ("--facts 42/6 --up-to 2 --size 4", "1,2,6,42"),
    ("--facts 6x7,30+40 --operations x --up-to 1 --size 5", "1,6,7,30,40"),
    ("--facts 7x8 --numbers 0-20 --size 5", "1,2,3,7,8"),
    ("--facts 7x8 --numbers 0,7,8,500,9999 --size 4", "7,8,500,9999"),
    ("--facts 7x8 --numbers 0,7,8 --size 3", "0,7,8"),
    ("--facts 7x0 --numbers 0-20 --size 3", "0,1,7"),
  )

  with_tool(() => {
    expect run_command("{options} --seed 1 --out out").exit_code == 0
    expect numbers_on(1) == notation.read_numbers(numbers)
  })
}

test "07 is 7, and 1,500 is two numbers" with scenarios {
  printed = """
    Saved sheet-1.svg and key-1.svg, with 1 of your 2 facts.
    Couldn't be worked in:
      3 × 500 (needs a number that isn't in the square)
    """

  with_tool(() => {
    expect run_command("--facts 2x7,3x500 --numbers 0,2,07,1,500 --seed 1 --out out")
      == success(printed)
    expect numbers_on(1) == [0, 1, 2, 7, 500]
  })
}

test "a largest result that no cage could reach changes nothing, however long it is"
    with scenarios {
  options = "--facts 6x6,6x7,7-2 --numbers 2,6,7,9999 --seed 1 --out out"
  with_tool(() => {
    (run, key) = (run_command(options), page("key-1"))
    expect run_command("{options} --max-result {"9".repeat(each(12, 30))}") == run
    expect page("key-1") == key
  })
}

test "a mistake is explained, and nothing is saved" with scenarios {
  with_tool(() => {
    expect run_command("--facts 7/2 --numbers 2,7 --out out") == CommandResult {
      exit_code: 2,
      stderr: "cages: the answer to '7/2' isn't a whole number from 0 up\n",
    }

    expect run_command("--facts 6x --numbers 6 --out out") == CommandResult {
      exit_code: 2,
      stderr: "cages: a square needs from 2 to 12 numbers, not 1\n",
    }

    expect run_command("{small} --sheets 0").exit_code == 2
    expect run_command("{small} --sheets some") == CommandResult {
      exit_code: 2,
      stderr: "cages: --sheets must be at least 1, or all (see --help)\n",
    }

    expect run_command("{small} --up-to 0").exit_code == 2
    expect run_command("--facts 6x --out out").exit_code == 2
    expect read_file("out/sheet-1.svg") is none
  })
}

test "a mistake about the size names it, and nothing is saved" with scenarios {
  options = each(
    "",
    "--sheets all",
    "--size 2",
    "--size 13 --numbers 1-20",
    "--size five",
    "--size 5 --up-to 2",
    "--size 3 --numbers 7",
    "--size 4 --numbers 1-3",
  )

  with_tool(() => {
    before = disk_contents()
    refused = run_command("--facts 7x8 {options} --out out")
    expect refused.exit_code == 2 and refused.stdout == "" and refused.stderr.contains("--size")
    expect disk_contents() == before
  })
}

test "a mistake about the size is reported before a lesson is refused for its facts"
    with scenarios {
  with_tool(() => {
    refused = run_command("--facts 6x20 --numbers 1-3 --size 4 --seed 1 --out out")
    expect refused.exit_code == 2 and refused.stdout == "" and refused.stderr.contains("--size")
  })
}

test "a mistake about the largest result names it, and nothing is saved" with scenarios {
  value = each("0", "-3", "1.5", "1e3", "many", "''", "", "50 --max-result 60")
  with_tool(() => {
    before = disk_contents()
    refused = run_command("--facts 6x7 --numbers 6-9 --max-result {value} --seed 1 --out out")
    expect refused.exit_code == 2
      and refused.stdout == ""
      and refused.stderr.contains("--max-result")
    expect disk_contents() == before
  })
}

test "a thousands comma is a mistake, and nothing is saved" with scenarios {
  (numbers, quoted) = each(
    ("500,1,000,2,3", "000"),
    ("2,3,050-55", "050"),
    ("2,3,45-050", "050"),
    ("1-1,000 --size 4", "000"),

    // These also have a 1 twice, or a range that runs backward, but only because of the comma.
    ("1,2,3,1,000", "000"),
    ("2,3,995-1,000", "000"),
  )

  with_tool(() => {
    before = disk_contents()
    expect run_command("--facts 2x3 --numbers {numbers} --seed 1 --out out") == CommandResult {
      exit_code: 2,
      stderr: "cages: '{quoted}' looks like the end of a larger number: write 1000 with no comma\n",
    }

    expect disk_contents() == before
  })
}

test "an option that's given twice is refused, so that neither value is lost" with scenarios {
  usual = "--facts 6x --numbers 3,4,6,7 --operations x --out out"
  (options, name) = each(
    ("{usual} --facts 7x", "--facts"),
    ("{usual} --numbers 8,9", "--numbers"),
    ("{usual} --operations +", "--operations"),
    ("--facts 6x --facts 7x --size 5 --seed 1 --out out", "--facts"),
  )

  with_tool(() => {
    refused = run_command(options)
    expect refused.exit_code == 2 and refused.stderr.contains("{name} was given twice")
    expect refused.stdout == "" and read_file("out/sheet-1.svg") is none
  })
}
