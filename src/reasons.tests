// Which facts the command leaves out, the reasons that it gives, and when it refuses a lesson.
import server/scenarios { CommandResult, run_command, write_file }
import ./pictures { grid_of, texts }
import ./reading { left_out_on }
import ./tool { disk_contents, page, success, with_tool }

test "a fact is listed only if no sheet has it" with scenarios {
  with_tool(() => {
    options = "--facts 6x6,7x7,6x7 --numbers 6,7 --seed 1 --out out"
    expect run_command(options).stdout.contains("(no room was found)")
    expect not run_command("{options} --sheets 3").stdout.contains("Couldn't")
  })
}

test "a fact that the numbers or the operations rule out is listed with its reason" with scenarios {
  (options, lines) = each(
    (
      "--facts 6x,3x6,2x6 --up-to 3 --numbers 2,6,7 --title Sixes",
      """
        Saved sheet-1.svg and key-1.svg, with 1 of your 3 facts.
        Couldn't be worked in:
          6 × 1, 6 × 3 (needs a number that isn't in the square)
        """,
    ),
    (
      "--facts 6x6,0x6 --numbers 0,6",
      """
        Saved sheet-1.svg and key-1.svg, with 1 of your 2 facts.
        Sheet 1 gives away 2 of its 4 cells.
        Couldn't be worked in:
          6 × 6 (a zero in the cage would give the answer away)
        """,
    ),
    (
      "--facts 9−6,9÷3,3*6 --numbers 3,6,9 --operations -,multiply",
      """
        Saved sheet-1.svg and key-1.svg, with 2 of your 3 facts.
        Couldn't be worked in:
          9 ÷ 3 (division isn't allowed)
        """,
    ),
  )

  with_tool(() => {
    expect run_command("{options} --seed 1 --out out") == success(lines)
  })
}

test "a fact whose numbers merely weren't chosen is left out for want of room" with scenarios {
  with_tool(() => {
    printed = """
      Saved sheet-1.svg and key-1.svg, with 3 of your 5 facts.
      Saved summary.svg. Together the sheets have 3 of your 5 facts.
      Couldn't be worked in:
        9 × 12 (no room was found)
        6 × 25 (needs a number that isn't in the square)
      """

    expect run_command("--facts 9x12,6x7,6x25,6x8,7x8 --numbers 1-20 --size 3 --seed 1 --out out")
      == success(printed)
    expect left_out_on(page(each("key-1", "summary")))
      == ["9 × 12 (no room was found)", "6 × 25 (needs a number that isn't in the square)"]
  })
}

test "a fact that needs a result above the largest is listed, unless another reason applies"
    with scenarios {
  (options, lines) = each(
    (
      "--facts 6x7,7x8,8x9 --numbers 6-9 --operations x,+ --max-result 56",
      """
        Saved sheet-1.svg and key-1.svg, with 2 of your 3 facts.
        Couldn't be worked in:
          8 × 9 (needs a result above 56)
        """,
    ),
    (
      "--facts 6x7,8x9,4x12 --size 3 --sheets all --operations x,+ --max-result 50",
      """
        Saved sheet-1.svg and key-1.svg, with 1 of your 3 facts.
        Saved sheet-2.svg and key-2.svg, with 1 of your 3 facts.
        Saved summary.svg. Together the sheets have 2 of your 3 facts.
        Couldn't be worked in:
          8 × 9 (needs a result above 50)
        """,
    ),
    (
      "--facts 84/7,91/7 --numbers 7,84 --max-result 12",
      """
        Saved sheet-1.svg and key-1.svg, with 1 of your 2 facts.
        Sheet 1 gives away 2 of its 4 cells. Try allowing + or x.
        Couldn't be worked in:
          91 ÷ 7 (needs a number that isn't in the square)
        """,
    ),
    (
      "--facts 8x9,9-6,6x13,8+9,7x8 --numbers 6-9 --operations x,- --max-result 16",
      """
        Saved sheet-1.svg and key-1.svg, with 1 of your 5 facts.
        Couldn't be worked in:
          8 × 9, 7 × 8 (needs a result above 16)
          6 × 13 (needs a number that isn't in the square)
          8 + 9 (addition isn't allowed)
        """,
    ),
    (
      "--facts 8+12,9+12 --numbers 1,2,8,9,12 --sheets all --max-result 20",
      """
        Saved sheet-1.svg and key-1.svg, with 1 of your 2 facts.
        Saved summary.svg. Together the sheets have 1 of your 2 facts.
        Couldn't be worked in:
          9 + 12 (needs a result above 20)
        """,
    ),
    (
      "--facts 6+6,6+7 --numbers 0-20 --size 3 --sheets all --max-result 12",
      """
        Saved sheet-1.svg and key-1.svg, with 1 of your 2 facts.
        Saved summary.svg. Together the sheets have 1 of your 2 facts.
        Couldn't be worked in:
          6 + 7 (needs a result above 12)
        """,
    ),
    (
      "--facts 6x6,6x7 --numbers 6-9 --sheets all --max-result 144",
      """
        Saved sheet-1.svg and key-1.svg, with 1 of your 2 facts.
        Saved summary.svg. Together the sheets have 1 of your 2 facts.
        Couldn't be worked in:
          6 × 6 (a double needs a cage of three, which would be above 144)
        """,
    ),
  )

  with_tool(() => {
    expect run_command("{options} --seed 1 --out out") == success(lines)
  })
}

test "the largest result doesn't limit the square's numbers" with scenarios {
  with_tool(() => {
    _ = run_command("--facts 84/7 --numbers 7,84 --max-result 12 --seed 1 --out out")
    expect texts(grid_of(page("sheet-1"))).sorted() == ["12÷", "7", "84"]
  })
}

test "a double whose own answer is within the largest result is told of its cage of three"
    with scenarios {
  (options, lines) = each(
    (
      "--facts 5+5,5+4,5+6 --numbers 1-6 --max-result 10",
      """
        Saved sheet-1.svg and key-1.svg, with 1 of your 3 facts.
        Couldn't be worked in:
          5 + 5 (a double needs a cage of three, which would be above 10)
          5 + 6 (needs a result above 10)
        """,
    ),
    (
      "--facts 6x6,8x8,6x7,7x7,5x5 --numbers 6-9 --operations x,+ --max-result 49",
      """
        Saved sheet-1.svg and key-1.svg, with 1 of your 5 facts.
        Couldn't be worked in:
          6 × 6, 7 × 7 (a double needs a cage of three, which would be above 49)
          8 × 8 (needs a result above 49)
          5 × 5 (needs a number that isn't in the square)
        """,
    ),
  )

  with_tool(() => {
    expect run_command("{options} --seed 1 --out out") == success(lines)
  })
}

test "a double's cage of three is its reason on a key, on the summary and in a refusal"
    with scenarios {
  line = "5 + 5 (a double needs a cage of three, which would be above 10)"
  options = "--size 5 --sheets all --max-result 10 --seed 1 --out out"
  with_tool(() => {
    expect run_command("--facts 5+ {options}").stdout.contains("\n  {line}\n")
    for name in ["key-1", "summary"] { expect left_out_on(page(name)).has(line) }
    expect run_command("--facts 5+5 {options}")
      == CommandResult { exit_code: 2, stderr: "cages: none of your facts can fit:\n  {line}\n" }
  })
}

test "a lesson in which no fact can fit is refused, and the disk is left alone" with scenarios {
  (options, lines) = each(
    (
      "--facts 9- --numbers 5-9",
      "  {List.filled_by(12, at => "{10 + at} − 9").join(", ")} (needs a number that isn't in the square)",
    ),
    (
      "--facts 6x7,8-8,7x8 --numbers 5-8 --operations +,-",
      "  6 × 7, 7 × 8 (multiplication isn't allowed)\n  8 − 8 (a cage of two can't hold the same number twice)",
    ),
    (
      "--facts 9- --numbers 1-9 --size 4 --sheets all",
      "  {List.filled_by(12, at => "{10 + at} − 9").join(", ")} (needs a number that isn't in the square)",
    ),
    ("--facts 6x6 --numbers 0,6", "  6 × 6 (a zero in the cage would give the answer away)"),
    (
      "--facts 6x7,84/2,50-8 --size 4 --max-result 41",
      "  6 × 7, 84 ÷ 2, 50 − 8 (needs a result above 41)",
    ),

    // These numbers allow no cage at all.
    (
      "--facts 6/ --up-to 2 --numbers 2,3,7",
      "  6 ÷ 6 (a cage of two can't hold the same number twice)\n  12 ÷ 6 (needs a number that isn't in the square)",
    ),
  )

  with_tool(() => {
    write_file("out/sheet-1.svg", "last week's")
    before = disk_contents()
    for folder in ["out", "new"] {
      expect run_command("{options} --out {folder}")
        == CommandResult { exit_code: 2, stderr: "cages: none of your facts can fit:\n{lines}\n" }
      expect disk_contents() == before
    }
  })
}
