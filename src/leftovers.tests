import server/scenarios { read_file, run_command, write_file }
import ./pictures { texts }
import ./tool { disk_contents, page, small, success, with_tool }

test "pages are in order of their numbers, however long, each sheet before its key" {
  huge = "9".repeat(30)
  in_order: List<Text> = [
    "sheet-3.svg",
    "key-3.svg",
    "key-9.svg",
    "sheet-10.svg",
    "sheet-{huge}.svg",
    "key-{huge}.svg",
  ]
  expect pages_above(in_order.sorted(), 2) == in_order
    and pages_above(in_order.reversed(), 2) == in_order
}

test "a page is left over if its number is above the count of sheets" (number: u16, sheets: u16) {
  names: List<Text> = ["sheet-{number}.svg", "key-{number}.svg"]
  expect pages_above(names, sheets).size == if number > sheets { 2 } else { 0 }
  expect pages_above(names, number).is_empty()
}

test "other files aren't pages" {
  number = each("", "0", "04", "+4", "-4", " 4", "4 ", "4.0", "1_000", "4a", "six", "٤")
  expect pages_above(["sheet-{number}.svg", "key-{number}.svg"], 1).is_empty()
  expect pages_above(
    ["sheet-5.svg.bak", "my-key-5.svg", "Key-5.svg", "key-5.SVG", "sheet-key-5.svg"],
    1,
  ).is_empty()
}

test "an earlier run's pages are named, and no other file is touched" with scenarios {
  with_tool(() => {
    others = [
      "sheet-10.svg", "key-3.svg", "sheet-04.svg", "sheet-5.svg.bak", "key-six.svg", "notes.txt",
    ]
    for name in others { write_file("out/{name}", name) }
    write_file("out/sheet-1.svg", "old")

    printed = """
      Saved sheet-1.svg and key-1.svg, with 1 of your 2 facts.
      Saved sheet-2.svg and key-2.svg, with 1 of your 2 facts.
      Couldn't be worked in:
        6 × 13 (needs a number that isn't in the square)
      Left from an earlier run: key-3.svg, sheet-10.svg.
      """

    expect run_command("--facts 6x7,6x13 --numbers 6-9 --sheets 2 --seed 1 --out out")
      == success(printed)
    second = (page("sheet-2"), page("key-2"))

    printed_next = """
      Saved sheet-1.svg and key-1.svg, with 2 of your 2 facts.
      Left from an earlier run: sheet-2.svg, key-2.svg, key-3.svg, sheet-10.svg.
      """

    expect run_command("--facts 6x7,7x8 --numbers 6-9 --seed 2 --out out")
      == success(printed_next, seed: 2)
    expect (page("sheet-2"), page("key-2")) == second
    for name in others { expect read_file("out/{name}") == name }
    expect disk_contents().0.size == others.size + 4
  })
}

test "a summary replaces the old one, and any other run leaves it and names it last"
    with scenarios {
  with_tool(() => {
    for name in ["summary", "key-2", "sheet-3"] { write_file("out/{name}.svg", "old") }
    printed = """
      Saved sheet-1.svg and key-1.svg, with 1 of your 3 facts.
      Sheet 1 gives away 2 of its 4 cells.
      Saved sheet-2.svg and key-2.svg, with 1 of your 3 facts.
      Saved summary.svg. Together the sheets have 2 of your 3 facts.
      Couldn't be worked in:
        6 × 9 (needs a number that isn't in the square)
      Left from an earlier run: sheet-3.svg.
      """

    expect run_command("--facts 6x7,6x6,6x9 --numbers 6,7 --sheets all --seed 1 --out out")
      == success(printed)
    saved = page("summary")
    expect texts(saved)[0] == "Arithmetic Cages" and texts(saved).has("Summary · seed 1")

    expect run_command("{small} --seed 2").stdout
      .contains("\nLeft from an earlier run: sheet-2.svg, key-2.svg, sheet-3.svg, summary.svg.\n")
    expect run_command("{small} --sheets 3 --seed 2").stdout
      .contains("\nLeft from an earlier run: summary.svg.\n")
    expect page("summary") == saved
  })
}
