// Reads a puzzle and its answer from what's drawn on the pages, and calls none of the program's
// functions. A page that doesn't make sense is a panic.
import ./arithmetic { Number, Operation }
import ./pictures { Writing, attribute, grid_of, texts, writings }
import ./puzzle { Cage, Cell, Numbers, Puzzle, Square }

// These are written out again so that a slip in the program's own table shows.
pub table sign_of(operation: Operation) -> Str {
  :add      => "+"
  :subtract => "−"
  :multiply => "×"
  :divide   => "÷"
}

fn number_in(text: Str) -> Number {
  Number.of(text.parse_digits(10) else -1) else panic("'{text}' isn't a number")
}

fn cell_at(x: Int, y: Int) -> Cell { Cell { row: y / 100, column: x / 100 } }

fn listed_numbers(svg: Str) -> Numbers {
  (_, some(rest)) = texts(svg).join(" ").cut_text("Write ") else panic("no numbers are listed")
  listed = rest.cut_text(" once in every row and every column.").0.replace(" and ", ", ")
  Numbers.of(listed.split(',').map(item => number_in(item.trim()))) else panic("bad list: {listed}")
}

// Returns each wall as the two cells that it parts, in reading order.
pub fn walls_in(grid: Str) -> List<(Cell, Cell)> {
  grid.split('\n').filter(line => line.starts_with("<line ")).map(line => {
    (x, y) = (attribute(line, "x1"), attribute(line, "y1"))
    match (attribute(line, "x2") - x, attribute(line, "y2") - y) {
      (0, 100) if x % 100 == 0 and y % 100 == 0 => (cell_at(x - 100, y), cell_at(x, y))
      (100, 0) if x % 100 == 0 and y % 100 == 0 => (cell_at(x, y - 100), cell_at(x, y))
      else => panic("not the side of a cell: {line}")
    }
  })
}

// Returns the cells that can be reached from this one without crossing a wall.
fn enclosure(start: Cell, side: Size, walls: [(Cell, Cell)]) -> List<Cell> {
  var cells: List<Cell> = [start], done = 0
  while done < cells.size {
    here = cells[done]
    done += 1
    for (down, across) in [(0, 1), (1, 0), (0, -1), (-1, 0)] {
      (row, column) = (here.row + down, here.column + across)
      if not (0 <= row < side and 0 <= column < side) { continue }

      next = Cell { row, column }
      if not walls.has((here, next)) and not walls.has((next, here)) { cells.push_unique(next) }
    }
  }

  if walls.any(((a, b)) => cells.has(a) and cells.has(b)) { panic("a wall is inside {cells}") }
  cells.sorted_by(cell => (cell.row, cell.column))
}

fn labeled(cells: [Cell], label: Str) -> Cage {
  operation = Operation.all.first_where(known => label.ends_with(sign_of(known)))
  digits = if operation is some(known) { label.trim_suffix(sign_of(known)) } else { label }
  Cage { cells, operation, result: digits.parse_digits(10) else panic("bad label: {label}") }
}

// A label is in the top third of its cell, and an answer is below that.
fn is_label(y: Int) -> Bool { y % 100 < 34 }

// Returns the cages in reading order, each with its cells in reading order.
pub fn cages_on(svg: Str) -> List<Cage> {
  grid = grid_of(svg)
  frame = grid.split('\n').first_where(line => line.starts_with("<rect width=")) else {
    panic("the grid has no frame")
  }

  side = attribute(frame, "width") / 100
  walls = walls_in(grid)
  labels = writings(grid).filter(writing => is_label(writing.y))
  var cages = List<Cage>()
  for at in 0..side * side {
    cell = Cell { row: at / side, column: at % side }
    if cages.any(cage => cage.cells.has(cell)) { continue }

    cells = enclosure(cell, side, walls)
    [label] = labels.filter(writing => cells.has(cell_at(writing.x, writing.y))) else {
      panic("the cage at {cell} doesn't have just one label")
    }

    cages.push(labeled(cells, label.text))
  }

  cages
}

pub fn puzzle_on(svg: Str) -> Puzzle {
  Puzzle { numbers: listed_numbers(svg), cages: cages_on(svg) }
}

pub fn answer_on(key: Str) -> Square {
  entries = writings(grid_of(key)).filter(writing => not is_label(writing.y))
  side = entries.size.isqrt()
  if side * side != entries.size { panic("the key has {entries.size} numbers") }

  rows = List.filled_by(side, row => List.filled_by(side, column => {
    [entry] = entries.filter(found => cell_at(found.x, found.y) == Cell { row, column }) else {
      panic("row {row}, column {column} doesn't have just one number")
    }

    number_in(entry.text)
  }))

  Square { rows }
}

pub fn shaded_on(svg: Str) -> List<Cell> {
  (_, some(rest)) = svg.cut_text("class='shaded'") else panic("the grid has no shading")
  boxes = rest.cut_text("</g>").0.split('\n').filter(line => line.starts_with("<rect "))
  boxes.map(box => {
    (x, y) = (attribute(box, "x"), attribute(box, "y"))
    if x % 100 != 0 or y % 100 != 0 { panic("not a cell: {box}") }
    cell_at(x, y)
  })
}

// Returns what's drawn between one of a page's headings and the next, or the footer. It's "" if
// there's no such heading.
fn section(key: Str, heading: Str) -> Str {
  rest = key.cut_text(">{heading}</text>\n").1 else return ""
  rest
    .cut_text("font-weight='bold'").0
    .cut_text("</g>").0
    .cut_text("font-size='11'").0
    .cut_last('\n').0
}

// Returns a tally's lines, such as "6 × 7 = 42 || (2)", with a bar for each mark. Each count and
// mark has to be level with its equation, and to the right of it.
pub fn tally_on(key: Str, heading: Str) -> List<Text> {
  var lines = List<Text>(), start = Writing { text: "", x: 0, y: 0 }
  for element in section(key, heading).lines() {
    (x, y, part) = match writings(element) {
      [equation] if equation.text.contains("=") => {
        lines.push("{equation.text} ")
        start = equation
        continue
      }
      [count] => (count.x, count.y, " {count.text}")
      else => (attribute(element, "x1"), attribute(element, "y1"), "|")
    }

    if x <= start.x or not (start.y - 14 < y <= start.y) { panic("out of line: {element}") }
    lines[lines.size - 1] += part
  }

  lines
}

// Reads lists such as "6 × 8, 6 × 9 (a reason)", and returns each fact with its reason.
pub fn facts_with_reasons(lists: Str) -> List<Text> {
  lists.split(')').filter(list => not list.is_blank()).flat_map(list => {
    (facts, some(reason)) = list.cut('(') else panic("no reason is given for {list}")
    facts.split(',').map(fact => "{fact.trim()} ({reason})")
  })
}

pub fn left_out_on(key: Str) -> List<Text> {
  facts_with_reasons(texts(section(key, "Couldn&#39;t be worked in")).join(" "))
}

// Returns a summary's entries for the sheets and then for the facts, with wrapped lines rejoined.
pub fn summary_on(svg: Str) -> List<Text> {
  var entries = List<Text>()
  for heading in ["The numbers on each sheet", "The facts that you asked for"] {
    for line in texts(section(svg, heading)) {
      if line.contains(":") { entries.push(line) } else { entries[entries.size - 1] += " {line}" }
    }
  }

  entries
}
