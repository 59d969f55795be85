// Groups a square's cells into cages. It starts with every number given, and merges and splits
// cages by simulated annealing, keeping only the changes that leave the puzzle solvable.
import random { Rng }
import ./lesson { Lesson }
import ./puzzle { Cage, Cell, Numbers, Puzzle, Square, all_cells }
import ./solver
import ./squares { cage_shapes }
import ./wishes { Wishes }

// A change that loses this many points is taken about a third of the time.
const first_temperature = 20.0
const last_temperature = 2.0

fn given(square: Square, cell: Cell) -> Cage {
  Cage { cells: [cell], operation: none, result: square.at(cell) }
}

fn random_cage(square: Square, cells: [Cell], lesson: Lesson, edit rng: Rng) -> Cage? {
  if cells is [cell] { return given(square, cell) }
  rng.choice(lesson.operations.filter_map(operation => lesson.cage(square, cells, operation)))
}

// Merges a loose cell with a lone cell beside it, or else gives its number.
fn rehome(edit cages: List<Cage>, cell: Cell, square: Square, lesson: Lesson, edit rng: Rng) {
  for at, cage in cages {
    if cage.cells is [other] and other.touches(cell) {
      cages[at] = random_cage(square, [other, cell], lesson, edit rng) else continue
      return
    }
  }

  cages.push(given(square, cell))
}

// Returns the cages with this one among them. Those that it overlaps are split, and what's left of
// them is merged again where it can be.
fn with_cage(
  cages: [Cage],
  added: Cage,
  square: Square,
  lesson: Lesson,
  edit rng: Rng,
) -> List<Cage> {
  var kept = List<Cage>(), loose = List<Cell>()
  for cage in cages {
    if cage.cells.any(cell => added.cells.has(cell)) {
      loose += cage.cells.filter(cell => not added.cells.has(cell))
    } else {
      kept.push(cage)
    }
  }

  rng.shuffle(edit loose)
  for cell in loose { rehome(edit kept, cell, square, lesson, edit rng) }
  kept.push(added)
  kept
}

// Returns the best cages that it finds in this many steps. They can be solved without guessing.
pub fn find_cages(
  square: Square,
  numbers: Numbers,
  lesson: Lesson,
  wishes: Wishes,
  steps: Size,
  edit rng: Rng,
) -> List<Cage> {
  cells = all_cells(numbers.size)
  shapes = cage_shapes(numbers.size) + cells.map(cell => [cell])
  var cages = cells.map(cell => given(square, cell))
  var score = wishes.score(cages, square)
  var best = cages, best_score = score
  for step in 0..steps {
    shape = shapes[rng.below(shapes.size)]
    added = random_cage(square, shape, lesson, edit rng) else continue
    if cages.has(added) { continue }

    trial = with_cage(cages, added, square, lesson, edit rng)
    trial_score = wishes.score(trial, square)
    progress = F64(step) / F64(steps)
    temperature = first_temperature + (last_temperature - first_temperature) * progress
    if rng.float() >= (F64(trial_score - score) / temperature).exp() { continue }
    if solver.solve(Puzzle { numbers: copy numbers, cages: trial }) is none { continue }

    (cages, score) = (trial, trial_score)
    if score > best_score { (best, best_score) = (cages, score) }
  }

  best
}
