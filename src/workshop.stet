// Makes up toys at random until `Puzzle.offer` accepts one.
import random { Rng }
import ./fault { Candidate, candidates }
import ./jobs { Job }
import ./puzzle { Puzzle }
import ./rhythm
import ./train { Side, Teeth, Train, opposite }

// The diagram is a grid, with a gear in some of its cells.
pub const grid_columns = 4
pub const grid_rows = 3

pub data Cell { column: Int, row: Int }

const crank_cell = Cell { column: 0, row: 1 }

// These have many factors in common, so the sums can be done in one's head, and near misses abound.
const tooth_counts: List<Teeth> = [8, 9, 10, 12, 14, 15, 16, 18, 20, 24, 28, 30]
const crank_tooth_counts: List<Teeth> = [8, 10, 12, 16]

// The toy didn't come out as the job needs.
type Reject {}

fn Cell.beside(self, side: Side) -> Cell {
  Cell { column: @column + side.across, row: @row + side.down }
}

// Returns each gear's cell.
pub fn layout(train: Train) -> List<Cell> {
  var cells = List<Cell>()
  for gear in train.gears {
    cells.push(match gear.drive {
      :crank => crank_cell
      :mesh(driver, side) | :shaft(driver, side) => cells[driver].beside(opposite(side))
    })
  }

  cells
}

fn pick<T: Copy>(edit rng: Rng, items: [T]) -> T { rng.choice(items) else fail Reject {} }

fn free_sides(train: Train, gear: Size) -> List<Side> {
  cells = layout(train)
  Side.all.filter(side => {
    cell = cells[gear].beside(side)
    0 <= cell.column < grid_columns and 0 <= cell.row < grid_rows and not cells.has(cell)
  })
}

// A tooth has to take a whole number of teeth's time to get from one mesh to the next, or the
// rhythm wouldn't be what the diagram suggests.
fn can_mesh_at(train: Train, gear: Size, side: Side) -> Bool {
  Side.all.all(other => {
    not train.has_mesh(gear, other) or (Int(side) - Int(other)) * train.gears[gear].teeth % 4 == 0
  })
}

fn add_meshed(edit rng: Rng, edit train: Train, drivers: [Size]) {
  places = drivers.flat_map(gear => {
    free_sides(train, gear).filter(side => can_mesh_at(train, gear, side)).map(side => (gear, side))
  })

  (driver, side) = pick(edit rng, places)
  train.add_meshed(driver, side, pick(edit rng, tooth_counts))
}

// Puts a smaller gear on the newest gear's shaft, with another for it to drive.
fn add_reduction(edit rng: Rng, edit train: Train) {
  driver = train.gears.size - 1
  wheel = train.gears[driver]
  teeth =
    pick(edit rng, tooth_counts.filter(count => count < wheel.teeth and wheel.turn() % count == 0))
  train.add_on_shaft(driver, pick(edit rng, free_sides(train, driver)), teeth)
  add_meshed(edit rng, edit train, [driver + 1])
}

fn random_train(edit rng: Rng, job: Job) -> Train {
  // Each entry adds a meshed gear, and says whether a reduction follows it.
  var plan =
    List.filled_by(job.gear_count - 1 - 2 * job.shared_shafts, at => at < job.shared_shafts)
  rng.shuffle(edit plan)

  var train = Train.new(pick(edit rng, crank_tooth_counts))
  for has_reduction in plan {
    add_meshed(edit rng, edit train, List.filled_by(train.gears.size, gear => Size(gear)))
    if has_reduction { add_reduction(edit rng, edit train) }
  }

  train
}

fn suits(train: Train, candidate: Candidate, job: Job) -> Bool {
  gear = train.gears[candidate.gear]
  if job.is_deep and gear.pace == 1 { return false }
  meshes = train.meshed_sides(candidate.gear)
  match job.theme {
    :even_beat => candidate.kind is :chipped and meshes.size == 1
    :limp => candidate.kind is :chipped and meshes.size == 2 and meshes[1] != opposite(meshes[0])
    :one_way => candidate.kind is :bent
    :meeting => candidate.kind is :worn
      and gear.drive is :mesh(driver, _)
      and rhythm.cycle(train, candidate) > max(gear.turn(), train.gears[driver].turn())
    :anything => true
  }
}

// Returns the gaps between the clicks of one damaged tooth. A gear has only four sides, so these
// settle its whole rhythm.
fn gaps(train: Train, gear: Size) -> Set<Int> {
  sides = train.meshed_sides(gear).map(side => Int(side))
  Set.of(List.filled_by(sides.size, at => {
    next = if at + 1 < sides.size { sides[at + 1] } else { sides[0] + 4 }
    (next - sides[at]) * train.gears[gear].turn() / 4
  }))
}

// Returns whether a tooth on another hidden gear would click with the same gaps.
fn has_hidden_twin(train: Train, gear: Size, windows: [Size]) -> Bool {
  List.filled_by(train.gears.size, other => Size(other)).any(other => {
    other != gear and not windows.has(other) and gaps(train, other) == gaps(train, gear)
  })
}

fn attempt(edit rng: Rng, job: Job) -> Puzzle {
  train = random_train(edit rng, job)
  candidate = pick(edit rng, candidates(train).filter(each => suits(train, each, job)))
  step = rng.below(rhythm.cycle(train, candidate))
  fault = candidate.engaged_at(train, step) else fail Reject {}
  others = List.filled_by(train.gears.size - 1, gear => Size(gear + 1))
  windows = [0] + rng.sample(others, job.window_count - 1)
  if job.theme is :one_way and not has_hidden_twin(train, candidate.gear, windows) {
    fail Reject {}
  }

  Puzzle.offer(train, fault, windows, job.covers_allowed)
}

pub fn make_puzzle(edit rng: Rng, job: Job) -> Puzzle {
  claim result.covers_allowed == job.covers_allowed
  claim result.windows.has(0)

  loop {
    return attempt(edit rng, job) catch _ { continue }
  }
}
