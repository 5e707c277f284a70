// Checks the workshop's puzzles against a slow model, which knows only the diagram: the tooth
// counts, and what meshes with what on which side. It follows angles, and not tooth numbers.
import ./fault { Direction, Kind }
import ./jobs
import ./puzzle { Puzzle }
import ./samples { job_count, job_for, puzzle_for }
import ./train { Train }

// Angles are in units of which this many make a turn, so that every gear's speed is a whole number.
pub const full_turn = 4 * 1024 * 243 * 25 * 49

// Returns each gear's clockwise angle for one step forward.
pub fn speeds(train: Train) -> List<Int> {
  var found = List<Int>()
  for gear in train.gears {
    found.push(match gear.drive {
      :crank => exact_quotient(full_turn, gear.teeth)
      :shaft(driver, _) => found[driver]
      :mesh(driver, _) => exact_quotient(-found[driver] * train.gears[driver].teeth, gear.teeth)
    })
  }

  found
}

fn exact_quotient(dividend: Int, divisor: Int) -> Int {
  if dividend % divisor != 0 { panic("{divisor} doesn't divide {dividend}") }
  dividend / divisor
}

// Returns the angles at which other gears mesh with this one.
pub fn mesh_angles(train: Train, gear: Int) -> List<Int> {
  var angles = List<Int>()
  for at, other in train.gears {
    :mesh(driver, side) = other.drive else continue
    if at == gear { angles.push(Int(side) * full_turn / 4) }
    if driver == gear { angles.push((Int(side) + 2) % 4 * full_turn / 4) }
  }

  angles
}

const steps_heard = 1500

// Returns the distances from a click at step 0 to the later ones, going this way. There's a list
// for each mesh in which that first click could have been.
fn rhythms(train: Train, kind: Kind, gear: Int, direction: Direction) -> List<List<Int>> {
  speed = speeds(train).map(angle => angle * direction.delta)
  if kind is :bent and speed[gear] < 0 { return [[]] }
  distances = List.filled_by(steps_heard, at => at)
  if kind is :worn {
    :mesh(driver, _) = train.gears[gear].drive else return []
    return [
      distances.filter(
        n => n * speed[gear] % full_turn == 0 and n * speed[driver] % full_turn == 0
      ),
    ]
  }

  angles = mesh_angles(train, gear)
  angles.map(
    start => distances.filter(n => angles.has((start + n * speed[gear]).floor_mod(full_turn)))
  )
}

// Returns the same distances for the puzzle's real fault.
fn heard(puzzle: Puzzle, direction: Direction) -> List<Int> {
  clicks = List
    .filled_by(2 * steps_heard, at => at - 700)
    .filter(n => puzzle.fault.clicks(puzzle.train, n * direction.delta, direction))
  first = clicks.first() else return []
  clicks.map(n => n - first).filter(distance => distance < steps_heard)
}

test "every gear stands at the model's angle" (seed: u32, step: i32) {
  train = puzzle_for(job: job_for(seed), seed).train
  for at, speed in speeds(train) {
    gear = train.gears[at]
    angle = exact_quotient(full_turn, gear.turn()) * gear.position(step)
    expect (speed * step - if gear.is_clockwise { angle } else { -angle }) % full_turn == 0
  }
}

test "the fault's candidate explains what's heard, and no other does" (seed: u32) {
  puzzle = puzzle_for(job: job_for(seed), seed)
  forward = heard(puzzle, :forward)
  back = heard(puzzle, :back)
  expect not forward.is_empty() or not back.is_empty()

  var explanations = List<(Kind, Int)>()
  for gear in 0..puzzle.train.gears.size {
    for kind in Kind.all {
      fits = rhythms(puzzle.train, kind, gear, :forward).has(forward)
        and rhythms(puzzle.train, kind, gear, :back).has(back)
      if fits { explanations.push((kind, gear)) }
    }
  }

  expect explanations == [(puzzle.fault.candidate.kind, puzzle.fault.candidate.gear)]
}

// Returns whether a bent tooth on another hidden gear would make the same rhythm, going the other
// way.
fn needs_the_direction(puzzle: Puzzle) -> Bool {
  List.filled_by(puzzle.train.gears.size, gear => Size(gear)).any(gear => {
    not puzzle.windows.has(gear)
      and rhythms(puzzle.train, :bent, gear, :forward).has(heard(puzzle, :back))
      and rhythms(puzzle.train, :bent, gear, :back).has(heard(puzzle, :forward))
  })
}

test "job 4's look-alike is under a cover, and really has the same gaps" {
  expect needs_the_direction(puzzle_for(job: 4, seed: each(0, 657)))
}

// Returns the different gaps in a rhythm.
fn gap_sizes(distances: [Int]) -> Set<Int> {
  Set.of(List.filled_by(max(distances.size - 1, 0), at => distances[at + 1] - distances[at]))
}

test "each job's toy has the rhythm that its owner and Edda speak of" (seed: u32) {
  number = each(1..=job_count)
  job = jobs.job(number)
  puzzle = puzzle_for(job: number, seed)
  (forward, back) = (heard(puzzle, :forward), heard(puzzle, :back))
  gears = List.filled_by(puzzle.train.gears.size, gear => Size(gear))
  damaged = gears.filter(gear => puzzle.damaged_tooth(gear) is not none)
  turns = speeds(puzzle.train).map(speed => full_turn / speed.abs())
  if job.is_deep {
    expect damaged.all(gear => turns[gear] > puzzle.train.gears[gear].teeth)
  }

  match job.theme {
    :even_beat => expect gap_sizes(forward) == Set.of([turns[damaged[0]]]) and back == forward
    :limp => {
      expect gap_sizes(forward).size == 2 and gap_sizes(back) == gap_sizes(forward)
      expect gap_sizes(forward).keys().sum() == turns[damaged[0]]
    }
    :one_way => expect forward.is_empty() != back.is_empty() and needs_the_direction(puzzle)
    :meeting => expect damaged.size == 2 and damaged.all(gear => forward[1] > turns[gear])
    :anything => {}
  }
}
