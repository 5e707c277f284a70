// Toys, faults and evidence that several modules' tests share.
import random
import ./fault { Candidate, Direction, Fault, Kind }
import ./jobs
import ./notebook { Observation }
import ./puzzle { Puzzle }
import ./train { Train }
import ./workshop

//  A 12 >< B 16 == C 8 >< E 15
//                  ><
//                  D 12
//
// A turn takes 12 steps for A, 16 for B and C, 24 for D and 30 for E.
pub fn sample_train() -> Train {
  var train = Train.new(12)
  train.add_meshed(0, :right, 16)
  train.add_on_shaft(1, :right, 8)
  train.add_meshed(2, :bottom, 12)
  train.add_meshed(2, :right, 15)
  train
}

// Returns a fault, which is on the first tooth of each gear unless another is given.
pub fn fault_of(kind: Kind, gear: Size, tooth: Size = 0, driver_tooth: Size = 0) -> Fault {
  Fault { candidate: Candidate { kind, gear }, tooth, driver_tooth }
}

// D is chipped, and clicks at every multiple of 24 steps.
pub fn chipped_puzzle(covers_allowed: Size = 2) -> Puzzle {
  fault = fault_of(:chipped, 3)
  Puzzle.offer(sample_train(), fault, [0], covers_allowed)
}

//  A 10 >< B 12 >< C 16
//
// B and C are worn, and click at step 5 and every 48 steps from there.
pub fn worn_puzzle() -> Puzzle {
  var train = Train.new(10)
  train.add_meshed(0, :right, 12)
  train.add_meshed(1, :right, 16)
  fault = Candidate { kind: :worn, gear: 2 }.engaged_at(train, 5) else panic("no teeth meet")
  Puzzle.offer(train, fault, [], 2)
}

// B is bent, and clicks going back, at step 4 and every 16 steps from there.
pub fn bent_puzzle() -> Puzzle {
  fault = fault_of(:bent, 1)
  Puzzle.offer(sample_train(), fault, [0], 1)
}

// The regular jobs and the first walk-in.
pub const job_count = jobs.regular_count + 1

// Picks one of those, so that a test of generated seeds tries every kind of job.
pub fn job_for(seed: u32) -> Int { 1 + seed % job_count }

// Returns the toy that `--job JOB --seed SEED` begins with.
pub fn puzzle_for(job: Int, seed: Int) -> Puzzle {
  var rng = random.new(seed)
  workshop.make_puzzle(edit rng, jobs.job(job))
}

pub fn click(step: Int, direction: Direction = :forward) -> Observation {
  Observation { step, direction, is_click: true }
}

pub fn silence(step: Int, direction: Direction = :forward) -> Observation {
  Observation { step, direction, is_click: false }
}
