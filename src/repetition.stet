// The proof that a toy's rhythm soon repeats, so that a silence can be trusted. None of this runs.
//
// The claims spell out the 180 steps that the player is promised, so a larger `max_cycle` fails.
import ./fault { Direction, Fault }
import ./puzzle { Puzzle }
import ./rhythm { is_whole_turns }
import ./train { Train }

// A puzzle's clicks repeat for ever, in both directions, after at most 180 steps.
pub proof fn the_rhythm_repeats(puzzle: Puzzle, step: Int, direction: Direction) {
  spec cycle = rhythm.cycle(puzzle.train, puzzle.fault.candidate)
  claim 1 <= cycle <= 180
  claim puzzle.fault.is_heard(puzzle.train, step + cycle, direction)
    == puzzle.fault.is_heard(puzzle.train, step, direction)

  whole_turns_change_nothing(puzzle.train, puzzle.fault, step, cycle, 1)
}

// Every puzzle can be heard going at least one way, and both ways unless its tooth is bent.
pub proof fn a_puzzle_can_be_heard(puzzle: Puzzle) {
  claim any step in 0..180 {
    forward = puzzle.fault.is_heard(puzzle.train, step, :forward)
    back = puzzle.fault.is_heard(puzzle.train, step, :back)
    if puzzle.fault.candidate.kind is :bent { forward != back } else { forward and back }
  }
}

// If a puzzle ever clicks going one way, it does so within 180 steps of wherever the crank is.
pub proof fn a_click_is_never_far(puzzle: Puzzle, from: Int, step: Int, direction: Direction) {
  require puzzle.fault.is_heard(puzzle.train, step, direction)

  claim any near in from..from + 180 { puzzle.fault.is_heard(puzzle.train, near, direction) }

  cycle = rhythm.cycle(puzzle.train, puzzle.fault.candidate)
  recurs_from(puzzle.train, puzzle.fault, step, cycle, from)
}

// Returns the first step, from `from` on, that's a whole number of periods from `step`.
pub spec fn next_from(step: Int, period: Int, from: Int) -> Int {
  require period > 0

  claim from <= result < from + period

  from + (step - from).floor_mod(period)
}

pub proof fn recurs_from(train: Train, fault: Fault, step: Int, period: Int, from: Int) {
  require fault.is_on(train), period > 0, is_whole_turns(train, fault.candidate, period)

  claim fault.is_in_mesh(train, next_from(step, period, from)) == fault.is_in_mesh(train, step)

  // The two steps are this many periods apart.
  times = -(step - from).floor_div(period)
  whole_turns_change_nothing(train, fault, step, period, times)
}

pub proof fn whole_turns_change_nothing(
  train: Train,
  fault: Fault,
  step: Int,
  period: Int,
  times: Int,
) {
  require fault.is_on(train), is_whole_turns(train, fault.candidate, period)

  claim fault.is_in_mesh(train, step + times * period) == fault.is_in_mesh(train, step)
}
