// How far the crank jumps to reach a theory's next click. Nothing here is given the fault.
import ./fault { Direction }
import ./theory { Pattern }

// The longest jump. This isn't the same idea as `puzzle.max_cycle`, which limits a toy's real
// rhythm, since a pencilled rhythm can be far slower. It's as large, so that the next click of the
// true theory is never out of reach.
pub const max_steps = 180

pub type Refusal = job_is_over | nothing_on_tape | wrong_way | too_far

// Returns how far `step` lies beyond `from`, going this way. It's negative for a step behind.
pub spec fn distance(from: Int, step: Int, direction: Direction) -> Int {
  if direction is :forward { step - from } else { from - step }
}

// Whether the pattern clicks on any of this many steps beyond `from`, going this way.
pub spec fn clicks_within(pattern: Pattern, from: Int, direction: Direction, steps: Int) -> Bool {
  pattern.sounds_going(direction) and any step: Int {
    1 <= distance(from, step, direction) <= steps and pattern.falls_on(step)
  }
}

pub spec fn is_next_click(pattern: Pattern, from: Int, direction: Direction, step: Int) -> Bool {
  steps = distance(from, step, direction)
  steps >= 1 and pattern.falls_on(step) and not clicks_within(pattern, from, direction, steps - 1)
}

// Returns the steps to the pattern's first click beyond `from`, going this way.
pub fn steps_to_click(pattern: Pattern, from: Int, direction: Direction) -> Int {
  // 180 is spelled out on purpose, so that changing `max_steps` breaks the proof.
  claim succeeds == clicks_within(pattern, from, direction, 180)
  claim if succeeds {
    is_next_click(pattern, from, direction, from + result * direction.delta)
  }

  if not pattern.sounds_going(direction) { fail Refusal.wrong_way }
  for steps in 1..=max_steps {
    if pattern.clicks(from + steps * direction.delta, direction) { return steps }
  }

  fail Refusal.too_far
}

test "a jump follows a limp each way, and never stays where it is" {
  // It clicks at -15, -11, 1, 5 and 17.
  limp = Pattern { origin: 1, period: 16, quarters: [0, 1], only_going: none }
  expect [-15, -11, 0, 1, 5].map(from => steps_to_click(limp, from, :forward)) == [4, 12, 1, 4, 12]
  expect [17, 5, 2, 1, -11].map(from => steps_to_click(limp, from, :back)) == [12, 4, 1, 12, 4]
}

test "a jump is at most 180 steps, and the wrong way is refused before the distance" {
  bent = Pattern { origin: 0, period: 181, quarters: [0], only_going: :back }
  expect steps_to_click(bent, -1, :back) == 180
  expect steps_to_click(bent, 0, :back) fails :too_far
  expect steps_to_click(bent, each(-1, 0), :forward) fails :wrong_way
}
