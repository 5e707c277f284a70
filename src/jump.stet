// How far the crank jumps to reach a theory's next click. Nothing here is given the fault.
import ./fault { Direction }
import ./theory { Pattern }

pub const max_steps = 180

pub type Refusal = job_is_over | nothing_on_tape | wrong_way | too_far

// Returns the steps to the pattern's first click beyond `from`, going this way.
pub fn steps_to_click(pattern: Pattern, from: Int, direction: Direction) -> Int {
  if not pattern.sounds_going(direction) { fail Refusal.wrong_way }
  for steps in 1..=max_steps {
    if pattern.clicks(from + steps * direction.delta, direction) { return steps }
  }

  fail Refusal.too_far
}

test "a jump follows a limp each way, and never stays where it is" {
  // It clicks at -15, -11, 1, 5 and 17.
  limp = Pattern { origin: 1, period: 16, quarters: [0, 1], only_going: none }
  expect [-15, -11, 0, 1, 5].map(from => steps_to_click(limp, from, :forward)) == [4, 12, 1, 4, 12]
  expect [17, 5, 2, 1, -11].map(from => steps_to_click(limp, from, :back)) == [12, 4, 1, 12, 4]
}

test "it may be 180 steps but no more, and the wrong way is refused before that" {
  bent = Pattern { origin: 0, period: 181, quarters: [0], only_going: :back }
  expect steps_to_click(bent, -1, :back) == 180
  expect steps_to_click(bent, 0, :back) fails :too_far
  expect steps_to_click(bent, each(-1, 0), :forward) fails :wrong_way
}
