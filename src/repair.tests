import ./samples { chipped_puzzle, worn_puzzle }

// Cranks this many steps, and returns those at which the toy clicked.
fn Repair.listen(edit self, direction: Direction, steps: Int) -> List<Int> {
  var clicks = List<Int>()
  for _ in 0..steps {
    if @crank(direction) { clicks.push(@step) }
  }

  clicks
}

test "cranking back retraces the clicks, and goes on past the start" {
  var repair = Repair.new(chipped_puzzle())
  expect repair.listen(:forward, 50) == [24, 48]
  expect repair.listen(:back, 80) == [48, 24, 0, -24]
  expect repair.step == -30 and repair.last_click == Click { step: -24, direction: :back }
}

test "an open gear clicks until it's replaced, which mends the toy" {
  var repair = Repair.new(chipped_puzzle(covers_allowed: 1))
  expect repair.look_at(3) is :hidden
  repair.open_cover(3)
  expect repair.look_at(3) == :damaged(:chipped, 0) and repair.outcome() is :in_progress
  expect repair.listen(:forward, 30) == [24] and repair.revealed_fault() is none
  expect repair.open_cover(1) fails :no_covers_left
  repair.replace_gear(3)
  expect repair.outcome() is :mended and repair.listen(:forward, 200).is_empty()
}

test "one new gear silences a worn pair, and it takes two to mend it" {
  var repair = Repair.new(worn_puzzle())
  expect repair.listen(:forward, 60) == [5, 53]
  repair.open_cover(1)
  repair.open_cover(2)
  (first, second) = each((1, 2), (2, 1))
  repair.replace_gear(first)
  expect repair.listen(:forward, 100).is_empty() and repair.outcome() is :in_progress
  repair.replace_gear(second)
  expect repair.outcome() is :mended
}

test "a worn gear stays, and clicks on, while its partner is covered" {
  var repair = Repair.new(worn_puzzle())
  gear = each(1, 2)
  repair.open_cover(gear)
  expect repair.replace_gear(gear) fails :partner_covered
  expect repair.listen(:forward, 60) == [5, 53] and repair.covers_left() == 1
}

test "the job is lost when the last cover leaves damage hidden" {
  var repair = Repair.new(worn_puzzle())
  repair.open_cover(0)
  expect repair.outcome() is :in_progress
  repair.open_cover(1)
  expect repair.outcome() is :out_of_covers and repair.revealed_fault() == worn_puzzle().fault
  expect repair.open_cover(2) fails :job_is_over
  expect repair.replace_gear(1) fails :job_is_over
}

test "opening a cover and replacing a gear leave the crank where it was" {
  var repair = Repair.new(chipped_puzzle())
  _ = repair.listen(:forward, 31)
  repair.open_cover(3)
  expect repair.step == 31 and repair.listen(:forward, 20) == [48]
  repair.replace_gear(3)
  expect repair.step == 51 and repair.last_click == Click { step: 48, direction: :forward }
}

test "a refusal costs no cover" {
  var repair = Repair.new(chipped_puzzle())
  repair.open_cover(1)
  expect repair.open_cover(each(0, 1)) fails :already_visible
  expect repair.replace_gear(3) fails :still_covered
  expect repair.replace_gear(1) fails :not_damaged
  expect repair.covers_left() == 1
}
