// Rules of a repair that take more than one call to state. Only the proofs use these.
part of repair

// 180 steps without a click mean that there's none to hear in that direction.
pub proof fn a_long_silence_lasts(repair: Repair, direction: Direction) {
  require repair.was_silent_for(180, direction)

  claim repair.never_clicks(direction)

  first = if direction is :forward { repair.step - 179 } else { repair.step }
  prove every step: Int { not repair.would_click(step, direction) } by {
    if repair.would_click(step, direction) {
      repetition.a_click_is_never_far(repair.puzzle, first, step, direction)
    }
  }
}

// Cranking one way and then the other puts every gear back, even with a cover opened and a gear
// replaced in between.
pub fn cranking_back_undoes(
  take start: Repair,
  out: Direction,
  home: Direction,
  gear: Size,
) -> Bool {
  require out != home, gear < start.gear_count()

  claim result

  var repair = start
  before = repair.train().gears[gear].position(repair.step)
  _ = repair.crank(out)
  repair.open_cover(gear) catch _ {}
  repair.replace_gear(gear) catch _ {}
  _ = repair.crank(home)
  repair.train().gears[gear].position(repair.step) == before
}

// A drummer who's been called mended never stumbles again.
pub fn stays_mended(edit repair: Repair, direction: Direction) -> Bool {
  require repair.outcome() is :mended

  claim result

  spec damaged = repair.puzzle.fault.candidate.gear
  prove repair.puzzle.damaged_tooth(damaged) is not none and repair.covers[damaged] is :replaced
  not repair.crank(direction) and repair.outcome() is :mended
}

// A player who has worked out the fault can always mend the toy.
pub fn can_be_mended(puzzle: Puzzle) -> Bool {
  claim succeeds and result

  var repair = Repair.new(puzzle)
  Candidate { kind, gear } = puzzle.fault.candidate
  repair.open_cover(gear)
  repair.replace_gear(gear)
  if kind is :worn and puzzle.train.gears[gear].drive is :mesh(driver, _) {
    repair.open_cover(driver)
    repair.replace_gear(driver)
  }

  repair.outcome() is :mended
}
