// Rules of a repair that take more than one call to state. Only the proofs use these.
part of repair

// 180 steps without a click mean that there's none to hear in that direction. The number is spelled
// out on purpose, as the promise that `puzzle.max_cycle` has to keep.
pub proof fn a_long_silence_lasts(repair: Repair, direction: Direction) {
  require repair.was_silent_for(180, direction)

  claim repair.never_clicks(direction)

  first = if direction is :forward { repair.step - 179 } else { repair.step }
  prove every step: Int { not repair.would_click(step, direction) } by {
    if repair.would_click(step, direction) {
      repetition.a_click_is_never_far(repair.puzzle, first, step, direction)
    }
  }
}

// She never has to guess. Whatever she has done so far, if there's still damage to find, then any
// 360 steps of the toy as it is now tell its fault from every other candidate.
pub proof fn hidden_damage_can_be_told_by_ear(
  repair: Repair,
  gear: Size,
  rival: Fault,
  head_start: Int,
  begin: Int,
) {
  require repair.hides_damage_on(gear)
  require rival.is_on(repair.puzzle.train), rival.candidate != repair.puzzle.fault.candidate

  claim any step in begin..begin + 360 {
    any direction: Direction {
      repair.would_click(step, direction)
        != rival.is_heard(repair.puzzle.train, step + head_start, direction)
    }
  }

  fairness.no_rival_sounds_alike(repair.puzzle, rival, head_start, begin)
}

// Cranking one way and then the other puts every gear back, even with a cover opened and a gear
// replaced in between.
pub fn cranking_back_undoes(
  take start: Repair,
  out: Direction,
  home: Direction,
  gear: Size,
) -> Bool {
  require out != home, gear < start.gear_count()

  claim result

  var repair = start
  before = repair.train().gears[gear].position(repair.step)
  _ = repair.crank(out)
  repair.open_cover(gear) catch _ {}
  repair.replace_gear(gear) catch _ {}
  _ = repair.crank(home)
  repair.train().gears[gear].position(repair.step) == before
}

// A drummer who's been called mended never stumbles again.
pub fn stays_mended(edit repair: Repair, direction: Direction) -> Bool {
  require repair.outcome() is :mended

  claim result

  spec damaged = repair.puzzle.fault.candidate.gear
  prove repair.puzzle.damaged_tooth(damaged) is not none and repair.covers[damaged] is :replaced
  not repair.crank(direction) and repair.outcome() is :mended
}

// A player who has worked out the fault can always mend the toy. She may open a worn pair in either
// order, and then replace it in either order.
pub fn can_be_mended(
  puzzle: Puzzle,
  opens_driver_first: Bool,
  replaces_driver_first: Bool,
) -> Bool {
  claim succeeds and result

  var repair = Repair.new(puzzle)
  Candidate { kind, gear } = puzzle.fault.candidate
  if kind is :worn and puzzle.train.gears[gear].drive is :mesh(driver, _) {
    repair.open_cover(if opens_driver_first { driver } else { gear })
    repair.open_cover(if opens_driver_first { gear } else { driver })
    repair.replace_gear(if replaces_driver_first { driver } else { gear })
    repair.replace_gear(if replaces_driver_first { gear } else { driver })
  } else {
    repair.open_cover(gear)
    repair.replace_gear(gear)
  }

  repair.outcome() is :mended
}

// Whether two jobs in progress differ only in what's under their closed covers.
pub spec fn differ_only_under_covers(one: Repair, other: Repair) -> Bool {
  one.outcome() is :in_progress
    and other.outcome() is :in_progress
    and one.puzzle.train == other.puzzle.train
    and one.puzzle.covers_allowed == other.puzzle.covers_allowed
    and one.covers == other.covers
    and every gear, cover in one.covers {
      cover is not :open or has_same_damage(one.puzzle, other.puzzle, gear)
    }
}

spec fn has_same_damage(one: Puzzle, other: Puzzle, gear: Size) -> Bool {
  one.damaged_tooth(gear) == other.damaged_tooth(gear)
    and (one.damaged_tooth(gear) is none or one.fault.candidate.kind == other.fault.candidate.kind)
}

// These are the calls by which the screen learns of a toy, and none tells what's under a cover.
pub proof fn answers_keep_the_secret(one: Repair, other: Repair, gear: Size) {
  require differ_only_under_covers(one, other), gear < one.gear_count()

  claim one.look_at(gear) == other.look_at(gear)
  claim one.revealed_fault() == other.revealed_fault()
  claim one.has_wasted_a_cover() == other.has_wasted_a_cover()
  claim one.has_hidden_damage() == other.has_hidden_damage()
  claim one.train() == other.train() and one.gear_count() == other.gear_count()
  claim one.covers_left() == other.covers_left() and one.covers_allowed() == other.covers_allowed()

  // Damage is hidden in both toys or in neither.
  all_found_in_both(one, other)
  all_found_in_both(other, one)
}

// A whole fault that's uncovered in one toy is uncovered in the other, which leaves no damage to
// hide.
proof fn all_found_in_both(one: Repair, other: Repair) {
  require differ_only_under_covers(one, other)

  claim if not one.has_hidden_damage() { not other.has_hidden_damage() }

  if not one.has_hidden_damage() {
    Candidate { kind, gear } = one.puzzle.fault.candidate
    prove not one.hides_damage_on(gear)
    if kind is :worn and one.puzzle.train.gears[gear].drive is :mesh(driver, _) {
      prove not one.hides_damage_on(driver)
    }
  }
}

// Nor does a refusal.
pub fn refusals_keep_the_secret(one: Repair, other: Repair, gear: Size) -> Bool {
  proved require differ_only_under_covers(one, other), gear < one.gear_count()

  claim result

  proof answers_keep_the_secret(one, other, gear)
  refusal_to_open(one, gear) == refusal_to_open(other, gear)
    and refusal_to_replace(one, gear) == refusal_to_replace(other, gear)
}

fn refusal_to_open(take repair: Repair, gear: Size) -> Refusal? {
  require gear < repair.gear_count()

  repair.open_cover(gear) catch refusal { return refusal }
  none
}

fn refusal_to_replace(take repair: Repair, gear: Size) -> Refusal? {
  require gear < repair.gear_count()

  repair.replace_gear(gear) catch refusal { return refusal }
  none
}
