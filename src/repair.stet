// One toy on the bench: cranking it, opening its covers and replacing its gears.
//
// The puzzle is private, so the screen can learn of the fault only as the player does.
part repair_rules

import ./fairness
import ./fault { Candidate, Direction, Fault, Kind }
import ./puzzle { Puzzle }
import ./repetition
import ./train { Train }

type Cover = window | closed | open | replaced

pub data Click { step: Int, direction: Direction }

// What the player can see of a gear.
pub type Sight = hidden | sound | damaged(kind: Kind, tooth: Size) | replaced

pub type Outcome = in_progress | mended | out_of_covers

pub type Refusal =
  | job_is_over
  | already_visible
  | no_covers_left
  | still_covered
  | not_damaged
  | partner_covered

pub type Repair {
  puzzle: Puzzle,
  covers: List<Cover>,
  pub readonly step: Int = 0,
  pub readonly last_click: Click? = none,
}
  claim @covers.size == @puzzle.train.gears.size
  claim every gear, cover in @covers { cover is not :window or @puzzle.damaged_tooth(gear) is none }
  claim every gear, cover in @covers {
    cover is not :replaced or @puzzle.damaged_tooth(gear) is not none
  }
  // No more covers are ever open than the job allows, and none is shut again to make room.
  claim opened_count(@covers) <= @puzzle.covers_allowed
  claim every method {
    every gear, cover in old @covers {
      cover is :closed or @covers[gear] == cover or @covers[gear] is :replaced
    }
  }
  // Nothing that the player does changes the toy or its fault.
  claim every method { @puzzle == old @puzzle }
  // While any damage is under a cover, he clicks exactly as he did when he came in.
  claim every gear in 0..@covers.size {
    if @hides_damage_on(gear) { @clicks_as_its_fault_does() }
  }
  // Only the crank moves the gears, or makes a click.
  claim every method except [crank] { @step == old @step and @last_click == old @last_click }
  claim if @last_click is some(click) { @is_real(click) }

fn opened_count(covers: [Cover]) -> Int { covers.count(cover => cover is :open | :replaced) }

pub spec fn Repair.is_same_toy(self, other: Repair) -> Bool { @puzzle == other.puzzle }

pub spec fn Repair.has_same_covers(self, other: Repair) -> Bool { @covers == other.covers }

// Whether this is `before` with one cover opened, if the rules allowed that, and nothing else.
pub spec fn Repair.is_after_opening(self, before: Repair, gear: Size) -> Bool {
  require gear < before.gear_count()

  if before.look_at(gear) is :hidden and before.covers_left() > 0 {
    @has_changed_in_play(before, gear, :open)
  } else {
    @covers == before.covers
  }
}

// The same for replacing a gear, which has to wait until all of the damage is found.
pub spec fn Repair.is_after_replacing(self, before: Repair, gear: Size) -> Bool {
  require gear < before.gear_count()

  if before.look_at(gear) is :damaged(_, _) and not before.has_hidden_damage() {
    @has_changed_in_play(before, gear, :replaced)
  } else {
    @covers == before.covers
  }
}

spec fn Repair.has_changed_in_play(self, before: Repair, gear: Size, cover: Cover) -> Bool {
  @covers.size == before.covers.size and every at, was in before.covers {
    @covers[at] == if at == gear and before.outcome() is :in_progress { cover } else { was }
  }
}

pub spec fn Repair.toy(self) -> Puzzle { @puzzle }

// Whether the toy's fault makes this click.
pub spec fn Repair.is_real(self, click: Click) -> Bool {
  @puzzle.fault.is_heard(@puzzle.train, click.step, click.direction)
}

// Whether the toy, as it is now, clicks when the crank arrives at this step.
pub spec fn Repair.would_click(self, step: Int, direction: Direction) -> Bool {
  not @covers.has(:replaced) and @puzzle.fault.is_heard(@puzzle.train, step, direction)
}

spec fn Repair.clicks_as_its_fault_does(self) -> Bool {
  every step: Int {
    every direction: Direction {
      @would_click(step, direction) == @is_real(Click { step, direction })
    }
  }
}

spec fn Repair.hides_damage_on(self, gear: Size) -> Bool {
  gear < @covers.size and @covers[gear] is :closed and @puzzle.damaged_tooth(gear) is not none
}

// Whether the steps that led up to this one, going this way, were all silent.
pub spec fn Repair.was_silent_for(self, steps: Int, direction: Direction) -> Bool {
  first = if direction is :forward { @step - steps + 1 } else { @step }
  every step in first..first + steps { not @would_click(step, direction) }
}

pub spec fn Repair.never_clicks(self, direction: Direction) -> Bool {
  every step: Int { not @would_click(step, direction) }
}

pub fn Repair.new(take puzzle: Puzzle) -> Repair {
  claim result.puzzle == puzzle and result.step == 0 and result.last_click is none
  claim result.covers_left() == puzzle.covers_allowed
  claim every gear, cover in result.covers {
    if puzzle.windows.has(gear) { cover is :window } else { cover is :closed }
  }

  claim result.outcome() is :in_progress

  covers = List.filled_by(puzzle.train.gears.size, gear => {
    if puzzle.windows.has(gear) { Cover.window } else { Cover.closed }
  })

  spec damaged = puzzle.fault.candidate.gear
  prove puzzle.damaged_tooth(damaged) is not none and covers[damaged] is :closed
  Repair { puzzle, covers }
}

pub fn Repair.train(self) -> read Train { @puzzle.train }

pub fn Repair.gear_count(self) -> Size { @covers.size }

pub fn Repair.covers_allowed(self) -> Size { @puzzle.covers_allowed }

pub fn Repair.covers_left(self) -> Size {
  claim result == @puzzle.covers_allowed - @covers.count(cover => cover is not (:window | :closed))

  @puzzle.covers_allowed - opened_count(@covers)
}

// Returns whether a cover was opened on a sound gear.
pub fn Repair.has_wasted_a_cover(self) -> Bool {
  claim result
    == any gear, cover in @covers { cover is :open and @puzzle.damaged_tooth(gear) is none }

  for gear, cover in @covers {
    if cover is :open and @look_at(gear) is :sound { return true }
  }

  false
}

// This is no secret, since a toy has one fault, and only worn gears come in pairs.
pub fn Repair.has_hidden_damage(self) -> Bool {
  claim result == any gear in 0..@covers.size { @hides_damage_on(gear) }

  for gear, cover in @covers {
    if cover is :closed and @puzzle.damaged_tooth(gear) is not none { return true }
  }

  false
}

pub fn Repair.has_new_gear(self) -> Bool { @covers.has(:replaced) }

// Turns the crank by one step, and returns whether the toy clicked. A worn tooth is silent once its
// partner has been replaced.
pub fn Repair.crank(edit self, direction: Direction) -> Bool {
  claim @step == if direction is :forward { old @step + 1 } else { old @step - 1 }
  claim @covers == old @covers
  claim result
    == (not @covers.has(:replaced) and @puzzle.fault.clicks(@puzzle.train, @step, direction))
  claim @last_click == if result { some(Click { step: @step, direction }) } else { old @last_click }

  @step += direction.delta
  clicks = not @has_new_gear() and @puzzle.fault.clicks(@puzzle.train, @step, direction)
  if clicks { @last_click = Click { step: @step, direction } }
  clicks
}

pub fn Repair.look_at(self, gear: Size) -> Sight {
  require gear < @gear_count()

  claim (result is :hidden) == (@covers[gear] is :closed)
  claim (result is :replaced) == (@covers[gear] is :replaced)
  claim if result is :sound { @puzzle.damaged_tooth(gear) is none }
  claim if result is :damaged(kind, tooth) {
    kind == @puzzle.fault.candidate.kind and @puzzle.damaged_tooth(gear) == tooth
  }

  match @covers[gear] {
    :closed => :hidden
    :replaced => :replaced
    :window | :open => match @puzzle.damaged_tooth(gear) {
      some(tooth) => :damaged(@puzzle.fault.candidate.kind, tooth)
      none => :sound
    }
  }
}

pub fn Repair.open_cover(edit self, gear: Size) {
  require gear < @gear_count()

  claim succeeds
    == old (@covers[gear] is :closed and @covers_left() > 0 and @outcome() is :in_progress)
  claim if succeeds {
    @covers[gear] is :open and @covers_left() == old @covers_left() - 1
  }

  claim every other in 0..@covers.size { other == gear or @covers[other] == (old @covers)[other] }
  claim if fails { self == old self }

  if @outcome() is not :in_progress { fail Refusal.job_is_over }
  if @covers[gear] is not :closed { fail Refusal.already_visible }
  if @covers_left() == 0 { fail Refusal.no_covers_left }
  @covers[gear] = :open
}

pub fn Repair.replace_gear(edit self, gear: Size) {
  require gear < @gear_count()

  claim succeeds
    == old (@look_at(gear) is :damaged(_, _)
      and not @has_hidden_damage()
      and @outcome() is :in_progress)
  claim if succeeds { @covers[gear] is :replaced }
  claim every other in 0..@covers.size { other == gear or @covers[other] == (old @covers)[other] }
  claim if fails { self == old self }

  if @outcome() is not :in_progress { fail Refusal.job_is_over }
  match @look_at(gear) {
    :hidden => fail Refusal.still_covered
    :sound | :replaced => fail Refusal.not_damaged
    :damaged(:worn, _) if @has_hidden_damage() => fail Refusal.partner_covered
    :damaged(_, _) => @covers[gear] = :replaced
  }
}

pub fn Repair.outcome(self) -> Outcome {
  claim (result is :mended) == every gear in 0..@covers.size {
    @puzzle.damaged_tooth(gear) is none or @covers[gear] is :replaced
  }

  claim (result is :out_of_covers)
    == (@covers_left() == 0 and any gear in 0..@covers.size {
      @puzzle.damaged_tooth(gear) is not none and @covers[gear] is :closed
    })

  var is_mended = true
  for gear, cover in @covers {
    if @puzzle.damaged_tooth(gear) is none { continue }
    if cover is :closed and @covers_left() == 0 { return :out_of_covers }
    if cover is not :replaced { is_mended = false }
  }

  if is_mended { :mended } else { :in_progress }
}

// Returns the fault once the job is over.
pub fn Repair.revealed_fault(self) -> Fault? {
  claim (result is none) == (@outcome() is :in_progress)
  claim if result is some(fault) { fault == @puzzle.fault }

  if @outcome() is :in_progress { none } else { @puzzle.fault }
}
