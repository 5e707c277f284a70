// What each command has to do to the crank, the covers and the gears. Only the claims use these.
part of bench

// If the crank has reached a click, then it's still there, and he's stumbling.
pub spec fn has_shown_every_click(before: Bench, after: Bench) -> Bool {
  (from, to) = (before.repair.step, after.repair.step)
  direction: Direction = if from < to { :forward } else { :back }
  every step: Int {
    if (from < step <= to or to <= step < from) and before.repair.would_click(step, direction) {
      step == to and after.is_stumbling
    }
  }
}

// All that a command does to the crank, the covers and the gears.
pub spec fn has_obeyed(before: Bench, command: Command, after: Bench) -> Bool {
  has_cranked = match command {
    :crank(direction) => has_stepped(before, direction, after)
    :jump(direction) => has_jumped(before, direction, after)
    else => after.repair.step == before.repair.step
  }

  has_worked = match command {
    :open_cover => after.repair.is_after_opening(before.repair, before.selected)
    :replace_gear => after.repair.is_after_replacing(before.repair, before.selected)
    else => after.repair.has_same_covers(before.repair)
  }

  winding = if command is :wind(direction) { some(Winding { direction }) } else { none }
  has_cranked and has_worked and after.winding == winding
}

// The crank has gone one step, and he stumbles just if the toy clicks there. A silence is noted
// unless a gear is new.
spec fn has_stepped(before: Bench, direction: Direction, after: Bench) -> Bool {
  after.repair.step == before.repair.step + direction.delta
    and after.is_stumbling == after.repair.would_click(after.repair.step, direction)
    and (after.is_stumbling
      or after.repair.has_new_gear()
      or after.notebook.has_silence(after.repair.step, direction))
}

// A winding takes one step and counts it. It stops at a click, and otherwise only if he'd never
// stumble, however far she cranked that way.
pub spec fn has_wound(before: Bench, after: Bench) -> Bool {
  Winding { direction, steps_taken } = before.winding else return after == before
  has_stepped(before, direction, after)
    and if after.winding is some(winding) {
      not after.is_stumbling and winding == Winding { direction, steps_taken: steps_taken + 1 }
    } else {
      after.is_stumbling or after.repair.never_clicks(direction)
    }
}

// If the theory has a click within 180 steps, a jump goes to that or to a real one, whichever comes
// first. Otherwise the crank stays, and nothing is noted. 180 is spelled out on purpose, as the
// promise that `jump.max_steps` has to keep.
spec fn has_jumped(before: Bench, direction: Direction, after: Bench) -> Bool {
  opaque
  from = before.repair.step
  has_stayed = after.repair.step == from and identical(after.notebook, before.notebook)
  if before.repair.outcome() is not :in_progress { return has_stayed }
  suspect = before.suspect else return has_stayed
  if before.verdict_on(suspect) returns verdict {
    if verdict is :refuted(pattern, _) | :fits(pattern)
        and jump.clicks_within(pattern, from, direction, 180) {
      steps = jump.distance(from, after.repair.step, direction)
      steps >= 1
        and not jump.clicks_within(pattern, from, direction, steps - 1)
        and (after.is_stumbling or pattern.falls_on(after.repair.step))
        and has_listened_since(from, direction, after)
    } else {
      has_stayed
    }
  }
}

// He stumbles just if the toy clicks where the crank is now. Every other step on the way was
// silent, and each silence is noted unless a gear is new.
spec fn has_listened_since(from: Int, direction: Direction, bench: Bench) -> Bool {
  steps = jump.distance(from, bench.repair.step, direction)
  bench.is_stumbling == bench.repair.would_click(bench.repair.step, direction) and every step: Int {
    if 1 <= jump.distance(from, step, direction) <= steps {
      if bench.repair.would_click(step, direction) {
        step == bench.repair.step
      } else {
        bench.repair.has_new_gear() or bench.notebook.has_silence(step, direction)
      }
    }
  }
}
