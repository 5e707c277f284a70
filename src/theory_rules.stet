// The proof that, given the right sums, a theory clicks as its candidate would. None of this runs.
part of theory

// Whether she has the real turns of the suspect's gears, and for a bent tooth the real direction.
pub spec fn is_right(train: Train, suspect: Candidate, beliefs: [Belief]) -> Bool {
  require suspect.is_on(train), beliefs.size == train.gears.size

  gear = train.gears[suspect.gear]
  beliefs[suspect.gear].turn == gear.turn() and match suspect.kind {
    :chipped => true
    :bent => beliefs[suspect.gear].is_clockwise == gear.is_clockwise
    :worn => gear.drive is :mesh(driver, _) and beliefs[driver].turn == train.gears[driver].turn()
  }
}

// Whether a fault, given a head start, clicks at every mark and at none of the silences.
pub spec fn explains(train: Train, fault: Fault, head_start: Int, notebook: Notebook) -> Bool {
  require fault.is_on(train)

  every heard: Observation {
    if notebook.has_observed(heard) {
      heard.is_click == fault.is_heard(train, heard.step + head_start, heard.direction)
    }
  }
}

// Whether some fault of this candidate does, if its teeth begin where they are at the lowest mark.
pub spec fn could_explain(train: Train, suspect: Candidate, notebook: Notebook) -> Bool {
  notebook.marks.first() is some(lowest) and any fault: Fault {
    fault.candidate == suspect
      and fault.is_on(train)
      and explains(train, fault, -lowest.step, notebook)
  }
}

spec fn is_period(train: Train, suspect: Candidate, period: Int) -> Bool {
  require suspect.is_on(train)

  gear = train.gears[suspect.gear]
  if suspect.kind is :worn and gear.drive is :mesh(driver, _) {
    driver_turn = train.gears[driver].turn()
    period == gear.turn() * driver_turn / gear.turn().gcd(driver_turn)
  } else {
    period == gear.turn()
  }
}

// Whether this is the suspect's real rhythm, lined up from this side.
spec fn Pattern.is_true_to(self, train: Train, suspect: Candidate, from: Side) -> Bool {
  require suspect.is_on(train)

  is_period(train, suspect, @period)
    and is_lineup(train, suspect, from, @quarters)
    and every way: Direction { @sounds_going(way) == suspect.sounds_going(train, way) }
}

// Whether these are the quarter turns from one side of a gear to each of its meshes.
spec fn lists_meshes(train: Train, gear: Size, from: Side, quarters: [Int]) -> Bool {
  require gear < train.gears.size

  (every quarter in quarters { 0 <= quarter < 4 }) and every quarter in 0..4 {
    quarters.has(quarter) == train.has_mesh(gear, from.turned(quarter))
  }
}

// Whether these are a suspect's quarters, if the click at the origin is in the mesh at `from`.
spec fn is_lineup(train: Train, suspect: Candidate, from: Side, quarters: [Int]) -> Bool {
  require suspect.is_on(train)

  if suspect.kind is :worn { return quarters == [0] }
  lists_meshes(train, suspect.gear, from, quarters)
    and (train.has_mesh(suspect.gear, from) or quarters.is_empty())
}

// Whether these are all of the ways to line a suspect up, and no others.
spec fn are_lineups(train: Train, suspect: Candidate, lineups: [List<Int>]) -> Bool {
  require suspect.is_on(train)

  is_sound = every quarters in lineups {
    any from: Side { is_lineup(train, suspect, from, quarters) }
  }

  is_sound and every from: Side {
    if suspect.kind is :worn or train.has_mesh(suspect.gear, from) {
      any quarters in lineups { is_lineup(train, suspect, from, quarters) }
    }
  }
}

// The same, for whole patterns that fall on `origin`.
spec fn are_true_to(train: Train, suspect: Candidate, origin: Int, patterns: [Pattern]) -> Bool {
  require suspect.is_on(train)

  is_sound = every pattern in patterns {
    pattern.origin == origin and any from: Side { pattern.is_true_to(train, suspect, from) }
  }

  is_sound and every from: Side {
    if suspect.kind is :worn or train.has_mesh(suspect.gear, from) {
      any pattern in patterns { pattern.is_true_to(train, suspect, from) }
    }
  }
}

// A tooth takes a quarter of its gear's turn to get from each side to the next.
proof fn a_side_is_a_quarter_turn(
  gear: Gear,
  tooth: Int,
  from: Side,
  to: Side,
  quarter: Int,
  origin: Int,
  step: Int,
) {
  require gear.is_at(tooth, from, origin), (Int(to) - Int(from)) * gear.teeth % 4 == 0
  require 0 <= quarter < 4, to == from.turned(if gear.is_clockwise { quarter } else { -quarter })

  claim quarter * gear.turn() % 4 == 0
  claim gear.is_at(tooth, to, step)
    == divides(gear.turn(), step - origin - quarter * gear.turn() / 4)

  between = quarter * gear.teeth / 4
  prove quarter * gear.turn() == 4 * (between * gear.pace)
  ahead = gear.seat(from) - gear.seat(to)
  prove ahead == between or ahead == between - gear.teeth
}

// Whether the meshes lie the same clockwise from `image` as they do counterclockwise from `side`.
spec fn is_mirrored(train: Train, gear: Size, side: Side, image: Side) -> Bool {
  require gear < train.gears.size

  every quarter in 0..4 {
    train.has_mesh(gear, image.turned(quarter)) == train.has_mesh(gear, side.turned(-quarter))
  }
}

spec fn mirror_image(train: Train, gear: Size, side: Side) -> Side {
  require gear < train.gears.size, train.has_mesh(gear, side)

  claim is_mirrored(train, gear, side, result)

  (has_next, has_previous) =
    (train.has_mesh(gear, side.turned(1)), train.has_mesh(gear, side.turned(3)))
  if has_next == has_previous { return side }
  if train.has_mesh(gear, side.turned(2)) { return side.turned(2) }
  side.turned(if has_next { 1 } else { 3 })
}

proof fn gaps_are_whole(train: Train, suspect: Candidate, lineups: [List<Int>], period: Int) {
  require suspect.is_on(train), are_lineups(train, suspect, lineups)

  spec is_real = train.is_square() and is_period(train, suspect, period)
  claim every quarters in lineups {
    every quarter in quarters { not is_real or quarter * period % 4 == 0 }
  }

  if is_real and suspect.kind is not :worn {
    gear = Gear { ..train.gears[suspect.gear], is_clockwise: true }
    prove every from: Side {
      every quarter in 0..4 {
        if train.has_mesh(suspect.gear, from)
            and train.has_mesh(suspect.gear, from.turned(quarter)) {
          quarter * period % 4 == 0
        }
      }
    } by {
      a_side_is_a_quarter_turn(gear, gear.seat(from), from, from.turned(quarter), quarter, 0, 0)
    }
  }
}

// If a fault explains the evidence, so does one of its candidate's patterns.
proof fn the_truth_has_a_pattern(
  train: Train,
  suspect: Candidate,
  notebook: Notebook,
  patterns: [Pattern],
) {
  require suspect.is_on(train), not notebook.marks.is_empty()

  spec origin = notebook.marks[0].step
  claim every fault: Fault {
    if fault.candidate == suspect
        and fault.is_on(train)
        and explains(train, fault, 0, notebook)
        and train.is_square()
        and are_true_to(train, suspect, origin, patterns) {
      any pattern in patterns { pattern.sounds_like(train, fault, 0) }
    }
  } by {
    the_lowest_mark_is_in_mesh(train, fault, notebook)
    one_pattern_is_the_faults(train, fault, origin, patterns)
  }
}

proof fn the_lowest_mark_is_in_mesh(train: Train, fault: Fault, notebook: Notebook) {
  require fault.is_on(train), explains(train, fault, 0, notebook), not notebook.marks.is_empty()

  claim fault.is_in_mesh(train, notebook.marks[0].step)

  mark = notebook.marks[0]
  direction = if mark.going_forward { Direction.forward } else { Direction.back }
  prove notebook.has_observed(Observation { step: mark.step, direction, is_click: true })
}

// Returns the side to count clockwise from, for a tooth that's in the mesh at `side`.
spec fn counted_from(train: Train, gear: Size, side: Side) -> Side {
  require gear < train.gears.size, train.has_mesh(gear, side)

  claim train.has_mesh(gear, result)

  if train.gears[gear].is_clockwise { side } else { mirror_image(train, gear, side) }
}

// A pattern that's lined up on one of a tooth's clicks has all of its others, and no more.
proof fn follows_the_tooth(
  train: Train,
  fault: Fault,
  pattern: Pattern,
  side: Side,
  head_start: Int,
  step: Int,
) {
  require fault.is_on(train), fault.candidate.kind is not :worn, train.is_square()
  require train.has_mesh(fault.candidate.gear, side)
  require train.gears[fault.candidate.gear].is_at(fault.tooth, side, pattern.origin + head_start)
  require pattern.is_true_to(
    train,
    fault.candidate,
    counted_from(train, fault.candidate.gear, side),
  )

  claim pattern.falls_on(step) == fault.is_in_mesh(train, step + head_start)

  gear = train.gears[fault.candidate.gear]
  prove every to: Side {
    quarter = quarters_between(gear, side, to)
    pattern.quarters.has(quarter) == train.has_mesh(fault.candidate.gear, to)
  }

  prove every to: Side {
    if train.has_mesh(fault.candidate.gear, to) {
      gear.is_at(fault.tooth, to, step + head_start) == divides(
        pattern.period,
        step - pattern.origin - quarters_between(gear, side, to) * pattern.period / 4,
      )
    }
  } by {
    a_side_is_a_quarter_turn(
      gear,
      fault.tooth,
      side,
      to,
      quarters_between(gear, side, to),
      pattern.origin + head_start,
      step + head_start,
    )
  }

  prove every quarter in pattern.quarters {
    quarters_between(gear, side, side.turned(if gear.is_clockwise { quarter } else { -quarter }))
      == quarter
  }
}

// Returns the quarter turns that carry a tooth from one side to another, going forward.
spec fn quarters_between(gear: Gear, from: Side, to: Side) -> Int {
  claim 0 <= result < 4 and to == from.turned(if gear.is_clockwise { result } else { -result })

  (if gear.is_clockwise { Int(to) - Int(from) } else { Int(from) - Int(to) }).floor_mod(4)
}

// The same as `follows_the_tooth`, for a worn pair.
proof fn follows_the_pair(
  train: Train,
  fault: Fault,
  pattern: Pattern,
  head_start: Int,
  step: Int,
) {
  require fault.is_on(train), fault.candidate.kind is :worn
  require fault.is_in_mesh(train, pattern.origin + head_start)
  require pattern.is_true_to(train, fault.candidate, :top)

  claim pattern.falls_on(step) == fault.is_in_mesh(train, step + head_start)

  gear = train.gears[fault.candidate.gear]
  if gear.drive is :mesh(driver, side) {
    // Each worn tooth is back in the mesh after whole turns of its own gear.
    (click, distance) = (pattern.origin + head_start, step - pattern.origin)
    comes_round(gear, fault.tooth, side, click, distance)
    comes_round(train.gears[driver], fault.driver_tooth, opposite(side), click, distance)
    multiples.least_common_multiple(gear.turn(), train.gears[driver].turn(), step - pattern.origin)
  }
}

proof fn comes_round(gear: Gear, tooth: Int, side: Side, step: Int, distance: Int) {
  require gear.is_at(tooth, side, step)

  claim gear.is_at(tooth, side, step + distance) == divides(gear.turn(), distance)
}

// Lined up on a real click, one of the patterns clicks just as the fault does.
proof fn one_pattern_is_the_faults(train: Train, fault: Fault, origin: Int, patterns: [Pattern]) {
  require fault.is_on(train), train.is_square(), fault.is_in_mesh(train, origin)
  require are_true_to(train, fault.candidate, origin, patterns)

  claim any pattern in patterns { pattern.sounds_like(train, fault, 0) }

  gear = fault.candidate.gear
  if fault.candidate.kind is :worn {
    prove every pattern in patterns {
      if pattern.is_true_to(train, fault.candidate, :top) { pattern.sounds_like(train, fault, 0) }
    } by {
      prove every step: Int { pattern.falls_on(step) == fault.is_in_mesh(train, step) } by {
        follows_the_pair(train, fault, pattern, 0, step)
      }
    }
  } else {
    prove every side: Side {
      every pattern in patterns {
        if train.has_mesh(gear, side)
            and train.gears[gear].is_at(fault.tooth, side, origin)
            and pattern.is_true_to(train, fault.candidate, counted_from(train, gear, side)) {
          pattern.sounds_like(train, fault, 0)
        }
      }
    } by {
      prove every step: Int { pattern.falls_on(step) == fault.is_in_mesh(train, step) } by {
        follows_the_tooth(train, fault, pattern, side, 0, step)
      }
    }
  }
}

spec fn Pattern.sounds_like(self, train: Train, fault: Fault, head_start: Int) -> Bool {
  require fault.is_on(train)

  (every step: Int {
    @falls_on(step) == fault.is_in_mesh(train, step + head_start)
  })
    and every way: Direction {
      @sounds_going(way) == fault.candidate.sounds_going(train, way)
    }
}

proof fn every_pattern_has_a_fault(
  train: Train,
  suspect: Candidate,
  origin: Int,
  patterns: [Pattern],
) {
  require suspect.is_on(train)

  claim every pattern in patterns {
    if train.is_square() and are_true_to(train, suspect, origin, patterns) {
      any fault: Fault {
        fault.candidate == suspect
          and fault.is_on(train)
          and pattern.sounds_like(train, fault, -origin)
      }
    }
  } by {
    prove every from: Side {
      if pattern.is_true_to(train, suspect, from) {
        pattern.sounds_like(train, starting_at(train, suspect, from), -origin)
      }
    } by {
      is_a_faults_pattern(train, suspect, from, pattern)
    }
  }
}

// Returns the suspect's fault on the teeth whose click at step 0 is counted from this side.
spec fn starting_at(train: Train, suspect: Candidate, from: Side) -> Fault {
  require suspect.is_on(train)

  claim result.candidate == suspect and result.is_on(train)

  gear = train.gears[suspect.gear]
  if suspect.kind is :worn and gear.drive is :mesh(driver, side) {
    driver_tooth = train.gears[driver].seat(opposite(side))
    return Fault { candidate: suspect, tooth: gear.seat(side), driver_tooth }
  }

  if not train.has_mesh(suspect.gear, from) { return Fault { candidate: suspect, tooth: 0 } }
  Fault { candidate: suspect, tooth: gear.seat(counted_from(train, suspect.gear, from)) }
}

proof fn is_a_faults_pattern(train: Train, suspect: Candidate, from: Side, pattern: Pattern) {
  require suspect.is_on(train), train.is_square(), pattern.is_true_to(train, suspect, from)

  spec fault = starting_at(train, suspect, from)
  claim every step: Int {
    pattern.falls_on(step) == fault.is_in_mesh(train, step - pattern.origin)
  } by {
    if suspect.kind is :worn {
      follows_the_pair(train, fault, pattern, -pattern.origin, step)
    } else if train.has_mesh(suspect.gear, from) {
      // Mirroring a mesh twice gives it back.
      side = counted_from(train, suspect.gear, from)
      prove counted_from(train, suspect.gear, side) == from
      follows_the_tooth(train, fault, pattern, side, -pattern.origin, step)
    } else {
      prove every side: Side { not train.has_mesh(suspect.gear, side) } by {
        prove side == from.turned((Int(side) - Int(from)).floor_mod(4))
      }
    }
  }
}
