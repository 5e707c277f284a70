// What a candidate sounds like to someone who doesn't know where its teeth began.
import ./fault { Candidate, Direction, candidates }
import ./multiples { divides, lcm }
import ./train { Side, Train }

// Whether this many steps are whole turns of every gear that the candidate damages.
pub spec fn is_whole_turns(train: Train, candidate: Candidate, steps: Int) -> Bool {
  require candidate.is_on(train)

  gear = train.gears[candidate.gear]
  if candidate.kind is :worn and gear.drive is :mesh(driver, _) {
    divides(gear.turn(), steps) and divides(train.gears[driver].turn(), steps)
  } else {
    divides(gear.turn(), steps)
  }
}

// Returns the number of steps after which this candidate's clicks repeat.
pub fn cycle(train: Train, candidate: Candidate) -> Int {
  require candidate.is_on(train)

  claim result >= 1 and is_whole_turns(train, candidate, result)

  gear = train.gears[candidate.gear]
  if candidate.kind is :worn and gear.drive is :mesh(driver, _) {
    driver_turn = train.gears[driver].turn()
    proof multiples.common_multiple(gear.turn(), driver_turn, gear.turn().gcd(driver_turn))
    lcm(gear.turn(), driver_turn)
  } else {
    gear.turn()
  }
}

pub spec fn can_be_apart(train: Train, candidate: Candidate, distance: Int) -> Bool {
  require candidate.is_on(train)

  gear = train.gears[candidate.gear]
  if candidate.kind is :worn and gear.drive is :mesh(driver, _) {
    divides(gear.turn(), distance) and divides(train.gears[driver].turn(), distance)
  } else {
    any from: Side {
      any to: Side { travels(train, candidate.gear, from, to, distance) }
    }
  }
}

// Whether a tooth gets from one of its gear's meshes to another in this many steps.
pub spec fn travels(train: Train, gear: Size, from: Side, to: Side, distance: Int) -> Bool {
  require gear < train.gears.size

  train.has_mesh(gear, from)
    and train.has_mesh(gear, to)
    and train.gears[gear].is_at(train.gears[gear].seat(from), to, distance)
}

// Returns whether this candidate has two clicks that are `distance` steps apart, with or without
// others between them. That doesn't depend on which of the teeth are damaged.
pub fn has_clicks_apart(train: Train, candidate: Candidate, distance: Size) -> Bool {
  require candidate.is_on(train)

  claim result == can_be_apart(train, candidate, distance)

  gear = train.gears[candidate.gear]
  if candidate.kind is :worn and gear.drive is :mesh(driver, _) {
    return gear.position(distance) == 0 and train.gears[driver].position(distance) == 0
  }

  // The tooth has to travel from one mesh to another, or round to the same one.
  Side.all.any(from => Side.all.any(to => {
    gear.tooth_at(to, distance) == gear.seat(from)
      and train.has_mesh(candidate.gear, from)
      and train.has_mesh(candidate.gear, to)
  }))
}

pub spec fn has_telling_distance(train: Train, candidate: Candidate, rival: Candidate) -> Bool {
  require candidate.is_on(train), rival.is_on(train)

  any distance in 1..=cycle(train, candidate) {
    can_be_apart(train, candidate, distance) != can_be_apart(train, rival, distance)
  }
}

// Returns whether the distances between clicks tell `rival` from `candidate` within one cycle of
// `candidate`. If they don't, the two rhythms may still differ.
fn spacing_differs(train: Train, candidate: Candidate, rival: Candidate) -> Bool {
  require candidate.is_on(train), rival.is_on(train)

  claim if result { has_telling_distance(train, candidate, rival) }

  for distance in 1..=cycle(train, candidate) {
    if has_clicks_apart(train, candidate, distance) != has_clicks_apart(train, rival, distance) {
      return true
    }
  }

  false
}

pub spec fn is_told_apart(train: Train, candidate: Candidate, rival: Candidate) -> Bool {
  require candidate.is_on(train), rival.is_on(train)

  candidate.sounds_going(train, :forward) != rival.sounds_going(train, :forward)
    or candidate.sounds_going(train, :back) != rival.sounds_going(train, :back)
    or has_telling_distance(train, candidate, rival)
}

// Returns whether a listener could tell the two apart.
pub fn differs(train: Train, candidate: Candidate, rival: Candidate) -> Bool {
  require candidate.is_on(train), rival.is_on(train)

  claim if result { is_told_apart(train, candidate, rival) }

  Direction.all.any(way => candidate.sounds_going(train, way) != rival.sounds_going(train, way))
    or spacing_differs(train, candidate, rival)
}

pub spec fn has_no_double(train: Train, candidate: Candidate) -> Bool {
  require candidate.is_on(train)

  every rival: Candidate {
    if rival.is_on(train) and rival != candidate { is_told_apart(train, candidate, rival) }
  }
}

// Returns whether this candidate's rhythm differs from that of every other on the diagram.
pub fn is_unmistakable(train: Train, candidate: Candidate) -> Bool {
  require candidate.is_on(train)

  claim if result { has_no_double(train, candidate) }

  candidates(train).all(rival => rival == candidate or differs(train, candidate, rival))
}
