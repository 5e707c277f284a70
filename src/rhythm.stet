// What a candidate sounds like to someone who doesn't know where its teeth began.
import ./fault { Candidate, Direction, candidates }
import ./train { Side, Train }

// Returns the number of steps after which this candidate's clicks repeat.
pub fn cycle(train: Train, candidate: Candidate) -> Int {
  require candidate.is_on(train)

  gear = train.gears[candidate.gear]
  if candidate.kind is :worn and gear.drive is :mesh(driver, _) {
    driver_turn = train.gears[driver].turn()
    gear.turn() * driver_turn / gear.turn().gcd(driver_turn)
  } else {
    gear.turn()
  }
}

// Returns whether this candidate has two clicks that are `distance` steps apart, with or without
// others between them. That doesn't depend on which of the teeth are damaged.
pub fn has_clicks_apart(train: Train, candidate: Candidate, distance: Size) -> Bool {
  require candidate.is_on(train)

  gear = train.gears[candidate.gear]
  if candidate.kind is :worn and gear.drive is :mesh(driver, _) {
    return gear.position(distance) == 0 and train.gears[driver].position(distance) == 0
  }

  // The tooth has to travel from one mesh to another, or round to the same one.
  Side.all.any(from => Side.all.any(to => {
    gear.tooth_at(to, distance) == gear.seat(from)
      and train.has_mesh(candidate.gear, from)
      and train.has_mesh(candidate.gear, to)
  }))
}

// Returns whether the distances between clicks tell `rival` from `candidate` within one cycle of
// `candidate`.
pub fn spacing_differs(train: Train, candidate: Candidate, rival: Candidate) -> Bool {
  require candidate.is_on(train), rival.is_on(train)

  for distance in 1..=cycle(train, candidate) {
    if has_clicks_apart(train, candidate, distance) != has_clicks_apart(train, rival, distance) {
      return true
    }
  }

  false
}

// Returns whether a listener could tell the two apart.
pub fn differs(train: Train, candidate: Candidate, rival: Candidate) -> Bool {
  require candidate.is_on(train), rival.is_on(train)

  Direction.all.any(way => candidate.sounds_going(train, way) != rival.sounds_going(train, way))
    or spacing_differs(train, candidate, rival)
}

// Returns whether this candidate's rhythm differs from that of every other on the diagram.
pub fn is_unmistakable(train: Train, candidate: Candidate) -> Bool {
  require candidate.is_on(train)

  candidates(train).all(rival => rival == candidate or differs(train, candidate, rival))
}
