// What can be wrong with a toy, and when that makes it click.
import ./train { Gear, Side, Train, opposite }

pub table Direction | delta: Int {
  forward           | 1
  back              | -1
}

pub type Kind =
  | chipped  // one tooth, which clicks in every mesh that it passes through
  | bent     // the same, but only while its gear turns clockwise
  | worn     // a tooth on a gear and one on its driver, which click only when they meet

// What the player has to work out: a fault, but for which of the teeth it's on.
pub data Candidate { kind: Kind, gear: Size }

// `driver_tooth` matters only to a worn pair.
pub data Fault { candidate: Candidate, tooth: Size, driver_tooth: Size = 0 }

// Returns whether the diagram has a place for this candidate. A worn pair needs a mesh.
pub fn Candidate.is_on(self, train: Train) -> Bool {
  @gear < train.gears.size and (@kind is not :worn or train.gears[@gear].drive is :mesh(_, _))
}

pub fn candidates(train: Train) -> List<Candidate> {
  claim every candidate: Candidate { result.has(candidate) == candidate.is_on(train) }

  var all = List<Candidate>()
  for gear in 0..train.gears.size {
    all.push(Candidate { kind: :chipped, gear })
    all.push(Candidate { kind: :bent, gear })
    if train.gears[gear].drive is :mesh(_, _) { all.push(Candidate { kind: :worn, gear }) }
  }

  all
}

// Returns whether this candidate can be heard at all while the crank goes this way.
pub fn Candidate.sounds_going(self, train: Train, direction: Direction) -> Bool {
  require @is_on(train)

  @kind is not :bent or train.gears[@gear].is_clockwise == (direction is :forward)
}

// Returns whether the gears have the teeth that this fault names.
pub fn Fault.is_on(self, train: Train) -> Bool {
  if not @candidate.is_on(train) { return false }
  gear = train.gears[@candidate.gear]
  if @candidate.kind is :worn and gear.drive is :mesh(driver, _) {
    @tooth < gear.teeth and @driver_tooth < train.gears[driver].teeth
  } else {
    @tooth < gear.teeth
  }
}

// The proof of fairness covers the rivals that `is_on` allows, and that's any tooth of any gear,
// and any two teeth across a mesh.
pub proof fn every_tooth_is_a_suspect(train: Train, gear: Size, tooth: Size, driver_tooth: Size) {
  require gear < train.gears.size, tooth < train.gears[gear].teeth

  claim Fault { candidate: Candidate { kind: :chipped, gear }, tooth }.is_on(train)
  claim Fault { candidate: Candidate { kind: :bent, gear }, tooth }.is_on(train)
  claim if train.gears[gear].drive is :mesh(driver, _)
      and driver_tooth < train.gears[driver].teeth {
    Fault { candidate: Candidate { kind: :worn, gear }, tooth, driver_tooth }.is_on(train)
  }
}

// Returns the damaged tooth of a gear, or none if the gear is sound.
pub fn Fault.damaged_tooth(self, train: Train, gear: Size) -> Size? {
  require @is_on(train)

  claim (result is not none)
    == (gear == @candidate.gear
      or @candidate.kind is :worn and train.gears[@candidate.gear].driver() == gear)

  if gear == @candidate.gear { return @tooth }
  is_driver = train.gears[@candidate.gear].drive is :mesh(driver, _) and driver == gear
  if @candidate.kind is :worn and is_driver { @driver_tooth } else { none }
}

pub spec fn Fault.is_in_mesh(self, train: Train, step: Int) -> Bool {
  require @is_on(train)

  gear = train.gears[@candidate.gear]
  if @candidate.kind is :worn and gear.drive is :mesh(driver, side) {
    gear.is_at(@tooth, side, step)
      and train.gears[driver].is_at(@driver_tooth, opposite(side), step)
  } else {
    any side: Side {
      train.has_mesh(@candidate.gear, side) and gear.is_at(@tooth, side, step)
    }
  }
}

// Returns whether the damage is in a mesh at this step.
pub fn Fault.is_engaged(self, train: Train, step: Int) -> Bool {
  require @is_on(train)

  claim result == @is_in_mesh(train, step)

  gear = train.gears[@candidate.gear]
  if @candidate.kind is :worn and gear.drive is :mesh(driver, side) {
    gear.tooth_at(side, step) == @tooth
      and train.gears[driver].tooth_at(opposite(side), step) == @driver_tooth
  } else {
    Side.all.any(
      side => gear.tooth_at(side, step) == @tooth and train.has_mesh(@candidate.gear, side)
    )
  }
}

pub spec fn Fault.is_heard(self, train: Train, step: Int, direction: Direction) -> Bool {
  require @is_on(train)

  @candidate.sounds_going(train, direction) and @is_in_mesh(train, step)
}

// Returns whether the toy clicks when the crank arrives at `step`, going this way.
pub fn Fault.clicks(self, train: Train, step: Int, direction: Direction) -> Bool {
  require @is_on(train)

  claim result == @is_heard(train, step, direction)

  @candidate.sounds_going(train, direction) and @is_engaged(train, step)
}

// The teeth that the player has to replace are the ones that she hears: each is in a mesh at every
// click.
pub proof fn a_click_comes_from_the_damage(train: Train, fault: Fault, step: Int, gear: Size) {
  require fault.is_on(train), fault.is_in_mesh(train, step), gear < train.gears.size

  claim if fault.damaged_tooth(train, gear) is some(tooth) {
    any side: Side {
      train.has_mesh(gear, side) and train.gears[gear].is_at(tooth, side, step)
    }
  }
}

// Returns this candidate's fault on the teeth that are in a mesh at `step`, or none if no tooth of
// its gear is.
pub fn Candidate.engaged_at(self, train: Train, step: Int) -> Fault? {
  require @is_on(train)

  claim if result is some(fault) {
    fault.candidate == self and fault.is_on(train) and fault.is_in_mesh(train, step)
  }

  gear = train.gears[@gear]
  if @kind is :worn and gear.drive is :mesh(driver, side) {
    return Fault {
      candidate: self,
      tooth: try gear.tooth_at(side, step),
      driver_tooth: try train.gears[driver].tooth_at(opposite(side), step),
    }
  }

  side = try Side.all.first_where(side => train.has_mesh(@gear, side))
  Fault { candidate: self, tooth: try gear.tooth_at(side, step) }
}
