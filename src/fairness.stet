// The proof that the player never has to guess. None of this runs.
import ./fault { Direction, Fault }
import ./puzzle { Puzzle, max_cycle }
import ./rhythm { can_be_apart, travels }
import ./train { Side, Train }

// A step of the crank, with no limit on how far it has gone.
pub spec data Step { number: Int }

// Whether the two click alike at every step and in both directions, if `rival` has a head start.
pub spec fn sound_alike(train: Train, fault: Fault, rival: Fault, head_start: Int) -> Bool {
  require fault.is_on(train), rival.is_on(train)

  every step: Step {
    every direction: Direction {
      fault.is_heard(train, step.number, direction)
        == rival.is_heard(train, step.number + head_start, direction)
    }
  }
}

// No other candidate sounds like a puzzle's fault, whichever teeth it's on and wherever they began.
pub proof fn no_rival_sounds_alike(puzzle: Puzzle, rival: Fault, head_start: Int) {
  require rival.is_on(puzzle.train), rival.candidate != puzzle.fault.candidate

  claim not sound_alike(puzzle.train, puzzle.fault, rival, head_start)

  prove every step in 0..max_cycle {
    if puzzle.fault.is_in_mesh(puzzle.train, step) {
      not sound_alike(puzzle.train, puzzle.fault, rival, head_start)
    }
  } by {
    told_apart(puzzle.train, puzzle.fault, rival, head_start, step)
  }
}

proof fn told_apart(train: Train, fault: Fault, rival: Fault, head_start: Int, first: Int) {
  require fault.is_on(train), rival.is_on(train), fault.is_in_mesh(train, first)
  require rhythm.is_told_apart(train, fault.candidate, rival.candidate)

  claim not sound_alike(train, fault, rival, head_start)

  if sound_alike(train, fault, rival, head_start) {
    prove every distance: Size {
      can_be_apart(train, fault.candidate, distance)
        == can_be_apart(train, rival.candidate, distance)
    } by {
      same_distance(train, fault, rival, head_start, first, distance)
    }
  }
}

proof fn alike_at(train: Train, fault: Fault, rival: Fault, head_start: Int, step: Step) {
  require fault.is_on(train), rival.is_on(train), sound_alike(train, fault, rival, head_start)

  claim fault.is_heard(train, step.number, :forward)
    == rival.is_heard(train, step.number + head_start, :forward)
  claim fault.is_heard(train, step.number, :back)
    == rival.is_heard(train, step.number + head_start, :back)
  claim fault.is_in_mesh(train, step.number) == rival.is_in_mesh(train, step.number + head_start)
}

proof fn same_distance(
  train: Train,
  fault: Fault,
  rival: Fault,
  head_start: Int,
  first: Int,
  distance: Int,
) {
  require fault.is_on(train), rival.is_on(train), sound_alike(train, fault, rival, head_start)
  require fault.is_in_mesh(train, first), rival.is_in_mesh(train, first + head_start)

  claim can_be_apart(train, fault.candidate, distance)
    == can_be_apart(train, rival.candidate, distance)

  if can_be_apart(train, fault.candidate, distance) {
    start = start_of_gap(train, fault, first, distance)

    // The fault really makes this gap, so the rival makes it too, and its candidate allows it.
    gap_is_heard(train, fault, first, distance)
    heard_gap_is_possible(train, rival, start + head_start, distance)
  }

  if can_be_apart(train, rival.candidate, distance) {
    start = start_of_gap(train, rival, first + head_start, distance) - head_start
    gap_is_heard(train, rival, first + head_start, distance)
    alike_at(train, fault, rival, head_start, Step { number: start })

    // The same argument, the other way round.
    heard_gap_is_possible(train, fault, start, distance)
  }
}

// `can_be_apart` allows every distance that's really heard.
proof fn heard_gap_is_possible(train: Train, fault: Fault, start: Int, distance: Int) {
  require fault.is_on(train),
    fault.is_in_mesh(train, start),
    fault.is_in_mesh(train, start + distance)

  claim can_be_apart(train, fault.candidate, distance)
}

// Returns a step at which a gap of this distance begins, given any step with a click.
spec fn start_of_gap(train: Train, fault: Fault, click: Int, distance: Int) -> Int {
  require fault.is_on(train)

  if fault.candidate.kind is :worn { return click }
  gear = train.gears[fault.candidate.gear]
  from = if leaves(train, fault, :top, distance) {
    Side.top
  } else if leaves(train, fault, :right, distance) {
    Side.right
  } else if leaves(train, fault, :bottom, distance) {
    Side.bottom
  } else {
    Side.left
  }

  (fault.tooth - gear.seat(from)) * gear.pace
}

spec fn leaves(train: Train, fault: Fault, from: Side, distance: Int) -> Bool {
  require fault.is_on(train)

  any to: Side { travels(train, fault.candidate.gear, from, to, distance) }
}

// Every distance that `can_be_apart` allows is really heard.
proof fn gap_is_heard(train: Train, fault: Fault, click: Int, distance: Int) {
  require fault.is_on(train),
    fault.is_in_mesh(train, click),
    can_be_apart(train, fault.candidate, distance)

  spec start = start_of_gap(train, fault, click, distance)
  claim fault.is_in_mesh(train, start) and fault.is_in_mesh(train, start + distance)
}
