// The proof that the player never has to guess, or to listen for long. None of this runs.
import ./fault { Direction, Fault }
import ./puzzle { Puzzle, max_cycle }
import ./repetition { next_from }
import ./rhythm { can_be_apart, cycle, travels }
import ./train { Side, Train }

// Whether the two click alike in both directions for the 360 steps that begin at `begin`, if
// `rival` has a head start.
pub spec fn sound_alike(
  train: Train,
  fault: Fault,
  rival: Fault,
  head_start: Int,
  begin: Int,
) -> Bool {
  require fault.is_on(train), rival.is_on(train)

  every step in begin..begin + 360 {
    every direction: Direction {
      fault.is_heard(train, step, direction) == rival.is_heard(train, step + head_start, direction)
    }
  }
}

// Any 360 steps in a row tell a puzzle's fault from every other candidate, whichever teeth that's
// on and wherever they began.
pub proof fn no_rival_sounds_alike(puzzle: Puzzle, rival: Fault, head_start: Int, begin: Int) {
  require rival.is_on(puzzle.train), rival.candidate != puzzle.fault.candidate

  claim not sound_alike(puzzle.train, puzzle.fault, rival, head_start, begin)

  period = cycle(puzzle.train, puzzle.fault.candidate)
  prove every step in 0..max_cycle {
    if puzzle.fault.is_in_mesh(puzzle.train, step) {
      not sound_alike(puzzle.train, puzzle.fault, rival, head_start, begin)
    }
  } by {
    repetition.recurs_from(puzzle.train, puzzle.fault, step, period, begin)
    told_apart(puzzle.train, puzzle.fault, rival, head_start, begin, next_from(step, period, begin))
  }
}

// A gap that tells the two apart begins in the first 180 steps, and is at most as long again.
proof fn told_apart(
  train: Train,
  fault: Fault,
  rival: Fault,
  head_start: Int,
  begin: Int,
  first: Int,
) {
  require fault.is_on(train), rival.is_on(train), cycle(train, fault.candidate) <= 180
  require begin <= first < begin + 180, fault.is_in_mesh(train, first)
  require rhythm.is_told_apart(train, fault.candidate, rival.candidate)

  claim not sound_alike(train, fault, rival, head_start, begin)

  if sound_alike(train, fault, rival, head_start, begin) {
    prove every distance in 1..=180 {
      can_be_apart(train, fault.candidate, distance)
        == can_be_apart(train, rival.candidate, distance)
    } by {
      same_distance(train, fault, rival, head_start, begin, first, distance)
    }
  }
}

proof fn same_distance(
  train: Train,
  fault: Fault,
  rival: Fault,
  head_start: Int,
  begin: Int,
  first: Int,
  distance: Int,
) {
  require fault.is_on(train),
    rival.is_on(train),
    sound_alike(train, fault, rival, head_start, begin)
  require fault.is_in_mesh(train, first), rival.is_in_mesh(train, first + head_start)
  require begin <= first < begin + 180, 1 <= distance <= 180

  claim can_be_apart(train, fault.candidate, distance)
    == can_be_apart(train, rival.candidate, distance)

  if can_be_apart(train, fault.candidate, distance) {
    start = early_gap(train, fault, begin, first, distance)

    // The fault really makes this gap, so the rival makes it too, and its candidate allows it.
    early_gap_is_heard(train, fault, begin, first, distance)
    heard_gap_is_possible(train, rival, start + head_start, distance)
  }

  if can_be_apart(train, rival.candidate, distance) {
    start = early_gap(train, rival, begin + head_start, first + head_start, distance) - head_start
    early_gap_is_heard(train, rival, begin + head_start, first + head_start, distance)

    // The same argument, the other way round.
    heard_gap_is_possible(train, fault, start, distance)
  }
}

// `can_be_apart` allows every distance that's really heard.
proof fn heard_gap_is_possible(train: Train, fault: Fault, start: Int, distance: Int) {
  require fault.is_on(train),
    fault.is_in_mesh(train, start),
    fault.is_in_mesh(train, start + distance)

  claim can_be_apart(train, fault.candidate, distance)
}

// Returns a step at which a gap of this distance begins, given any step with a click.
spec fn start_of_gap(train: Train, fault: Fault, click: Int, distance: Int) -> Int {
  require fault.is_on(train)

  if fault.candidate.kind is :worn { return click }
  gear = train.gears[fault.candidate.gear]
  from = if leaves(train, fault, :top, distance) {
    Side.top
  } else if leaves(train, fault, :right, distance) {
    Side.right
  } else if leaves(train, fault, :bottom, distance) {
    Side.bottom
  } else {
    Side.left
  }

  (fault.tooth - gear.seat(from)) * gear.pace
}

spec fn leaves(train: Train, fault: Fault, from: Side, distance: Int) -> Bool {
  require fault.is_on(train)

  any to: Side { travels(train, fault.candidate.gear, from, to, distance) }
}

// Every distance that `can_be_apart` allows is really heard.
proof fn gap_is_heard(train: Train, fault: Fault, click: Int, distance: Int) {
  require fault.is_on(train),
    fault.is_in_mesh(train, click),
    can_be_apart(train, fault.candidate, distance)

  spec start = start_of_gap(train, fault, click, distance)
  claim fault.is_in_mesh(train, start) and fault.is_in_mesh(train, start + distance)
}

// Returns the start of such a gap in the 180 steps from `begin`, given a click among them.
spec fn early_gap(train: Train, fault: Fault, begin: Int, click: Int, distance: Int) -> Int {
  require fault.is_on(train)

  if fault.candidate.kind is :worn { return click }
  next_from(
    start_of_gap(train, fault, click, distance),
    train.gears[fault.candidate.gear].turn(),
    begin,
  )
}

proof fn early_gap_is_heard(train: Train, fault: Fault, begin: Int, click: Int, distance: Int) {
  require fault.is_on(train), fault.is_in_mesh(train, click), begin <= click < begin + 180
  require can_be_apart(train, fault.candidate, distance)

  spec start = early_gap(train, fault, begin, click, distance)
  claim begin <= start < begin + 180
  claim fault.is_in_mesh(train, start) and fault.is_in_mesh(train, start + distance)

  gap_is_heard(train, fault, click, distance)
  if fault.candidate.kind is not :worn {
    some_start = start_of_gap(train, fault, click, distance)
    turn = train.gears[fault.candidate.gear].turn()

    // Both ends of the gap move by the same number of whole turns.
    repetition.recurs_from(train, fault, some_start, turn, begin)
    repetition.recurs_from(train, fault, some_start + distance, turn, begin + distance)
  }
}
