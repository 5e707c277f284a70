// Tests a suspect against the evidence in the notebook.
//
// Nothing here is given the fault, and the train is only asked where its meshes are. Turns and
// directions come from the player, so that the sums stay hers.
part theory_rules

import ./fault { Candidate, Direction, Fault }
import ./multiples { divides, lcm }
import ./notebook { Figure, Notebook, Observation }
import ./train { Gear, Side, Train, opposite }

// How the player believes that a gear moves as she cranks forward, as far as she has worked it out.
pub data Belief { turn: Figure?, is_clockwise: Bool? }

pub type Period = Int where it >= 1

// Where a theory would click.
pub data Pattern {
  origin: Int,
  period: Period,
  quarters: List<Int>,  // of a period, from the origin to each click within it
  only_going: Direction?,
}

pub type Verdict =
  | needs_turn(gear: Size)
  | needs_direction(gear: Size)
  | between_steps
  | needs_mark
  | refuted(Pattern, Observation)
  | fits(Pattern)

// Returns where the theory would click, or none if the verdict stops short of lining it up.
pub fn Verdict.pattern(self) -> read Pattern? {
  match self {
    :refuted(pattern, _) | :fits(pattern) => pattern
    :needs_turn(_) | :needs_direction(_) | :between_steps | :needs_mark => none
  }
}

pub fn Pattern.sounds_going(self, direction: Direction) -> Bool {
  @only_going is none or @only_going == direction
}

// Returns the step that's this many quarters of a period from the origin.
pub fn Pattern.step_at(self, quarter: Int) -> Int { @origin + quarter * @period / 4 }

pub spec fn Pattern.falls_on(self, step: Int) -> Bool {
  any quarter in @quarters { divides(@period, step - @origin - quarter * @period / 4) }
}

spec fn Pattern.agrees_with(self, heard: Observation) -> Bool {
  heard.is_click == (@sounds_going(heard.direction) and @falls_on(heard.step))
}

pub fn Pattern.clicks(self, step: Int, direction: Direction) -> Bool {
  claim result == (@sounds_going(direction) and @falls_on(step))

  @sounds_going(direction)
    and @quarters.any(quarter => (step - @step_at(quarter)).floor_mod(@period) == 0)
}

fn Pattern.disagrees_with(self, heard: Observation) -> Bool {
  @clicks(heard.step, heard.direction) != heard.is_click
}

// `beliefs` has one entry for each gear.
pub fn judge(train: Train, suspect: Candidate, beliefs: [Belief], notebook: Notebook) -> Verdict {
  require suspect.is_on(train), beliefs.size == train.gears.size

  // The real fault is never told "No".
  claim every fault: Fault {
    if fault.candidate == suspect
        and is_right(train, suspect, beliefs)
        and train.is_square()
        and fault.is_on(train)
        and explains(train, fault, 0, notebook) {
      if notebook.marks.is_empty() { result is :needs_mark } else { result is :fits(_) }
    }
  }

  // A theory fits only if its candidate, on some teeth, would have made just what she heard.
  claim if result is :fits(_) and is_right(train, suspect, beliefs) and train.is_square() {
    could_explain(train, suspect, notebook)
  }

  drive = train.gears[suspect.gear].drive
  partner_turn: Figure? = if suspect.kind is :worn and drive is :mesh(driver, _) {
    beliefs[driver].turn else return :needs_turn(driver)
  } else {
    none
  }

  turn = beliefs[suspect.gear].turn else return :needs_turn(suspect.gear)
  only_going: Direction? = if suspect.kind is :bent {
    is_clockwise = beliefs[suspect.gear].is_clockwise else return :needs_direction(suspect.gear)
    if is_clockwise { :forward } else { :back }
  } else {
    none
  }

  // A worn pair meets again when both gears have made whole turns. One tooth needs only its own.
  period = if partner_turn is some(other) { lcm(turn, other) } else { turn }
  lineups = ways_to_line_up(train, suspect)
  proof gaps_are_whole(train, suspect, lineups, period)
  if lineups.any(quarters => quarters.any(quarter => quarter * period % 4 != 0)) {
    return :between_steps
  }

  origin = notebook.marks.first()?.step else return :needs_mark
  patterns = lineups.map(quarters => Pattern { origin, period, quarters, only_going })
  prove if is_right(train, suspect, beliefs) { are_true_to(train, suspect, origin, patterns) }
  proof the_truth_has_a_pattern(train, suspect, notebook, patterns)
  proof every_pattern_has_a_fault(train, suspect, origin, patterns)
  weigh(patterns, notebook.evidence())
}

// The lowest mark could have come from any of a gear's meshes. Returns a pattern's quarters for
// each of them.
fn ways_to_line_up(train: Train, suspect: Candidate) -> List<List<Int>> {
  require suspect.is_on(train)

  claim are_lineups(train, suspect, result)

  if suspect.kind is :worn { return [[0]] }
  meshes = train.meshed_sides(suspect.gear)
  if meshes.is_empty() { return [[]] }  // It would never click.
  meshes.map(from => quarters_to_meshes(train, suspect.gear, from))
}

// This counts clockwise, whichever way the gear turns. Any choice of a box's sides is symmetric, so
// counting the other way gives the same as starting from the mirrored mesh.
fn quarters_to_meshes(train: Train, gear: Size, from: Side) -> List<Int> {
  require gear < train.gears.size

  claim lists_meshes(train, gear, from, result)

  [0, 1, 2, 3].filter(quarter => train.has_mesh(gear, from.turned(quarter)))
}

// Gives the verdict on the pattern that does best.
fn weigh(patterns: [Pattern], evidence: [Observation]) -> Verdict {
  claim (result is :fits(_)) == any pattern in patterns {
    every heard in evidence { pattern.agrees_with(heard) }
  }

  best = patterns.min_by(pattern => {
    (evidence.count(heard => pattern.disagrees_with(heard)), pattern.quarters[..])
  }) else panic("every suspect has a pattern")

  objections = evidence.filter(heard => best.disagrees_with(heard))
  match objections.min_by(heard => (heard.step, heard.direction is :back)) {
    some(objection) => :refuted(best, objection)
    none => :fits(best)
  }
}
