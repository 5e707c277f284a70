// What the player can rely on when she tries a theory. Only the proofs use these.
part of bench

// Whether she has pencilled the right turn for each of the suspect's gears that's hidden, and for a
// bent tooth the right direction.
spec fn Bench.has_right_sums(self, suspect: Candidate) -> Bool {
  require suspect.is_on(@repair.train())

  gear = @repair.train().gears[suspect.gear]
  @has_right_turn(suspect.gear) and match suspect.kind {
    :chipped => true
    :bent => @repair.look_at(suspect.gear) is not :hidden
      or @notebook.is_clockwise(suspect.gear) == gear.is_clockwise
    :worn => gear.drive is :mesh(driver, _) and @has_right_turn(driver)
  }
}

spec fn Bench.has_right_turn(self, gear: Size) -> Bool {
  require gear < @repair.gear_count()

  @repair.look_at(gear) is not :hidden
    or @notebook.figure(gear) == @repair.train().gears[gear].turn()
}

// This holds of every bench, so it doesn't matter how she has cranked and marked.
pub proof fn the_real_fault_fits(bench: Bench) {
  require bench.has_right_sums(bench.repair.toy().fault.candidate)

  claim if bench.verdict_on(bench.repair.toy().fault.candidate) returns verdict {
    if bench.notebook.marks.is_empty() { verdict is :needs_mark } else { verdict is :fits(_) }
  }

  prove theory.explains(bench.repair.train(), bench.repair.toy().fault, 0, bench.notebook)
}

// Whether she has a mark or a silence, each way, for the 360 steps that begin at `begin`.
spec fn Bench.has_listened_from(self, begin: Int) -> Bool {
  every step in begin..begin + 360 {
    every direction: Direction {
      any heard: Observation {
        heard.step == step and heard.direction == direction and @notebook.has_observed(heard)
      }
    }
  }
}

pub proof fn no_other_theory_fits(bench: Bench, suspect: Candidate, begin: Int) {
  require suspect.is_on(bench.repair.train()), suspect != bench.repair.toy().fault.candidate
  require bench.has_right_sums(suspect), bench.has_listened_from(begin)

  claim if bench.verdict_on(suspect) returns verdict { verdict is not :fits(_) }

  if bench.notebook.marks.first() is some(lowest) {
    prove every rival: Fault {
      if rival.candidate == suspect and rival.is_on(bench.repair.train()) {
        not theory.explains(bench.repair.train(), rival, -lowest.step, bench.notebook)
      }
    } by {
      no_rival_explains(bench, rival, -lowest.step, begin)
    }
  }
}

proof fn no_rival_explains(bench: Bench, rival: Fault, head_start: Int, begin: Int) {
  require rival.is_on(bench.repair.train()), rival.candidate != bench.repair.toy().fault.candidate
  require bench.has_listened_from(begin)

  claim not theory.explains(bench.repair.train(), rival, head_start, bench.notebook)

  toy = bench.repair.toy()
  fairness.no_rival_sounds_alike(toy, rival, head_start, begin)
  if theory.explains(toy.train, rival, head_start, bench.notebook) {
    prove every step in begin..begin + 360 {
      every direction: Direction {
        toy.fault.is_heard(toy.train, step, direction)
          == rival.is_heard(toy.train, step + head_start, direction)
      }
    } by {
      is_click = bench.repair.is_real(Click { step, direction })
      prove bench.notebook.has_observed(Observation { step, direction, is_click })
    }
  }
}

// Nothing is assumed of the two toys' faults.
pub proof fn a_theory_never_peeks(one: Bench, other: Bench, suspect: Candidate) {
  require one.repair.train() == other.repair.train(), suspect.is_on(one.repair.train())
  require one.repair.has_same_covers(other.repair), identical(one.notebook, other.notebook)

  claim if one.verdict_on(suspect) returns verdict {
    if other.verdict_on(suspect) returns other_verdict { verdict == other_verdict }
  }
}
