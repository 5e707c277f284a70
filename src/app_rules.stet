// What the player can rely on when she tries a theory. Only the proofs use these.
part of app

// Whether she has pencilled the right turn for each of the suspect's gears that's hidden, and for a
// bent tooth the right direction.
spec fn Bench.has_right_sums(self, suspect: Candidate) -> Bool {
  require suspect.is_on(@repair.train())

  gear = @repair.train().gears[suspect.gear]
  @has_right_turn(suspect.gear) and match suspect.kind {
    :chipped => true
    :bent => @repair.look_at(suspect.gear) is not :hidden
      or @notebook.is_clockwise(suspect.gear) == gear.is_clockwise
    :worn => gear.drive is :mesh(driver, _) and @has_right_turn(driver)
  }
}

spec fn Bench.has_right_turn(self, gear: Size) -> Bool {
  require gear < @repair.gear_count()

  @repair.look_at(gear) is not :hidden
    or @notebook.figure(gear) == @repair.train().gears[gear].turn()
}

// This holds of every bench, so it doesn't matter how she has cranked and marked.
pub proof fn the_real_fault_fits(bench: Bench) {
  require bench.has_right_sums(bench.repair.toy().fault.candidate)

  claim if bench.verdict_on(bench.repair.toy().fault.candidate) returns verdict {
    if bench.notebook.marks.is_empty() { verdict is :needs_mark } else { verdict is :fits(_) }
  }

  prove theory.explains(bench.repair.train(), bench.repair.toy().fault, 0, bench.notebook)
}

// Nothing is assumed of the two toys' faults.
pub proof fn a_theory_never_peeks(one: Bench, other: Bench, suspect: Candidate) {
  require one.repair.train() == other.repair.train(), suspect.is_on(one.repair.train())
  require one.repair.has_same_covers(other.repair), identical(one.notebook, other.notebook)

  claim if one.verdict_on(suspect) returns verdict {
    if other.verdict_on(suspect) returns other_verdict { verdict == other_verdict }
  }
}
