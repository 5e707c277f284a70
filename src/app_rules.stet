// What the player can rely on when she tries a theory. Only the proofs use these.
part of app

// Nothing is assumed of the two toys' faults.
pub proof fn a_theory_never_peeks(one: Bench, other: Bench, suspect: Candidate) {
  require one.repair.train() == other.repair.train(), suspect.is_on(one.repair.train())
  require one.repair.has_same_covers(other.repair), identical(one.notebook, other.notebook)

  claim if one.verdict_on(suspect) returns verdict {
    if other.verdict_on(suspect) returns other_verdict { verdict == other_verdict }
  }
}
