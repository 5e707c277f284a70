import ./samples { fault_of, sample_train }

// Returns the steps from -50 to 100 at which the sample train clicks.
fn clicks_of(fault: Fault, direction: Direction) -> List<Int> {
  train = sample_train()
  var steps = List<Int>()
  for step in -50..=100 {
    if fault.clicks(train, step, direction) { steps.push(step) }
  }

  steps
}

test "a chipped tooth clicks once a turn, at the same steps both ways" {
  expect clicks_of(fault_of(:chipped, 3), each(Direction.all)) == [-48, -24, 0, 24, 48, 72, 96]
}

test "a chipped tooth on a gear with two meshes clicks in both" {
  steps = clicks_of(fault_of(:chipped, 2), :forward)
  expect steps.filter(step => 0 <= step < 32) == [8, 12, 24, 28]
}

test "a bent tooth clicks only while its gear turns clockwise" {
  expect clicks_of(fault_of(:bent, 3), :forward) == [-48, -24, 0, 24, 48, 72, 96]
  expect clicks_of(fault_of(:bent, 3), :back).is_empty()
  expect clicks_of(fault_of(:bent, 1), :forward).is_empty()
  expect clicks_of(fault_of(:bent, 1), :back).has(4)
}

test "worn teeth click only when they meet" {
  fault = Candidate { kind: :worn, gear: 1 }.engaged_at(sample_train(), 5) else panic("no teeth")
  expect clicks_of(fault, each(Direction.all)) == [-43, 5, 53]
}

test "a worn pair damages a gear and its driver, and the other kinds one gear" {
  train = sample_train()
  worn = fault_of(:worn, 4, tooth: 9, driver_tooth: 3)
  expect [0, 1, 2, 3, 4].map(gear => worn.damaged_tooth(train, gear)) == [none, none, 3, none, 9]
  expect [2, 4].map(gear => fault_of(:bent, 4).damaged_tooth(train, gear)) == [none, 0]
}

test "the candidates are two for each gear and one for each mesh" {
  expect candidates(sample_train()).size == 5 * 2 + 3
  expect not Candidate { kind: :worn, gear: each(0, 2, 5) }.is_on(sample_train())
}
