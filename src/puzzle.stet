// A toy that's fair to offer. Nothing can change a puzzle once it's made.
import ./fault { Fault }
import ./rhythm
import ./train { Train }

// The most steps that the player has to crank for the rhythm to repeat, and so the most that a wind
// takes. The claims about what she's promised spell out 180 on purpose, and 360 for twice that. If
// they named this constant, changing it would change the promise too, and they would still pass.
pub const max_cycle = 180

pub type Puzzle {
  pub readonly train: Train,
  pub readonly fault: Fault,
  pub readonly windows: List<Size>,  // the gears that the case doesn't hide
  pub readonly covers_allowed: Size,
}
  claim @fault.is_on(@train)
  claim @train.is_square()
  claim @covers_allowed >= damaged_count(@fault)
  claim rhythm.cycle(@train, @fault.candidate) <= max_cycle
  claim any step in 0..max_cycle { @fault.is_in_mesh(@train, step) }
  claim rhythm.has_no_double(@train, @fault.candidate)
  // No damage shows through a window.
  claim every gear in @windows { @fault.damaged_tooth(@train, gear) is none }

pub type Unfair =
  | no_such_teeth
  | skewed_mesh
  | silent
  | too_slow
  | mistakable
  | in_plain_sight
  | too_few_covers

// Returns how many gears a fault damages.
fn damaged_count(fault: Fault) -> Int {
  if fault.candidate.kind is :worn { 2 } else { 1 }
}

pub fn Puzzle.offer(
  take train: Train,
  fault: Fault,
  take windows: List<Size>,
  covers_allowed: Size,
) -> Puzzle {
  claim if succeeds {
    result.train == old train
      and result.fault == fault
      and result.windows == old windows
      and result.covers_allowed == covers_allowed
  }

  if not fault.is_on(train) { fail Unfair.no_such_teeth }
  if train.has_skewed_mesh() { fail Unfair.skewed_mesh }
  if covers_allowed < damaged_count(fault) { fail Unfair.too_few_covers }
  if windows.any(gear => fault.damaged_tooth(train, gear) is not none) {
    fail Unfair.in_plain_sight
  }

  cycle = rhythm.cycle(train, fault.candidate)
  if cycle > max_cycle { fail Unfair.too_slow }
  if not is_ever_engaged(train, fault, cycle) { fail Unfair.silent }
  if not rhythm.is_unmistakable(train, fault.candidate) { fail Unfair.mistakable }
  Puzzle { train, fault, windows, covers_allowed }
}

// Two worn teeth may never meet, if their gears' tooth counts have a common factor.
fn is_ever_engaged(train: Train, fault: Fault, cycle: Int) -> Bool {
  require fault.is_on(train)

  claim if result {
    any step in 0..cycle { fault.is_in_mesh(train, step) }
  }

  for step in 0..cycle {
    if fault.is_engaged(train, step) { return true }
  }

  false
}

pub fn Puzzle.damaged_tooth(self, gear: Size) -> Size? { @fault.damaged_tooth(@train, gear) }
