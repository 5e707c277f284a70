import ./app { App }
import ./fault { candidates }
import ./model
import ./player { finish_wind }
import ./samples { click, job_for, puzzle_for, silence, worn_puzzle }

fn Bench.apply_all(edit self, commands: [Command]) {
  for command in commands { @apply(command) }
}

test "a silence belongs to the step that the crank arrives at, and counts once" {
  var bench = Bench.new(1, Repair.new(worn_puzzle()))
  expect bench.notebook.evidence().is_empty()
  bench.apply_all([:crank(:forward), :crank(:back), :crank(:forward)])
  expect bench.notebook.evidence() == [silence(1, :forward), silence(0, :back)]
}

test "a winding's silences are evidence, and its click is only once it's marked" {
  var game = App.with_toy(Repair.new(worn_puzzle()))
  game.apply(:wind(:forward))
  finish_wind(edit game)
  silences = List.filled_by(4, at => silence(at + 1, :forward))
  expect game.bench.notebook.evidence() == silences
  game.apply(:mark)
  expect game.bench.notebook.evidence() == silences + [click(5)]
}

test "a new gear keeps the earlier silences, and adds no more" {
  var bench = Bench.new(1, Repair.new(worn_puzzle()))
  bench.apply_all([:select(1), :open_cover, :select(2), :open_cover, :crank(:forward)])
  bench.apply_all([:replace_gear, :crank(:forward), :crank(:back)])
  expect bench.notebook.evidence() == [silence(1, :forward)]
}

fn Bench.type_figure(edit self, figure: Int) {
  for digit in "{figure}".bytes { @apply(:type_digit(Int(digit) - Int('0'))) }
}

// Pencils in the model's turn and direction for every gear.
fn Bench.do_the_sums(edit self) {
  for gear, speed in model.speeds(@repair.train()) {
    @apply_all([:select(gear), :next_direction])
    if speed < 0 { @apply(:next_direction) }
    @type_figure(model.full_turn / speed.abs())
  }
}

// Cranks this many steps, which may be negative.
fn Bench.listen(edit self, steps: Int, marks_clicks: Bool = true) {
  for _ in 0..steps.abs() {
    @apply(:crank(if steps > 0 { :forward } else { :back }))
    if marks_clicks and @is_stumbling { @apply(:mark) }
  }
}

type Stretches = List<(i8, Bool)> where it.size <= 12

test "the real fault fits, however she cranks and marks, and even half mended" (
  seed: u32,
  before_opening: Stretches,
  after_opening: Stretches,
) {
  toy = puzzle_for(job: job_for(seed), seed)
  culprit = toy.fault.candidate
  var bench = Bench.new(1, Repair.new(toy))
  bench.do_the_sums()
  for stretches in [before_opening, after_opening] {
    for (steps, marks_clicks) in stretches {
      bench.listen(steps, marks_clicks)
      if bench.notebook.marks.is_empty() {
        expect bench.verdict_on(culprit) is :needs_mark
      } else {
        expect bench.verdict_on(culprit) is :fits(_)
      }
    }

    bench.apply_all([:select(culprit.gear), :open_cover])
    if culprit.kind is :worn and toy.train.gears[culprit.gear].driver() is some(driver) {
      bench.apply_all([:select(driver), :open_cover, :replace_gear, :mark])
    }
  }
}

test "360 steps there and back leave only the real fault fitting" (seed: u32, start: i8) {
  toy = puzzle_for(job: job_for(seed), seed)
  var bench = Bench.new(1, Repair.new(toy))
  bench.do_the_sums()
  bench.listen(start, marks_clicks: false)
  for steps in [360, -360] { bench.listen(steps) }
  expect candidates(toy.train).filter(suspect => bench.verdict_on(suspect) is :fits(_))
    == [toy.fault.candidate]
}

// Returns the first step, of the next 180 going this way, that the tape draws a theory's click on.
fn next_drawn(pattern: theory.Pattern, from: Int, direction: Direction) -> Int? {
  if pattern.only_going is some(way) and way != direction { return none }
  turns = (from - pattern.origin).floor_div(pattern.period)
  [turns - 1, turns, turns + 1]
    .flat_map(turn => pattern.quarters.map(quarter => pattern.step_at(4 * turn + quarter)))
    .filter(step => 1 <= (step - from) * direction.delta <= 180)
    .min_by(step => (step - from).abs())
}

// `figure` is typed over the gear's real turn, and `presses` picks one to three presses of t.
data Trial { gear: u8, figure: u8?, presses: u8, direction: Direction }

test "a jump on any theory is cranking to its click or a real one, and the real fault still fits" (
  seed: u32,
  trials: [Trial; 8],
  is_half_mended: Bool,
) {
  toy = puzzle_for(job: job_for(seed), seed)
  culprit = toy.fault.candidate
  var bench = Bench.new(1, Repair.new(toy))
  bench.do_the_sums()
  for steps in [180, -180] {
    if bench.notebook.marks.is_empty() { bench.listen(steps) }
  }

  if is_half_mended
      and culprit.kind is :worn
      and toy.train.gears[culprit.gear].driver() is some(driver) {
    bench.apply_all([
      :select(culprit.gear),
      :open_cover,
      :select(driver),
      :open_cover,
      :replace_gear,
    ])
  }

  for trial in trials {
    gear = trial.gear % toy.train.gears.size
    bench.apply(:select(gear))
    if trial.figure is some(figure) { bench.type_figure(figure) }
    for _ in 0..=trial.presses % 3 { bench.apply(:next_theory) }

    var cranked = copy bench
    if bench.suspect is some(suspect)
        and bench.verdict_on(suspect) is :refuted(pattern, _) | :fits(pattern)
        and next_drawn(pattern, bench.repair.step, trial.direction) is some(step) {
      loop {
        cranked.apply(:crank(trial.direction))
        if cranked.is_stumbling or cranked.repair.step == step { break }
      }
    }

    bench.apply(:jump(trial.direction))
    expect bench == Bench { ..cranked, remark: bench.remark }
    expect bench.remark is not :advised(_, _)

    bench.type_figure(toy.train.gears[gear].turn())
    bench.apply(:mark)
    expect bench.verdict_on(culprit) is :fits(_)
  }
}
