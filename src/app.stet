// The day at the café: one job after another, the stars that they earn, and what's on the screen.
import random { Rng }
import ./bench { Bench, Command, has_obeyed, has_shown_every_click, has_wound }
import ./help
import ./jobs { JobNumber }
import ./repair { Repair }
import ./workshop

// What the keys are talking to.
pub type Focus = bench | help(help.Page) | quit_question

pub type App {
  rng: Rng,
  pub readonly bench: Bench,
  earlier_stars: Size = 0,
  pub focus: Focus = :bench,
}
  claim every method except [apply, tick, next_toy] { @bench.repair.step == old @bench.repair.step }
  claim every method except [apply, next_toy] { @bench.repair.has_same_covers(old @bench.repair) }
  claim every method except [next_toy] { has_shown_every_click(old @bench, @bench) }
  // The toy stays on the bench until its job is over.
  claim every method {
    if old @bench.repair.outcome() is :in_progress { @bench.repair.is_same_toy(old @bench.repair) }
  }

pub fn App.new(seed: u32, number: JobNumber) -> App {
  claim is_new_job(result.bench, number) and result.stars() == 0

  var rng = random.new(seed)
  bench = bring_toy(edit rng, number)
  App { rng, bench }
}

// Returns a game that begins with this toy. Only tests use it, to play a toy that they built.
pub fn App.with_toy(take repair: Repair) -> App {
  App { rng: random.new(0), bench: Bench.new(1, repair) }
}

// The job is just beginning, with all of the covers that it allows.
spec fn is_new_job(bench: Bench, number: JobNumber) -> Bool {
  bench.number == number
    and bench.repair.outcome() is :in_progress
    and bench.repair.covers_left() == jobs.job(number).covers_allowed
    and bench.notebook.marks.is_empty()
}

fn bring_toy(edit rng: Rng, number: JobNumber) -> Bench {
  claim is_new_job(result, number)

  Bench.new(number, Repair.new(workshop.make_puzzle(edit rng, jobs.job(number))))
}

pub fn App.stars(self) -> Size { @earlier_stars + @bench.stars() }

pub fn App.apply(edit self, command: Command) {
  claim has_obeyed(old @bench, command, @bench)

  @bench.apply(command)
}

// A job that was lost is tried again, on another toy.
pub fn App.next_toy(edit self) {
  claim match old @bench.repair.outcome() {
    :in_progress => @bench == old @bench
    :mended => is_new_job(@bench, old @bench.number + 1)
    :out_of_covers => is_new_job(@bench, old @bench.number)
  }

  claim @stars() == old @stars()

  number = match @bench.repair.outcome() {
    :in_progress => return
    :mended => @bench.number + 1
    :out_of_covers => @bench.number
  }

  @earlier_stars = @stars()
  @bench = bring_toy(edit @rng, number)
}

pub fn App.tick(edit self) {
  claim has_wound(old @bench, @bench)

  @bench.tick()
}

pub fn App.march(edit self) { @bench.march() }
