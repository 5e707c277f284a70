// The state of the game, and what each of the player's commands does to it.
import random { Rng }
import ./fault { Direction }
import ./jobs { Job, JobNumber }
import ./notebook { Notebook }
import ./puzzle
import ./repair { Repair }
import ./words
import ./workshop

pub type Command =
  | crank(Direction)
  | wind(Direction)  // crank until he stumbles
  | mark
  | select(gear: Size)
  | select_next
  | select_previous

// The crank is turning by itself.
pub data Winding { direction: Direction, steps_taken: Size = 0 }

// The job in hand.
pub type Bench {
  pub readonly number: JobNumber,
  pub readonly repair: Repair,
  pub readonly notebook: Notebook = Notebook.new(),
  pub readonly winding: Winding? = none,
  pub readonly selected: Size = 0,
  pub readonly is_stumbling: Bool = false,  // it clicked on the step that it last took
  pub readonly message: Text,
}

pub type App { rng: Rng, pub readonly bench: Bench }

pub fn App.new(seed: u32, number: JobNumber) -> App {
  var rng = random.new(seed)
  bench = Bench.new(number, Repair.new(workshop.make_puzzle(edit rng, jobs.job(number))))
  App { rng, bench }
}

pub fn App.apply(edit self, command: Command) { @bench.apply(command) }

pub fn App.tick(edit self) { @bench.tick() }

pub fn Bench.new(number: JobNumber, take repair: Repair) -> Bench {
  Bench { number, repair, message: words.welcome(jobs.job(number)) }
}

pub fn Bench.job(self) -> Job { jobs.job(@number) }

pub fn Bench.apply(edit self, command: Command) {
  count = @repair.gear_count()
  @winding = none
  match command {
    :crank(direction) => @crank(direction)
    :wind(direction) => {
      @winding = Winding { direction }
      @message = words.winding(direction)
    }
    :mark => @mark()
    :select(gear) => if gear < count { @selected = gear }
    :select_next => @selected = (@selected + 1) % count
    :select_previous => @selected = (@selected + count - 1) % count
  }
}

// Takes the next step of a winding, which stops at a click, or once no click can be coming.
fn Bench.tick(edit self) {
  Winding { direction, steps_taken } = @winding else return
  @winding = Winding { direction, steps_taken: steps_taken + 1 }
  @crank(direction)
  if @is_stumbling {
    @winding = none
  } else if steps_taken + 1 == puzzle.max_cycle {
    @winding = none
    @message = words.no_click(direction, puzzle.max_cycle)
  }
}

// The mark goes where the last click was, so it doesn't matter if the crank has overshot.
fn Bench.mark(edit self) {
  if @repair.last_click is some(click) {
    @notebook.mark(click)
    @message = words.marked(@notebook, click.step)
  } else {
    @message = words.nothing_to_mark
  }
}

fn Bench.crank(edit self, direction: Direction) {
  @is_stumbling = @repair.crank(direction)
  if @is_stumbling { @message = words.click(@repair.step, direction) }
}

// Returns a game that begins with this toy.
pub fn App.with_toy(take repair: Repair) -> App {
  App { rng: random.new(0), bench: Bench.new(1, repair) }
}
