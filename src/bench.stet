// The job in hand, and what each of the player's commands does to it.
part command_rules, verdict_rules

import ./fairness
import ./fault { Candidate, Direction, Fault, Kind }
import ./jobs { Job, JobNumber }
import ./jump
import ./notebook { Figure, Notebook, Observation }
import ./puzzle
import ./remark { Remark }
import ./repair { Click, Repair }
import ./theory { Belief, Verdict }
import ./words

pub type Command =
  | crank(Direction)
  | wind(Direction)  // crank until he stumbles
  | jump(Direction)  // crank at once until he stumbles, or the theory says that he would
  | mark
  | select(gear: Size)
  | select_next
  | select_previous
  | type_digit(Int)
  | rub_out
  | next_direction
  | next_theory
  | ask_edda
  | open_cover
  | replace_gear

// The crank is turning by itself.
pub data Winding { direction: Direction, steps_taken: Size = 0 }

pub type Bench {
  pub readonly number: JobNumber,
  pub readonly repair: Repair,
  pub readonly notebook: Notebook = Notebook.new(),
  pub readonly winding: Winding? = none,
  pub readonly selected: Size = 0,
  pub readonly suspect: Candidate? = none,  // the theory that she's trying
  pub readonly is_stumbling: Bool = false,  // it clicked on the step that it last took
  pub readonly remark: Remark,
  pub readonly has_asked_edda: Bool = false,
  pub readonly steps_marched: Size = 0,  // in celebration, with the crank at rest
  is_typing: Bool = false,               // the last command was a digit
}
  // No command changes the toy or its fault.
  claim every method { @repair.is_same_toy(old @repair) }
  // Only the crank moves the gears.
  claim every method except [apply, tick, jump, crank] { @repair.step == old @repair.step }
  // However the crank is moved, it never passes a click.
  claim every method { has_shown_every_click(old self, self) }
  // Only opening and replacing touch a cover or a gear.
  claim every method except [apply, open_cover, replace_gear] {
    @repair.has_same_covers(old @repair)
  }
  claim @selected < @repair.gear_count()
  claim if @suspect is some(suspect) { suspect.is_on(@repair.train()) }
  // Every stumble that's shown, and every mark on the tape, is a click that the fault makes.
  claim if @is_stumbling {
    @repair.last_click is some(click) and click.step == @repair.step
  }
  claim every click: Click {
    if @notebook.has_marked(click) { @repair.is_real(click) }
  }
  // And the fault makes none at a silence that counts as evidence.
  claim every click: Click {
    if @notebook.has_silence(click.step, click.direction) { not @repair.is_real(click) }
  }
  // No evidence is ever lost.
  claim every method {
    every heard: Observation {
      if (old @notebook).has_observed(heard) { @notebook.has_observed(heard) }
    }
  }
  // The steps that a winding has counted were all silent. 180 is spelled out on purpose, as the
  // promise that `puzzle.max_cycle` has to keep.
  claim if @winding is some(winding) {
    winding.steps_taken < 180 and @repair.was_silent_for(winding.steps_taken, winding.direction)
  }

pub fn Bench.new(number: JobNumber, take repair: Repair) -> Bench {
  Bench { number, repair, remark: :lasting(words.welcome(jobs.job(number))) }
}

pub fn Bench.job(self) -> Job { jobs.job(@number) }

// Returns the steps in a gear's turn as far as the player knows. She can count them if the gear
// shows, and otherwise has only what's pencilled beside it.
pub fn Bench.known_turn(self, gear: Size) -> Figure? {
  if @repair.look_at(gear) is :hidden { return @notebook.figure(gear) }
  Figure(@repair.train().gears[gear].turn())
}

// Returns whether a gear turns clockwise as far as she knows, in the same way.
fn Bench.known_direction(self, gear: Size) -> Bool? {
  if @repair.look_at(gear) is :hidden { return @notebook.is_clockwise(gear) }
  @repair.train().gears[gear].is_clockwise
}

pub fn Bench.verdict_on(self, suspect: Candidate) -> Verdict {
  require suspect.is_on(@repair.train())

  beliefs = List.filled_by(@repair.gear_count(), gear => {
    Belief { turn: @known_turn(gear), is_clockwise: @known_direction(gear) }
  })

  theory.judge(@repair.train(), suspect, beliefs, @notebook)
}

// A mended toy earns a star, another if no cover was wasted, and another if Edda did no sums.
pub fn Bench.stars(self) -> Size {
  if @repair.outcome() is not :mended { return 0 }
  1 + [@repair.has_wasted_a_cover(), @has_asked_edda].count(is_lost => not is_lost)
}

pub fn Bench.apply(edit self, command: Command) {
  claim has_obeyed(old self, command, self)

  count = @repair.gear_count()
  @remark.expire()
  @winding = none
  match command {
    :crank(direction) => @crank(direction)
    :wind(direction) => {
      @winding = Winding { direction }
      @remark = :brief(words.winding(direction))
    }
    :jump(direction) => {
      // Stopping the wind made no difference to the verdict.
      proof if @suspect is some(suspect) { a_theory_never_peeks(old self, self, suspect) }
      @jump(direction) catch refusal {
        reason = words.jump_refused(refusal, direction)
        @remark = if refusal is :job_is_over { :lasting(reason) } else { :brief(reason) }
      }
    }
    :mark => @mark()
    :select(gear) => if gear < count { @selected = gear }
    :select_next => @selected = (@selected + 1) % count
    :select_previous => @selected = (@selected + count - 1) % count
    :type_digit(digit) => @type_digit(digit)
    :rub_out => @notebook.pencil(@selected, none)
    :next_direction => @next_direction()
    :next_theory => @next_theory()
    :ask_edda => @ask_edda()
    :open_cover => @open_cover() catch refusal { @advise(words.refused(refusal, @selected)) }
    :replace_gear => @replace_gear() catch refusal { @advise(words.refused(refusal, @selected)) }
  }

  if @repair.outcome() is not :in_progress { @suspect = none }
  @is_typing = command is :type_digit(_)
}

// Takes the next step of a winding, which stops at a click, or once no click can be coming.
pub fn Bench.tick(edit self) {
  claim has_wound(old self, self)

  Winding { direction, steps_taken } = @winding else return
  @winding = none
  @crank(direction)
  if @is_stumbling { return }
  if steps_taken + 1 == puzzle.max_cycle {
    proof repair.a_long_silence_lasts(@repair, direction)
    @remark = :lasting(words.wind_gave_up(direction, puzzle.max_cycle))
  } else {
    @winding = Winding { direction, steps_taken: steps_taken + 1 }
  }
}

pub fn Bench.march(edit self) { @steps_marched += 1 }

// Only the theory decides whether a jump is refused, so a refusal says nothing about the fault.
fn Bench.jump(edit self, direction: Direction) {
  proved require @winding is none

  claim has_jumped(old self, direction, self)
  claim fails == (@repair.step == old @repair.step)
  claim if old @repair.outcome() is :in_progress and old @suspect is some(named) {
    (old self).verdict_on(named) returns _
  }

  if @repair.outcome() is not :in_progress { fail jump.Refusal.job_is_over }
  suspect = @suspect else fail jump.Refusal.nothing_on_tape
  pattern = @verdict_on(suspect).pattern() else fail jump.Refusal.nothing_on_tape
  steps = jump.steps_to_click(pattern, @repair.step, direction)
  for taken in 0..steps {
    invariant @winding is none and jump.distance(old @repair.step, @repair.step, direction) == taken
    invariant taken == 0
      or (not @is_stumbling and has_listened_since(old @repair.step, direction, self))

    @crank(direction)
    if @is_stumbling { return }
  }

  @remark = :lasting(words.no_click_at(@repair.step, direction))
}

// The mark goes where the last click was, so it doesn't matter if the crank has overshot.
fn Bench.mark(edit self) {
  if @repair.last_click is some(click) {
    @notebook.mark(click)
    @remark = :lasting(words.marked(@notebook, click.step))
  } else {
    @remark = :lasting(words.nothing_to_mark)
  }
}

// A digit continues the figure that's being typed, or begins a new one if that's full.
fn Bench.type_digit(edit self, digit: Int) {
  if @repair.look_at(@selected) is not :hidden {
    @remark = :lasting(words.no_need_to_pencil(@selected))
    return
  }

  so_far = if @is_typing and @notebook.figure(@selected) is some(figure) { figure } else { 0 }
  @notebook.pencil(@selected, Figure.of(so_far * 10 + digit) else Figure.of(digit))
}

fn Bench.next_direction(edit self) {
  if @repair.look_at(@selected) is not :hidden {
    @remark = :lasting(words.no_need_for_direction(@selected))
    return
  }

  is_clockwise: Bool? = match @notebook.is_clockwise(@selected) {
    none => true
    some(true) => false
    some(false) => none
  }

  @notebook.pencil_direction(@selected, is_clockwise)
}

fn Bench.next_theory(edit self) {
  if @repair.outcome() is not :in_progress {
    @remark = :lasting(words.refused(:job_is_over, @selected))
    return
  }

  so_far = if @suspect?.gear == @selected { @suspect?.kind } else { none }
  next = kind_after(so_far).map(kind => Candidate { kind, gear: @selected })
  @suspect = if next is some(suspect) and suspect.is_on(@repair.train()) { next } else { none }
}

table kind_after(kind: Kind?) -> Kind? {
  none           => :chipped
  some(:chipped) => :bent
  some(:bent)    => :worn
  some(:worn)    => none
}

// It costs nothing to ask about a gear that shows, or once the job is over.
fn Bench.ask_edda(edit self) {
  @remark = :lasting(words.eddas_answer(@repair, @selected))
  if @repair.look_at(@selected) is :hidden {
    gear = @repair.train().gears[@selected]
    @notebook.pencil(@selected, Figure(gear.turn()))
    @notebook.pencil_direction(@selected, gear.is_clockwise)
    if @repair.outcome() is :in_progress { @has_asked_edda = true }
  }
}

fn Bench.open_cover(edit self) {
  @repair.open_cover(@selected)
  @advise(words.opened(@repair, @selected))
}

fn Bench.replace_gear(edit self) {
  @repair.replace_gear(@selected)
  @is_stumbling = false
  @advise(
    if @repair.outcome() is :mended {
      words.mended(@repair.has_wasted_a_cover(), @has_asked_edda)
    } else {
      words.half_mended(@selected)
    }
  )
}

// Says how opening or replacing went, and what she could do next with the chosen gear.
fn Bench.advise(edit self, take message: Text) {
  @remark = :advised(message, words.advice(@repair, @selected))
}

fn Bench.crank(edit self, direction: Direction) {
  proved require @winding is none

  claim @repair.step == old @repair.step + direction.delta
  claim @is_stumbling == @repair.would_click(@repair.step, direction)
  claim @is_stumbling or @repair.has_new_gear() or @notebook.has_silence(@repair.step, direction)
  claim every step: Int {
    if (old @notebook).has_silence(step, direction) { @notebook.has_silence(step, direction) }
  }

  @is_stumbling = @repair.crank(direction)
  if @is_stumbling {
    @remark = :lasting(words.click(@repair.step, direction))
  } else if not @repair.has_new_gear() {
    // A new gear stops the click, so from then on a silence says nothing about the fault.
    @notebook.note_silence(@repair.step, direction)
  }
}
