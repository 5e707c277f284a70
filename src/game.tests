// Plays generated games on the screen, beside a plain model of the rules.
import ./fault { Direction }
import ./jobs
import ./player { begin, finish_wind, left, right }
import ./puzzle { Puzzle }
import ./samples { job_count, job_for, puzzle_for }
import ./words { letter }

// `damage` picks one of the damaged gears, so that games are won as well as lost.
type Target = gear(u8) | damage(u8)

type Move =
  | crank(Direction)
  | wind(Direction)
  | open(Target)
  | replace(Target)
  | ask(Target)
  | idle(u8)

type Moves = List<Move> where it.size <= 24

// These change nothing in the toy.
const idle_keys = [" ", "e", "7", "\x7f", "\t", "??", "d"]

type Model {
  puzzle: Puzzle,
  covers_allowed: Int,
  step: Int = 0,
  is_stumbling: Bool = false,
  opened: Set<Size> = Set(),
  replaced: Set<Size> = Set(),
}

fn Model.damaged(self) -> List<Size> {
  candidate = @puzzle.fault.candidate
  if candidate.kind is :worn and @puzzle.train.gears[candidate.gear].drive is :mesh(driver, _) {
    return [candidate.gear, driver]
  }

  [candidate.gear]
}

fn Model.gear(self, target: Target) -> Size {
  match target {
    :gear(pick) => pick % @puzzle.train.gears.size
    :damage(pick) => @damaged()[pick % @damaged().size]
  }
}

fn Model.covers_left(self) -> Int { @covers_allowed - @opened.size }

fn Model.shows(self, gear: Size) -> Bool { @puzzle.windows.has(gear) or @opened.has(gear) }

fn Model.is_won(self) -> Bool { @damaged().all(gear => @replaced.has(gear)) }

fn Model.is_all_found(self) -> Bool { @damaged().all(gear => @opened.has(gear)) }

// Whether this is an open worn gear, whose partner is still covered.
fn Model.awaits_partner(self, gear: Size) -> Bool {
  not @is_over() and @opened.has(gear) and @damaged().has(gear) and not @is_all_found()
}

fn Model.is_lost(self) -> Bool {
  @covers_left() == 0 and @damaged().any(gear => not @opened.has(gear))
}

fn Model.is_over(self) -> Bool { @is_won() or @is_lost() }

fn Model.crank(edit self, direction: Direction) {
  @step += if direction is :forward { 1 } else { -1 }
  @is_stumbling = @replaced.is_empty() and @puzzle.fault.clicks(@puzzle.train, @step, direction)
}

// Makes the move, and returns the keys for it.
fn Model.play(edit self, move: Move) -> Text {
  match move {
    :crank(direction) => {
      @crank(direction)
      if direction is :forward { right } else { left }
    }
    :wind(direction) => {
      for _ in 0..180 {
        @crank(direction)
        if @is_stumbling { break }
      }

      if direction is :forward { "f" } else { "b" }
    }
    :open(target) => {
      gear = @gear(target)
      may_open = not @is_over() and @covers_left() > 0 and not @puzzle.windows.has(gear)
      if may_open { @opened.add(gear) }
      "{letter(gear)}o"
    }
    :replace(target) => {
      gear = @gear(target)
      may_replace = not @is_over() and @opened.has(gear) and @damaged().has(gear)
      if may_replace and not @awaits_partner(gear) and not @replaced.has(gear) {
        @replaced.add(gear)
        @is_stumbling = false
      }

      "{letter(gear)}r"
    }
    :ask(target) => "{letter(@gear(target))}e"
    :idle(pick) => idle_keys[pick % idle_keys.size] + if @is_over() { "" } else { "n" }
  }
}

// A free answer names no hidden gear while the job is in progress, and that's all that Edda leaves
// out.
fn check_answer(model: Model, gear: Size, answer: Str) {
  gears = List.filled_by(model.puzzle.train.gears.size, at => Size(at))
  words = answer.replace("“", " ").replace(",", " ")
  named = gears.filter(at => words.contains(" {letter(at)} "))
  is_free = model.shows(gear) and not model.is_over()
  expect named.has(gear)
  if is_free { expect named.all(at => model.shows(at)) }
  if model.puzzle.train.gears[gear].driver() is some(driver) {
    expect named.has(driver) == (model.shows(driver) or not is_free)
  }
}

fn check_game(number: Int, seed: u32, moves: [Move]) {
  job = jobs.job(number)
  var player = begin(job: number, seed)
  var model = Model { puzzle: puzzle_for(job: number, seed), covers_allowed: job.covers_allowed }
  for move in moves {
    (was_won, was_lost, covers_before) = (model.is_won(), model.is_lost(), model.covers_left())
    _ = player.press(model.play(move))
    finish_wind(edit player.app)
    screen = player.press("")
    rows = screen.lines()

    expect player.app.bench.repair.train() == model.puzzle.train
    expect rows[19].ends_with(" step {model.step}")
    expect screen.contains("CLICK!") == model.is_stumbling
    if model.is_stumbling and move is :crank(direction) | :wind(direction) {
      expect screen.contains("stumbles at step {model.step}, going {direction.name}.")
    }

    expect rows[0].ends_with("Covers to open: {model.covers_left()} of {job.covers_allowed}")
    expect screen.contains(job.thanks) == model.is_won()
    expect screen.contains("n next toy") == model.is_over()
    expect rows[14].is_blank() == not model.is_over()
    if not was_won { expect screen.contains("Rat-a-tat-tat!") == model.is_won() }
    if not was_lost {
      expect screen.contains("goes home stumbling") == model.is_lost()
    }

    if move is :replace(target) {
      gear = model.gear(target)
      expect screen.contains("Find {letter(gear)}'s worn partner") == model.awaits_partner(gear)
    }

    if move is :open(target) | :replace(target) {
      expect (rows[22] == " Crank to watch it come round.")
        == model.awaits_partner(model.gear(target))
    }

    if move is :ask(target) { check_answer(model, model.gear(target), player.reply_to("")) }

    // At an open cover she's told whether the gear is damaged, and whether there's more to find.
    if move is :open(target) and model.covers_left() < covers_before and not model.is_lost() {
      is_damaged = model.damaged().has(model.gear(target))
      is_all_found = model.is_all_found()
      expect screen.contains("is sound.") == not is_damaged
      expect screen.contains("has one too.") == (is_damaged and not is_all_found)
      expect screen.contains("There it is:") == (is_damaged and is_all_found)
    }

    // An X marks each damaged gear that's uncovered, and each that was missed.
    crossed = model.damaged().filter(gear => {
      not model.replaced.has(gear) and (model.opened.has(gear) or model.is_lost())
    })

    diagram = rows[3..14]
      .map(row => row.char_list().first_items(47).map(char => "{char}").join(""))
      .join("\n")
    expect diagram.count("X") == crossed.size
  }
}

test "the screen follows the rules, whatever is played" (seed: u32, moves: Moves) {
  check_game(job_for(seed), seed, moves)
}

test "the screen follows the rules when each job is won, lost or left half mended" {
  (first, second) = (Target.damage(0), Target.damage(1))
  listen = [Move.wind(:forward), :idle(5), :wind(:back)]
  ending: List<Move> = each(
    [:open(first), :replace(first), :wind(:back), :open(second), :replace(second)],
    [:open(second), :replace(second), :open(first), :replace(first), :replace(second)],
    [:open(first), :open(second), :replace(second), :idle(0), :replace(first)],
    List.filled_by(6, gear => Move.open(:gear(u8(gear)))),
    [:open(first), :replace(first), :open(:gear(1)), :open(:gear(2)), :open(:gear(3))],
  )
  check_game(each(1..=job_count), seed: each(0, 1), moves: listen + ending + listen)
}

test "the screen follows the rules when Edda is asked about every gear, at each stage of a job" {
  (first, second) = (Target.damage(0), Target.damage(1))
  ask_all = List.filled_by(11, gear => Move.ask(:gear(u8(gear))))
  stages: List<Move> = each(
    [:open(first), :open(second), :replace(second), :replace(first)],
    List.filled_by(6, gear => Move.open(:gear(u8(gear)))),
  )
  moves = ask_all + stages.flat_map(move => [move] + ask_all)
  check_game(each(1..=job_count), seed: 2, moves)
}
