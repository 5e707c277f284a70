import ./app { App }
import ./bench { Command }
import ./fault { Direction }
import ./notebook { Figure }
import ./player { finish_wind }
import ./repair { Repair }
import ./samples { chipped_puzzle, job_count, puzzle_for }

// Winds to the next click and marks it. Returns false if there's none in this direction.
fn App.mark_next(edit self, direction: Direction) -> Bool {
  @apply(:wind(direction))
  finish_wind(edit self)
  if @bench.is_stumbling { @apply(:mark) }
  @bench.is_stumbling
}

test "the tape lines up the marks, their gaps, the rulers and the crank" {
  var game = App.with_toy(Repair.new(chipped_puzzle()))
  for direction in [Direction.back, :forward, :forward, :back] { expect game.mark_next(direction) }
  for command in [Command.select(2), :ask_edda, :select(3), :ask_edda, :crank(:forward)] {
    game.apply(command)
  }

  expect draw(game.bench).text().lines() == [
    "gaps          24                  24",
    "clicks  ───────────────◆───────────────────────►────────────── gap of 24",
    "D turns ───────────────┴───────────────────────┴────────────── 1 turn",
    "C turns ───────────────┴───────────────┴───────────────┴────── 1 1/2 turns",
    "crank   ·    ·    ·    ·▲   ·    ·    ·    ·    ·    ·    ·    step 1",
  ]
}

test "only a gap of whole turns is in bold" {
  var game = App.with_toy(Repair.new(chipped_puzzle()))
  expect game.mark_next(:forward) and game.mark_next(:forward)
  for command in [Command.select(2), :ask_edda, :select(3), :ask_edda] { game.apply(command) }
  bold = draw(game.bench).runs()[2..4].flat_map(row => row.filter(run => run.style.bold))
  expect bold.map(run => run.text) == ["1 turn"]
}

test "at any scale, a mark is over the crank, and a damaged gear's turns line up with the clicks" {
  puzzle = puzzle_for(job: each(1..=job_count), seed: each(0..4))
  damaged = puzzle.fault.candidate.gear
  for direction in Direction.all {
    var game = App.with_toy(Repair.new(puzzle)), clicks = List<Int>()
    for command in [Command.select(damaged), :ask_edda] { game.apply(command) }
    while clicks.size < 4 and game.mark_next(direction) { clicks.push(game.bench.repair.step) }
    if clicks.is_empty() {
      expect puzzle.fault.candidate.kind is :bent
      continue
    }

    clicks.sort()
    gaps = List.filled_by(3, at => clicks[at + 1] - clicks[at])
    expect game.bench.remark.text().ends_with("marks: {gaps[0]}, {gaps[1]}, {gaps[2]}.")

    text = draw(game.bench).text()
    rows = text.lines().map(line => line.pad_end(width).char_list())
    gap = if direction is :forward { gaps[2] } else { gaps[0] }
    expect text.lines()[0].words().has("{gap}") and text.lines()[1].ends_with("gap of {gap}")

    crank = rows[4].find('▲') else panic("the crank is out of view")
    symbol = if direction is :forward { '►' } else { '◄' }
    expect rows[1][crank] == symbol
    is_whole_turns = gap % puzzle.train.gears[damaged].turn() == 0
    if is_whole_turns { expect rows[2][crank] == '┴' }
  }
}

// Returns a game with D chosen, its turn pencilled in, and two marks that are this many of its
// clicks apart.
fn game_with_gap(clicks: Int, figure: Int) -> App {
  var game = App.with_toy(Repair.new(chipped_puzzle()))
  for steps in [24, 24 * clicks] {
    for _ in 0..steps { game.apply(:crank(:back)) }
    game.apply(:mark)
  }

  game.apply(:select(3))
  for digit in "{figure}".bytes { game.apply(:type_digit(Int(digit) - Int('0'))) }
  game
}

test "a long gap's turns keep their word only if all of it fits" {
  expect draw(game_with_gap(50, 109).bench).text().lines()[2].ends_with(" 11 1/109 turns")
  expect draw(game_with_gap(54, 109).bench).text().lines()[2].ends_with(" 11 97/109 turns")
  expect draw(game_with_gap(59, 109).bench).text().lines()[2].ends_with(" 12 108/109")
}

type Clicks = Int where 1 <= it <= 5000

test "the tape's notes are exact and whole, whatever the gap and figure" (
  clicks: Clicks,
  figure: Figure,
) {
  gap = 24 * clicks
  rows = draw(game_with_gap(clicks, figure).bench).text().lines()
  expect rows[1].ends_with(" gap of {gap}") and rows[4].ends_with(" step {-24 - gap}")

  // The note's whole number and fraction have to add up to the gap.
  note = rows[2].char_list()[note_column..].map(char => "{char}").join("")
  var steps = 0
  for word in note.words() {
    if word.cut('/') is (above, some(below)) {
      share = (above.to_int() else panic("no numerator")) * figure
      parts = below.to_int() else panic("no denominator")
      expect share % parts == 0
      steps += share / parts
    } else if word.replace(",", "").to_int() is some(whole) {
      steps += whole * figure
    } else {
      expect word == if gap > figure { "turns" } else { "turn" }
    }
  }

  expect steps == gap
}

type FewClicks = Int where 1 <= it <= 100

test "at any scale, a theory's row has its clicks, and the other rows stay as they were" (
  clicks: FewClicks,
  figure: Figure,
) {
  var game = game_with_gap(clicks, figure)
  before = draw(game.bench).runs()
  game.apply(:next_theory)
  after = draw(game.bench).runs()
  expect after[..2] == before[..2] and after[3..] == before[2..5]

  // D has one mesh, and the crank is on the lowest mark.
  window = window_for(game.bench)
  var expected = List.filled(length, "─")
  for step in window.first_step..window.first_step + length * window.steps_per_column {
    if (step - game.bench.repair.step) % figure == 0 { expected[window.column(step)] = "◆" }
  }

  expect draw(game.bench).text().lines()[2] == "theory  {expected.join("")}"
}
