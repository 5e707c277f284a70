import extra/tui
import ./fault { Candidate, candidates }
import ./jobs
import ./model
import ./player { begin, playing }
import ./repair { Click }
import ./samples {
  bent_puzzle, chipped_puzzle, fault_of, job_count, puzzle_for, sample_train, worn_puzzle,
}

// A message gets two lines of the screen, less a column on each side.
fn fits(message: Str, lines: Int = 2) -> Bool {
  tui.wrap([tui.Run { text: message }], 78).size <= lines
}

// The last two gears have 30 teeth and take 120 steps, so Edda's sum has all the digits that it
// can.
fn slowest_train() -> Train {
  var train = Train.new(30)
  train.add_on_shaft(0, :right, 15)
  train.add_meshed(1, :right, 30)
  train.add_on_shaft(2, :right, 15)
  for driver in 3..6 { train.add_meshed(driver, :right, 30) }
  train
}

test "Edda's answer ends on the screen, direction and all" {
  var player = playing(puzzle_for(job: 6, seed: 31))
  expect player.press("Ie").contains("It turns clockwise as you crank forward.”")
}

test "Edda's longest sums fit" {
  train = slowest_train()
  expect working(train, each(5, 6)).contains("120 ÷ 30 × 30 = 120")
  expect fits(working(train, each(0..train.gears.size)))
}

test "every gear's sum fits, and so does every candidate's diagnosis" {
  number = each(1..=job_count)
  for seed in 0..40 {
    train = puzzle_for(job: number, seed).train
    for gear in 0..train.gears.size { expect fits(working(train, gear)) }
    for candidate in candidates(train) {
      fault = candidate.engaged_at(train, 0) else panic("every gear starts on a tooth")
      expect fits(diagnosis(train, fault), lines: 1)
    }
  }
}

test "a click, and a full list of gaps, fit however far the crank has gone" {
  expect fits(click(Int.min_value(), each(Direction.all)))
  var notebook = Notebook.new()
  for at in 1..=12 {
    notebook.mark(Click { step: -at * 999_999_999, direction: :back })
  }

  expect notebook.marks.all(mark => fits(marked(notebook, mark.step)))
}

test "the longest verdict fits its line, a trillion steps out" {
  pattern = theory.Pattern { origin: 0, period: 1, quarters: [], only_going: none }
  missed = Observation { step: -1_000_000_000_000, direction: :forward, is_click: true }
  suspect = Candidate { kind: :worn, gear: 1 }
  expect fits(theory_line(sample_train(), suspect, :refuted(pattern, missed)), lines: 1)
}

test "the set phrases fit" {
  for direction in Direction.all {
    expect fits(winding(direction)) and fits(wind_gave_up(direction, 180))
    expect fits(no_click_at(Int.min_value(), direction))
    for refusal in jump.Refusal.all { expect fits(jump_refused(refusal, direction)) }
  }

  for refusal in Refusal.all { expect fits(refused(refusal, 10), lines: 1) }
  for number in 1..=job_count { expect fits(welcome(jobs.job(number))) }
  expect fits(nothing_to_mark) and fits(no_need_to_pencil(10)) and fits(half_mended(10))
  expect fits(mended(each(false, true), each(false, true)))
}

test "what's said at an open cover fits" {
  for puzzle in [chipped_puzzle(), bent_puzzle(), worn_puzzle()] {
    for gear in 1..puzzle.train.gears.size {
      var repair = Repair.new(puzzle)
      repair.open_cover(gear)
      expect fits("{opened(repair, gear)}\n{advice(repair, gear)}".trim_end())
    }
  }
}

test "Edda gives the model's turn and direction for every gear, and her sum is right" {
  puzzle = puzzle_for(job: each(1..=job_count), seed: each(0..3))
  gears = puzzle.train.gears
  speeds = model.speeds(puzzle.train)
  turns = speeds.map(speed => model.full_turn / speed.abs())
  var player = playing(puzzle)
  is_over = each(false, true)
  if is_over { _ = player.press("\tor".repeat(2 * gears.size)) }
  for gear, speed in speeds {
    screen = player.press("{letter(gear)}e").replace("\n", "")  // Each line begins with a space.
    way = if speed > 0 { "forward" } else { "back" }
    expect screen.contains("Edda: “{letter(gear)} ")
    expect screen.contains(" {turns[gear]} steps. It turns clockwise as you crank {way}.”")
    expect player.app.bench.known_turn(gear) == turns[gear]
    expect screen.contains("┏ {letter(gear)} {if speed > 0 { "↻" } else { "↺" }}")
    if gears[gear].drive is :mesh(driver, _) {
      if puzzle.windows.has(gear) and not puzzle.windows.has(driver) and not is_over {
        expect screen.contains("is in plain sight, and a turn takes {turns[gear]} steps.")
        continue
      }

      teeth = gears[driver].teeth
      expect screen.contains(
        "with {letter(driver)}, which takes {turns[driver]} steps for its {teeth} teeth"
      )
      expect screen.contains(" {turns[driver]} ÷ {teeth} × {gears[gear].teeth} = ")
    }
  }
}

test "Edda and the diagnosis both name the direction in which a bent tooth is heard" {
  var heard_going = Set<Direction>()
  for seed in 0..12 {
    puzzle = puzzle_for(job: 4, seed)
    var repair = Repair.new(puzzle)
    for direction in Direction.all {
      for _ in 0..180 { _ = repair.crank(direction) }
    }

    way = repair.last_click?.direction else panic("it never clicked")
    heard_going.add(way)
    expect working(puzzle.train, puzzle.fault.candidate.gear).ends_with("as you crank {way.name}.”")
    expect diagnosis(puzzle.train, puzzle.fault).ends_with(", going {way.name}.")
  }

  expect heard_going.size == 2
}

test "the diagnosis counts each mesh of a chipped gear" {
  fault = fault_of(:chipped, 2)
  expect diagnosis(sample_train(), fault) == "C was chipped: 2 clicks in each turn of 16 steps."
}

test "Edda doesn't name the hidden driver of a gear in a window until the job is over" {
  var player = begin(job: 7, seed: 3)
  expect player.reply_to("Ke")
    == "Edda: “K is in plain sight, and a turn takes 54 steps. "
      + "It turns clockwise as you crank forward.”"
  expect player.app.bench.notebook.figure(Int('I') - Int('A')) is none
  expect player.press("DoGorDr").contains("★★★")
  expect player.reply_to("Ke").starts_with("Edda: “K meshes with I, which takes 54 steps")
}

test "Edda doesn't name the hidden gear on a window gear's shaft until it's uncovered" {
  var player = begin(job: 5, seed: 2)
  expect player.reply_to("Ce")
    == "Edda: “C is in plain sight, and a turn takes 24 steps. "
      + "It turns clockwise as you crank back.”"
  expect player.reply_to("BoCe").starts_with("Edda: “C shares a shaft with B")
}

test "a gear whose cover is open is in plain sight, and free to ask Edda about" {
  var player = begin(job: 1, seed: 42)
  screen = player.press("Eo")
  expect screen.contains("E has a chipped tooth.") and screen.contains("press r to replace E.")
  expect player.reply_to("e")
    == "Edda: “E is in plain sight, and a turn takes 12 steps. "
      + "It turns clockwise as you crank back.”"
  expect player.press("r").contains("Rat-a-tat-tat! ★★★")
}

test "a covered gear gets Edda's whole working, for a star" {
  var player = begin(job: 1, seed: 42)
  expect player.reply_to("Ee").starts_with("Edda: “E meshes with C, which takes 28 steps")
  expect player.press("or").contains("Rat-a-tat-tat! ★★☆")
}
