import random
import ./jobs
import ./player { Player, begin, down, finish_wind, playing, right, sample_keys }
import ./samples { bent_puzzle, chipped_puzzle, job_count, job_for, puzzle_for, worn_puzzle }
import ./words { letter }
import ./workshop

test "the diagram gives every tooth count, and a turn only where the gear shows" {
  var player = playing(chipped_puzzle())
  screen = player.press("")
  expect screen.contains("┃12 teeth┃><│16 teeth│══│ 8 teeth│><│15 teeth│")
  expect screen.contains("turn 12") and not screen.contains("turn 16")
}

test "every job's story and tip fit on the screen" {
  number = each(1..=job_count)
  var player = begin(job: number, seed: 1)
  screen = player.press("")
  expect screen.contains("{jobs.job(number).story}”")
  expect " {jobs.job(number).owner}: “{jobs.job(number).thanks}”".char_count() <= width
  expect screen.contains("“{jobs.job(number).tip}”") and screen.contains("learn how it's done")
}

test "opening the right cover shows the damage, and a new gear mends it" {
  var player = playing(chipped_puzzle())
  expect player.press("Dr").contains("D is under its cover")
  screen = player.press("o")
  expect screen.contains("D has a chipped tooth") and screen.contains("Covers to open: 1 of 2")
  expect player.press("r").contains("D was chipped: 1 click in each turn of 24 steps.")
  expect player.press("Bo").contains("This job is over")
}

test "two worn teeth are both drawn in their mesh when they click" {
  var player = playing(worn_puzzle())
  _ = player.wind("BoCof")
  expect player.press("C").contains("BX") and player.press("B").contains("XC")
  expect player.press("r").contains("Replace both")
  expect player.press("Cr")
    .contains("B and C were worn: 48 steps is 4 turns of B and 3 turns of C.")
}

test "running out of covers ends the job with the answer" {
  var player = playing(bent_puzzle())
  expect player.press("Co").contains("B was bent: 1 click in each turn of 16 steps, going back.")
}

test "the drummer beats time with the crank, and stumbles only on a click" {
  var player = playing(chipped_puzzle())
  expect player.press("").contains("(o.o)  o")
  expect player.press(right.repeat(3)).contains("o  (o.o)")
  expect not player.press(right.repeat(20)).contains("CLICK!")
  expect player.press(right).contains("CLICK!")
  expect not player.press(right).contains("CLICK!")
}

test "a mended drummer marches by himself" {
  var player = playing(chipped_puzzle())
  expect player.press("Dor").contains("(o.o)  o")
  for _ in 0..3 {
    player.session.advance(marching_beat)
    _ = player.press("")
  }

  expect player.press("").contains("o  (o.o)")
}

test "a mended toy earns stars, and n brings the next job" {
  (keys, stars) = each(("Dor", "★★★"), ("BoDor", "★★☆"), ("Deor", "★★☆"), ("BeoDor", "★☆☆"))
  var player = playing(chipped_puzzle())
  expect player.press("n").contains("Job 1    ★ 0")
  screen = player.press(keys)
  expect screen.contains(stars) and screen.contains("our kitchen")
  expect player.press("Een").contains("Job 2    ★ {stars.count("★")}")
}

test "a lost job shows the damage, earns nothing and is tried again" {
  var player = playing(bent_puzzle())
  expect player.press("Co").contains("┌ B ▒▒▒▒X┐")
  expect player.press("n").contains("Job 1    ★ 0    Covers to open: 2 of 2")
}

test "whatever is pressed, every mark is a click and every message fits" (
  seed: u32,
  choices: List<u8>,
) {
  var player = begin(job: job_for(seed), seed)
  for choice in choices.first_items(40) {
    _ = player.press(sample_keys[choice % sample_keys.size])
    finish_wind(edit player.app)
    expect tui.wrap([tui.Run { text: player.app.bench.remarks() }], width - 2).size <= 2
  }

  // Opening covers until the job ends reveals the fault. A worn pair takes two rounds to replace.
  _ = player.press("A{"{down}or".repeat(22)}")
  repair = player.app.bench.repair
  fault = repair.revealed_fault() else panic("the job didn't end")
  for mark in player.app.bench.notebook.marks {
    expect not mark.going_forward or fault.clicks(repair.train(), mark.step, :forward)
    expect not mark.going_back or fault.clicks(repair.train(), mark.step, :back)
  }
}

test "a drummer who's still broken doesn't march" {
  var player = playing(bent_puzzle())
  screen = player.press("Co")
  for _ in 0..3 {
    player.session.advance(marching_beat)
    expect player.press("") == screen
  }
}

test "advice about one gear doesn't stay when another is chosen" {
  var player = playing(chipped_puzzle())
  expect player.press("Dr").contains("Press o to open it.")
  expect not player.press(down).contains("Press o to open it.")
  expect player.press("Do").contains("press r to replace D.")
  expect not player.press(down).contains("press r to replace D.")
}

test "she isn't told to open a cover when she may open no more" {
  var player = playing(chipped_puzzle(covers_allowed: 1))
  screen = player.press("DoBr")
  expect screen.contains("B is under its cover.") and not screen.contains("Press o")
}

type Pick = try_replacing(u8) | open_the_damage | open | other(u8)
type Picks = List<Pick> where it.size <= 12

// Returns the gear whose letter comes just before this text on the screen.
fn gear_before(screen: Str, text: Str) -> Size? {
  (before, some(_)) = screen.cut_text(text) else return none
  Size(Int(try before.bytes.last()) - Int('A'))
}

test "doing as the screen advises does what it says, to the gear that it names" (
  seed: u32,
  picks: Picks,
) {
  puzzle = puzzle_for(job: job_for(seed), seed)
  var player = playing(puzzle)
  for pick in picks {
    screen = player.press(match pick {
      :try_replacing(gear) => "{letter(gear % puzzle.train.gears.size)}r"
      :open_the_damage => "{letter(puzzle.fault.candidate.gear)}o"
      :open => "o"
      :other(key) => sample_keys[key % sample_keys.size]
    })

    var obedient = Player.new(player.app)
    if screen.contains("Press o to open it.") {
      gear = gear_before(screen, " is under its cover.") else panic("it names no gear")
      _ = obedient.press("o")
      expect obedient.app.bench.repair.look_at(gear) is not :hidden
    }

    if screen.cut_text("press r to replace ") is (_, some(name)) {
      _ = obedient.press("r")
      expect obedient.app.bench.repair.look_at(Int(name[0]) - Int('A')) is :replaced
    }
  }
}

test "the second worn gear doesn't send her looking for a third" {
  var player = playing(worn_puzzle())
  expect player.press("Bo")
    .contains("B has a worn tooth, so a gear that it meshes with has one too.")
  expect player.press(each("Co", "rCo")).contains("There it is: C has the other worn tooth.")
}

test "a drummer who goes home stumbling really does stumble" {
  var player = begin(job: 7, seed: 3)
  expect player.press("DorEo").contains("he goes home stumbling.")
  expect player.press("Dr").contains("This job is over.")
  expect player.wind("f").contains("stumbles at step 104,")
}

test "the stars add up over a day of jobs won and lost" (seed: u32, plans: [(Bool, Bool); 9]) {
  // The toys come from one stream of numbers, so the test can make the same ones.
  var player = begin(job: 1, seed), rng = random.new(seed), number = 1, total = 0
  for (loses, asks_edda) in plans {
    puzzle = workshop.make_puzzle(edit rng, jobs.job(number))
    gears = List.filled_by(puzzle.train.gears.size, gear => Size(gear))
    damaged = gears.filter(gear => puzzle.damaged_tooth(gear) is not none)
    sound = gears.filter(gear => not damaged.has(gear))
    if asks_edda { _ = player.press("{letter(damaged[0])}e") }
    for key in ["o", "r"] {
      for gear in if loses { sound } else { damaged } { _ = player.press("{letter(gear)}{key}") }
    }

    if not loses {
      total += if asks_edda { 2 } else { 3 }
    }

    expect player.press("").contains("Job {number}    ★ {total} ")
    if not loses { number += 1 }
    expect player.press("n").contains("Job {number}    ★ {total} ")
  }
}

test "r on the first worn gear doesn't take away the click that leads to the second" {
  var player = begin(job: 7, seed: 3)
  expect player.reply_to("Do")
    == "D has a worn tooth, so a gear that it meshes with has one too. Crank to watch it come round."
  expect player.reply_to("r")
    == "Find D's worn partner first. A new gear now would hide the click. "
      + "Crank to watch it come round."
  screen = player.press("")
  expect screen.contains("Covers to open: 1 of 2") and screen.contains("┏ D ↺ ↑ X┓")
  expect player.wind("f").contains("stumbles at step 104,")
  expect player.wind("f").contains("stumbles at step 248,")
}

test "once both worn gears are found, one new gear stops the click and the second mends him" {
  var player = begin(job: 7, seed: 3)
  for keys in ["Dorf", "f"] { _ = player.wind(keys) }
  screen = player.press("Go")
  expect screen.contains("G has the other worn tooth.") and screen.contains("press r to replace G.")
  expect player.press("r").contains("A new G stops the click, but its worn partner")
  expect player.wind("f").contains("180 steps forward, and not one stumble")
  expect player.press("Dr").contains("Rat-a-tat-tat! ★★★")
}

test "an open cover on a sound gear doesn't count as finding the worn partner" {
  var player = begin(job: 5, seed: 0)
  expect player.press("CoBoCr")
    .contains("Find C's worn partner first. A new gear now would hide the click.")
  expect player.press("EoCrEr").contains("Rat-a-tat-tat! ★★☆")
}
