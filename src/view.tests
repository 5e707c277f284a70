import ./jobs
import ./player { Player, begin, down, finish_wind, playing, right, sample_keys }
import ./samples { bent_puzzle, chipped_puzzle, job_count, job_for, puzzle_for }
import ./words { letter }

test "the diagram gives every tooth count, and a turn only where the gear shows" {
  var player = playing(chipped_puzzle())
  screen = player.press("")
  expect screen.contains("┃12 teeth┃><│16 teeth│══│ 8 teeth│><│15 teeth│")
  expect screen.contains("turn 12") and not screen.contains("turn 16")
}

test "every job's story and tip fit on the screen" {
  number = each(1..=job_count)
  var player = begin(job: number, seed: 1)
  screen = player.press("")
  expect screen.contains("{jobs.job(number).story}”")
  expect " {jobs.job(number).owner}: “{jobs.job(number).thanks}”".char_count() <= width
  expect screen.contains("“{jobs.job(number).tip}”") and screen.contains("learn how it's done")
}

test "the drummer beats time with the crank, and stumbles only on a click" {
  var player = playing(chipped_puzzle())
  expect player.press("").contains("(o.o)  o")
  expect player.press(right.repeat(3)).contains("o  (o.o)")
  expect not player.press(right.repeat(20)).contains("CLICK!")
  expect player.press(right).contains("CLICK!")
  expect not player.press(right).contains("CLICK!")
}

test "a mended drummer marches by himself" {
  var player = playing(chipped_puzzle())
  expect player.press("Dor").contains("(o.o)  o")
  for _ in 0..3 {
    player.session.advance(marching_beat)
    _ = player.press("")
  }

  expect player.press("").contains("o  (o.o)")
}

test "whatever is pressed, every mark is a click and every message fits" (
  seed: u32,
  choices: List<u8>,
) {
  var player = begin(job: job_for(seed), seed)
  for choice in choices.first_items(40) {
    _ = player.press(sample_keys[choice % sample_keys.size])
    finish_wind(edit player.app)
    expect tui.wrap([tui.Run { text: player.app.bench.remarks() }], width - 2).size <= 2
  }

  // Opening covers until the job ends reveals the fault. A worn pair takes two rounds to replace.
  _ = player.press("A{"{down}or".repeat(22)}")
  repair = player.app.bench.repair
  fault = repair.revealed_fault() else panic("the job didn't end")
  for mark in player.app.bench.notebook.marks {
    expect not mark.going_forward or fault.clicks(repair.train(), mark.step, :forward)
    expect not mark.going_back or fault.clicks(repair.train(), mark.step, :back)
  }
}

test "a drummer who's still broken doesn't march" {
  var player = playing(bent_puzzle())
  screen = player.press("Co")
  for _ in 0..3 {
    player.session.advance(marching_beat)
    expect player.press("") == screen
  }
}

test "advice about one gear doesn't stay when another is chosen" {
  var player = playing(chipped_puzzle())
  expect player.press("Dr").contains("Press o to open it.")
  expect not player.press(down).contains("Press o to open it.")
  expect player.press("Do").contains("press r to replace D.")
  expect not player.press(down).contains("press r to replace D.")
}

test "she isn't told to open a cover when she may open no more" {
  var player = playing(chipped_puzzle(covers_allowed: 1))
  screen = player.press("DoBr")
  expect screen.contains("B is under its cover.") and not screen.contains("Press o")
}

type Pick = try_replacing(u8) | open_the_damage | open | other(u8)
type Picks = List<Pick> where it.size <= 12

// Returns the gear whose letter comes just before this text on the screen.
fn gear_before(screen: Str, text: Str) -> Size? {
  (before, some(_)) = screen.cut_text(text) else return none
  Size(Int(try before.bytes.last()) - Int('A'))
}

test "doing as the screen advises does what it says, to the gear that it names" (
  seed: u32,
  picks: Picks,
) {
  puzzle = puzzle_for(job: job_for(seed), seed)
  var player = playing(puzzle)
  for pick in picks {
    screen = player.press(match pick {
      :try_replacing(gear) => "{letter(gear % puzzle.train.gears.size)}r"
      :open_the_damage => "{letter(puzzle.fault.candidate.gear)}o"
      :open => "o"
      :other(key) => sample_keys[key % sample_keys.size]
    })

    var obedient = Player.new(player.app)
    if screen.contains("Press o to open it.") {
      gear = gear_before(screen, " is under its cover.") else panic("it names no gear")
      _ = obedient.press("o")
      expect obedient.app.bench.repair.look_at(gear) is not :hidden
    }

    if screen.cut_text("press r to replace ") is (_, some(name)) {
      _ = obedient.press("r")
      expect obedient.app.bench.repair.look_at(Int(name[0]) - Int('A')) is :replaced
    }
  }
}
