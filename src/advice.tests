// The advice that follows o and r is true, and goes at the next command.
import ./player { Player, begin, down, playing, sample_keys }
import ./samples { chipped_puzzle, job_for, puzzle_for }
import ./words { letter }

test "advice about one gear doesn't stay when another is chosen" {
  var player = playing(chipped_puzzle())
  expect player.press("Dr").contains("Press o to open it.")
  expect not player.press(down).contains("Press o to open it.")
  expect player.press("Do").contains("press r to replace D.")
  expect not player.press(down).contains("press r to replace D.")
}

test "advice goes at the next command, and the message above it stays until there's another" {
  var player = begin(job: 1, seed: 42)
  expect player.press("Er").lines()[21..23] == [" E is under its cover.", " Press o to open it."]
  expect player.press("B").lines()[21..23] == [" E is under its cover.", ""]
  expect player.press("r").lines()[21..23] == [" B is under its cover.", " Press o to open it."]
  expect player.reply_to("]") == "Get a theory's clicks on the tape first."
}

test "she isn't told to open a cover when she may open no more" {
  var player = playing(chipped_puzzle(covers_allowed: 1))
  screen = player.press("DoBr")
  expect screen.contains("B is under its cover.") and not screen.contains("Press o")
}

type Pick = try_replacing(u8) | open_the_damage | open | other(u8)
type Picks = List<Pick> where it.size <= 12

// Returns the gear whose letter comes just before this text on the screen.
fn gear_before(screen: Str, text: Str) -> Size? {
  (before, some(_)) = screen.cut_text(text) else return none
  Size(Int(try before.bytes.last()) - Int('A'))
}

test "doing as the screen advises does what it says, to the gear that it names" (
  seed: u32,
  picks: Picks,
) {
  puzzle = puzzle_for(job: job_for(seed), seed)
  var player = playing(puzzle)
  for pick in picks {
    screen = player.press(match pick {
      :try_replacing(gear) => "{letter(gear % puzzle.train.gears.size)}r"
      :open_the_damage => "{letter(puzzle.fault.candidate.gear)}o"
      :open => "o"
      :other(key) => sample_keys[key % sample_keys.size]
    })

    var obedient = Player.new(player.app)
    if screen.contains("Press o to open it.") {
      gear = gear_before(screen, " is under its cover.") else panic("it names no gear")
      _ = obedient.press("o")
      expect obedient.app.bench.repair.look_at(gear) is not :hidden
    }

    if screen.cut_text("press r to replace ") is (_, some(name)) {
      _ = obedient.press("r")
      expect obedient.app.bench.repair.look_at(Int(name[0]) - Int('A')) is :replaced
    }
  }
}
