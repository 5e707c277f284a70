// Cranking, winding and marking clicks, on the screen.
import ./fault { Candidate, Direction }
import ./player { begin, down, left, playing, right }
import ./puzzle { Puzzle }
import ./samples { bent_puzzle, chipped_puzzle, worn_puzzle }
import ./train { Train }
import ./view { winding_beat }

test "the arrows crank, and a gear in a window turns with them" {
  var player = playing(chipped_puzzle())
  expect player.press(right.repeat(3)).contains("A ↻ →")
  expect player.press(left.repeat(6)).contains("A ↻ ←")
  expect player.press("").contains("step -3")
  expect player.press(left.repeat(21)).contains("Click! He stumbles at step -24, going back.")
}

test "he stumbles on the screen at the fault's clicks, and at no other step" {
  puzzle = each(chipped_puzzle(), bent_puzzle(), worn_puzzle())
  var player = playing(puzzle), step = 0
  for end in [200, -200, 0] {
    (direction, key) = if end > step { (Direction.forward, right) } else { (Direction.back, left) }
    while step != end {
      step += direction.delta
      clicks = puzzle.fault.clicks(puzzle.train, step, direction)
      expect player.press(key).contains("CLICK!") == clicks
    }
  }
}

test "winding stops at each click, and marks show the gap" {
  var player = playing(chipped_puzzle())
  expect player.press(" ").contains("You haven't heard a click yet")
  expect player.wind("f").contains("stumbles at step 24")
  _ = player.wind(" f")
  screen = player.press(" ")
  expect screen.contains("►{"─".repeat(23)}►") and screen.contains("your marks: 24.")
  _ = player.wind("b")
  expect player.press(" ").contains("◆{"─".repeat(23)}►")
}

test "winding gives up in a silent direction" {
  var player = playing(bent_puzzle())
  expect player.wind("f").contains("180 steps forward, and not one stumble")
  expect player.wind("b").contains("stumbles at step 164, going back")
}

test "winding reaches a click on its last step, and gives up there if there's none" {
  var train = Train.new(18)
  train.add_meshed(0, :right, 20)
  fault = Candidate { kind: :worn, gear: 1 }.engaged_at(train, 0) else panic("no teeth meet")
  var player = playing(Puzzle.offer(train, fault, [], 2))
  expect player.wind("b").contains("stumbles at step -180, going back")
  expect player.wind("AoBorb").contains("180 steps back, and not one stumble")
  expect player.app.bench.repair.step == -360
}

test "another command stops the winding" {
  var player = playing(chipped_puzzle())
  _ = player.press("f")
  player.session.advance(winding_beat)
  expect player.press("").contains("step 1")
  _ = player.press(down)
  player.session.advance(1s)
  expect player.press("").contains("step 1") and player.app.bench.winding is none
}

test "a mark goes on the last click, even after the crank has passed it" {
  var player = playing(chipped_puzzle())
  expect player.press("{right.repeat(30)} ").contains("Marked step 24.")
}

test "a mark lists only the last eight gaps" {
  var player = begin(job: 3, seed: 1)
  _ = player.line_after("fm".repeat(10))
  expect player.reply_to("")
    == "Marked step 139. Gaps between your marks: 7, 21, 7, 21, 7, 21, 7, 21."
}

test "the last click can be marked once he's mended, but not on the next toy" {
  var player = begin(job: 1, seed: 42)
  expect player.wind("f").contains("stumbles at step 3,")
  expect player.press("Eor").contains("Rat-a-tat-tat!")
  expect player.reply_to("m") == "Marked step 3. It takes two clicks to make a gap."
  expect player.reply_to("nm")
    == "You haven't heard a click yet. Press f or b to wind him until you do."
}

test "the tape keeps the crank and its gap in view, however far apart they are" {
  var player = playing(chipped_puzzle())
  screen = player.press("{right.repeat(24)} {right.repeat(480)} {left.repeat(1000)}")
  expect screen.count("►") == 2 and screen.contains("▲") and screen.contains("gap of 480")
}

test "the tape measures a gap in turns of a gear and of its driver" {
  var player = playing(chipped_puzzle())
  screen = player.press("{right.repeat(24)} {right.repeat(24)} B16")
  expect screen.contains("1 1/2 turns") and screen.contains(" 2 turns")
  expect screen.contains("┴{"─".repeat(15)}┴") and screen.contains("┴{"─".repeat(11)}┴")
}
