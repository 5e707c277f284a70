// Opening covers and replacing gears, on the screen. A worn pair takes two of each.
import ./player { begin, playing }
import ./samples { bent_puzzle, chipped_puzzle, worn_puzzle }

test "opening the right cover shows the damage, and a new gear mends it" {
  var player = playing(chipped_puzzle())
  expect player.press("Dr").contains("D is under its cover")
  screen = player.press("o")
  expect screen.contains("D has a chipped tooth") and screen.contains("Covers to open: 1 of 2")
  expect player.press("r").contains("D was chipped: 1 click in each turn of 24 steps.")
  expect player.press("Bo").contains("This job is over")
}

test "running out of covers ends the job with the answer" {
  var player = playing(bent_puzzle())
  expect player.press("Co").contains("B was bent: 1 click in each turn of 16 steps, going back.")
}

test "two worn teeth are both drawn in their mesh when they click" {
  var player = playing(worn_puzzle())
  _ = player.wind("BoCof")
  expect player.press("C").contains("BX") and player.press("B").contains("XC")
  expect player.press("r").contains("Replace both")
  expect player.press("Cr")
    .contains("B and C were worn: 48 steps is 4 turns of B and 3 turns of C.")
}

test "the second worn gear doesn't send her looking for a third" {
  var player = playing(worn_puzzle())
  expect player.press("Bo")
    .contains("B has a worn tooth, so a gear that it meshes with has one too.")
  expect player.press(each("Co", "rCo")).contains("There it is: C has the other worn tooth.")
}

test "r on the first worn gear doesn't take away the click that leads to the second" {
  var player = begin(job: 7, seed: 3)
  expect player.reply_to("Do")
    == "D has a worn tooth, so a gear that it meshes with has one too. Crank to watch it come round."
  expect player.reply_to("r")
    == "Find D's worn partner first. A new gear now would hide the click. "
      + "Crank to watch it come round."
  screen = player.press("")
  expect screen.contains("Covers to open: 1 of 2") and screen.contains("┏ D ↺ ↑ X┓")
  expect player.wind("f").contains("stumbles at step 104,")
  expect player.wind("f").contains("stumbles at step 248,")
}

test "once both worn gears are found, one new gear stops the click and the second mends him" {
  var player = begin(job: 7, seed: 3)
  for keys in ["Dorf", "f"] { _ = player.wind(keys) }
  screen = player.press("Go")
  expect screen.contains("G has the other worn tooth.") and screen.contains("press r to replace G.")
  expect player.press("r").contains("A new G stops the click, but its worn partner")
  expect player.wind("f").contains("180 steps forward, and not one stumble")
  expect player.press("Dr").contains("Rat-a-tat-tat! ★★★")
}

test "an open cover on a sound gear doesn't count as finding the worn partner" {
  var player = begin(job: 5, seed: 0)
  expect player.press("CoBoCr")
    .contains("Find C's worn partner first. A new gear now would hide the click.")
  expect player.press("EoCrEr").contains("Rat-a-tat-tat! ★★☆")
}

test "a drummer who goes home stumbling really does stumble" {
  var player = begin(job: 7, seed: 3)
  expect player.press("DorEo").contains("he goes home stumbling.")
  expect player.press("Dr").contains("This job is over.")
  expect player.wind("f").contains("stumbles at step 104,")
}
