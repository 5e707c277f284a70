// Choosing a gear, and pencilling in its turn and direction, by hand or with Edda's help.
import ./player { begin, down, playing, up }
import ./samples { chipped_puzzle }
import ./styles

test "a gear is chosen by arrow or by letter" {
  var player = playing(chipped_puzzle())
  expect player.press(up).contains("┏ E")
  expect player.press(down.repeat(2)).contains("┏ B")
  expect player.press("DZ").contains("┏ D")
}

test "a pencilled figure is the player's own, right or wrong" {
  var player = playing(chipped_puzzle())
  expect player.press("D123").contains("turn 123")
  expect player.press("4").contains("turn 4━")
  expect player.press("D07").contains("turn 7━")
  expect not player.press("\x7f").contains("turn 7")
  expect player.press("A5").contains("A is in plain sight")
  expect not player.app.bench.has_asked_edda
}

test "a figure goes on after the help or an early n, and a 0 at its start rubs it out" {
  var player = begin(job: 3, seed: 1)
  expect player.press("D1?x2").contains("┗turn 12━┛")
  expect player.press("n3").contains("┗turn 123┛")
  expect player.press("D0").contains("┗━━━━━━━━┛")
}

test "d pencils a hidden gear's direction, which Backspace leaves alone" {
  var player = begin(job: 7, seed: 3)
  expect player.reply_to("Ad") == "A is in plain sight, so its direction is already on the diagram."
  expect player.press("D16d").contains("┗turn 16━┛")
  screen = player.press("\x7f")
  expect screen.contains("┏ D ↻ ▒▒▒┓") and screen.contains("┗━━━━━━━━┛")
  expect player.press("d").contains("┏ D ↺ ▒▒▒┓")
  expect player.press("d").contains("┏ D ▒▒▒▒▒┓")
}

test "a direction is in pencil, until an open cover shows the real one" {
  var player = playing(chipped_puzzle())
  expect player.press("Ddd").contains("┏ D ↺ ▒▒▒┓") and player.style_of("↺") == styles.pencil
  expect player.press("o").contains("┏ D ↻ ↑ X┓")
}

test "Edda shows her working and pencils in the answer" {
  var player = playing(chipped_puzzle())
  expect player.press("Ae").contains("A is on the crank") and not player.app.bench.has_asked_edda
  expect player.press("Ce").contains("shares a shaft with B, so they both take 16 steps")
  screen = player.press("Ee")
  expect screen.contains("16 ÷ 8 × 15 = 30 steps") and screen.contains("turn 30")
  expect player.app.bench.has_asked_edda
}
