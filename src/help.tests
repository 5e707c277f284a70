// Opening the help, turning its page and closing it.
import extra/tui { Keystroke, Mods }
import ./player { begin, keyboard, playing, up }
import ./samples { chipped_puzzle }

test "? shows the help, and the key that closes it does nothing else" {
  var player = playing(chipped_puzzle())
  expect player.press("D?").contains("and limps if it's a corner.")
  expect player.press("o").contains("Covers to open: 2 of 2") and player.app.focus is :bench
  _ = player.press("?\x03")
  expect player.session.has_quit()
}

test "Space turns to the help on theories, and any key closes that" {
  var player = playing(chipped_puzzle())
  bench = player.press("D")
  expect player.press("?").contains("t tests a theory on a gear, and d pencils in its direction.")
  screen = player.press(" ")
  expect screen.contains("t steps the chosen gear through chipped, bent, worn with its driver\n")
  expect screen.contains("d steps a hidden gear through ↻, ↺ and blank: the way that it turns\n")
  expect screen.contains("] jumps the crank forward to the next of those, and [ jumps back,\n")
  expect screen.contains("up to 180 steps. A real click stops it sooner, and silences count.\n")
  expect player.press(each(" ", "o", "t", "]")) == bench
}

test "the help says when Edda costs a star" {
  var player = playing(chipped_puzzle())
  expect player.press("?").contains("That costs a star only for a hidden gear.")
}

test "q only closes the help, and doesn't ask to quit" {
  var player = begin(job: 3, seed: 1)
  bench = player.press("")
  expect player.press(each("?qy", "? qy")) == bench and not player.session.has_quit()
}

test "Shift-Tab, Shift-→, Alt-x and Ctrl-A close either page of the help" {
  var player = begin(job: 3, seed: 1)
  bench = player.press("")
  expect player.press(each("?", "? ")).contains("goes back to the bench.")
  expect player.press(each("\x1b[Z", "\x1b[1;2C", "\x1bx", "\x01")) == bench
  expect player.app.bench.selected == 0 and player.app.bench.repair.step == 0
}

test "Backspace as Ctrl-H closes the help, and leaves the figure alone" {
  var player = begin(job: 3, seed: 1)
  bench = player.press("D28\x0828")
  expect bench.contains("┗turn 28━") and player.press("?\x08") == bench
}

test "every key closes the help and does nothing else, but for Space on its first page" {
  var player = begin(job: 3, seed: 1)
  before = player.press("D28f")
  bench = player.app.bench
  opening = each("?", "? ")
  for stroke in keyboard(each(Mods.all)) {
    if opening == "?" and stroke == Keystroke { key: :char(' ') } { continue }
    expect player.press(opening).contains("goes back to the bench.")
    expect player.strike(stroke) == before and player.app.bench == bench
    expect not player.session.has_quit()
  }
}
