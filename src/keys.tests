// The different ways that terminals send a key, and what counts as "any key".
import ./player { Player, begin }

test "Backspace rubs out the figure on a terminal where it sends Ctrl-H" {
  var player = begin(job: 3, seed: 1)
  before = player.press("D")
  expect player.press("28").contains("┗turn 28━")
  expect player.press("\x08") == before
}

// Each of these is one key, in all the ways that terminals send it. Delete does as Backspace does.
const spellings: List<List<Text>> = [
  ["\x7f", "\x08", "\x1b[3~"],
  ["\x1b[A", "\x1bOA"],
  ["\x1b[B", "\x1bOB"],
  ["\x1b[C", "\x1bOC"],
  ["\x1b[D", "\x1bOD"],
]

test "a key does the same on the bench however the terminal sends it" {
  // She's typing a figure, winding, has been advised or refused, or has won.
  var before = begin(job: 1, seed: 42)
  _ = before.press(each("E1", "E1f", "E1r", "E1]", "E1or"))
  benches = each(spellings).map(bytes => {
    var player = Player.new(before.app)
    _ = player.press(bytes)
    player.app.bench
  })

  expect benches[0] != before.app.bench and benches.all(bench => bench == benches[0])
}

test "the keypad's keys count as any key, though tui has no names for them" {
  var player = begin(job: 3, seed: 1)
  bench = player.press("")
  expect player.press(each("?", "? ", "q")) != bench

  // These are its middle key on three terminals, that with Shift, and its 1 in application mode.
  expect player.press(each("\x1b[E", "\x1bOE", "\x1b[G", "\x1b[1;2E", "\x1bOq")) == bench
}

test "Ctrl-Z, Ctrl-L, a paste and a terminal's reports don't count as any key" {
  var player = begin(job: 3, seed: 1)
  before = player.press(each("?", "? ", "q"))
  bytes = each("\x1a", "\x0c", "\x1b[200~y\x1b[201~", "\x1b[I", "\x1b[?1;2c")
  expect player.press(bytes) == before and not player.session.has_quit()
}
