// The keys that aren't commands: asking to quit, closing the help, and those that a terminal keeps.
import extra/tui { Key, Keystroke, Mods }
import ./player { Player, begin, sample_keys }
import ./samples { job_for }

const question = "Quit? Nothing is saved. Press y to quit, or any other key to go on."

// Lets this many tenths of a second pass, and returns the screen.
fn Player.wait(edit self, tenths: Int) -> Text {
  for _ in 0..tenths {
    @session.advance(100ms)
    _ = @press("")
  }

  @press("")
}

const named_keys: List<Key> = [
  :enter,
  :tab,
  :backspace,
  :escape,
  :up,
  :down,
  :left,
  :right,
  :home,
  :end,
  :page_up,
  :page_down,
  :insert,
  :delete,
  :function(1),
  :function(12),
  :char('é'),
]

// Returns each key of a keyboard with these modifiers, apart from Ctrl-C, Ctrl-Z and Ctrl-L.
fn keyboard(mods: Mods) -> List<Keystroke> {
  keys = named_keys + List.filled_by(95, at => Key.char(Char(u8(' ') + u8(at))))
  keys
    .filter(key => not (mods is :ctrl and key is :char('c' | 'z' | 'l')))
    .map(key => Keystroke { key, mods })
}

// Returns the text on the screen after this keystroke.
fn Player.strike(edit self, stroke: Keystroke) -> Text {
  @session.send_event(:key(stroke.key, stroke.mods))
  @press("")
}

test "q asks first, and the key that declines does nothing else" {
  var player = begin(job: 3, seed: 1)
  before = player.press("D2")
  expect before.contains("┗turn 2━") and before.contains("Edda: “")
  expect player.reply_to("q") == question and not player.session.has_quit()
  expect player.press("7") == before
  after = player.press("8")
  expect after.contains("┗turn 28━")
  expect player.press("qq") == after and player.press("y") == after
  expect not player.session.has_quit()
  _ = player.press("qy")
  expect player.session.has_quit()
}

test "a wind waits while the question is up, and then goes on" {
  var player = begin(job: 7, seed: 3)
  _ = player.press("f")
  expect player.wait(5).contains(" step 5\n")
  expect player.reply_to("q") == question
  expect player.wait(20).contains(" step 5\n")
  expect player.reply_to("x") == "Winding forward…"
  expect player.wait(99).contains("stumbles at step 104, going forward.")
}

test "q asks once the job is over too, and a mended drummer marches on" {
  (keys, is_mended) = each(("Eor", true), ("BoCoDo", false))
  var player = begin(job: 1, seed: 42)
  expect player.press(keys).contains("n next toy")
  expect player.reply_to("q") == question
  asking = player.press("")
  expect (player.wait(3) != asking) == is_mended
  _ = player.press("y")
  expect player.session.has_quit()
}

test "in the help, q only closes it" {
  var player = begin(job: 3, seed: 1)
  bench = player.press("")
  expect player.press(each("?qy", "? qy")) == bench and not player.session.has_quit()
}

test "a question that a small terminal hides waits too, and q still quits at once" {
  var player = begin(job: 3, seed: 1)
  asking = player.press("q")
  player.session.resize((70, 24))
  _ = player.press("yx")
  player.session.resize((80, 24))
  expect player.press("") == asking and not player.session.has_quit()
  player.session.resize((70, 24))
  _ = player.press("q")
  expect player.session.has_quit()
}

test "no one key on the bench ends the game" {
  // She's typing a figure, winding, back from declining to quit, or has won or lost.
  var before = begin(job: 1, seed: 42)
  _ = before.press(each("", "E1", "f", "qx", "Eor", "BoCoDo"))
  for stroke in keyboard(each(:plain, :shift, :alt, :ctrl)) {
    var player = Player.new(before.app)
    _ = player.strike(stroke)
    expect not player.session.has_quit()
  }
}

test "only y answers the question, and every other key just takes it away" {
  var player = begin(job: 3, seed: 1)
  before = player.press("Dr")
  bench = player.app.bench
  for stroke in keyboard(each(Mods.all)) {
    if stroke == Keystroke { key: :char('y') } { continue }
    expect player.reply_to("q") == question
    expect player.strike(stroke) == before and player.app.bench == bench
    expect not player.session.has_quit()
  }
}

// She presses a key of the game, and then perhaps slips onto q and declines with another.
data Turn { key: u8, declines_with: u8? }
type Turns = List<Turn> where it.size <= 24

test "a game goes just the same, however often she declines to quit" (seed: u32, turns: Turns) {
  var steady = begin(job: job_for(seed), seed), clumsy = Player.new(steady.app)
  for Turn { key, declines_with } in turns {
    _ = steady.press(sample_keys[key % sample_keys.size])
    _ = clumsy.press(sample_keys[key % sample_keys.size])
    if declines_with is some(other) and clumsy.app.help_page is none {
      expect clumsy.reply_to("q") == question
      if clumsy.app.bench.repair.outcome() is not :mended { _ = clumsy.wait(2) }  // He'd march.
      _ = clumsy.press(sample_keys[other % sample_keys.size])
    }

    expect clumsy.wait(1) == steady.wait(1) and clumsy.app.bench == steady.app.bench
    expect not clumsy.session.has_quit()
  }
}

test "Backspace rubs out the figure on a terminal where it sends Ctrl-H" {
  var player = begin(job: 3, seed: 1)
  before = player.press("D")
  expect player.press("28").contains("┗turn 28━")
  expect player.press("\x08") == before
}

// Each of these is one key, in all the ways that terminals send it. Delete does as Backspace does.
const spellings: List<List<Text>> = [
  ["\x7f", "\x08", "\x1b[3~"],
  ["\x1b[A", "\x1bOA"],
  ["\x1b[B", "\x1bOB"],
  ["\x1b[C", "\x1bOC"],
  ["\x1b[D", "\x1bOD"],
]

test "a key does the same on the bench however the terminal sends it" {
  // She's typing a figure, winding, has been advised or refused, or has won.
  var before = begin(job: 1, seed: 42)
  _ = before.press(each("E1", "E1f", "E1r", "E1]", "E1or"))
  benches = each(spellings).map(bytes => {
    var player = Player.new(before.app)
    _ = player.press(bytes)
    player.app.bench
  })

  expect benches[0] != before.app.bench and benches.all(bench => bench == benches[0])
}

test "Shift-Tab, Shift-→, Alt-x and Ctrl-A close either page of the help" {
  var player = begin(job: 3, seed: 1)
  bench = player.press("")
  expect player.press(each("?", "? ")).contains("goes back to the bench.")
  expect player.press(each("\x1b[Z", "\x1b[1;2C", "\x1bx", "\x01")) == bench
  expect player.app.bench.selected == 0 and player.app.bench.repair.step == 0
}

test "and so does Backspace as Ctrl-H, which leaves the figure alone" {
  var player = begin(job: 3, seed: 1)
  bench = player.press("D28\x0828")
  expect bench.contains("┗turn 28━") and player.press("?\x08") == bench
}

test "every key closes the help and does nothing else, but for Space on its first page" {
  var player = begin(job: 3, seed: 1)
  before = player.press("D28f")
  bench = player.app.bench
  opening = each("?", "? ")
  for stroke in keyboard(each(Mods.all)) {
    if opening == "?" and stroke == Keystroke { key: :char(' ') } { continue }
    expect player.press(opening).contains("goes back to the bench.")
    expect player.strike(stroke) == before and player.app.bench == bench
    expect not player.session.has_quit()
  }
}

test "the keypad's keys count as any key too, though tui has no names for them" {
  var player = begin(job: 3, seed: 1)
  bench = player.press("")
  expect player.press(each("?", "? ", "q")) != bench

  // These are its middle key on three terminals, that with Shift, and its 1 in application mode.
  expect player.press(each("\x1b[E", "\x1bOE", "\x1b[G", "\x1b[1;2E", "\x1bOq")) == bench
}

test "Ctrl-Z, Ctrl-L, a paste and a terminal's reports don't" {
  var player = begin(job: 3, seed: 1)
  before = player.press(each("?", "? ", "q"))
  bytes = each("\x1a", "\x0c", "\x1b[200~y\x1b[201~", "\x1b[I", "\x1b[?1;2c")
  expect player.press(bytes) == before and not player.session.has_quit()
}
