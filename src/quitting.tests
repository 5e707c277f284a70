// q asks before it quits, and declining changes nothing.
import extra/tui { Keystroke, Mods }
import ./player { Player, begin, keyboard, sample_keys }
import ./samples { job_for }

const question = "Quit? Nothing is saved. Press y to quit, or any other key to go on."

// Lets this many tenths of a second pass, and returns the screen.
fn Player.wait(edit self, tenths: Int) -> Text {
  for _ in 0..tenths {
    @session.advance(100ms)
    _ = @press("")
  }

  @press("")
}

test "q asks first, and the key that declines does nothing else" {
  var player = begin(job: 3, seed: 1)
  before = player.press("D2")
  expect before.contains("┗turn 2━") and before.contains("Edda: “")
  expect player.reply_to("q") == question and not player.session.has_quit()
  expect player.press("7") == before
  after = player.press("8")
  expect after.contains("┗turn 28━")
  expect player.press("qq") == after and player.press("y") == after
  expect not player.session.has_quit()
  _ = player.press("qy")
  expect player.session.has_quit()
}

test "a wind waits while she's asked about quitting, and then goes on" {
  var player = begin(job: 7, seed: 3)
  _ = player.press("f")
  expect player.wait(5).contains(" step 5\n")
  expect player.reply_to("q") == question
  expect player.wait(20).contains(" step 5\n")
  expect player.reply_to("x") == "Winding forward…"
  expect player.wait(99).contains("stumbles at step 104, going forward.")
}

test "q asks once the job is over too, and a mended drummer marches on" {
  (keys, is_mended) = each(("Eor", true), ("BoCoDo", false))
  var player = begin(job: 1, seed: 42)
  expect player.press(keys).contains("n next toy")
  expect player.reply_to("q") == question
  asking = player.press("")
  expect (player.wait(3) != asking) == is_mended
  _ = player.press("y")
  expect player.session.has_quit()
}

test "no one key on the bench ends the game" {
  // She's typing a figure, winding, back from declining to quit, or has won or lost.
  var before = begin(job: 1, seed: 42)
  _ = before.press(each("", "E1", "f", "qx", "Eor", "BoCoDo"))
  for stroke in keyboard(each(:plain, :shift, :alt, :ctrl)) {
    var player = Player.new(before.app)
    _ = player.strike(stroke)
    expect not player.session.has_quit()
  }
}

test "only y answers the question about quitting, and every other key just takes it away" {
  var player = begin(job: 3, seed: 1)
  before = player.press("Dr")
  bench = player.app.bench
  for stroke in keyboard(each(Mods.all)) {
    if stroke == Keystroke { key: :char('y') } { continue }
    expect player.reply_to("q") == question
    expect player.strike(stroke) == before and player.app.bench == bench
    expect not player.session.has_quit()
  }
}

// She presses a key of the game, and then perhaps slips onto q and declines with another.
data Turn { key: u8, declines_with: u8? }
type Turns = List<Turn> where it.size <= 24

test "a game goes just the same, however often she declines to quit" (seed: u32, turns: Turns) {
  var steady = begin(job: job_for(seed), seed), clumsy = Player.new(steady.app)
  for Turn { key, declines_with } in turns {
    _ = steady.press(sample_keys[key % sample_keys.size])
    _ = clumsy.press(sample_keys[key % sample_keys.size])
    if declines_with is some(other) and clumsy.app.focus is :bench {
      expect clumsy.reply_to("q") == question
      if clumsy.app.bench.repair.outcome() is not :mended { _ = clumsy.wait(2) }  // He'd march.
      _ = clumsy.press(sample_keys[other % sample_keys.size])
    }

    expect clumsy.wait(1) == steady.wait(1) and clumsy.app.bench == steady.app.bench
    expect not clumsy.session.has_quit()
  }
}
