// The keys that aren't commands: asking to quit, closing the help, and those that a terminal keeps.
import ./app { App }
import ./player { Player }

const question = "Quit? Nothing is saved. Press y to quit, or any other key to go on."

fn begin(job: Int, seed: u32) -> Player { Player.new(App.new(seed, job)) }

// Lets this many tenths of a second pass, and returns the screen.
fn Player.wait(edit self, tenths: Int) -> Text {
  for _ in 0..tenths {
    @session.advance(100ms)
    _ = @press("")
  }

  @press("")
}

test "q asks first, and the key that declines does nothing else" {
  var player = begin(job: 3, seed: 1)
  before = player.press("D2")
  expect before.contains("┗turn 2━") and before.contains("Edda: “")
  expect player.reply_to("q") == question and not player.session.has_quit()
  expect player.press("7") == before
  after = player.press("8")
  expect after.contains("┗turn 28━")
  expect player.press("qq") == after and player.press("y") == after
  expect not player.session.has_quit()
  _ = player.press("qy")
  expect player.session.has_quit()
}

test "a wind waits while the question is up, and then goes on" {
  var player = begin(job: 7, seed: 3)
  _ = player.press("f")
  expect player.wait(5).contains(" step 5\n")
  expect player.reply_to("q") == question
  expect player.wait(20).contains(" step 5\n")
  expect player.reply_to("x") == "Winding forward…"
  expect player.wait(99).contains("stumbles at step 104, going forward.")
}
