// The game waits in a terminal that's too small, and can still be quit.
import ./player { Player, begin, playing, sample_keys }
import ./samples { bent_puzzle, chipped_puzzle, job_for }
import ./view { marching_beat }

test "a small terminal gets a note, and can still quit" {
  var player = playing(chipped_puzzle())
  player.session.resize(each((79, 24), (80, 23)))
  expect player.press("").contains("This needs 80 × 24")
  _ = player.press("q")
  expect player.session.has_quit()
}

test "q quits in a small terminal, even if the help was open" {
  var player = playing(chipped_puzzle())
  _ = player.press("?")
  player.session.resize((70, 24))
  expect player.press("").contains("or press q")
  _ = player.press("q")
  expect player.session.has_quit()
}

test "a job can't be lost while the terminal is too small" {
  var player = playing(bent_puzzle())
  player.session.resize((70, 24))
  expect player.press("Co").contains("This needs 80 × 24")
  player.session.resize((80, 24))
  expect player.press("").contains("Covers to open: 1 of 1")
}

test "the question about quitting waits in a small terminal, where q still quits at once" {
  var player = begin(job: 3, seed: 1)
  asking = player.press("q")
  player.session.resize((70, 24))
  _ = player.press("yx")
  player.session.resize((80, 24))
  expect player.press("") == asking and not player.session.has_quit()
  player.session.resize((70, 24))
  _ = player.press("q")
  expect player.session.has_quit()
}

fn Player.type_keys(edit self, choices: [u8]) {
  for choice in choices.first_items(20) {
    _ = @press(sample_keys[choice % sample_keys.size])
    @session.advance(marching_beat)
    _ = @press("")
  }
}

test "the game waits, just as it was, until the terminal is large enough again" (
  seed: u32,
  seen: List<u8>,
  unseen: List<u8>,
) {
  var player = begin(job: job_for(seed), seed)
  player.type_keys(seen)
  before = player.frame_after("").runs()

  player.session.resize(each((79, 24), (80, 23)))
  player.type_keys(unseen)
  player.session.resize((80, 24))
  expect player.frame_after("").runs() == before

  player.session.resize((1, 1))
  _ = player.press("q")
  expect player.session.has_quit()
}
