// Jumps to a theory's clicks with ] and [, and their refusals, on the screen.
import ./fault { Direction }
import ./jump
import ./player { Player, begin, finish_wind, left, playing, right, sample_keys }
import ./samples { bent_puzzle, job_for, puzzle_for }
import ./words { letter }

fn stumble(step: Int, way: Str) -> Text {
  "Click! He stumbles at step {step}, going {way}. Press Space to mark it."
}

// Returns the reply to a jump that has to leave the crank and the notebook alone.
fn Player.refusal_of(edit self, key: Str) -> Text {
  before = @app.bench
  reply = @reply_to(key)
  expect @step() == before.repair.step and @app.bench.notebook == before.notebook
  reply
}

test "] jumps to the theory's next click with no wait, and for free" {
  var player = begin(job: 7, seed: 3)
  expect player.line_after("fmD16G36ttt") == "D and G worn? It fits so far."
    and player.step() == 104
  expect player.reply_to("]") == stumble(248, "forward")
  expect player.step() == 248 and player.press("").contains("CLICK!")
  expect player.reply_to("m") == "Marked step 248. Gaps between your marks: 144."
  expect player.press("DoGorDr").contains("★★★")
}

test "[ jumps back, and the silences on the way are evidence" {
  var player = begin(job: 7, seed: 3)
  _ = player.line_after("fmD16G36ttt")
  expect player.reply_to("[") == stumble(-40, "back")
  expect player.line_after("B15t") == "B chipped? No: he was silent at step -31, going back."
}

test "a jump that lands in silence refutes its theory, which can still jump" {
  var player = begin(job: 1, seed: 42)
  expect player.line_after("fmE6t") == "E chipped? It fits so far." and player.step() == 3
  expect player.reply_to("]") == "No click at step 9, going forward."
  expect not player.press("").contains("CLICK!")
  expect player.line_after("") == "E chipped? No: he was silent at step 9, going forward."
  expect player.reply_to("]") == stumble(15, "forward")
}

test "jumps follow a limp, from a click or from between two" {
  var player = begin(job: 3, seed: 1)
  _ = player.line_after("fmfmD28t")
  expect player.app.bench.notebook.marks.map(mark => mark.step) == [6, 27]
  for step in [34, 55] { expect player.reply_to("]") == stumble(step, "forward") }
  for step in [34, 27] { expect player.reply_to("[") == stumble(step, "back") }
  _ = player.press(right)
  expect player.step() == 28
  expect player.reply_to("[") == stumble(27, "back")
}

test "a bent tooth's theory jumps only the way that it catches" {
  var player = begin(job: 4, seed: 0)
  expect player.line_after("bmB16ttdd") == "B bent? It fits so far." and player.step() == -15
  expect player.refusal_of("]") == "That theory has no click going forward."
  expect player.reply_to("[") == stumble(-31, "back")
  _ = player.line_after("dd999")
  expect player.refusal_of("[") == "That theory has no click going back."
}

test "a jump may be 180 steps, and no longer" {
  var player = begin(job: 4, seed: 0)
  _ = player.line_after("bmH181t")
  expect player.refusal_of(each("]", "["))
    == "That theory's next click is more than 180 steps away."
  expect player.step() == -15
  expect player.reply_to("180]") == "No click at step 165, going forward."
}

test "a real click within reach doesn't save a jump that's too long" {
  var player = begin(job: 1, seed: 42)
  _ = player.line_after("fmE181t")
  expect player.refusal_of(each("]", "["))
    == "That theory's next click is more than 180 steps away."
}

test "a jump needs clicks on the tape, and works until the job is over" {
  var player = begin(job: 7, seed: 3)
  expect player.refusal_of("]") == "Get a theory's clicks on the tape first." and player.step() == 0
  _ = player.line_after("fmGttt")
  expect player.refusal_of("]") == "Get a theory's clicks on the tape first."
  expect player.reply_to("DoGor]") == "No click at step 248, going forward."
  expect player.line_after("") == "D and G worn? It fits so far."
  _ = player.line_after("Dr")
  expect player.refusal_of("]") == "This job is over. Press n for another toy."
}

test "no verdict that asks for more allows a jump, and nor does a lost job" {
  var player = begin(job: 3, seed: 1)
  _ = player.line_after(each("D28t", "fmD30t", "fmD28tt"))
  expect player.refusal_of("[") == "Get a theory's clicks on the tape first."

  var loser = playing(bent_puzzle())
  _ = loser.line_after("bmB16tCo")
  expect loser.refusal_of("[") == "This job is over. Press n for another toy."
}

test "a jump stops a wind and ends a figure, even if it's refused" {
  (keys, step) = each(("fmE12t", 15), ("fmE", 4))
  var player = begin(job: 1, seed: 42)
  _ = player.line_after(keys)
  _ = player.press("f")
  player.app.tick()
  _ = player.press("]")
  expect player.app.bench.winding is none and player.step() == step
  expect player.press("6]8").contains("┗turn 8━")
}

test "a click that stops a jump isn't a silence, so the real fault still fits" {
  var player = begin(job: 1, seed: 42)
  _ = player.line_after("fmE24t")
  (key, step, way) = each(("]", 15, "forward"), ("[", -9, "back"))
  expect player.reply_to(key) == stumble(step, way)
  expect player.line_after("12") == "E chipped? It fits so far."
}

test "a click that stops a jump can be marked, even after the next jump has landed in silence" {
  var player = begin(job: 1, seed: 42)
  _ = player.line_after("fmE18t]")
  expect player.reply_to("]") == "No click at step 21, going forward."
  expect player.reply_to("m") == "Marked step 15. Gaps between your marks: 12."
}

test "a jump stops at a click that its theory misses, which counts once it's marked" {
  var player = begin(job: 4, seed: 6)
  expect player.line_after("bmF24ttdd") == "F bent? It fits so far." and player.step() == -10
  expect player.reply_to("[") == stumble(-22, "back")
  expect player.step() == -22 and player.press("").contains("CLICK!")
  expect player.line_after("") == "F bent? It fits so far."
  expect player.line_after("m") == "F bent? No: it misses the click at step -10, going back."
}

test "the steps that a jump stopped short of aren't evidence until the next jump reaches them" {
  var player = begin(job: 1, seed: 42)
  _ = player.line_after("fmE18t")
  expect player.reply_to("]") == stumble(15, "forward")
  expect player.line_after("") == "E chipped? It fits so far."
  expect player.reply_to("]") == "No click at step 21, going forward."
  expect player.line_after("") == "E chipped? No: he was silent at step 21, going forward."
}

test "a worn pair's theory doesn't jump over every other click" {
  var player = begin(job: 5, seed: 0)
  expect player.line_after("fmFeGettt") == "F and G worn? It fits so far." and player.step() == 44
  expect player.reply_to("]") == stumble(104, "forward")
  expect player.line_after("m")
    == "F and G worn? No: it misses the click at step 104, going forward."
}

test "a jump doesn't pass a real click when one mark has lined a limp up the wrong way" {
  var player = begin(job: 3, seed: 1)
  expect player.line_after("fmD28t") == "D chipped? It fits so far." and player.step() == 6
  expect player.reply_to("[") == stumble(-1, "back")
  expect player.line_after("m") == "D chipped? It fits so far."
}

test "with one mark, a limp's true theory may point at a silent step, and still fits" {
  var player = begin(job: 3, seed: 1)
  expect player.line_after("fmD28t") == "D chipped? It fits so far." and player.step() == 6
  expect player.reply_to("]") == "No click at step 13, going forward."
  expect player.line_after("") == "D chipped? It fits so far."
  expect player.reply_to("]") == stumble(27, "forward") and player.press("").contains("CLICK!")
}

// A theory on any gear, with any figure in place of Edda's.
data Guess { gear: u8, figure: u8?, presses: u8 }

fn Guess.keys(self, gear_count: Size) -> Text {
  figure = if @figure is some(number) { "{number}" } else { "" }
  "{letter(@gear % gear_count)}e{figure}{"t".repeat(1 + @presses % 3)}"
}

const crank_keys = ["]", "[", "f", "b", right, left]

test "however she moves the crank, she's shown each click that it reaches, and can mark no other" (
  seed: u32,
  rounds: [(Guess, [u8; 3]); 4],
) {
  toy = puzzle_for(job: job_for(seed), seed)
  var player = playing(toy), shown = Set<Int>()
  keys = ["f", "m", "b", "m"] + rounds.flat_map(((guess, moves)) => {
    [guess.keys(toy.train.gears.size)]
      + moves.flat_map(move => ["{crank_keys[move % crank_keys.size]}", "m"])
  })

  for key in keys {
    from = player.step()
    _ = player.press(key)
    finish_wind(edit player.app)
    way: Direction = if from < player.step() { :forward } else { :back }
    for steps in 1..=(player.step() - from).abs() {
      step = from + steps * way.delta
      if not toy.fault.clicks(toy.train, step, way) { continue }
      expect player.reply_to("") == stumble(step, way.name) and player.press("").contains("CLICK!")
      shown.add(step)
    }

    expect player.app.bench.notebook.marks.all(mark => shown.has(mark.step))
  }
}

test "a jump's refusal goes at the next command" {
  var player = begin(job: 4, seed: 0)
  _ = player.line_after("bmH181t")
  expect player.refusal_of("]") == "That theory's next click is more than 180 steps away."
  expect player.reply_to("1") == ""

  player = begin(job: 4, seed: 0)
  _ = player.line_after("bm")
  expect player.refusal_of("]") == "Get a theory's clicks on the tape first."
  expect player.reply_to("B") == ""
  _ = player.line_after("16ttdd")
  expect player.refusal_of("]") == "That theory has no click going forward."
  expect player.reply_to("d") == ""
}

// Her keys are mostly those that a refusal depends on.
const theory_keys = [
  "]",
  "[",
  "]",
  "[",
  "t",
  "d",
  "e",
  "1",
  "999",
  "\x7f",
  "\t",
  "m",
  "o",
  "r",
  "n",
  right,
  left,
]

type Choices = List<u8> where it.size <= 30

test "whenever the screen says why she can't jump, that's still what the jump would say" (
  seed: u32,
  guess: Guess,
  choices: Choices,
) {
  var player = begin(job: job_for(seed), seed), last_jump = Direction.forward
  _ = player.line_after("fmbm" + guess.keys(player.app.bench.repair.gear_count()))
  for choice in choices {
    key = theory_keys[choice % theory_keys.size]
    if key is "]" | "[" {
      last_jump = if key == "]" { :forward } else { :back }
    }

    reply = player.reply_to(key)
    if jump.Refusal.all.any(refusal => reply.contains(words.jump_refused(refusal, last_jump))) {
      var again = Player.new(player.app)
      expect again.refusal_of(if last_jump is :forward { "]" } else { "[" }) == reply
    }
  }
}

test "after a jump's refusal, each command says just what it would have said on a blank line" {
  var player = begin(job: 4, seed: 0)
  _ = player.line_after(each("bm]", "bmH181t]", "bmB16ttdd]", "bmB16ttd["))
  refusal = player.reply_to("")
  expect player.reply_to(each("n", "?x", "qx")) == refusal  // These aren't commands here.
  for key in sample_keys.filter(key => key is not ("n" | "?")) {
    // A wind that's stopped before its first step leaves nothing but a blank line.
    var refused = Player.new(player.app), blank = Player.new(player.app)
    expect refused.press(key) == blank.press("f" + key)
  }
}

test "a jump's refusal outlasts the next command if it says that the job is over" {
  var player = begin(job: 1, seed: 42)
  expect player.reply_to("Eor]A") == "This job is over. Press n for another toy."
}
