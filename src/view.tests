// The screen as a whole: that everything fits, and how the drummer moves.
import ./jobs
import ./player { begin, down, finish_wind, playing, right, sample_keys }
import ./samples { bent_puzzle, chipped_puzzle, job_count, job_for }

test "the diagram gives every tooth count, and a turn only where the gear shows" {
  var player = playing(chipped_puzzle())
  screen = player.press("")
  expect screen.contains("┃12 teeth┃><│16 teeth│══│ 8 teeth│><│15 teeth│")
  expect screen.contains("turn 12") and not screen.contains("turn 16")
}

test "every job's story and tip fit on the screen" {
  number = each(1..=job_count)
  var player = begin(job: number, seed: 1)
  screen = player.press("")
  expect screen.contains("{jobs.job(number).story}”")
  expect " {jobs.job(number).owner}: “{jobs.job(number).thanks}”".char_count() <= width
  expect screen.contains("“{jobs.job(number).tip}”") and screen.contains("learn how it's done")
}

test "the key bar shows t, and still fits" {
  var player = begin(job: 1, seed: 42)
  expect player.press("").lines()[23]
    == " ←→ crank  f b wind  m mark  ↑↓ gear  t test  o open  r replace  ? help  q quit"
}

test "a larger terminal has the same screen in its middle" {
  var player = begin(job: 1, seed: 42)
  var expected = Frame.new((100, 30))
  expected.put_frame(10, 3, player.frame_after(""))
  player.session.resize((100, 30))
  expect player.frame_after("").runs() == expected.runs()
}

test "the drummer beats time with the crank, and stumbles only on a click" {
  var player = playing(chipped_puzzle())
  expect player.press("").contains("(o.o)  o")
  expect player.press(right.repeat(3)).contains("o  (o.o)")
  expect not player.press(right.repeat(20)).contains("CLICK!")
  expect player.press(right).contains("CLICK!")
  expect not player.press(right).contains("CLICK!")
}

test "a mended drummer marches by himself" {
  var player = playing(chipped_puzzle())
  expect player.press("Dor").contains("(o.o)  o")
  for _ in 0..3 {
    player.session.advance(marching_beat)
    _ = player.press("")
  }

  expect player.press("").contains("o  (o.o)")
}

test "a drummer who's still broken doesn't march" {
  var player = playing(bent_puzzle())
  screen = player.press("Co")
  for _ in 0..3 {
    player.session.advance(marching_beat)
    expect player.press("") == screen
  }
}

test "whatever is pressed, every mark is a click and every message fits" (
  seed: u32,
  choices: List<u8>,
) {
  var player = begin(job: job_for(seed), seed)
  for choice in choices.first_items(40) {
    _ = player.press(sample_keys[choice % sample_keys.size])
    finish_wind(edit player.app)
    expect tui.wrap([tui.Run { text: player.app.bench.remark.text() }], width - 2).size <= 2
  }

  // Opening covers until the job ends reveals the fault. A worn pair takes two rounds to replace.
  _ = player.press("A{"{down}or".repeat(22)}")
  repair = player.app.bench.repair
  fault = repair.revealed_fault() else panic("the job didn't end")
  for mark in player.app.bench.notebook.marks {
    expect not mark.going_forward or fault.clicks(repair.train(), mark.step, :forward)
    expect not mark.going_back or fault.clicks(repair.train(), mark.step, :back)
  }
}
