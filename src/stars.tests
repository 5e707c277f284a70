// The stars that a job earns, and the job that follows it.
import random
import ./jobs
import ./player { begin, playing }
import ./samples { bent_puzzle, chipped_puzzle }
import ./words { letter }
import ./workshop

test "a mended toy earns stars, and n brings the next job" {
  (keys, stars) = each(("Dor", "★★★"), ("BoDor", "★★☆"), ("Deor", "★★☆"), ("BeoDor", "★☆☆"))
  var player = playing(chipped_puzzle())
  expect player.press("n").contains("Job 1    ★ 0")
  screen = player.press(keys)
  expect screen.contains(stars) and screen.contains("our kitchen")
  expect player.press("Een").contains("Job 2    ★ {stars.count("★")}")
}

test "a lost job shows the damage, earns nothing and is tried again" {
  var player = playing(bent_puzzle())
  expect player.press("Co").contains("┌ B ▒▒▒▒X┐")
  expect player.press("n").contains("Job 1    ★ 0    Covers to open: 2 of 2")
}

test "the stars add up over a day of jobs won and lost" (seed: u32, plans: [(Bool, Bool); 9]) {
  // The toys come from one stream of numbers, so the test can make the same ones.
  var player = begin(job: 1, seed), rng = random.new(seed), number = 1, total = 0
  for (loses, asks_edda) in plans {
    puzzle = workshop.make_puzzle(edit rng, jobs.job(number))
    gears = List.filled_by(puzzle.train.gears.size, gear => Size(gear))
    damaged = gears.filter(gear => puzzle.damaged_tooth(gear) is not none)
    sound = gears.filter(gear => not damaged.has(gear))
    if asks_edda { _ = player.press("{letter(damaged[0])}e") }
    for key in ["o", "r"] {
      for gear in if loses { sound } else { damaged } { _ = player.press("{letter(gear)}{key}") }
    }

    if not loses {
      total += if asks_edda { 2 } else { 3 }
    }

    expect player.press("").contains("Job {number}    ★ {total} ")
    if not loses { number += 1 }
    expect player.press("n").contains("Job {number}    ★ {total} ")
  }
}
