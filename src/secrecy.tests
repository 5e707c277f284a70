// A closed cover keeps its secret. Two toys with the same diagram and different faults have the
// same screen, colors and all, until the player has heard or uncovered a difference.
import ./fault { Candidate, Kind, candidates }
import ./player { playing, right, sample_keys }
import ./puzzle { Puzzle }
import ./repair { Click, Repair, Sight }
import ./samples { chipped_puzzle, fault_of, job_count, job_for, puzzle_for, sample_train }
import ./train { Train }
import ./words { letter }

// Returns the other toys that could have been offered with this one's diagram. Each has its damage
// in a mesh on the same step as this one does, so that many are still alike after a click.
fn lookalikes(puzzle: Puzzle) -> List<Puzzle> {
  Puzzle { train, fault, windows, covers_allowed } = puzzle
  step = List.filled_by(180, at => at + 1).first_where(at => fault.is_engaged(train, at))
    else panic("it never clicks")
  candidates(train).filter(candidate => candidate != fault.candidate).filter_map(candidate => {
    other = try candidate.engaged_at(train, step)
    some(Puzzle.offer(train, other, windows, covers_allowed) catch _ { return none })
  })
}

// Returns a toy with the diagram of `chipped_puzzle` and its click at step 24, but the fault on E.
fn twin_of_chipped_puzzle(kind: Kind) -> Puzzle {
  fault = Candidate { kind, gear: 4 }.engaged_at(sample_train(), 24) else panic("no tooth")
  Puzzle.offer(sample_train(), fault, [0], 2)
}

// What the player has heard and uncovered.
data Findings { last_click: Click?, sights: List<Sight> }

// Returns none once the job is over, when there's no secret to keep.
fn findings(repair: Repair) -> Findings? {
  if repair.outcome() is not :in_progress { return none }
  sights = List.filled_by(repair.gear_count(), gear => repair.look_at(gear))
  Findings { last_click: repair.last_click, sights }
}

// Presses each key on both toys, and expects the same frames for as long as the findings are the
// same, even in the middle of a winding. Returns whether that lasted to the end.
fn stay_alike(one_toy: Puzzle, other_toy: Puzzle, keys: [Str]) -> Bool {
  var one = playing(one_toy), other = playing(other_toy)
  for key in [""] + copy keys {
    var frames = (one.frame_after(key), other.frame_after(key))
    loop {
      known = findings(one.app.bench.repair)
      if known is none or known != findings(other.app.bench.repair) { return false }
      expect frames.0.runs() == frames.1.runs()
      if one.app.bench.winding is none { break }
      for _ in 0..25 {
        one.app.tick()
        other.app.tick()
      }

      frames = (one.frame_after(""), other.frame_after(""))
    }
  }

  true
}

fn keys_for(choices: [u8]) -> List<Text> {
  choices.first_items(40).map(choice => sample_keys[choice % sample_keys.size])
}

test "no gear gives its fault away, whatever is asked of it" {
  puzzle = puzzle_for(job: each(1..=job_count), seed: 0)
  others = lookalikes(puzzle)
  expect not others.is_empty()

  // Each gear is chosen, refused a replacement, pencilled, rubbed out and worked out by Edda.
  keys = List
    .filled_by(puzzle.train.gears.size, gear => "{letter(gear)}")
    .flat_map(name => [name, "r", "7", "\x7f", "e"])
  for other in others {
    expect stay_alike(puzzle, other, keys + ["n", "?", " ", " ", " "])
  }
}

test "no theory gives the fault away, if the evidence is the same" {
  other = twin_of_chipped_puzzle(each(:chipped, :bent))

  // Every theory is tried with no pencil, with a wrong one and with Edda's.
  pencil: List<Text> = each([], ["8", "d"], ["e"])
  keys = ["A", "B", "C", "D", "E"].flat_map(name => ["{name}"] + pencil + ["t", "t", "t"])
  expect stay_alike(chipped_puzzle(), other, ["f", " "] + keys)
}

test "neither a jump nor its refusal gives the fault away" {
  other = twin_of_chipped_puzzle(each(:chipped, :bent))

  // The suspect is one toy's damaged gear, and she stays short of the next click.
  keys = ["]", "f", " ", each("D", "E"), "t", "]", "8", "]", "]", "[", "t", "d", "[", "999", "]"]
  expect stay_alike(chipped_puzzle(), other, keys)
}

test "a sound gear that's uncovered tells nothing of the others" {
  puzzle = puzzle_for(job: each(5..=job_count), seed: 0)
  gears = List.filled_by(puzzle.train.gears.size, gear => Size(gear))
  hidden = gears.filter(gear => not puzzle.windows.has(gear))
  sound = hidden.first_where(gear => puzzle.damaged_tooth(gear) is none) else panic("none is sound")
  keys: List<Text> = ["{letter(sound)}", "o", "r"] + hidden.map(gear => "{letter(gear)}")
  for other in lookalikes(puzzle) {
    expect stay_alike(puzzle, other, keys) == (other.damaged_tooth(sound) is none)
  }
}

test "a click, and its mark, look the same whatever made it" {
  other = twin_of_chipped_puzzle(each(:chipped, :bent))
  expect stay_alike(chipped_puzzle(), other, ["f", " ", "D", "e", "E", "e", right, " "])
}

//  A 10 >< B 12 >< C 16
test "one worn gear doesn't show which of its neighbors is the other" {
  var train = Train.new(10)
  train.add_meshed(0, :right, 12)
  train.add_meshed(1, :right, 16)

  // The same tooth of B is in its mesh with A at step 20, and with C half a turn later.
  with_a = Candidate { kind: :worn, gear: 1 }.engaged_at(train, 20) else panic("no teeth meet")
  with_c = Candidate { kind: :worn, gear: 2 }.engaged_at(train, 26) else panic("no teeth meet")
  (one, other) = (Puzzle.offer(train, with_a, [], 2), Puzzle.offer(train, with_c, [], 2))
  look_round = ["A", "r", "e", "C", "r", "e", "B"]

  // B is refused a new gear, and then she cranks to step 19, just short of the first click.
  expect stay_alike(
    one,
    other,
    ["B", "o", right] + look_round + ["r"] + List.filled(18, right) + look_round,
  )
}

test "a chipped toy and a bent one look alike under any keys" (choices: List<u8>) {
  fault = fault_of(:bent, 4, tooth: 7)
  _ = stay_alike(chipped_puzzle(), Puzzle.offer(sample_train(), fault, [0], 2), keys_for(choices))
}

test "the workshop's toys look alike under any keys" (seed: u32, pick: u8, choices: List<u8>) {
  puzzle = puzzle_for(job: job_for(seed), seed)
  others = lookalikes(puzzle)
  if others.is_empty() { return }
  _ = stay_alike(puzzle, others[pick % others.size], keys_for(choices))
}
