import ./fault { Candidate }
import ./samples { fault_of, sample_train }

test "a hidden fault with a rhythm of its own is offered" {
  puzzle = Puzzle.offer(sample_train(), fault_of(:chipped, 3, 7), [0], 1)
  expect puzzle.damaged_tooth(3) == 7 and puzzle.damaged_tooth(2) is none
}

test "a fault that sounds like another candidate isn't offered" {
  fault = Candidate { kind: :worn, gear: 3 }.engaged_at(sample_train(), 0) else panic("no teeth")
  expect Puzzle.offer(sample_train(), fault, [0], 2) fails :mistakable
}

test "worn teeth that never meet aren't offered" {
  var train = Train.new(12)
  train.add_meshed(0, :right, 16)
  expect Puzzle.offer(train, fault_of(:worn, 1, 4, 10), [], 2) fails :silent
  expect Puzzle.offer(train, fault_of(:worn, 1, 4, 9), [], 2).covers_allowed == 2
}

test "a fault that's impossible, visible, out of reach or too slow isn't offered" {
  train = sample_train()
  expect Puzzle.offer(train, fault_of(:chipped, 3, 12), [0], 1) fails :no_such_teeth
  expect Puzzle.offer(train, fault_of(:chipped, 3), [0, 3], 1) fails :in_plain_sight
  expect Puzzle.offer(train, fault_of(:worn, 4), [2], 2) fails :in_plain_sight
  expect Puzzle.offer(train, fault_of(:worn, 4), [0], 1) fails :too_few_covers
  expect Puzzle.offer(train, fault_of(:worn, 4), [0], 2) fails :too_slow
}

test "a rhythm of 180 steps is offered, and one of 182 isn't" {
  (first, second, is_offered) = each((18, 20, true), (14, 26, false))
  var train = Train.new(first)
  train.add_meshed(0, :right, second)
  fault = Candidate { kind: :worn, gear: 1 }.engaged_at(train, 179) else panic("no teeth")
  if is_offered {
    expect Puzzle.offer(train, fault, [], 2) succeeds
  } else {
    expect Puzzle.offer(train, fault, [], 2) fails :too_slow
  }
}

test "a corner that isn't a quarter turn isn't offered, since the true theory wouldn't fit" {
  var train = Train.new(12)
  train.add_meshed(0, :right, 10)
  train.add_meshed(1, :bottom, 16)
  expect Puzzle.offer(train, fault_of(:chipped, 1), [], 2) fails :skewed_mesh
}
