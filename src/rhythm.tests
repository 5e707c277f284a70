import ./fault { Kind }
import ./samples { sample_train }

fn distances(kind: Kind, gear: Size) -> List<Int> {
  train = sample_train()
  var found = List<Int>()
  for distance in 1..=50 {
    if has_clicks_apart(train, Candidate { kind, gear }, distance) { found.push(distance) }
  }

  found
}

test "one mesh gives an even beat, and two give a limp" {
  expect distances(:chipped, 1) == [16, 32, 48]
  expect distances(:chipped, 2) == [4, 12, 16, 20, 28, 32, 36, 44, 48]
}

test "a worn pair repeats when both gears have made whole turns" {
  expect distances(:worn, 1) == [48]
  expect cycle(sample_train(), Candidate { kind: :worn, gear: 1 }) == 48
  expect cycle(sample_train(), Candidate { kind: :worn, gear: 4 }) == 240
}

test "two worn pairs that meet equally often are both mistakable" {
  expect not is_unmistakable(sample_train(), Candidate { kind: :worn, gear: each(1, 3) })
  expect is_unmistakable(sample_train(), Candidate { kind: :worn, gear: 4 })
}

test "direction tells bent teeth apart where it can't tell chipped ones" {
  var train = Train.new(12)
  train.add_meshed(0, :right, 12)
  expect not is_unmistakable(train, Candidate { kind: :chipped, gear: 1 })
  expect is_unmistakable(train, Candidate { kind: :bent, gear: 1 })
}

test "a gear between two others sounds like one of half its size" {
  var train = Train.new(10)
  train.add_meshed(0, :right, 24)
  train.add_meshed(1, :right, 12)
  expect not is_unmistakable(train, Candidate { kind: :chipped, gear: each(1, 2) })
}
