import ./samples { sample_train }

test "turns and directions follow from the tooth counts" {
  gears = sample_train().gears
  expect gears.map(gear => gear.turn()) == [12, 16, 16, 24, 30]
  expect gears.map(gear => gear.is_clockwise) == [true, false, false, true, true]
}

test "teeth pass a side in order, both ways from step 0" {
  gear = sample_train().gears[3]
  expect [-4, -2, 0, 2, 24].map(step => gear.tooth_at(:top, step)) == [10, 11, 0, 1, 0]
  expect gear.tooth_at(:top, 1) is none and gear.tooth_at(:top, -1) is none
}

test "a quarter turn carries the top tooth to the side that the gear turns toward" {
  gears = sample_train().gears
  expect gears[0].tooth_at(:right, 3) == 0
  expect gears[1].tooth_at(:left, 4) == 0
}

test "positions are exact however far the crank has gone" {
  gear = sample_train().gears[4]
  expect gear.position(Int.max_value()) == 7 and gear.position(Int.min_value()) == 22
}

test "a gear knows its meshes, and a shaft isn't one" {
  train = sample_train()
  expect train.meshed_sides(1) == [:left]
  expect train.meshed_sides(2) == [:right, :bottom]
}

test "a gear that's too slow, or whose teeth fall between steps, is refused" {
  var train = sample_train()
  expect train.add_on_shaft(4, :right, 8) fails :uneven_pace
  train.add_meshed(4, :right, 30)
  train.add_on_shaft(5, :right, 10)
  expect train.add_meshed(6, :right, 21) fails :too_slow
  train.add_meshed(6, :right, 20)
}
