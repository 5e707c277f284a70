import ./jobs { job, regular_count }
import ./samples { puzzle_for }

test "every job gets the toy that it asks for, and the toy fits the diagram" {
  number = each(1..=regular_count + 1)
  wanted = job(number)
  for seed in 0..10 {
    puzzle = puzzle_for(job: number, seed)
    gears = puzzle.train.gears
    expect gears.size == wanted.gear_count
    expect gears.count(gear => gear.drive is :shaft(_, _)) == wanted.shared_shafts
    expect Set.of(puzzle.windows).size == wanted.window_count and puzzle.windows.has(0)
    expect puzzle.windows.size * 2 < gears.size

    cells = layout(puzzle.train)
    expect Set.of(cells).size == gears.size
    expect cells.all(cell => 0 <= cell.column < grid_columns and 0 <= cell.row < grid_rows)
  }
}

test "a seed always gives the same toy" {
  expect puzzle_for(job: 6, seed: 7).train.gears == puzzle_for(job: 6, seed: 7).train.gears
  expect puzzle_for(job: 6, seed: 7).fault == puzzle_for(job: 6, seed: 7).fault
  expect puzzle_for(job: 6, seed: 7).train.gears != puzzle_for(job: 6, seed: 8).train.gears
}
