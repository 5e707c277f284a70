// Checks that the gears on the screen turn as the model's do. Angles are in turns, clockwise from
// the top.
import math { tau }
import ./bench { Bench }
import ./close_up
import ./diagram
import ./fault { Direction }
import ./model
import ./puzzle { Puzzle }
import ./repair { Repair }
import ./samples { job_count, job_for, puzzle_for }
import ./words { letter }
import ./workshop

const arrows = ["↑", "↗", "→", "↘", "↓", "↙", "←", "↖"]

// Returns a bench on which every gear of this toy shows.
fn laid_bare(puzzle: Puzzle) -> Bench {
  gears = List.filled_by(puzzle.train.gears.size, gear => Size(gear))
  sound = gears.filter(gear => puzzle.damaged_tooth(gear) is none)
  var repair = Repair.new(Puzzle.offer(puzzle.train, puzzle.fault, sound, 2))
  for gear in gears {
    if not sound.has(gear) { repair.open_cover(gear) }
  }

  Bench.new(1, repair)
}

fn Bench.crank_to(edit self, step: Int) {
  while @repair.step != step {
    @apply(:crank(if @repair.step < step { :forward } else { :back }))
  }
}

// Returns how far the model turns a gear in this many steps.
fn swept(puzzle: Puzzle, gear: Int, steps: Int) -> F64 {
  F64((model.speeds(puzzle.train)[gear] * steps).floor_mod(model.full_turn)) / F64(model.full_turn)
}

// Returns the angle between the two, the short way round.
fn apart(one: F64, other: F64) -> F64 { (one - other - (one - other).round()).abs() }

// A character is two dots wide and four tall. These are measured in dots from the close-up's
// middle.
fn across(column: Int, dot: F64) -> F64 { F64(column * 2 - close_up.width) + dot }
fn above(row: Int, dot: F64) -> F64 { F64(close_up.height * 2 - row * 4) - dot }

// Returns where a character is in the close-up.
fn angle_of(picture: Str, wanted: Char) -> F64? {
  for row, line in picture.lines() {
    if line.char_list().find(wanted) is some(column) {
      return across(column, 1.0).atan2(above(row, 2.0)) / tau
    }
  }

  none
}

// Each bit of a Braille character is a dot, in this column and row.
const braille = [(0, 0), (0, 1), (0, 2), (1, 0), (1, 1), (1, 2), (0, 3), (1, 3)]

// Adds up the sine and the cosine of a multiple of each dot's angle, between two radii.
fn harmonic(picture: Str, times: Int, inner: F64, outer: F64) -> (F64, F64) {
  var sine = 0.0, cosine = 0.0
  for row, line in picture.lines() {
    for column, char in line.char_list() {
      if char is not '\u{2800}'..='\u{28ff}' { continue }
      for bit, (dot_column, dot_row) in braille {
        (x, y) = (across(column, F64(dot_column) + 0.5), above(row, F64(dot_row) + 0.5))
        is_in_ring = inner < (x * x + y * y).sqrt() < outer
        if ((Int(char) >> bit) & 1) == 0 or not is_in_ring { continue }
        sine += (F64(times) * x.atan2(y)).sin()
        cosine += (F64(times) * x.atan2(y)).cos()
      }
    }
  }

  (sine, cosine)
}

// Returns three times the angle of a spoke, which is the same for all three of them.
fn triple_spoke_angle(picture: Str) -> F64 {
  (sine, cosine) = harmonic(picture, 3, 4.0, 10.0)
  sine.atan2(cosine) / tau
}

// Returns how strongly the dots outside the rim repeat this many times in a turn.
fn ripple(picture: Str, times: Int) -> F64 {
  (sine, cosine) = harmonic(picture, times, 13.0, 16.5)
  sine * sine + cosine * cosine
}

// The steps to look at: some near the start on both sides, and some past the slowest gear's turn.
const stops = [0, 1, 2, 3, 5, 8, 13, 50, 131, -1, -2, -7, -22, -125]

test "each gear's box has the model's direction, turn and nearest arrow" {
  puzzle = puzzle_for(job: each(1..=job_count), seed: each(0..3))
  var bench = laid_bare(puzzle)
  for step in stops {
    bench.crank_to(step)
    lines = diagram.draw(bench).text().lines().map(line => line.pad_end(diagram.width).char_list())
    for gear, speed in model.speeds(puzzle.train) {
      row = lines.find_where(line => line.has(letter(gear))) else panic("no box")
      column = lines[row].find(letter(gear)) else panic("no box")
      expect lines[row][column + 2] == if speed > 0 { '↻' } else { '↺' }

      eighths = arrows.find("{lines[row][column + 4]}") else panic("no arrow")
      expect apart(F64(eighths) / 8.0, swept(puzzle, gear, step)) <= 1.0 / 16.0 + 1e-9

      label = lines[row + 2][column - 1..column + 7].filter(char => char is not ('─' | '━'))
      expect label == "turn {model.full_turn / speed.abs()}".char_list()
    }
  }
}

test "the wheel in the close-up turns as the model's does" {
  puzzle = puzzle_for(job: each(1, 4, job_count), seed: 0)
  for gear in 0..puzzle.train.gears.size {
    var bench = laid_bare(puzzle)
    bench.apply(:select(gear))
    start = triple_spoke_angle(close_up.draw(bench).text())
    for step in stops {
      bench.crank_to(step)
      turned = triple_spoke_angle(close_up.draw(bench).text()) - start

      // That allows for one dot at the end of a spoke.
      expect apart(turned, 3.0 * swept(puzzle, gear, step)) < 3.0 / (tau * 10.0)
    }
  }
}

test "a damaged tooth leaves a mesh at a click, and goes round as the model's does" {
  puzzle = puzzle_for(job: each(1..=job_count), seed: each(0..2))
  click = List.filled_by(180, step => step).first_where(step => {
    Direction.all.any(direction => puzzle.fault.clicks(puzzle.train, step, direction))
  }) else panic("it never clicks")

  for gear in 0..puzzle.train.gears.size {
    var bench = laid_bare(puzzle)
    bench.apply(:select(gear))
    if puzzle.damaged_tooth(gear) is none {
      expect not close_up.draw(bench).text().contains("X")
      continue
    }

    var meshes =
      model.mesh_angles(puzzle.train, gear).map(angle => F64(angle) / F64(model.full_turn))
    for steps in stops {
      bench.crank_to(click + steps)
      tooth = angle_of(close_up.draw(bench).text(), 'X') else panic("no damage is drawn")

      // The X is in the nearest character, so it may be out by half of one's diagonal.
      meshes.retain(mesh => apart(tooth, mesh + swept(puzzle, gear, steps)) < 0.026)
    }

    expect meshes.size == 1
  }
}

test "the close-up names each gear in mesh, on its side" {
  puzzle = puzzle_for(job: each(1..=job_count), seed: 0)
  cells = workshop.layout(puzzle.train)
  var bench = laid_bare(puzzle)
  for gear, cell in cells {
    bench.apply(:select(gear))
    picture = close_up.draw(bench).text()
    for other, beside in cells {
      is_in_mesh = puzzle.train.gears[gear].drive is :mesh(driver, _) and driver == other
        or puzzle.train.gears[other].drive is :mesh(driver, _) and driver == gear
      side = F64(beside.column - cell.column).atan2(F64(cell.row - beside.row)) / tau
      expect angle_of(picture, letter(other)).map(angle => apart(angle, side) < 0.01)
        == if is_in_mesh { some(true) } else { none }
    }
  }
}

test "the wheel in the close-up has the gear's number of teeth" (seed: u32, step: i8) {
  puzzle = puzzle_for(job: job_for(seed), seed)
  var bench = laid_bare(puzzle)
  bench.crank_to(step)
  for at, gear in puzzle.train.gears {
    bench.apply(:select(at))
    picture = close_up.draw(bench).text()
    expect List.filled_by(40, times => ripple(picture, times + 1)).find_max_by(power => power)
      == gear.teeth - 1
  }
}

// Returns what's drawn between each box and the next one across or down, by their letters.
fn links(picture: Str) -> Map<(Char, Char), Text> {
  lines = picture.lines().map(line => line.pad_end(diagram.width + 12).char_list())
  var found = Map<(Char, Char), Text>()
  for row, line in lines {
    for column, name in line {
      if name is not 'A'..='K' { continue }
      across = "{lines[row + 1][column + 8]}{lines[row + 1][column + 9]}"
      if not across.is_blank() { found[(name, line[column + 12])] = across }
      if row + 4 >= lines.size { continue }
      down = "{lines[row + 3][column + 2]}{lines[row + 3][column + 3]}"
      if not down.is_blank() { found[(name, lines[row + 4][column])] = down.trim() }
    }
  }

  found
}

test "the diagram joins each gear to its driver by the right sign, and to no other" (seed: u32) {
  puzzle = puzzle_for(job: job_for(seed), seed)
  var expected = Map<(Char, Char), Text>()
  for at, gear in puzzle.train.gears {
    :mesh(driver, side) | :shaft(driver, side) = gear.drive else continue
    ends = if side is :left | :top {
      (letter(driver), letter(at))
    } else {
      (letter(at), letter(driver))
    }

    shaft = if side is :left | :right { "══" } else { "║" }
    expected[ends] = if gear.drive is :mesh(_, _) { "><" } else { shaft }
  }

  expect links(diagram.draw(Bench.new(1, Repair.new(puzzle))).text()) == expected
}
