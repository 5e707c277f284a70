// A picture of the chosen gear, or of the cover that hides it. Gears are drawn in Braille dots.
import math { tau }
import extra/tui { Frame }
import ./bench { Bench }
import ./styles
import ./train { Side, Train, opposite }
import ./words

pub const width = 18
pub const height = 11

// Lengths are in dots. A character is two dots wide and four tall.
const tip_radius = 16.0
const root_radius = 13.0
const rim_radius = 11.0
const hub_radius = 3.0
const spoke_width = 2.0

// The bit for each dot of a Braille character, by row and then column.
const dot_bits = [[0x01, 0x08], [0x02, 0x10], [0x04, 0x20], [0x40, 0x80]]

pub fn draw(bench: Bench) -> Frame {
  var frame = Frame.new((width, height))
  train = bench.repair.train()
  sight = bench.repair.look_at(bench.selected)
  if sight is :hidden {
    draw_cover(edit frame, bench.selected)
    return frame
  }

  rotation = tooth_angle(train, bench.selected, bench.repair.step, 0)
  style = if sight is :replaced { styles.good } else { styles.brass }
  for row in 0..height {
    for column in 0..width {
      frame.put(
        column,
        row,
        "{dots(column, row, train.gears[bench.selected].teeth, rotation)}",
        style,
      )
    }
  }

  draw_neighbors(edit frame, train, bench.selected)
  if sight is :damaged(_, tooth) {
    radius = tip_radius - 1.5
    angle = tooth_angle(train, bench.selected, bench.repair.step, tooth) * tau
    column = F64(width) / 2.0 + radius * angle.sin() / 2.0
    row = F64(height) / 2.0 - radius * angle.cos() / 4.0
    frame.put(
      column.to_int_clamped(0, width - 1),
      row.to_int_clamped(0, height - 1),
      "X",
      styles.damage,
    )
  }

  frame
}

// Returns where a tooth points, in turns clockwise from the top. It's measured from one of the
// gear's meshes, so that a tooth which is in a mesh is drawn there.
fn tooth_angle(train: Train, at: Size, step: Int, tooth: Int) -> F64 {
  gear = train.gears[at]
  side = Side.all.first_where(each => train.has_mesh(at, each)) else Side.top
  past_side = F64(gear.position(step) + (gear.seat(side) - tooth) * gear.pace) / F64(gear.turn())
  F64(Int(side)) / 4.0 + if gear.is_clockwise { past_side } else { -past_side }
}

fn dots(column: Int, row: Int, teeth: Int, rotation: F64) -> Char {
  var bits = 0
  for down, row_bits in dot_bits {
    for across, bit in row_bits {
      x = F64(column * 2 + across - width) + 0.5
      y = F64(height * 2 - row * 4 - down) - 0.5
      if is_metal((x * x + y * y).sqrt(), x.atan2(y) / tau - rotation, teeth) { bits += bit }
    }
  }

  if bits == 0 {
    ' '
  } else {
    Char.of(u32(0x2800 + bits)) else panic("Braille has 256 characters")
  }
}

// `angle` is in turns from the first tooth. The wheel has three spokes.
fn is_metal(radius: F64, angle: F64, teeth: Int) -> Bool {
  if radius > tip_radius { return false }
  if radius > root_radius { return off_beat(angle * F64(teeth)) < 0.25 }
  radius > rim_radius
    or radius < hub_radius
    or off_beat(angle * 3.0) / 3.0 * tau * radius < spoke_width / 2.0
}

// Returns how far a number is from the nearest whole one.
fn off_beat(x: F64) -> F64 { (x - x.round()).abs() }

// Puts the letter of each gear that meshes with this one on its side.
fn draw_neighbors(edit frame: Frame, train: Train, gear: Size) {
  for at, other in train.gears {
    :mesh(driver, side) = other.drive else continue
    if at == gear { put_on_side(edit frame, side, driver) }
    if driver == gear { put_on_side(edit frame, opposite(side), at) }
  }
}

fn put_on_side(edit frame: Frame, side: Side, gear: Size) {
  column = min((side.across + 1) * width / 2, width - 1)
  row = min((side.down + 1) * height / 2, height - 1)
  frame.put(column, row, "{words.letter(gear)}", styles.strong)
}

fn draw_cover(edit frame: Frame, gear: Size) {
  frame.put(1, 1, "┌{"─".repeat(width - 4)}┐", styles.faint)
  for row in 2..height - 2 { frame.put(1, row, "│{"░".repeat(width - 4)}│", styles.faint) }
  frame.put(1, height - 2, "└{"─".repeat(width - 4)}┘", styles.faint)
  for row in [2, height - 3] {
    for column in [3, width - 4] { frame.put(column, row, "⊘", styles.strong) }
  }

  frame.put(4, height / 2, " cover  {words.letter(gear)} ", styles.strong)
}
