// The diagram: a box for each gear, joined by its meshes and shafts.
import extra/tui { Frame, Style }
import ./bench { Bench }
import ./styles
import ./train { Gear, Side }
import ./words
import ./workshop

const box_width = 10
const box_height = 3
const cell_width = box_width + 2
const cell_height = box_height + 1

pub const width = workshop.grid_columns * cell_width - 2
pub const height = workshop.grid_rows * cell_height - 1

table Border | corners: [Str; 4]    | across: Str | down: Str {
  square     | ["┌", "┐", "└", "┘"] | "─"         | "│"
  round      | ["╭", "╮", "╰", "╯"] | "─"         | "│"
  heavy      | ["┏", "┓", "┗", "┛"] | "━"         | "┃"
}

const pointers = ["↑", "↗", "→", "↘", "↓", "↙", "←", "↖"]

pub fn draw(bench: Bench) -> Frame {
  var frame = Frame.new((width, height))
  for gear, cell in workshop.layout(bench.repair.train()) {
    column = cell.column * cell_width
    row = cell.row * cell_height
    draw_box(edit frame, column, row, bench, gear)
    match bench.repair.train().gears[gear].drive {
      :crank => {}
      :mesh(_, side) => draw_link(edit frame, column, row, side, "><", "><")
      :shaft(_, side) => draw_link(edit frame, column, row, side, "══", "║")
    }
  }

  frame
}

fn draw_link(edit frame: Frame, column: Int, row: Int, side: Side, across: Str, down: Str) {
  match side {
    :left => frame.put(column - 2, row + 1, across, styles.strong)
    :right => frame.put(column + box_width, row + 1, across, styles.strong)
    :top => frame.put(column + 4, row - 1, down, styles.strong)
    :bottom => frame.put(column + 4, row + box_height, down, styles.strong)
  }
}

fn draw_box(edit frame: Frame, column: Int, row: Int, bench: Bench, at: Size) {
  gear = bench.repair.train().gears[at]
  sight = bench.repair.look_at(at)
  is_selected = at == bench.selected
  border = if is_selected {
    Border.heavy
  } else if sight is :hidden {
    Border.square
  } else {
    Border.round
  }

  style = match sight {
    :hidden => if is_selected { styles.strong } else { styles.faint }
    :sound => styles.brass
    :damaged(_, _) => styles.alarm
    :replaced => styles.good
  }

  edge = border.across.repeat(box_width - 2)
  frame.put(column, row, "{border.corners[0]}{edge}{border.corners[1]}", style)
  frame.put(column, row + 1, "{border.down}{" ".repeat(box_width - 2)}{border.down}", style)
  frame.put(column, row + 2, "{border.corners[2]}{edge}{border.corners[3]}", style)
  frame.put(column + 1, row, " {words.letter(at)} ", Style { bold: true, reverse: is_selected })
  frame.put(column + 1, row + 1, "{gear.teeth} teeth".pad_start(8), styles.plain)
  if sight is :hidden {
    frame.put(column + 4, row, "▒▒▒▒▒", style)
    if bench.notebook.is_clockwise(at) is some(is_clockwise) {
      frame.put(column + 4, row, "{spin(is_clockwise)} ", styles.pencil)
    }

    if bench.notebook.figure(at) is some(figure) {
      frame.put(column + 1, row + 2, "turn {figure}", styles.pencil)
    }
  } else {
    frame.put(
      column + 4,
      row,
      "{spin(gear.is_clockwise)} {pointer(gear, bench.repair.step)} ",
      style,
    )
    frame.put(column + 1, row + 2, "turn {gear.turn()}", style)
  }

  was_missed = sight is :hidden
    and bench.repair.revealed_fault() is some(fault)
    and fault.damaged_tooth(bench.repair.train(), at) is not none
  if sight is :damaged(_, _) or was_missed { frame.put(column + 8, row, "X", styles.damage) }
}

fn spin(is_clockwise: Bool) -> Str {
  if is_clockwise { "↻" } else { "↺" }
}

// Returns the arrow that's nearest to the way that the gear's first tooth points.
fn pointer(gear: Gear, step: Int) -> Str {
  eighths = (gear.position(step) * 8 + gear.turn() / 2) / gear.turn()
  pointers[(if gear.is_clockwise { eighths } else { -eighths }).floor_mod(8)]
}
