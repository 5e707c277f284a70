// The toy himself.
import extra/tui { Frame, Style }
import ./styles

const width = 13
const steps_per_beat = 3

pub type Pose = left_beat | right_beat | stumble

const left_beat = [
  `      ♦      `,
  `     ███     `,
  `    ▄███▄    `,
  `    (o.o)  o `,
  `   __▐█▌__/  `,
  `  /  ▐█▌     `,
  `  o▄▄▄▄▄▄▄   `,
  `   │\/\/\│   `,
  `   ▀▀▀▀▀▀▀   `,
  `     █ █▄    `,
  `    ▀▀       `,
]

const right_beat = [
  `      ♦      `,
  `     ███     `,
  `    ▄███▄    `,
  ` o  (o.o)    `,
  `  \__▐█▌__   `,
  `     ▐█▌  \  `,
  `   ▄▄▄▄▄▄▄o  `,
  `   │\/\/\│   `,
  `   ▀▀▀▀▀▀▀   `,
  `    ▄█ █     `,
  `       ▀▀    `,
]

const stumble = [
  `          ♦  `,
  `        ███  `,
  `      ▄███▄  `,
  ` o   (O.o)  o`,
  `  \__▐█▌___/ `,
  `    ▐█▌      `,
  `  ▄▄▄▄▄▄▄    `,
  `  │\/\/\│    `,
  `  ▀▀▀▀▀▀▀    `,
  ` ▄▄▀  █      `,
  `      ▀▀     `,
]

const tunic = Style { color: :red }
const trousers = Style { color: :blue }

const row_styles = [
  styles.brass,
  trousers,
  trousers,
  styles.strong,
  tunic,
  tunic,
  styles.brass,
  styles.plain,
  styles.brass,
  trousers,
  trousers,
]

// Returns the pose for a step on which he doesn't stumble.
pub fn pose_at(step: Int) -> Pose {
  if step.floor_mod(2 * steps_per_beat) < steps_per_beat { :left_beat } else { :right_beat }
}

pub fn draw(pose: Pose) -> Frame {
  rows = match pose {
    :left_beat => left_beat
    :right_beat => right_beat
    :stumble => stumble
  }

  var frame = Frame.new((width, rows.size))
  for at, row in rows { frame.put(0, at, row, row_styles[at]) }
  if pose is :stumble { frame.put(0, 0, "CLICK!", styles.damage) }
  frame
}
