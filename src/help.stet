// The page that explains the game.
import extra/tui { Frame }
import ./styles

// Each line has a heading, which may be empty, and its text.
const lines = [
  ("Listen", "← → crank one step.  f or b winds forward or back to a stumble."),
  ("", "Space marks the last click. Mark each one, and read the gaps."),
  ("", ""),
  ("Work out", "A takes as many steps for a turn as it has teeth. After that:"),
  ("  ><", "Gears in mesh pass teeth at the same rate, and turn opposite ways."),
  ("", "If 8 teeth take 16 steps, 15 teeth take 30."),
  ("  ══", "Gears on one shaft turn together, whatever their teeth."),
  ("", "↑ ↓ or its capital letter chooses a gear. Type its steps per turn,"),
  ("", "and the tape measures your gap by it. Backspace rubs that out."),
  ("", "e asks Edda for the sum. That costs a star only for a hidden gear."),
  ("", ""),
  ("Compare", "The toy has one fault, and no other could make the same rhythm."),
  ("  chipped", "One tooth clicks in each mesh of its gear, on every turn. So a gear"),
  ("", "between two others clicks twice a turn, and limps if it's a corner."),
  ("  bent", "The same, but only while its gear turns clockwise ↻."),
  ("  worn", "Teeth on two gears in mesh click only when they meet. The gap is"),
  ("", "the fewest steps in which both gears make whole turns."),
  ("", ""),
  ("Mend", "o opens a cover, and you may open only a few. r replaces a gear."),
]

// Draws below the screen's title.
pub fn draw(edit frame: Frame) {
  for at, (heading, text) in lines {
    frame.put(1, 2 + at, heading, styles.brass)
    frame.put(12, 2 + at, text, styles.plain)
  }

  frame.put(1, frame.rows - 1, "Any key goes back to the bench.", styles.faint)
}
