// The pages that explain the game.
import extra/tui { Frame }
import ./styles

pub type Page = basics | theories

// Each line has a heading, which may be empty, and its text.
const basic_lines = [
  ("Listen", "← → crank one step.  f or b winds forward or back to a stumble."),
  ("", "Space or m marks the last click. Mark each one, and read the gaps."),
  ("", ""),
  ("Work out", "A takes as many steps for a turn as it has teeth. After that:"),
  ("  ><", "Gears in mesh pass teeth at the same rate, and turn opposite ways."),
  ("", "If 8 teeth take 16 steps, 15 teeth take 30."),
  ("  ══", "Gears on one shaft turn together, whatever their teeth."),
  ("", "↑ ↓ or its capital letter chooses a gear. Type its steps per turn,"),
  ("", "and the tape measures your gap by it. Backspace rubs that out."),
  ("", "e asks Edda for the sum. That costs a star only for a hidden gear."),
  ("", ""),
  ("Compare", "The toy has one fault, and no other could make the same rhythm."),
  ("  chipped", "One tooth clicks in each mesh of its gear, on every turn. So a gear"),
  ("", "between two others clicks twice a turn, and limps if it's a corner."),
  ("  bent", "The same, but only while its gear turns clockwise ↻."),
  ("  worn", "Teeth on two gears in mesh click only when they meet. The gap is"),
  ("", "the fewest steps in which both gears make whole turns."),
  ("", "t tests a theory on a gear, and d pencils in its direction."),
  ("", ""),
  ("Mend", "o opens a cover, and you may open only a few. r replaces a gear."),
]

const theory_lines = [
  ("Suspect", "t steps the chosen gear through chipped, bent, worn with its driver"),
  ("", "(if they mesh), and no theory. It's free, and any gear will do."),
  ("", "The theory stays while you crank, pencil and choose other gears."),
  ("", ""),
  ("Pencil", "A theory uses the real turn and direction of a gear that shows."),
  ("", "For a hidden gear it goes by your pencil, right or wrong."),
  ("", "d steps a hidden gear through ↻, ↺ and blank: the way that it turns"),
  ("", "as you crank forward. Edda's answer pencils that in too."),
  ("", ""),
  ("Evidence", "Your marks count, and so does each step where he was silent."),
  ("", "A click that you didn't mark counts neither way. Nor does a silence"),
  ("", "that comes after you've replaced a gear."),
  ("", ""),
  ("Verdict", "The theory's rhythm is lined up on your lowest mark, with a quarter"),
  ("", "turn from each side of a box to the next. The line above the tape"),
  ("", "says that it fits, or gives the lowest step where it doesn't."),
  ("  theory", "This row of the tape shows where it would click:"),
  ("", "◆ both ways, ► only going forward, ◄ only going back."),
  ("  [ ]", "] jumps the crank forward to the next of those, and [ jumps back,"),
  ("", "up to 180 steps. A real click stops it sooner, and silences count."),
]

// Draws below the screen's title.
pub fn draw(edit frame: Frame, page: Page) {
  match page {
    :basics => draw_lines(
      edit frame,
      basic_lines,
      "Space tells you more about t and d. Any other key goes back to the bench.",
    )
    :theories => draw_lines(edit frame, theory_lines, "Any key goes back to the bench.")
  }
}

fn draw_lines(edit frame: Frame, lines: [(Str, Str)], footer: Str) {
  for at, (heading, text) in lines {
    frame.put(1, 2 + at, heading, styles.brass)
    frame.put(12, 2 + at, text, styles.plain)
  }

  frame.put(1, frame.rows - 1, footer, styles.faint)
}

expect basic_lines.all(((_, text)) => 12 + text.char_count() < 80)
expect theory_lines.all(((_, text)) => 12 + text.char_count() < 80)
