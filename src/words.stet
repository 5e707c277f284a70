// What the café says to the player.
import ./fault { Direction }
import ./jobs { Job }
import ./notebook { Notebook }

pub fn letter(gear: Size) -> Char { Char(u8('A') + u8(gear)) }

pub fn welcome(job: Job) -> Text {
  "Edda: “{job.tip}”\nPress f to wind him until he stumbles, or ? to learn how it's done."
}

pub fn click(step: Int, direction: Direction) -> Text {
  "Click! He stumbles at step {step}, going {direction.name}. Press Space to mark it."
}

pub fn winding(direction: Direction) -> Text { "Winding {direction.name}…" }

pub fn no_click(direction: Direction, steps: Int) -> Text {
  "{steps} steps {direction.name}, and not one stumble. That's worth knowing too."
}

pub const nothing_to_mark = "You haven't heard a click yet. Press f or b to wind him until you do."

// Lists the last few gaps up to this mark, or from it if it's the first.
pub fn marked(notebook: Notebook, step: Int) -> Text {
  marks = notebook.marks
  if marks.size == 1 {
    return "Marked step {step}. It takes two clicks to make a gap."
  }

  first = max(marks.partition_point(mark => mark.step < step) - 8, 0)
  gaps = List.filled_by(min(marks.size - 1 - first, 8), at => {
    "{marks[first + at + 1].step - marks[first + at].step}"
  })

  "Marked step {step}. Gaps between your marks: {gaps.join(", ")}."
}
