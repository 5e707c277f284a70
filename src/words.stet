// What the café says to the player.
import ./fault { Direction }
import ./jobs { Job }
import ./notebook { Notebook }
import ./train { Train }

pub fn letter(gear: Size) -> Char { Char(u8('A') + u8(gear)) }

pub fn welcome(job: Job) -> Text {
  "Edda: “{job.tip}”\nPress f to wind him until he stumbles, or ? to learn how it's done."
}

pub fn click(step: Int, direction: Direction) -> Text {
  "Click! He stumbles at step {step}, going {direction.name}. Press Space to mark it."
}

pub fn winding(direction: Direction) -> Text { "Winding {direction.name}…" }

pub fn no_click(direction: Direction, steps: Int) -> Text {
  "{steps} steps {direction.name}, and not one stumble. That's worth knowing too."
}

pub const nothing_to_mark = "You haven't heard a click yet. Press f or b to wind him until you do."

// Lists the last few gaps up to this mark, or from it if it's the first.
pub fn marked(notebook: Notebook, step: Int) -> Text {
  marks = notebook.marks
  if marks.size == 1 {
    return "Marked step {step}. It takes two clicks to make a gap."
  }

  first = max(marks.partition_point(mark => mark.step < step) - 8, 0)
  gaps = List.filled_by(min(marks.size - 1 - first, 8), at => {
    "{marks[first + at + 1].step - marks[first + at].step}"
  })

  "Marked step {step}. Gaps between your marks: {gaps.join(", ")}."
}

pub fn no_need_to_pencil(gear: Size) -> Text {
  "{letter(gear)} is in plain sight, so its turn is already on the diagram."
}

// Edda's sum for a gear's turn.
pub fn working(train: Train, at: Size) -> Text {
  gear = train.gears[at]
  sum = match gear.drive {
    :crank => "is on the crank, which moves it a tooth a step. So a turn takes"
    :shaft(driver, _) => "shares a shaft with {letter(driver)}, so they both take"
    :mesh(driver, _) => {
      turn = train.gears[driver].turn()
      "meshes with {letter(driver)}, which takes {turn} steps for its {train.gears[driver].teeth} teeth.\n"
        + "So it takes {turn} ÷ {train.gears[driver].teeth} × {gear.teeth} ="
    }
  }

  way = if gear.is_clockwise { "forward" } else { "back" }
  "Edda: “{letter(at)} {sum} {gear.turn()} steps. It turns clockwise as you crank {way}.”"
}

// Says exactly how many turns a gear makes in this many steps, as in "2 1/3 turns".
pub fn turns(steps: Size, turn: Int) -> Text {
  whole = steps / turn
  rest = steps % turn
  if rest == 0 { return whole.with_noun("turn", "turns") }
  fraction = "{rest / rest.gcd(turn)}/{turn / rest.gcd(turn)}"
  if whole == 0 { "{fraction} turn" } else { "{whole} {fraction} turns" }
}

expect [24, 48, 8, 56].map(steps => turns(steps, 24))
  == ["1 turn", "2 turns", "1/3 turn", "2 1/3 turns"]
