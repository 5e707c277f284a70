// What the café says to the player.
import ./fault { Direction }
import ./jobs { Job }

pub fn letter(gear: Size) -> Char { Char(u8('A') + u8(gear)) }

pub fn welcome(job: Job) -> Text { "Edda: “{job.tip}”" }

pub fn click(step: Int, direction: Direction) -> Text {
  "Click! He stumbles at step {step}, going {direction.name}."
}
