// What the café says to the player.
import ./fault { Candidate, Direction, Fault }
import ./jobs { Job }
import ./jump
import ./notebook { Notebook, Observation }
import ./repair { Refusal, Repair }
import ./rhythm
import ./theory { Verdict }
import ./train { Train }

pub fn letter(gear: Size) -> Char { Char(u8('A') + u8(gear)) }

pub fn welcome(job: Job) -> Text {
  "Edda: “{job.tip}”\nPress f to wind him until he stumbles, or ? to learn how it's done."
}

pub const quit_question = "Quit? Nothing is saved. Press y to quit, or any other key to go on."

pub fn click(step: Int, direction: Direction) -> Text {
  "Click! He stumbles at step {step}, going {direction.name}. Press Space to mark it."
}

// A jump has landed where he's silent.
pub fn no_click_at(step: Int, direction: Direction) -> Text {
  "No click at step {step}, going {direction.name}."
}

pub fn winding(direction: Direction) -> Text { "Winding {direction.name}…" }

pub fn wind_gave_up(direction: Direction, steps: Int) -> Text {
  "{steps} steps {direction.name}, and not one stumble. That's worth knowing too."
}

pub const nothing_to_mark = "You haven't heard a click yet. Press f or b to wind him until you do."

// Lists the last few gaps up to this mark, or from it if it's the first.
pub fn marked(notebook: Notebook, step: Int) -> Text {
  marks = notebook.marks
  if marks.size == 1 {
    return "Marked step {step}. It takes two clicks to make a gap."
  }

  first = max(marks.partition_point(mark => mark.step < step) - 8, 0)
  gaps = List.filled_by(min(marks.size - 1 - first, 8), at => {
    "{marks[first + at + 1].step - marks[first + at].step}"
  })

  "Marked step {step}. Gaps between your marks: {gaps.join(", ")}."
}

pub fn no_need_to_pencil(gear: Size) -> Text {
  "{letter(gear)} is in plain sight, so its turn is already on the diagram."
}

pub fn no_need_for_direction(gear: Size) -> Text {
  "{letter(gear)} is in plain sight, so its direction is already on the diagram."
}

// It's free to ask about a gear that shows, so that mustn't get a hidden gear's sum done too.
pub fn eddas_answer(repair: Repair, at: Size) -> Text {
  train = repair.train()
  has_hidden_driver = train.gears[at].driver() is some(driver) and repair.look_at(driver) is :hidden
  if has_hidden_driver and repair.look_at(at) is not :hidden and repair.outcome() is :in_progress {
    turn_and_direction(train, at, "is in plain sight, and a turn takes")
  } else {
    working(train, at)
  }
}

// Edda's sum for a gear's turn.
fn working(train: Train, at: Size) -> Text {
  gear = train.gears[at]
  sum = match gear.drive {
    :crank => "is on the crank, which moves it a tooth a step. So a turn takes"
    :shaft(driver, _) => "shares a shaft with {letter(driver)}, so they both take"
    :mesh(driver, _) => {
      turn = train.gears[driver].turn()
      teeth = train.gears[driver].teeth
      "meshes with {letter(driver)}, which takes {turn} steps for its {teeth} teeth. So it takes\n"
        + "{turn} ÷ {teeth} × {gear.teeth} ="
    }
  }

  turn_and_direction(train, at, sum)
}

fn turn_and_direction(train: Train, at: Size, reason: Str) -> Text {
  gear = train.gears[at]
  way = if gear.is_clockwise { "forward" } else { "back" }
  "Edda: “{letter(at)} {reason} {gear.turn()} steps. It turns clockwise as you crank {way}.”"
}

// Says exactly how many turns a gear makes in this many steps, as in "2 1/3 turns".
pub fn turns(steps: Size, turn: Int) -> Text {
  whole = steps / turn
  rest = steps % turn
  if rest == 0 { return whole.with_noun("turn", "turns") }
  fraction = "{rest / rest.gcd(turn)}/{turn / rest.gcd(turn)}"
  if whole == 0 { "{fraction} turn" } else { "{whole} {fraction} turns" }
}

expect [24, 48, 8, 56].map(steps => turns(steps, 24))
  == ["1 turn", "2 turns", "1/3 turn", "2 1/3 turns"]

// Names a theory, and says how it stands.
pub fn theory_line(train: Train, suspect: Candidate, standing: Verdict) -> Text {
  gears = if suspect.kind is :worn and train.gears[suspect.gear].driver() is some(driver) {
    "{letter(driver)} and {letter(suspect.gear)}"
  } else {
    "{letter(suspect.gear)}"
  }

  answer = match standing {
    :needs_turn(gear) => "Pencil in {letter(gear)}'s turn first."
    :needs_direction(gear) => "Pencil in {letter(gear)}'s direction first, with d."
    :between_steps => "That turn puts a click between steps."
    :needs_mark => "Mark a click first."
    :refuted(_, Observation { step, direction, is_click }) => {
      reason = if is_click { "it misses the click" } else { "he was silent" }
      "No: {reason} at step {step}, going {direction.name}."
    }
    :fits(_) => "It fits so far."
  }

  "{gears} {suspect.kind.name}? {answer}"
}

const job_is_over = "This job is over. Press n for another toy."

pub fn refused(refusal: Refusal, gear: Size) -> Text {
  match refusal {
    :job_is_over => job_is_over
    :already_visible => "There's no cover over {letter(gear)}."
    :no_covers_left => "That was the last cover that you may open."
    :still_covered => "{letter(gear)} is under its cover."
    :not_damaged => "There's nothing wrong with {letter(gear)}."
    :partner_covered =>
      "Find {letter(gear)}'s worn partner first. A new gear now would hide the click."
  }
}

pub fn jump_refused(refusal: jump.Refusal, direction: Direction) -> Text {
  match refusal {
    :job_is_over => job_is_over
    :nothing_on_tape => "Get a theory's clicks on the tape first."
    :wrong_way => "That theory has no click going {direction.name}."
    :too_far => "That theory's next click is more than {jump.max_steps} steps away."
  }
}

pub fn opened(repair: Repair, gear: Size) -> Text {
  name = letter(gear)
  if repair.outcome() is :out_of_covers {
    return "That was the last cover, and he goes home stumbling.\nPress n to try another like him."
  }

  match repair.look_at(gear) {
    :damaged(:worn, _) if not repair.has_hidden_damage() =>
      "There it is: {name} has the other worn tooth."
    :damaged(:worn, _) => "{name} has a worn tooth, so a gear that it meshes with has one too."
    :damaged(kind, _) => "There it is: {name} has a {kind.name} tooth."
    :sound => "Every tooth on {name} is sound. Still, now you can count its turns."
    :hidden | :replaced => panic("its cover has just been opened")
  }
}

// Says what o or r would do to the chosen gear, or nothing if both would be refused.
pub fn advice(repair: Repair, gear: Size) -> Text {
  if repair.outcome() is not :in_progress { return "" }
  match repair.look_at(gear) {
    :hidden if repair.covers_left() > 0 => "Press o to open it."
    :damaged(:worn, _) if repair.has_hidden_damage() => "Crank to watch it come round."
    :damaged(_, _) => "Crank to watch it come round, or press r to replace {letter(gear)}."
    else => ""
  }
}

pub fn half_mended(gear: Size) -> Text {
  "A new {letter(gear)} stops the click, but its worn partner would soon spoil it.\nReplace both."
}

pub fn mended(has_wasted_a_cover: Bool, has_asked_edda: Bool) -> Text {
  "Rat-a-tat-tat! {star_rating(has_wasted_a_cover, has_asked_edda)}\nPress n for the next job."
}

table star_rating(has_wasted_a_cover: Bool, has_asked_edda: Bool) -> Str {
  false | false => "★★★ No cover wasted, and every sum your own."
  false | true  => "★★☆ No cover wasted, with a little help from Edda."
  true  | false => "★★☆ Every sum your own, but a cover opened for nothing."
  true  | true  => "★☆☆ It took Edda and a spare cover, but he's mended."
}

// Says what was wrong, and how the rhythm showed it.
pub fn diagnosis(train: Train, fault: Fault) -> Text {
  candidate = fault.candidate
  gear = train.gears[candidate.gear]
  name = letter(candidate.gear)
  cycle = rhythm.cycle(train, candidate)
  if candidate.kind is :worn and gear.driver() is some(driver) {
    return "{letter(driver)} and {name} were worn: {cycle} steps is "
      + "{turns(cycle, train.gears[driver].turn())} of {letter(driver)} and {turns(cycle, gear.turn())} of {name}."
  }

  clicks = List.filled_by(cycle, step => step).count(step => fault.is_engaged(train, step))
  way = if candidate.kind is :chipped {
    ""
  } else if gear.is_clockwise {
    ", going forward"
  } else {
    ", going back"
  }

  "{name} was {candidate.kind.name}: {clicks.with_noun("click", "clicks")} in each turn of {cycle} steps{way}."
}
