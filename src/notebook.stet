// What the player writes down: the clicks that she has marked, the silences, and her sums.
import ./fault { Direction }
import ./repair { Click }

// A click, and the directions in which it has been marked.
pub data Mark { step: Int, going_forward: Bool = false, going_back: Bool = false }

// A piece of evidence: what she heard when the crank arrived at this step, going this way.
pub data Observation { step: Int, direction: Direction, is_click: Bool }

// Two marks with none between them.
pub data Gap { from: Int, to: Int }

pub fn Gap.size(self) -> Int { @to - @from }

// Her figure for the steps in a gear's turn, which may be wrong.
pub type Figure = Int where 1 <= it <= 999

pub type Notebook {
  pub readonly marks: List<Mark> = [],
  silences: Set<(Int, Direction)> = Set(),
  figures: Map<Size, Figure> = Map(),
  directions: Map<Size, Bool> = Map(),  // whether a gear turns clockwise as she cranks forward
}
  // The tape would draw a mark that has neither direction as a click going back.
  claim every mark in @marks { mark.going_forward or mark.going_back }
  // The marks are in order, with one for each step, so each gap is between neighbors.
  claim every at in 0..@marks.size {
    every later in at + 1..@marks.size { @marks[at].step < @marks[later].step }
  }

pub fn Notebook.new() -> Notebook { Notebook {} }

pub spec fn Mark.records(self, click: Click) -> Bool {
  @step == click.step and if click.direction is :forward { @going_forward } else { @going_back }
}

pub spec fn Notebook.has_marked(self, click: Click) -> Bool {
  any mark in @marks { mark.records(click) }
}

pub spec fn Notebook.has_silence(self, step: Int, direction: Direction) -> Bool {
  any silence in @silences { silence.0 == step and silence.1 == direction }
}

pub spec fn Notebook.has_observed(self, heard: Observation) -> Bool {
  Observation { step, direction, is_click } = heard
  if is_click { @has_marked(Click { step, direction }) } else { @has_silence(step, direction) }
}

pub fn Notebook.mark(edit self, click: Click) {
  claim every other: Click {
    @has_marked(other) == (other == click or (old self).has_marked(other))
  }

  at = @marks.partition_point(mark => mark.step < click.step)
  if @marks.get(at)?.step != click.step { @marks.insert(at, Mark { step: click.step }) }
  match click.direction {
    :forward => @marks[at].going_forward = true
    :back => @marks[at].going_back = true
  }
}

pub fn Notebook.note_silence(edit self, step: Int, direction: Direction) {
  @silences.add((step, direction))
}

// Returns each marked click and each silence, once.
pub fn Notebook.evidence(self) -> List<Observation> {
  claim every heard: Observation { result.has(heard) == @has_observed(heard) }

  var all = List<Observation>()
  for (step, direction) in @silences { all.push(Observation { step, direction, is_click: false }) }
  for Mark { step, going_forward, going_back } in @marks {
    if going_forward {
      all.push(Observation { step, direction: :forward, is_click: true })
    }

    if going_back {
      all.push(Observation { step, direction: :back, is_click: true })
    }
  }

  all
}

// Returns the gap that the crank is in or has just finished, or else the nearest one.
pub fn Notebook.gap_at(self, step: Int) -> Gap? {
  claim (result is none) == (@marks.size < 2)
  claim if result is some(gap) {
    gap.from < gap.to
      and @marks.any(mark => mark.step == gap.from)
      and @marks.any(mark => mark.step == gap.to)
      and not @marks.any(mark => gap.from < mark.step < gap.to)
  }

  if @marks.size < 2 { return none }
  at = @marks.partition_point(mark => mark.step < step).clamp(1, @marks.size - 1)
  Gap { from: @marks[at - 1].step, to: @marks[at].step }
}

pub fn Notebook.figure(self, gear: Size) -> Figure? { @figures.get(gear) }

// Writes a figure beside a gear, or rubs it out.
pub fn Notebook.pencil(edit self, gear: Size, figure: Figure?) {
  if figure is some(number) { @figures[gear] = number } else { _ = @figures.swap_remove(gear) }
}

pub fn Notebook.is_clockwise(self, gear: Size) -> Bool? { @directions.get(gear) }

// Draws a direction in a gear's box, or rubs it out.
pub fn Notebook.pencil_direction(edit self, gear: Size, is_clockwise: Bool?) {
  if is_clockwise is some(way) {
    @directions[gear] = way
  } else {
    _ = @directions.swap_remove(gear)
  }
}

test "marks stay in order, and a click that's marked both ways is one mark" {
  var notebook = Notebook.new()
  for step in [24, -24, 0, 24] { notebook.mark(Click { step, direction: :forward }) }
  notebook.mark(Click { step: 0, direction: :back })
  expect notebook.marks == [
    Mark { step: -24, going_forward: true },
    Mark { step: 0, going_forward: true, going_back: true },
    Mark { step: 24, going_forward: true },
  ]
}

test "the gap follows the crank" {
  var notebook = Notebook.new()
  notebook.mark(Click { step: 6, direction: :forward })
  expect notebook.gap_at(6) is none
  for step in [24, 30] { notebook.mark(Click { step, direction: :forward }) }
  expect notebook.gap_at(each(-99, 6, 7, 24)) == Gap { from: 6, to: 24 }
  expect notebook.gap_at(each(25, 30, 99)) == Gap { from: 24, to: 30 }
}
