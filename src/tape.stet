// The paper tape, which shows the marks, the gaps between them and the crank along one line of
// steps.
import extra/tui { Frame, Style }
import ./bench { Bench }
import ./notebook { Mark }
import ./styles
import ./theory { Pattern }
import ./words

pub const width = 78
pub const height = 6

// The tape runs between a label on its left and a note on its right.
const label_width = 8
const length = 54
const note_column = label_width + length + 1

// The rows that never move. The two rulers and the crank follow them.
const gaps_row = 0
const clicks_row = 1
const theory_row = 2  // only while a theory is named

// The part of the tape that's in view.
data Window { first_step: Int, steps_per_column: Int }

// Fits the crank and the gap that it's in, so the scale comes from the marks and never from the
// fault.
fn window_for(bench: Bench) -> Window {
  var low = bench.repair.step, high = low
  if bench.notebook.gap_at(bench.repair.step) is some(gap) {
    (low, high) = (min(low, gap.from), max(high, gap.to))
  } else if bench.notebook.marks.first() is some(mark) {
    (low, high) = (min(low, mark.step), max(high, mark.step))
  }

  steps_per_column = (high - low + 1).ceil_div(length - 4)
  middle = (low + high).floor_div(2 * steps_per_column)
  Window { first_step: (middle - length / 2) * steps_per_column, steps_per_column }
}

fn Window.column(self, step: Int) -> Int { (step - @first_step).floor_div(@steps_per_column) }

// Returns whether this column has a step that's a whole number of periods from `origin`.
fn Window.has_beat(self, column: Int, origin: Int, period: Int) -> Bool {
  (origin - @first_step - column * @steps_per_column).floor_mod(period) < @steps_per_column
}

pub fn draw(bench: Bench) -> Frame {
  window = window_for(bench)

  // A theory keeps its row even with nothing to draw, so the tape stays still as a figure is typed.
  gear_row = if bench.suspect is none { clicks_row + 1 } else { theory_row + 1 }
  driver_row = gear_row + 1
  crank_row = driver_row + 1
  var frame = Frame.new((width, height)), strip = Frame.new((length, height))
  frame.put(0, gaps_row, "gaps", styles.faint)
  frame.put(0, clicks_row, "clicks", styles.faint)
  frame.put(0, crank_row, "crank", styles.faint)
  draw_marks(edit strip, window, bench.notebook.marks)
  for column in 0..length {
    if window.has_beat(column, 0, 5 * window.steps_per_column) {
      strip.put(column, crank_row, "·", styles.faint)
    }
  }

  strip.put(window.column(bench.repair.step), crank_row, "▲", styles.strong)
  frame.put(note_column, crank_row, "step {bench.repair.step}", styles.strong)
  if bench.notebook.gap_at(bench.repair.step) is some(gap) {
    frame.put(note_column, clicks_row, "gap of {gap.size()}", styles.strong)
  }

  if bench.suspect is some(suspect) and bench.verdict_on(suspect).pattern() is some(pattern) {
    frame.put(0, theory_row, "theory", styles.faint)
    draw_theory(edit strip, window, pattern)
  }

  // A gear and its driver are the two that could be a worn pair.
  draw_ruler(edit frame, edit strip, gear_row, window, bench, bench.selected)
  if bench.repair.train().gears[bench.selected].driver() is some(driver) {
    draw_ruler(edit frame, edit strip, driver_row, window, bench, driver)
  }

  frame.put_frame(label_width, 0, strip)
  frame
}

fn draw_marks(edit strip: Frame, window: Window, marks: [Mark]) {
  strip.put(0, clicks_row, "─".repeat(length), styles.faint)
  for at, mark in marks {
    column = window.column(mark.step)
    strip.put(column, clicks_row, symbol(mark.going_forward, mark.going_back), styles.alarm)
    if at == 0 { continue }

    // The size goes over the middle of what's in view of the gap, if there's room.
    start = max(window.column(marks[at - 1].step), -1)
    end = min(column, length)
    size = "{mark.step - marks[at - 1].step}"
    if end - start > size.size {
      strip.put((start + end + 1 - size.size) / 2, gaps_row, size, styles.strong)
    }
  }
}

fn draw_theory(edit strip: Frame, window: Window, pattern: Pattern) {
  strip.put(0, theory_row, "─".repeat(length), styles.faint)
  click = symbol(pattern.sounds_going(:forward), pattern.sounds_going(:back))
  for quarter in pattern.quarters {
    for column in 0..length {
      if window.has_beat(column, pattern.step_at(quarter), pattern.period) {
        strip.put(column, theory_row, click, styles.pencil)
      }
    }
  }
}

// Ticks off a gear's whole turns, counted from the mark that begins the gap.
fn draw_ruler(
  edit frame: Frame,
  edit strip: Frame,
  row: Int,
  window: Window,
  bench: Bench,
  gear: Size,
) {
  letter = words.letter(gear)
  frame.put(0, row, "{letter} turns", styles.faint)
  turn = bench.known_turn(gear) else {
    ask = if gear == bench.selected {
      "type its steps per turn, or press e to ask Edda"
    } else {
      "not worked out yet"
    }

    return strip.put(0, row, "? {ask}", styles.faint)
  }

  style = if bench.repair.look_at(gear) is :hidden { styles.pencil } else { styles.brass }
  gap = bench.notebook.gap_at(bench.repair.step)
  origin = gap?.from else bench.notebook.marks.first()?.step else 0
  for column in 0..length {
    strip.put(column, row, if window.has_beat(column, origin, turn) { "┴" } else { "─" }, style)
  }

  if gap is some(measured) {
    // The row's label says "turns" too, so a long note can do without the word.
    note = words.turns(measured.size(), turn)
    fitted = if note.size <= width - note_column { note[..] } else { note.cut_last(' ').0 }
    frame.put(note_column, row, fitted, Style { ..style, bold: measured.size() % turn == 0 })
  }
}

table symbol(going_forward: Bool, going_back: Bool) -> Str {
  true  | true => "◆"
  true  | _    => "►"
  false | _    => "◄"
}
