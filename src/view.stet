// What the screen shows, and what each key does.
import extra/term_ui as ui
import extra/tui { Event, Frame, Key, Style }
import ./app { App }
import ./bench { Bench, Command }
import ./close_up
import ./diagram
import ./drummer
import ./help
import ./styles
import ./tape
import ./theory { Verdict }
import ./words

const width = 80
const height = 24

// Where each part of the screen begins, from the top.
const banner_row = 0
const story_row = 1
const pictures_row = 3  // the diagram, the close-up and the drummer, side by side
const finding_row = pictures_row + diagram.height
const tape_row = finding_row + 1
const remark_row = tape_row + tape.height  // it has two lines
const keys_row = height - 1

pub const winding_beat = 30ms
pub const marching_beat = 80ms

// This runs again after every key or timer, so it changes the state only inside a handler.
pub fn show(edit app: App) {
  ui.with_size((columns, rows) => {
    if columns < width or rows < height { return ask_for_room() }
    ui.canvas((edit frame) => {
      frame.put_frame((frame.columns - width) / 2, (frame.rows - height) / 2, draw_screen(app))
    })

    is_marching = app.bench.repair.outcome() is :mended and app.focus is not :help(_)
    if is_marching and ui.every("march", marching_beat) { app.march() }
    match app.focus {
      :bench => handle_bench(edit app)
      :help(page) => handle_help(edit app, page)
      :quit_question => handle_question(edit app)
    }
  })
}

// The game waits while it can't be seen.
fn ask_for_room() {
  ui.label("This needs {width} × {height}.", style: styles.strong)
  ui.label("Enlarge it, or press q.")
  if ui.is_pressed(:char('q')) { ui.quit() }
}

// Returns whether this counts as "any key". Ctrl-C, Ctrl-Z and Ctrl-L keep their usual jobs.
fn is_any_key(event: Event) -> Bool {
  match event {
    :key(:char('c' | 'z' | 'l'), :ctrl) => false
    :key(_, _) => true
    :unknown(bytes) => is_from_keypad(bytes)
    else => false
  }
}

// tui has no name for the keypad's middle key, or for most of its keys in application mode.
fn is_from_keypad(bytes: [u8]) -> Bool {
  bytes.starts_with("\x1bO") or (bytes.starts_with("\x1b[") and bytes.last() is some('E' | 'G'))
}

fn handle_help(edit app: App, page: help.Page) {
  ui.on_event(event => {
    if not is_any_key(event) { return false }
    turns_page = page is :basics and event is :key(:char(' '), :plain)
    app.focus = if turns_page { :help(:theories) } else { :bench }
    true
  })
}

// A wind waits, since only `handle_bench` moves it on.
fn handle_question(edit app: App) {
  ui.on_event(event => {
    if not is_any_key(event) { return false }
    if event is :key(:char('y'), :plain) { ui.quit() } else { app.focus = :bench }
    true
  })
}

fn handle_bench(edit app: App) {
  if app.bench.winding is not none and ui.every("wind", winding_beat) { app.tick() }
  if ui.is_pressed(:char('n')) { app.next_toy() }
  if ui.is_pressed(:char('?')) { app.focus = :help(:basics) }
  if ui.is_pressed(:char('q')) { app.focus = :quit_question }
  ui.intercept_keys(event => {
    key: Key = match event {
      :key(plain, :plain) => plain
      :key(:char('h'), :ctrl) => :backspace  // as some terminals send it
      else => return false
    }

    app.apply(command_for(key) else return false)
    true
  })
}

fn command_for(key: Key) -> Command? {
  match key {
    :right => :crank(:forward)
    :left => :crank(:back)
    :char('f') => :wind(:forward)
    :char('b') => :wind(:back)
    :char(']') => :jump(:forward)
    :char('[') => :jump(:back)
    :char(' ' | 'm') => :mark
    :char(digit) if digit is '0'..='9' => :type_digit(Int(digit) - Int('0'))
    :backspace | :delete => :rub_out
    :char('d') => :next_direction
    :char('t') => :next_theory
    :char('e') => :ask_edda
    :char('o') => :open_cover
    :char('r') => :replace_gear
    :down | :tab => :select_next
    :up => :select_previous
    :char(letter) if letter is 'A'..='Z' => :select(Int(letter) - Int('A'))
    else => none
  }
}

fn draw_screen(app: App) -> Frame {
  var frame = Frame.new((width, height))
  repair = app.bench.repair
  status = "Job {app.bench.number}    ★ {app.stars()}    "
    + "Covers to open: {repair.covers_left()} of {repair.covers_allowed()} "
  frame.put(0, banner_row, status.pad_start(width), styles.banner)
  frame.put(1, banner_row, "The Click in the Clockwork", styles.banner)
  match app.focus {
    :bench => draw_bench(edit frame, app.bench, app.bench.remark.text())
    :help(page) => help.draw(edit frame, page)
    :quit_question => draw_bench(edit frame, app.bench, words.quit_question)
  }

  frame
}

fn draw_bench(edit frame: Frame, bench: Bench, message: Str) {
  job = bench.job()
  speech = if bench.repair.outcome() is :mended { job.thanks } else { job.story }
  frame.put(1, story_row, "{job.owner}: “{speech}”", styles.speech)
  draw_finding(edit frame, bench)

  beat = drummer.pose_at(bench.repair.step + bench.steps_marched)
  frame.put_frame(1, pictures_row, diagram.draw(bench))
  frame.put_frame(diagram.width + 2, pictures_row, close_up.draw(bench))
  frame.put_frame(
    diagram.width + close_up.width + 3,
    pictures_row,
    drummer.draw(if bench.is_stumbling { :stumble } else { beat }),
  )
  frame.put_frame(1, tape_row, tape.draw(bench))
  for at, line in tui.wrap([tui.Run { text: message }], width - 2) {
    frame.put_row(1, remark_row + at, line)
  }

  keys = if bench.repair.outcome() is :in_progress {
    "t test  o open  r replace"
  } else {
    "n next toy"
  }

  frame.put(
    1,
    keys_row,
    "←→ crank  f b wind  m mark  ↑↓ gear  {keys}  ? help  q quit",
    styles.faint,
  )
}

// The diagnosis and a theory's verdict can share a row. The fault is revealed only when the job is
// over, and that's when `Bench.apply` puts the theory away.
fn draw_finding(edit frame: Frame, bench: Bench) {
  if bench.suspect is some(suspect) {
    verdict = bench.verdict_on(suspect)
    line = words.theory_line(bench.repair.train(), suspect, verdict)
    frame.put(1, finding_row, line, verdict_style(verdict))
  } else if bench.repair.revealed_fault() is some(fault) {
    style = if bench.repair.outcome() is :mended { styles.good } else { styles.alarm }
    frame.put(1, finding_row, words.diagnosis(bench.repair.train(), fault), style)
  }
}

fn verdict_style(verdict: Verdict) -> Style {
  match verdict {
    :refuted(_, _) => styles.alarm
    :fits(_) => styles.good
    :needs_turn(_) | :needs_direction(_) | :between_steps | :needs_mark => styles.pencil
  }
}
