// A player for the tests of the screen. A Session runs the view with no terminal.
import extra/term_ui as ui
import extra/tui { Frame, Key, Keystroke, Mods, Style }
import ./app { App }
import ./puzzle { Puzzle }
import ./repair { Repair }
import ./view

pub const right = "\x1b[C"
pub const left = "\x1b[D"
pub const up = "\x1b[A"
pub const down = "\x1b[B"

// The keys that generated games choose from. They give every kind of command, and n and ?, but
// none of them quits or answers the question with yes.
pub const sample_keys = [
  right,
  left,
  up,
  down,
  "f",
  "b",
  " ",
  "e",
  "o",
  "r",
  "n",
  "?",
  "0",
  "7",
  "\x7f",
  "C",
  "K",
  "d",
  "t",
  "[",
  "]",
]

const named_keys: List<Key> = [
  :enter,
  :tab,
  :backspace,
  :escape,
  :up,
  :down,
  :left,
  :right,
  :home,
  :end,
  :page_up,
  :page_down,
  :insert,
  :delete,
  :function(1),
  :function(12),
  :char('é'),
]

// Returns each key of a keyboard with these modifiers, apart from Ctrl-C, Ctrl-Z and Ctrl-L.
pub fn keyboard(mods: Mods) -> List<Keystroke> {
  keys = named_keys + List.filled_by(95, at => Key.char(Char(u8(' ') + u8(at))))
  keys
    .filter(key => not (mods is :ctrl and key is :char('c' | 'z' | 'l')))
    .map(key => Keystroke { key, mods })
}

// Takes all the steps that are left of a wind, with no screen and no timer.
pub fn finish_wind(edit app: App) {
  while app.bench.winding is not none { app.tick() }
}

pub data Player { app: App, session: ui.Session }

pub fn Player.new(take app: App) -> Player { Player { app, session: ui.Session.new((80, 24)) } }

// Returns a player who has just run `--job JOB --seed SEED`.
pub fn begin(job: Int, seed: u32) -> Player { Player.new(App.new(seed, job)) }

pub fn playing(take puzzle: Puzzle) -> Player { Player.new(App.with_toy(Repair.new(puzzle))) }

// Returns the screen, with its styles, after these keys are typed.
pub fn Player.frame_after(edit self, keys: Str) -> Frame {
  @session.send_keys(keys)
  edit app = @app
  @session.render((edit provider) => with ui.View = edit provider { view.show(edit app) })
}

// Returns the text on the screen after these keys are typed.
pub fn Player.press(edit self, keys: Str) -> Text { @frame_after(keys).text() }

// Returns the text on the screen after this keystroke.
pub fn Player.strike(edit self, stroke: Keystroke) -> Text {
  @session.send_event(:key(stroke.key, stroke.mods))
  @press("")
}

// Types these keys, which end with f or b, and lets time pass until the crank stops. It's slower
// than `finish_wind`, but checks that the screen's own timer moves the wind on.
pub fn Player.wind(edit self, keys: Str) -> Text {
  var screen = @press(keys)
  while @app.bench.winding is not none {
    @session.advance(view.winding_beat)
    screen = @press("")
  }

  screen
}

// Returns what the café says on the screen after these keys are typed, as one line.
pub fn Player.reply_to(edit self, keys: Str) -> Text {
  screen = @press(keys)
  screen.lines()[21..23].map(line => line.trim()).join(" ").trim()
}

// Returns the style of the first place on the screen that has this text.
pub fn Player.style_of(edit self, text: Str) -> Style? {
  rows = @frame_after("").runs()
  rows.flat_map(row => row).first_where(run => run.text.contains(text))?.style
}

// Types each key, and lets each winding finish. Returns the line above the tape.
pub fn Player.line_after(edit self, keys: Str) -> Text {
  for key in keys.chars {
    _ = @press("{key}")
    finish_wind(edit @app)
  }

  @press("").lines()[14].trim()
}

pub fn Player.step(self) -> Int { @app.bench.repair.step }
