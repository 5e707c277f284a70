// clockwork [--job N] [--seed N]
//
// The Click in the Clockwork: find a wind-up drummer's damaged teeth by the rhythm of its stumbles.
import cli
import io
import screen_io { ScreenIo }
import terminal
import extra/term_ui as ui
import ./app { App }
import ./jobs
import ./view

// Find a wind-up drummer's damaged teeth by the rhythm of its stumbles.
data Options is cli.Cli {
  job: FirstJob = 1,  // the job to begin with
  seed: u32?,         // the same seed and first job always bring the same toys
}

type FirstJob = Int where 1 <= it <= jobs.regular_count + 1

// How long the program has to finish after a signal such as SIGTERM.
const time_to_stop = 5s

// Takes over the terminal, runs the view until it ends, and then puts the terminal back.
fn run_on_screen(edit app: App) -> ui.Ending {
  (ending, received) = terminal.full_screen(time_to_stop, screen => with ScreenIo = screen.io() {
    ui.run(
      edit app,
      ui.Options { uses_mouse: false },
      (edit draft, edit provider) => with ui.View = edit provider { view.show(edit draft) },
    )
  })

  // If a signal stopped the program, it exits by that signal once main has returned.
  if received is some(signal) { Signals.exit_with_signal(signal) }
  ending
}

fn main() -> u8 {
  options = cli.read<Options>("clockwork") catch e { return cli.report(e) }
  var app = App.new(options.seed else u32(Random.below(1_000_000)), options.job)
  ending = run_on_screen(edit app) catch e {
    return io.report(1, "clockwork: can't use the terminal: {e}")
  }

  match ending {
    :quit => 0
    :interrupted => 130  // as a shell reports Ctrl-C
  }
}
