// These tests run the real main on a fake terminal. Time is simulated, so waiting takes no time.
import sockets { FakeSignals }
import system { FakeEnv, FakeLog, FakeStdin, FakeStdout }
import unix { FakeTerminal }

with Env = FakeEnv.new(),
  Log = FakeLog.new(),
  Signals = FakeSignals.new(),
  Stdin = FakeStdin { input: [], stays_open: true },
  Stdout, Console = FakeStdout.new(),
  Terminal = FakeTerminal.new()

test "q and then y quit, and the terminal is put back" {
  // If a key were lost, the program would rightly keep running.
  run_as_written()
  Stdin.after(1s, "\x1b[C")
  Stdin.after(2s, "q")
  Stdin.after(3s, "y")
  expect main() == 0 and Terminal.mode is :normal
  expect Stdout.out.contains("Okafor")
}

test "Ctrl-C isn't a success, on the bench, in the help or at the question" {
  run_as_written()
  Stdin.after(1s, each("", "?", "? ", "q") + "\x03")
  expect main() == 130
}

test "the terminal is put back after SIGTERM" {
  run_as_written()  // If the signal were lost, the program would rightly keep running.
  Signals.after(1s, :term)
  _ = main()
  expect Terminal.mode is :normal and Signals.exit_signal == :term
}

test "with no terminal, the program says so and fails" {
  Terminal.attached = false
  expect main() == 1 and Log.lines.any(line => line.contains("can't use the terminal"))
}

test "--job chooses where to begin, and is checked" {
  run_as_written()
  Env.arguments = ["--job", "9"]
  expect main() == 2
  Env.arguments = ["--job", "5", "--seed", "1"]
  Stdin.after(1s, "qy")
  expect main() == 0 and Stdout.out.contains("Agathe")
}

test "a job or a seed that's out of range ends with status 2, and the option is named" {
  (option, value) = each(("--job", "0"), ("--seed", "4294967296"))
  Env.arguments = [option, value]
  expect main() == 2
  expect Log.lines.any(line => line.contains(option))
}
