// Keeps the walk through a job in README.md true.
import ./player { begin }

test "the README's job runs as it's shown" {
  var player = begin(job: 1, seed: 42)
  diagram = [
    "┏ A ↻ ↑ ━┓  ┌ E ▒▒▒▒▒┐",
    "┃16 teeth┃  │12 teeth│",
    "┗turn 16━┛  └────────┘",
    "    ><          ><",
    "┌ B ▒▒▒▒▒┐  ┌ C ▒▒▒▒▒┐  ╭ D ↺ ↑ ─╮",
    "│24 teeth│><│28 teeth│><│18 teeth│",
    "└────────┘  └────────┘  ╰turn 18─╯",
  ]

  screen = player.press("")
  for at, line in diagram { expect screen.lines()[7 + at].starts_with(" {line} ") }

  expect player.wind("f").contains("He stumbles at step 3,")
  _ = player.wind("mf")
  expect player.reply_to("m") == "Marked step 15. Gaps between your marks: 12."
  expect player.line_after("E12t") == "E chipped? It fits so far."
  expect player.press("]").contains("He stumbles at step 27,")
  expect player.press("o").contains("There it is: E has a chipped tooth.")
  expect player.press("r").contains("★★★")
  expect player.press("n").contains("Job 2    ★ 3")
}
