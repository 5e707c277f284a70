// Tries theories on the screen, as the player does.
import ./player { Player, begin, playing, right }
import ./samples { bent_puzzle }
import ./styles

// Returns the steps at which the theory row has this symbol, on a tape with one step to a column.
fn Player.steps_drawn(edit self, symbol: Char) -> List<Int> {
  screen = @press("")
  rows = screen.lines()
  expect rows[16].starts_with(" clicks ") and rows[17].starts_with(" theory ")
  crank = rows[20].char_list().find('▲') else panic("the crank is out of view")
  var steps = List<Int>()
  for column, char in rows[17].char_list() {
    if char == symbol { steps.push(@step() + column - crank) }
  }

  steps
}

test "a theory asks for what it needs, costs nothing, and is put away when he's mended" {
  var player = begin(job: 1, seed: 42)
  expect player.line_after("Et") == "E chipped? Pencil in E's turn first."
  expect player.line_after("12") == "E chipped? Mark a click first."
  expect player.line_after("fm") == "E chipped? It fits so far." and player.step() == 3
  expect player.steps_drawn('◆') == [-21, -9, 3, 15, 27] and player.style_of("◆") == styles.pencil
  expect player.press("or").contains("★★★")
  expect player.line_after("") == "E was chipped: 1 click in each turn of 12 steps."
  expect player.reply_to("t") == "This job is over. Press n for another toy."
  expect not player.press("").contains("chipped?") and not player.press("").contains("theory")
}

test "a theory is put away when the job is lost" {
  var player = playing(bent_puzzle())
  expect player.line_after("Cto") == "B was bent: 1 click in each turn of 16 steps, going back."
  expect player.reply_to("t") == "This job is over. Press n for another toy."
}

test "a wrong figure is refuted by a mark or a silence, but not by an unmarked click" {
  var player = begin(job: 1, seed: 42)
  expect player.line_after("E24tfm") == "E chipped? It fits so far."
  expect player.line_after("f") == "E chipped? It fits so far." and player.step() == 15
  expect player.style_of("It fits") == styles.good
  expect player.line_after("m") == "E chipped? No: it misses the click at step 15, going forward."
  expect player.style_of("No:") == styles.alarm
  expect player.line_after("6") == "E chipped? No: he was silent at step 9, going forward."
  expect player.steps_drawn('◆').has(21)

  // A pencilled click neither trips him nor stops a wind.
  var cranker = Player.new(player.app)
  expect not cranker.press(right.repeat(6)).contains("CLICK!") and cranker.step() == 21
  _ = player.line_after("f")
  expect player.step() == 27
}

test "a theory follows a limp, and stays while another gear is chosen" {
  var player = begin(job: 3, seed: 1)
  expect player.line_after("fmD28t") == "D chipped? It fits so far." and player.step() == 6
  expect player.steps_drawn('◆') == [-15, 6, 13]
  expect player.line_after("f") == "D chipped? It fits so far." and player.step() == 27
  expect player.steps_drawn('◆') == [-1, 6, 27, 34]
  expect player.line_after("mfm") == "D chipped? It fits so far." and player.step() == 34
  expect player.line_after("30") == "D chipped? That turn puts a click between steps."
  expect player.press("").lines()[17] == ""
  expect player.line_after("B14") == "D chipped? That turn puts a click between steps."
  expect player.line_after("t") == "B chipped? No: he was silent at step 13, going forward."
}

test "a bent tooth goes by the pencilled direction, her own or Edda's" {
  (key, stars) = each(("d", "★★★"), ("e", "★★☆"))
  var player = begin(job: 4, seed: 0)
  expect player.line_after("fbmbmB16t") == "B chipped? No: he was silent at step 1, going forward."
  expect player.app.bench.notebook.marks.map(mark => mark.step) == [161, 177]
  expect player.line_after("t") == "B bent? Pencil in B's direction first, with d."
  expect player.line_after("d") == "B bent? No: he was silent at step 1, going forward."
  expect player.press("").contains("┏ B ↻") and player.steps_drawn('►') == [145, 161, 177, 193]
  expect player.line_after(key) == "B bent? It fits so far."
  expect player.press("").contains("┏ B ↺") and player.steps_drawn('◄') == [145, 161, 177, 193]
  expect player.press("or").contains(stars)
}

test "a worn pair needs both turns, the driver's first" {
  var player = begin(job: 7, seed: 3)
  expect player.line_after("fmfmGttt") == "D and G worn? Pencil in D's turn first."
  expect player.app.bench.notebook.marks.map(mark => mark.step) == [104, 248]
  expect player.line_after("D16") == "D and G worn? Pencil in G's turn first."
  expect player.line_after("G36") == "D and G worn? It fits so far."
  expect player.line_after("E24ttt") == "D and E worn? No: he was silent at step 8, going forward."
  expect player.line_after("t") == ""
}

test "a new gear's silence isn't held against a theory, and a new toy begins afresh" {
  var player = begin(job: 7, seed: 3)
  _ = player.line_after("fmfmGtttD16G36E24tttt")
  expect player.line_after("dGtttDoGorf") == "D and G worn? It fits so far."
  expect player.step() == 428 and player.press("").contains("↻ ▒")
  expect player.line_after("Drn") == "" and not player.press("").contains("↻ ▒")
  expect player.app.bench.notebook.evidence().is_empty()
  expect player.line_after("At") == "A chipped? Mark a click first."
}

test "an open gear's real turn counts in place of the pencil" {
  var player = begin(job: 7, seed: 3)
  expect player.line_after("fmfmD999G998ttt")
    == "D and G worn? No: it misses the click at step 248, going forward."
  expect player.line_after("DoG9") == "D and G worn? It fits so far."
}

test "an open gear's real direction counts in place of the pencil" {
  var player = begin(job: 4, seed: 0)
  expect player.line_after("fbmBtt") == "B bent? Pencil in B's turn first."
  expect player.line_after("16d").starts_with("B bent? No:")
  expect player.line_after("o") == "B bent? It fits so far."
}

test "a direction is asked for before the gaps are checked, and those before a mark" {
  var player = begin(job: 3, seed: 1)
  expect player.line_after("D30tt") == "D bent? Pencil in D's direction first, with d."
  expect player.line_after("d") == "D bent? That turn puts a click between steps."
}

test "t skips worn on a gear that has no driver, or shares its shaft" {
  var player = begin(job: 7, seed: 3)
  expect player.line_after("At") == "A chipped? Mark a click first."
  expect player.line_after("t") == "A bent? Mark a click first."
  expect player.line_after("t") == ""
  expect player.line_after("Dtt") == "D bent? Pencil in D's turn first."
  expect player.line_after("t") == ""
}
