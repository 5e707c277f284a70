import ./fault { candidates }
import ./model
import ./repair { Click }
import ./samples { click, job_for, puzzle_for, sample_train, silence }

fn notebook_of(evidence: [Observation]) -> Notebook {
  var notebook = Notebook.new()
  for Observation { step, direction, is_click } in evidence {
    if is_click {
      notebook.mark(Click { step, direction })
    } else {
      notebook.note_silence(step, direction)
    }
  }

  notebook
}

// C is on a corner, so a chip would make gaps of 4 and 12.
fn verdict_on_corner(evidence: [Observation]) -> Verdict {
  beliefs = List.filled(5, Belief { turn: 16, is_clockwise: none })
  judge(sample_train(), Candidate { kind: :chipped, gear: 2 }, beliefs, notebook_of(evidence))
}

const short_first = Pattern { origin: 1, period: 16, quarters: [0, 1], only_going: none }
const long_first = Pattern { ..short_first, quarters: [0, 3] }

test "a limp is lined up to disagree least, and then with its short gap first" {
  expect verdict_on_corner([click(1)]) == :fits(short_first)
  expect verdict_on_corner([click(1), silence(5)]) == :fits(long_first)
  tie = [click(1), silence(13), silence(21), silence(21)]
  expect verdict_on_corner(tie) == :refuted(short_first, silence(21))
  expect verdict_on_corner([click(1), silence(13), silence(21), silence(21, :back)])
    == :refuted(long_first, silence(13))
}

test "the objection is at the lowest step, forward before back" {
  expect verdict_on_corner([click(1), silence(17, :back), silence(17)])
    == :refuted(short_first, silence(17))
  expect verdict_on_corner([click(1), click(2), silence(-15, :back)])
    == :refuted(short_first, silence(-15, :back))
}

test "a gear with no mesh misses every click" {
  suspect = Candidate { kind: :chipped, gear: 0 }
  beliefs = [Belief { turn: 9, is_clockwise: true }]
  expect judge(Train.new(9), suspect, beliefs, notebook_of([click(1)])) is :refuted(_, objection)
    and objection == click(1)
}

// The model lists every click in these steps. They span all of the evidence, and a turn after it.
const model_steps = List.filled_by(200, at => at - 50)

// Follows a tooth round by its angle, from each mesh that it could be in at `origin`.
fn tooth_clicks(
  train: Train,
  gear: Size,
  turn: Int,
  is_clockwise: Bool,
  origin: Int,
) -> List<List<Int>> {
  meshes = model.mesh_angles(train, gear).map(angle => angle * turn)
  speed = if is_clockwise { model.full_turn } else { -model.full_turn }
  meshes.map(start => model_steps.filter(step => {
    meshes.has((start + (step - origin) * speed).floor_mod(model.full_turn * turn))
  }))
}

fn objections_to(clicks: [Int], ways: [Direction], evidence: [Observation]) -> List<Observation> {
  model_steps
    .flat_map(step => [Direction.forward, :back].map(direction => {
      Observation { step, direction, is_click: not (ways.has(direction) and clicks.has(step)) }
    }))
    .filter(contrary => evidence.has(contrary))
}

type ShortTurn = Int where 1 <= it <= 12
type NearStep = Int where -20 <= it <= 20

test "every verdict is a slow model's, whatever is pencilled and heard" (
  seed: u32,
  pencil: [(ShortTurn, Bool); 11],
  notes: List<(NearStep, Direction, Bool)>,
) {
  train = puzzle_for(job: job_for(seed), seed).train
  beliefs = pencil[..train.gears.size].map(((turn, is_clockwise)) => Belief { turn, is_clockwise })
  evidence = notes.map(((step, direction, is_click)) => Observation { step, direction, is_click })
  for suspect in candidates(train) {
    verdict = judge(train, suspect, beliefs, notebook_of(evidence))
    (turn, is_clockwise) = pencil[suspect.gear]
    angles = model.mesh_angles(train, suspect.gear)
    is_whole = angles.all(angle => (angle - angles[0]) * turn % model.full_turn == 0)
    if suspect.kind is not :worn and not is_whole {
      expect verdict == :between_steps
      continue
    }

    origin = evidence.filter(heard => heard.is_click).map(heard => heard.step).min() else {
      expect verdict == :needs_mark
      continue
    }

    lineups: List<List<Int>> = if suspect.kind is :worn
        and train.gears[suspect.gear].driver() is some(driver) {
      [model_steps.filter(step => [turn, pencil[driver].0].all(n => (step - origin) % n == 0))]
    } else {
      tooth_clicks(train, suspect.gear, turn, is_clockwise, origin)
    }

    ways =
      Direction.all.filter(way => suspect.kind is not :bent or is_clockwise == (way is :forward))
    best = lineups.sorted_by(clicks => {
      (objections_to(clicks, ways, evidence).size, clicks.filter(step => step > origin))
    })[0]

    :refuted(pattern, _) | :fits(pattern) = verdict else panic("it has no pattern")
    expect verdict == match objections_to(best, ways, evidence).first() {
      some(objection) => Verdict.refuted(pattern, objection)
      none => Verdict.fits(pattern)
    }

    for way in Direction.all {
      expect model_steps.filter(step => pattern.clicks(step, way))
        == best.filter(_ => ways.has(way))
    }
  }
}
