import ./notebook { Observation }
import ./samples { worn_puzzle }

fn Bench.apply_all(edit self, commands: [Command]) {
  for command in commands { @apply(command) }
}

fn silence(step: Int, direction: Direction) -> Observation {
  Observation { step, direction, is_click: false }
}

test "a silence belongs to the step that the crank arrives at, and counts once" {
  var bench = Bench.new(1, Repair.new(worn_puzzle()))
  expect bench.notebook.evidence().is_empty()
  bench.apply_all([:crank(:forward), :crank(:back), :crank(:forward)])
  expect bench.notebook.evidence() == [silence(1, :forward), silence(0, :back)]
}

test "a winding's silences are evidence, and its click is only once it's marked" {
  var bench = Bench.new(1, Repair.new(worn_puzzle()))
  bench.apply(:wind(:forward))
  while bench.winding is not none { bench.tick() }
  silences = List.filled_by(4, at => silence(at + 1, :forward))
  expect bench.notebook.evidence() == silences
  bench.apply(:mark)
  expect bench.notebook.evidence()
    == silences + [Observation { step: 5, direction: :forward, is_click: true }]
}

test "a new gear keeps the earlier silences, and adds no more" {
  var bench = Bench.new(1, Repair.new(worn_puzzle()))
  bench.apply_all([:select(1), :open_cover, :select(2), :open_cover, :crank(:forward)])
  bench.apply_all([:replace_gear, :crank(:forward), :crank(:back)])
  expect bench.notebook.evidence() == [silence(1, :forward)]
}
