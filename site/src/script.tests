import ./layout { Layout }
import ./report { Stage }
import ./world { World }
import ./writer { Writer }

// How a letter has come out by the time that the writer stops to admire it.
fn outcome_of(number: Int) -> Stage {
  var world = World.new(Layout {})
  var writer = Writer.new(for_letter(number, world.lamp.at, world.lamp.at))
  while world.status().tool != :lamp {
    for input in writer.step(world.letter.report().softness) { world.hear(input) }
    world.step()
  }

  world.status().report.stage
}

test "the writer engraves a rosette, and makes a crisp seal of it" {
  set_time_limit(300s)
  expect outcome_of(2) == :crisp
}

test "the writer lifts too early on one letter" {
  set_time_limit(300s)
  expect outcome_of(3) == :slumped
}

test "the writer presses too late on another" {
  set_time_limit(300s)
  expect outcome_of(6) == :gapped
}
