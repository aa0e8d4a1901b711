import ./layout { Layout }
import ./report { Stage }
import ./world { World }
import ./writer { Writer }

// How a letter has come out by the time that the writer stops to admire it.
fn outcome_of(number: Int) -> Stage {
  var world = World.new(Layout {})
  var writer = Writer.new(for_letter(number, world.lamp.at, world.lamp.at))
  while world.status().tool != :lamp {
    for input in writer.step(world.letter.report().softness) { world.hear(input) }
    world.step()
  }

  world.status().report.stage
}

test "the writer engraves a rosette, and makes a crisp seal of it" {
  set_time_limit(300s)
  expect outcome_of(2) == :crisp
}

test "the writer cuts initials now and then, and makes a crisp seal of them" {
  set_time_limit(300s)
  numbers = List.filled_by(20, number => number)
  lettered = numbers.filter(number => engrave(number).any(act => act is :give(:cut_initials(_))))
  expect lettered == [4, 9, 19] and outcome_of(4) == :crisp
}

test "the writer lifts too early on one letter" {
  set_time_limit(300s)
  expect outcome_of(3) == :slumped
}

test "the writer presses too late on another" {
  set_time_limit(300s)
  expect outcome_of(6) == :gapped
}
