// What the tests on a letter, the world and a session share.
import shading { Vec2 }
import ./letter { Letter }
import ./session { Session }
import ./sticks
import ./world { Input, Status, World }

pub trait Stepped { advance(edit self) }

Letter is Stepped {
  fn advance(edit self) { @step() }
}

World is Stepped {
  fn advance(edit self) { @step() }
}

Session is Stepped {
  fn advance(edit self) { @step() }
}

// A step is a sixtieth of a second.
pub fn run_for<T: Stepped>(edit subject: T, steps: Int) {
  for _ in 0..steps { subject.advance() }
}

// What a hand can work at.
pub trait Desk {
  give(edit self, input: Input)
  shown(self) -> Status
}

World is Desk {
  fn give(edit self, input: Input) { @hear(input) }
  fn shown(self) -> Status { @status() }
}

Session is Desk {
  fn give(edit self, input: Input) { @hear(input) }
  fn shown(self) -> Status { @world.status() }
}

pub fn hold<T: Desk + Stepped>(edit desk: T, at: Vec2, steps: Int) {
  desk.give(:point(at))
  desk.give(:press)
  run_for(edit desk, steps)
  desk.give(:release)
}

// Drips twenty drops of Indigo on one spot.
pub fn pour<T: Desk + Stepped>(edit desk: T, at: Vec2) {
  desk.give(:pick_color(:indigo))
  hold(edit desk, at, 19 * sticks.steps_between_drops + 1)
}

// Pours a pool, waits five seconds, and sets the signet down on it.
pub fn begin_seal<T: Desk + Stepped>(edit desk: T, at: Vec2) {
  pour(edit desk, at)
  run_for(edit desk, 5 * 60)
  desk.give(:pick_tool(:signet))
  desk.give(:press)
}

// Goes on to hold it until the wax has set, which makes a crisp seal.
pub fn make_seal<T: Desk + Stepped>(edit desk: T, at: Vec2) {
  begin_seal(edit desk, at)
  while desk.shown().report.stage != :chilled { desk.advance() }
  expect not desk.shown().can_gild
  desk.give(:release)
  expect desk.shown().report.stage == :crisp and desk.shown().can_gild
}
