// What the tests on a letter, the world and a session share.
import ./letter { Letter }

pub trait Stepped { advance(edit self) }

Letter is Stepped {
  fn advance(edit self) { @step() }
}

// A step is a sixtieth of a second.
pub fn run_for<T: Stepped>(edit subject: T, steps: Int) {
  for _ in 0..steps { subject.advance() }
}
