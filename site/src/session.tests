fn run_for(edit session: Session, steps: Int) {
  for _ in 0..steps { session.step() }
}

test "the writer ignores a passing pointer, and stops for a press, which drips where it is" {
  set_time_limit(120s)
  var session = Session.new(Layout {})
  expect session.world.status().report.stage == :crisp
  session.hear(:point(vec2(40, 150)))

  // It admires the opening letter, sends it, and begins the next.
  run_for(edit session, 630)
  expect session.is_watching() and session.world.status().tool == :graver

  session.hear(:press)
  session.hear(:release)
  run_for(edit session, 120)
  expect not session.is_watching() and session.world.status().tool == :stick
  expect session.world.has_wax() and (session.world.letter.focus() - vec2(40, 150)).length() < 4

  // The writer begins by sending the visitor's letter, so that its seal is kept.
  session.watch(true)
  run_for(edit session, 1)
  expect session.world.post.kept.size == 2 and not session.world.has_wax()
}
