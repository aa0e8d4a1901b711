fn run_for(edit session: Session, steps: Int) {
  for _ in 0..steps { session.step() }
}

test "the writer ignores a passing pointer, and stops for a press, which drips where it is" {
  set_time_limit(120s)
  var session = Session.new(Layout {})
  expect session.world.status().report.stage == :crisp
  session.hear(:point(vec2(40, 150)))

  // It admires the opening letter, sends it, and begins the next.
  run_for(edit session, 630)
  expect session.is_watching() and session.world.status().tool == :graver

  session.hear(:press)
  session.hear(:release)
  run_for(edit session, 120)
  expect not session.is_watching() and session.world.status().tool == :stick
  expect session.world.has_wax() and (session.world.letter.focus() - vec2(40, 150)).length() < 4

  // The writer moves the lamp out of the way, and sends the visitor's letter, whose seal is kept.
  session.hear(:point(session.world.lamp.at))
  session.hear(:press)
  session.hear(:point(vec2(132, 92)))
  run_for(edit session, 30)
  session.watch(true)
  run_for(edit session, 90)
  expect (session.world.lamp.at - session.world.layout.lamp_home()).length() < 1
  expect session.world.post.kept.size == 2 and not session.world.has_wax()
}

// This saves making the opening letter.
fn at_empty_desk() -> Session { Session { world: World.new(Layout {}) } }

fn engrave(edit session: Session, from: Vec2, to: Vec2) {
  session.hear(:pick_tool(:graver))
  for input in [Input.point(from), :press, :point(to), :release] { session.hear(input) }
}

test "the visitor's engraving is still theirs after they've watched the writer" {
  var session = at_empty_desk()
  engrave(edit session, vec2(100, 60), vec2(170, 130))
  own = copy session.world.face
  session.watch(true)
  run_for(edit session, 200)
  expect session.world.face != own
  session.watch(false)
  expect session.world.face == own
}
