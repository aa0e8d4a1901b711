import ./designs { Design }
import ./engraving { Engraving }

fn run_for(edit session: Session, steps: Int) {
  for _ in 0..steps { session.step() }
}

test "the writer ignores a passing pointer, and stops for a press, which drips where it is" {
  set_time_limit(120s)
  var session = Session.new(Layout {})
  expect session.world.status().report.stage == :crisp
  session.hear(:point(vec2(40, 150)))

  // It admires the opening letter, sends it, and begins the next.
  run_for(edit session, 630)
  expect session.is_watching() and session.world.status().tool == :graver

  session.hear(:press)
  session.hear(:release)
  run_for(edit session, 120)
  expect not session.is_watching() and session.world.status().tool == :stick
  expect session.world.has_wax() and (session.world.letter.focus() - vec2(40, 150)).length() < 4

  // The writer moves the lamp out of the way, and sends the visitor's letter, whose seal is kept.
  session.hear(:point(session.world.lamp.at))
  session.hear(:press)
  session.hear(:point(vec2(132, 92)))
  run_for(edit session, 30)
  session.watch(true)
  run_for(edit session, 90)
  expect (session.world.lamp.at - session.world.layout.lamp_home()).length() < 1
  expect session.world.post.kept.size == 2 and not session.world.has_wax()
}

// This saves making the opening letter.
fn at_empty_desk() -> Session { Session { world: World.new(Layout {}) } }

fn engrave(edit session: Session, from: Vec2, to: Vec2) {
  session.hear(:pick_tool(:graver))
  for input in [Input.point(from), :press, :point(to), :release] { session.hear(input) }
}

test "the visitor's engraving is still theirs after they've watched the writer" {
  var session = at_empty_desk()
  engrave(edit session, vec2(100, 60), vec2(170, 130))
  own = copy session.world.bench.face
  session.watch(true)
  run_for(edit session, 200)
  expect session.world.bench.face != own
  session.watch(false)
  expect session.world.bench.face == own
}

// A stroke that's `unfinished` is still being cut when the next thing is done.
type Work = stroke(i8) | unfinished(i8) | pick(Design) | undo | redo | watch

test "every design that the visitor has had can be brought back, whatever came after" (
  works: [Work; 6],
) {
  set_time_limit(240s)
  var session = at_empty_desk()
  var designs: List<Engraving> = [session.world.bench.face], current = 0
  for work in [Work.stroke(0)] + works[..] {
    match work {
      // Each begins off the brass, where it cuts nothing.
      :stroke(y) => engrave(edit session, vec2(10, 92), vec2(140, 92 + F32(y)))
      :unfinished(y) => {
        for input in [Input.pick_tool(:graver), :point(vec2(250, 92)), :press] {
          session.hear(input)
        }

        session.hear(:point(vec2(120, 92 + F32(y))))
      }
      :pick(design) => session.hear(:pick_design(design))
      :undo => {
        session.hear(:undo)
        current = max(current - 1, 0)
      }
      :redo => {
        session.hear(:redo)
        current = min(current + 1, designs.size - 1)
      }
      :watch => {
        session.watch(true)
        session.writer = Writer.new([:give(:pick_design(:moon)), :pause(9)])
        session.step()
        session.watch(false)
      }
    }

    if work is :stroke(_) | :unfinished(_) | :pick(_)
        and session.world.bench.face != designs[current] {
      current += 1
      designs.truncate(current)
      designs.push(session.world.bench.face)
    }

    expect session.world.bench.face == designs[current]
  }

  for earlier in reverse 0..current {
    session.hear(:undo)
    expect session.world.bench.face == designs[earlier]
  }
}

test "a visitor who hasn't changed the signet keeps the writer's, and can't undo the writer's work" {
  var session = at_empty_desk()
  session.watch(true)
  session.writer = Writer.new([:give(:pick_design(:moon)), :pause(9)])
  session.step()
  session.hear(:undo)
  expect not session.is_watching() and session.world.bench.face == Design.moon.engraved()
}
