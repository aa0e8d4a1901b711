import ./bench { Place, signet_count }
import ./designs { Design }
import ./engraving { Engraving }
import ./envelope { center }
import ./helpers { begin_seal, hold, make_seal, pour, run_for }
import ./initials { Initials }
import ./kept { Change, Kept }
import ./picture { Picture }
import ./sheet

// This saves making the opening letter.
fn at_empty_desk() -> Session { Session { world: World.new(Layout {}) } }

fn engrave(edit session: Session, from: Vec2, to: Vec2) {
  session.hear(:pick_tool(:graver))
  for input in [Input.point(from), :press, :point(to), :release] { session.hear(input) }
}

fn watch_the_moon_chosen(edit session: Session) {
  session.watch(true)
  session.writer = Writer.new([:give(:pick_design(:moon)), :pause(9)])
  session.step()
}

// The writer has one drop of gold on an envelope when this ends, and another in the air.
fn watch_a_hasty_writer(edit session: Session, letters_sent: Int) {
  session.watch(true)
  for k in 0..=letters_sent {
    var acts: List<writer.Act> = [:give(:pick_color(:gold)), :reach(center, 1), :give(:press)]
    acts.push(:pause(14))
    if k < letters_sent { acts.push(:give(:send)) }
    session.writer = Writer.new(acts)
    while session.writer?.is_done() == false { session.step() }
  }
}

fn kept_now(session: Session) -> Kept { Kept.of(session.world.visitors_bench) }

// What the page would now save.
fn changes_since(edit kept: Kept, session: Session) -> List<Change> {
  kept.catch_up(session.world.visitors_bench)
}

// The middle of each cell that's sent to be drawn with gold on it, from the top left.
fn gilded_places(wax: Picture) -> List<Vec2> {
  var places = List<Vec2>()
  for index, groove in wax.gold {
    if groove > 0.6 { places.push(sheet.center_of(wax.patch.cell(index))) }
  }

  places
}

// The same for the grooves of a signet that's set down at a place.
fn grooved_places(face: Engraving, at: Vec2) -> List<Vec2> {
  var places = List<Vec2>()
  for index, groove in face.grooves {
    if groove > 300 { places.push(at + engraving.place_of(index)) }
  }

  places
}

fn gold_on_desk(session: Session) -> List<Vec2> { gilded_places(session.world.letter.picture()) }

// ## Taking over

test "the writer ignores a passing pointer, and stops for a press, which drips where it is" {
  set_time_limit(120s)
  var session = Session.new(Layout {})
  expect session.world.status().report.stage == :crisp
  session.hear(:point(vec2(40, 150)))

  // It admires the opening letter, sends it, and begins the next.
  run_for(edit session, 630)
  expect session.is_watching() and session.world.status().tool == :graver

  session.hear(:press)
  session.hear(:release)
  run_for(edit session, 120)
  expect not session.is_watching() and session.world.status().tool == :stick
  expect session.world.has_wax() and (session.world.letter.focus() - vec2(40, 150)).length() < 4

  // The writer moves the lamp out of the way, and has a fresh envelope. The visitor's isn't sent.
  session.hear(:point(session.world.lamp.at))
  session.hear(:press)
  session.hear(:point(vec2(132, 92)))
  run_for(edit session, 30)
  session.watch(true)
  run_for(edit session, 90)
  expect (session.world.lamp.at - session.world.layout.lamp_home()).length() < 1
  expect session.world.post.kept.size == 1 and not session.world.has_wax()
}

test "an engraving control that takes over does nothing else, and leaves Engrave in hand" {
  input = each(
    Input.pick_design(:moon),
    :cut_initials(Initials.read("R")),
    :undo,
    :redo,
    :pick_symmetry(:free),
    :pick_tip(:burnisher),
    :pick_signet(3),
    :pick_width(:fine),
  )

  // There's something to undo, and something to redo.
  var session = at_empty_desk()
  for earlier in [Input.pick_design(:bee), :pick_design(:fern), :undo] { session.hear(earlier) }
  var kept = kept_now(session)
  own = copy session.world.bench()
  watch_the_moon_chosen(edit session)
  session.hear(input)
  expect not session.is_watching() and session.world.status().tool == :graver
  expect session.world.bench() == own and changes_since(edit kept, session).is_empty()
  session.hear(input)
  expect session.world.bench() != own
}

test "the press or the Send that takes over does nothing to the returned seal" {
  set_time_limit(240s)
  var session = at_empty_desk()
  begin_seal(edit session, center)
  run_for(edit session, 4 * 60)
  session.hear(:release)
  before = session.world.status()
  for is_by_send in [false, true] {
    watch_a_hasty_writer(edit session, 0)
    if is_by_send { session.hear(:send) } else { hold(edit session, center, 60) }
    run_for(edit session, 30)
    after = session.world.status()
    expect not session.is_watching() and session.world.post.kept.is_empty()
    expect after.counts == before.counts
    expect after.report.stage == :crisp and after.report.share == before.report.share
  }

  hold(edit session, center, 12)
  expect session.world.status().counts.sum() > before.counts.sum()
  session.hear(:send)
  expect session.world.post.kept.map(keepsake => keepsake.owner) == [:visitor]
}

test "the press that takes over can still pick up a tool, or the lamp" {
  var session = at_empty_desk()
  hold(edit session, center, 0)
  session.watch(true)
  hold(edit session, session.world.layout.signet_home(), 0)
  expect session.world.status().tool == :signet

  // The second time, the lamp is over the envelope.
  for to in [vec2(60, 60), vec2(200, 60)] {
    session.watch(true)
    for input in [Input.point(session.world.lamp.at), :press, :point(to)] { session.hear(input) }
    run_for(edit session, 30)
    expect (session.world.lamp.at - to).length() < 1
  }
}

test "with nothing put aside, the visitor takes over the writer's letter, which is still the writer's" {
  var session = at_empty_desk()
  watch_a_hasty_writer(edit session, 0)
  session.hear(:send)
  expect session.world.post.kept.map(keepsake => keepsake.owner) == [:writer]
}

test "a Gild that takes over only takes over, and the next makes the opening letter the visitor's" {
  set_time_limit(240s)
  var session = Session.new(Layout {})
  run_for(edit session, 100)
  expect session.world.status().tool == :lamp and session.world.status().can_gild
  session.hear(:gild)
  expect not session.is_watching() and gold_on_desk(session).is_empty()
  expect session.world.owner == :writer

  session.hear(:gild)
  flower = grooved_places(Design.flower.engraved(), center)
  expect gold_on_desk(session) == flower and session.world.owner == :visitor
  watch_a_hasty_writer(edit session, 1)
  session.watch(false)
  expect gold_on_desk(session) == flower and session.world.post.number == 0
}

test "a Gild that brings the visitor's letter back doesn't gild it" {
  set_time_limit(240s)
  var session = at_empty_desk()
  make_seal(edit session, center)
  watch_a_hasty_writer(edit session, 0)
  session.hear(:gild)
  expect not session.is_watching() and session.world.status().can_gild
  expect gold_on_desk(session).is_empty()
}

// ## Watching never changes or loses what's the visitor's

test "the visitor's engraving is still theirs after they've watched the writer" {
  var session = at_empty_desk()
  engrave(edit session, vec2(100, 60), vec2(170, 130))
  own = copy session.world.bench().face()
  session.watch(true)
  run_for(edit session, 200)
  expect session.world.bench().face() != own
  session.watch(false)
  expect session.world.bench().face() == own
}

test "a first visitor is handed the Flower, whatever the writer chose, with nothing to undo" {
  var session = at_empty_desk()
  watch_the_moon_chosen(edit session)
  expect session.world.bench().face() == Design.moon.engraved()
  session.watch(false)
  expect session.world.bench().face() == Design.flower.engraved()
    and not session.world.status().can_undo
}

test "a ready pool is still ready after the writer has sealed two letters, and seals crisply" {
  set_time_limit(900s)
  var session = at_empty_desk()
  pour(edit session, center)
  while session.world.status().report.stage != :ready { session.step() }
  (status, wax) = (session.world.status(), session.world.letter.picture())

  session.watch(true)
  expect not session.world.has_wax()
  while session.world.post.kept.size < 2 { session.step() }
  session.watch(false)
  after = session.world.status()
  expect after.counts == status.counts and after.report == status.report and after.color == :indigo
  expect session.world.letter.picture() == wax
  expect session.world.post.number == 0 and session.world.post.progress() == 1
  expect session.world.post.kept.map(keepsake => keepsake.letter.number) == [1, 2]

  session.hear(:pick_tool(:signet))
  hold(edit session, center, 4 * 60)
  expect session.world.status().report.stage == :crisp
}

fn expect_same_letter(world: World, other: World) {
  expect world.post.number == other.post.number and world.owner == other.owner
  expect world.status() == other.status() and world.letter.picture() == other.letter.picture()
}

test "a letter that was put aside goes on as if the writer had never come, falling drops and all" {
  set_time_limit(120s)
  (steps, letters_sent) = (each(0, 5, 15, 30), each(0, 2))
  var watched = at_empty_desk(), unwatched = at_empty_desk()
  hold(edit watched, vec2(80, 120), steps)
  hold(edit unwatched, vec2(80, 120), steps)
  for _ in 0..2 {
    watch_a_hasty_writer(edit watched, letters_sent)
    watched.watch(false)
    run_for(edit watched, 12)
    run_for(edit unwatched, 12)
    expect_same_letter(watched.world, unwatched.world)
  }

  expect watched.world.has_wax() and watched.world.post.kept.size == 2 * letters_sent
}

test "the visitor's keepsakes are all there after the writer has sent seven letters" {
  set_time_limit(120s)
  (own, expected) = each((2, [0, 1, 5, 6, 7, 8]), (6, [0, 1, 2, 3, 4, 5]))
  var session = at_empty_desk()
  for _ in 0..own {
    hold(edit session, center, 12)
    session.hear(:send)
  }

  watch_a_hasty_writer(edit session, 7)
  expect session.world.post.kept.map(keepsake => keepsake.letter.number) == expected[..]
}

test "the visitor's gold outlasts a whole letter of the writer's, and goes on its keepsake" {
  set_time_limit(900s)
  var session = at_empty_desk()
  make_seal(edit session, center)
  session.hear(:gild)
  gold = gold_on_desk(session)
  session.watch(true)
  while session.world.post.kept.is_empty() { session.step() }
  expect session.world.post.kept[0].letter.wax.gold.is_empty()
  session.watch(false)
  expect gold_on_desk(session) == gold and not gold.is_empty()
  expect not session.world.status().can_gild

  session.hear(:send)
  expect gilded_places(session.world.post.kept[1].letter.wax) == gold
  expect gold_on_desk(session).is_empty() and not session.world.status().can_gild
}

test "a Flower that the Moon only touched is still the seal after watching, and only it is gilded" {
  set_time_limit(600s)
  var session = at_empty_desk()
  session.hear(:pick_color(:indigo))
  hold(edit session, center, 258)
  session.hear(:pick_tool(:signet))
  run_for(edit session, 5 * 60)
  hold(edit session, center, 186)
  session.hear(:pick_design(:moon))
  run_for(edit session, 30)
  hold(edit session, center, 60)
  run_for(edit session, 2 * 60)
  session.watch(true)
  run_for(edit session, 3 * 60)
  session.watch(false)
  expect session.world.status().report.stage == :unmarked and session.world.status().can_gild

  session.hear(:gild)
  expect gold_on_desk(session) == grooved_places(Design.flower.engraved(), center)
}

// ## Each signet has its own Undo

// A stroke that's `unfinished` is still being cut when the next thing is done.
type Work =
  | stroke(i8)
  | unfinished(i8)
  | pick(Design)
  | letter(Bool)
  | burnish(Bool)
  | choose(Some)
  | undo
  | redo
  | watch

// With few signets, the steps often come back to one.
type Some = Int where 0 <= it < 3

// The designs that one signet has had, and which of them it has now.
type Versions { designs: List<Engraving>, current: Int = 0 }

test "every design that each signet has had can be brought back, whatever came after" (
  works: [Work; 12],
) {
  set_time_limit(600s)
  var session = at_empty_desk(), chosen = 0
  var model = session.world.bench().dies.map(die => Versions { designs: [die.face] })
  for work in [Work.stroke(0)] + works[..] {
    edit versions = model[chosen]
    match work {
      // Each begins off the brass, where it cuts nothing.
      :stroke(y) => engrave(edit session, vec2(10, 92), vec2(140, 92 + F32(y)))
      :unfinished(y) => {
        for input in [Input.pick_tool(:graver), :point(vec2(250, 92)), :press] {
          session.hear(input)
        }

        session.hear(:point(vec2(120, 92 + F32(y))))
      }
      :pick(design) => session.hear(:pick_design(design))
      :letter(is_long) =>
        session.hear(:cut_initials(Initials.read(if is_long { "A&B" } else { "R" })))
      :burnish(is_on) => session.hear(:pick_tip(if is_on { :burnisher } else { :graver }))
      :choose(place) => {
        session.hear(:pick_signet(place))
        chosen = place
      }
      :undo => {
        session.hear(:undo)
        versions.current = max(versions.current - 1, 0)
      }
      :redo => {
        session.hear(:redo)
        versions.current = min(versions.current + 1, versions.designs.size - 1)
      }
      :watch => {
        watch_the_moon_chosen(edit session)
        session.watch(false)
      }
    }

    if work is :stroke(_) | :unfinished(_) | :pick(_) | :letter(_)
        and session.world.bench().face() != versions.designs[versions.current] {
      versions.current += 1
      versions.designs.truncate(versions.current)
      versions.designs.push(session.world.bench().face())
    }

    expect session.world.bench().chosen == chosen
    for place, die in session.world.bench().dies {
      expect die.face == model[place].designs[model[place].current]
    }
  }

  for place, versions in model {
    session.hear(:pick_signet(place))
    for earlier in reverse 0..versions.current {
      session.hear(:undo)
      expect session.world.bench().face() == versions.designs[earlier]
    }

    expect not session.world.status().can_undo
  }
}

test "a stroke that's under way ends on the signet where it began, and is kept there" {
  var session = at_empty_desk(), kept = kept_now(session)
  for input in [Input.pick_tool(:graver), :point(vec2(100, 60)), :press, :point(vec2(170, 130))] {
    session.hear(input)
  }

  begun = copy session.world.bench().face()
  for input in [Input.pick_signet(1), :point(center), :release] { session.hear(input) }
  expect session.world.bench().face() == Engraving.blank() and not session.world.status().can_undo
  expect changes_since(edit kept, session) == [:design(0, begun), :choice(1)]
  session.hear(:pick_signet(0))
  session.hear(:undo)
  expect session.world.bench().face() == Design.flower.engraved()
}

// ## A design is kept just when the visitor has changed it

test "a kept design is handed over after each watching, with nothing to undo, and isn't kept anew" {
  bench = Bench.of([none, none, Design.fern.engraved(), none, none, none], 2)
  var session = Session { world: World.new(Layout {}, visitors_bench: bench) }
  var kept = kept_now(session)
  for _ in 0..2 {
    watch_the_moon_chosen(edit session)
    expect session.world.bench().face() == Design.moon.engraved()
    session.hear(:undo)
    expect session.world.bench().face() == Design.fern.engraved()
      and not session.world.bench().can_undo()
    expect changes_since(edit kept, session).is_empty()
  }
}

test "a design is only kept once the visitor has changed it, or chosen it" {
  var session = at_empty_desk(), kept = kept_now(session)
  watch_the_moon_chosen(edit session)

  // This stroke misses the brass.
  engrave(edit session, vec2(5, 5), vec2(15, 5))
  expect changes_since(edit kept, session).is_empty()
  if each(false, true) {
    session.hear(:pick_design(:flower))
  } else {
    engrave(edit session, vec2(100, 60), vec2(170, 130))
    expect changes_since(edit kept, session) == [:design(0, session.world.bench().face())]
    session.hear(:undo)
  }

  expect changes_since(edit kept, session) == [:design(0, Design.flower.engraved())]
}

test "a finished stroke is kept without the next, if that has begun before the page saves" {
  var session = at_empty_desk(), kept = kept_now(session)
  engrave(edit session, vec2(100, 60), vec2(170, 130))
  finished = copy session.world.bench().face()
  for input in [Input.point(vec2(100, 130)), :press, :point(vec2(170, 60))] { session.hear(input) }
  expect changes_since(edit kept, session) == [:design(0, finished)] and kept.faces[0] == finished
  session.hear(:release)
  both = copy session.world.bench().face()
  expect changes_since(edit kept, session) == [:design(0, both)] and both != finished
}

test "a stroke that's cut short by a change of hands is kept only if it was the visitor's" {
  var session = at_empty_desk(), kept = kept_now(session)
  begun = [Input.pick_tool(:graver), :point(vec2(100, 60)), :press, :point(vec2(170, 130))]
  for input in begun { session.hear(input) }
  expect changes_since(edit kept, session).is_empty()
  own = copy session.world.bench().face()
  session.watch(true)
  expect changes_since(edit kept, session) == [:design(0, own)]

  var other = at_empty_desk(), others_kept = kept_now(other)
  other.watch(true)
  other.writer = Writer.new(begun.map(input => writer.Act.give(input)))
  other.step()
  expect other.world.bench().face() == own
  other.hear(:pick_tool(:graver))
  expect other.world.bench().face() == Design.flower.engraved()
    and changes_since(edit others_kept, other).is_empty()
}

// `own` has the designs that the visitor should have in this tab.
type Tab { session: Session, sent: Kept, own: List<Design>, chosen: Place }

type Visit = change(Design) | choose(Some) | watch | take_over | reload

const first_designs: List<Design> = [:flower, :blank, :blank, :blank, :blank, :blank]

fn opened(bench: Bench, own: List<Design>, chosen: Place) -> Tab {
  session = Session { world: World.new(Layout {}, visitors_bench: bench) }
  Tab { session, sent: Kept.of(bench), own, chosen }
}

test "with two tabs, each signet's last change is what's kept, and watching changes none" (
  visits: [(Bool, Visit); 10],
) {
  set_time_limit(600s)
  var tabs = List.filled_by(2, _ => opened(Bench.new(), first_designs, 0))
  var kept: [Engraving?; signet_count] = [none; signet_count], kept_choice: Place = 0
  var last_designs: [Design?; signet_count] = [none; signet_count], last_choice: Place = 0
  for (is_second, visit) in visits {
    edit tab = tabs[if is_second { 1 } else { 0 }]
    if visit is :change(_) | :choose(_) { tab.session.watch(false) }
    match visit {
      :change(design) => {
        tab.session.hear(:pick_design(design))
        (tab.own[tab.chosen], last_designs[tab.chosen]) = (design, design)
      }
      :choose(place) => {
        tab.session.hear(:pick_signet(place))
        (tab.chosen, last_choice) = (place, place)
      }
      :watch => watch_the_moon_chosen(edit tab.session)
      :take_over => tab.session.hear(:pick_tool(:graver))
      :reload => {
        own = List.filled_by(signet_count, place => last_designs[place] else first_designs[place])
        tab = opened(Bench.of(kept, kept_choice), own, last_choice)
        tab.session.watch(true)
      }
    }

    for change in changes_since(edit tab.sent, tab.session) {
      match change {
        :design(place, face) => kept[place] = face
        :choice(place) => kept_choice = place
      }
    }

    expect kept_choice == last_choice and tab.session.world.status().signet == tab.chosen
    for place, die in tab.session.world.visitors_bench.dies {
      expect kept[place] == last_designs[place]?.engraved()
        and die.face == tab.own[place].engraved()
    }

    if not tab.session.is_watching() {
      expect tab.session.world.bench().face() == tab.own[tab.chosen].engraved()
    }
  }
}

// ## Gilding changes how the last seal looks, and nothing else

test "the gold is the R that was pressed, whatever has become of the signets, and nothing else changes" {
  set_time_limit(240s)
  var session = at_empty_desk()
  r = Initials.read("R")
  session.hear(:cut_initials(r))
  make_seal(edit session, center)
  for input in [Input.pick_design(:moon), :pick_signet(1)] { session.hear(input) }
  var kept = kept_now(session)
  (status, wax) = (session.world.status(), session.world.letter.picture())
  (bench, rods) = (copy session.world.bench(), session.world.rods())
  expect wax.gold.is_empty()

  session.hear(:gild)
  expect gold_on_desk(session) == grooved_places(r.engraved(), center)
  expect session.world.status() == world.Status { ..status, can_gild: false }
  expect Picture { ..session.world.letter.picture(), gold: [] } == wax
  expect session.world.bench() == bench and changes_since(edit kept, session).is_empty()
  expect session.world.rods() == rods
}

test "only the last seal is gilded, and each can be in its turn" {
  set_time_limit(480s)
  (left, right, flower) = (vec2(62, 92), vec2(202, 92), Design.flower.engraved())
  is_left_gilded = each(false, true)
  var session = at_empty_desk()
  make_seal(edit session, left)
  if is_left_gilded { session.hear(:gild) }
  make_seal(edit session, right)
  for _ in 0..2 { session.hear(:gild) }
  gold = gold_on_desk(session)
  expect gold.filter(at => at.x > 132) == grooved_places(flower, right)
  expect gold.filter(at => at.x < 132)
    == if is_left_gilded { grooved_places(flower, left) } else { [] }
}

test "a Gild that finds no seal doesn't make a letter the visitor's" {
  var session = at_empty_desk()
  watch_a_hasty_writer(edit session, 0)
  for _ in 0..2 { session.hear(:gild) }
  expect session.world.owner == :writer and not session.world.status().can_gild
}
