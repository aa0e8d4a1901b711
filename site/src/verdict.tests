import shading { vec2 }
import ./designs { Design }
import ./engraver { Width }
import ./engraving { Engraving }
import ./helpers { run_for }
import ./impression { Impression }
import ./initials { Initials }
import ./letter { Letter, flood, gold_at, harden, level_at_lift, wax_of, with_wax }
import ./letter_helpers {
  bordered, bordered_blank, cooled_evenly, dripped, flower, middle, molten_pool, poured,
  press_signet, ready_pool, run_until_settled,
}
import ./measures { bare_places, column_at, dent, fullness, is_gilded_as, share_of }
import ./report { ready_from, ready_until }
import ./sheet

// ## A design that's lifted too early sags

// Each `last_share` is what would be left if the slump were over in a few steps.
test "a design sags gradually, and ends up as spoiled as if it had slumped at once" {
  set_time_limit(240s)
  (hold, last_share) = each((30, 4), (100, 10), (120, 30), (135, 58), (150, 82))
  var letter = ready_pool()
  press_signet(edit letter, flower, steps: hold)
  var shares = List<Int>()
  for _ in 0..=8 {
    shares.push(share_of(letter))
    run_for(edit letter, 15)
  }

  // At most three fifths of the loss comes in any quarter of a second, and it's over in six.
  lost = shares[0] - shares[8]
  for k in 0..8 { expect shares[k] - shares[k + 1] <= lost * 3 / 5 }
  expect shares[0] > 90 and (shares[6] - shares[8]).abs() <= 1
  expect (shares[8] - last_share).abs() <= 5
}

test "a seal isn't called crisp until it has stopped sagging, and then it stays crisp" {
  set_time_limit(240s)
  (hold, expected) = each(
    (140, [Stage.settling, :slumped]),
    (152, [Stage.settling, :slumped]),
    (160, [Stage.settling, :crisp]),
    (168, [Stage.settling, :crisp]),
  )

  var letter = ready_pool()
  press_signet(edit letter, flower, steps: hold)
  var stages = List<Stage>(), share_when_judged = 0
  for _ in 0..3 * 60 {
    stage = letter.report().stage
    if stages.last() != stage {
      stages.push(stage)
      share_when_judged = share_of(letter)
    }

    letter.step()
  }

  expect stages == expected[..]
  if expected[1] == :crisp { expect share_of(letter) == share_when_judged }
}

test "a crisp seal that warm wax runs over isn't said to have been lifted too early" {
  set_time_limit(120s)
  var letter = ready_pool()
  press_signet(edit letter, flower)
  expect letter.report().stage == :crisp
  flood(edit letter, middle + vec2(44, 0))
  for _ in 0..2 * 60 {
    letter.step()
    expect letter.report().stage is :crisp | :blurred
  }

  expect letter.report().stage == :blurred
}

// ## Too early, or too late

test "a click on wax that's only just stiffening is lifted too early, and not pressed too late" {
  var letter = cooled_evenly(molten_pool(), 54_000)
  expect letter.report().stage == :stiff
  press_signet(edit letter, flower, steps: 5)
  expect letter.report().stage == :slumped
}

test "a press is never called late if holding it for longer would have made a crisp seal" {
  set_time_limit(240s)
  (pool, heat) = (molten_pool(), each(i32(55_000), 49_000, 45_000, 36_000))
  var held = cooled_evenly(pool, heat)
  press_signet(edit held, flower)
  for steps in [0, 10, 40] {
    var brief = cooled_evenly(pool, heat)
    press_signet(edit brief, flower, steps: steps)
    expect (brief.report().stage is :gapped | :unmarked) == (held.report().stage != :crisp)
  }
}

test "a bordered Blank slumps if it's held for a second, and has gaps if it's pressed after 17" {
  set_time_limit(600s)
  (wait, steps, stage) = each((5 * 60, 60, Stage.slumped), (17 * 60, 4 * 60, Stage.gapped))
  var letter = dripped(20, wait)
  press_signet(edit letter, bordered_blank(), steps: steps)
  run_for(edit letter, 2 * 60)
  expect letter.report().stage == stage and share_of(letter) < 5
}

// ## A seal is crisp just if it has no gap

// Whether no gold can be seen all the way across the ring, due left of its center.
fn is_broken_on_the_left(letter: Letter) -> Bool {
  List.filled_by(6, k => gold_at(letter, sheet.cell_at(132 - 40 + k, 92))).all(gold => gold < 240)
}

test "a late press that breaks the ring is said to have gaps, and has less of a share" {
  set_time_limit(600s)
  (face, drops, wait) =
    each((Initials.read("WWW").engraved(), 20, 804), (Engraving.blank(), 17, 780))
  var late = dripped(drops, 5 * 60)
  var on_time = with_wax(wax_of(late))
  press_signet(edit on_time, face, steps: 4 * 60)
  on_time.gild()
  expect on_time.report().stage == :crisp and is_gilded_as(on_time, face)

  run_for(edit late, wait - 5 * 60)
  press_signet(edit late, face, steps: 4 * 60)
  late.gild()
  expect is_broken_on_the_left(late)
  expect late.report().stage == :gapped and share_of(late) < share_of(on_time)
}

test "a seal that's called crisp is gilded whole, and any that isn't whole has less of a share" {
  set_time_limit(1500s)
  (face, drops) = each((Design.bee.engraved(), 17), (Initials.read("WWW").engraved(), 20))
  var pool = dripped(drops, 0), whole = List<Int>(), broken = List<Int>()

  // These are pressed off center, lifted early, and pressed later and later.
  for (wait, shift, steps) in [
    (300, F32(0), 240),
    (0, -18, 240),
    (0, 0, 160),
    (180, -14, 240),
    (150, 0, 180),
    (100, 0, 180),
    (50, 0, 180),
    (50, 0, 180),
  ] {
    run_for(edit pool, wait)
    var letter = with_wax(wax_of(pool))
    at = middle + vec2(shift, 0)
    press_signet(edit letter, face, steps: steps, at: at)
    run_until_settled(edit letter)
    letter.gild()
    is_crisp = letter.report().stage == :crisp
    if is_crisp { whole.push(share_of(letter)) }
    if bare_places(letter, face, at: at).is_empty() { continue }
    expect not is_crisp
    broken.push(share_of(letter))
  }

  expect whole.size >= 2 and broken.size >= 3
  expect broken.all(share => whole.all(other => share < other))
}

// A Blank with upright lines from side to side, this many cells apart.
fn shaded(width: Width, spacing: F32, first: F32 = -42) -> Engraving {
  var face = Engraving.blank(), x = first
  while x < 43 {
    face.cut(vec2(x, -43), vec2(x, 43), width.reach)
    x += spacing
  }

  face
}

test "a border or shading seals crisply early, midway and late in the gauge's band" {
  set_time_limit(1500s)
  softness = each(ready_from, (ready_from + ready_until) / 2, ready_until + 0.005)
  var pool = dripped(20, 0)
  while pool.report().softness > softness { pool.step() }
  expect pool.report().stage == :ready
  for face in [
    bordered_blank(),
    bordered(Initials.read("JR").engraved(), :medium, 164),
    shaded(:fine, 1.95),
  ] {
    var letter = with_wax(wax_of(pool))
    press_signet(edit letter, face)
    letter.gild()
    expect letter.report().stage == :crisp and bare_places(letter, face).is_empty()
  }
}

// A Blank's are 87% full.
test "any design whose grooves are about as full as a Blank's is called crisp" {
  set_time_limit(1500s)
  var faces = Design.all.map(design => design.engraved())
  faces.extend([shaded(:fine, 2, first: -41.5), shaded(:fine, 3.1), shaded(:broad, 2)])
  faces.push(bordered(Engraving.blank(), :broad, 170))

  pool = dripped(20, 5 * 60)
  for face in faces {
    var letter = with_wax(wax_of(pool))
    press_signet(edit letter, face)
    expect fullness(letter, face) >= 80 and letter.report().stage == :crisp
  }
}

// ## A second press is judged by how the wax looks

test "pressing a hard seal leaves no mark, however much its design is like the signet's" {
  set_time_limit(120s)
  var letter = poured()
  run_for(edit letter, 5 * 60)
  press_signet(edit letter, flower, steps: 4 * 60)
  expect letter.report().stage == :crisp
  harden(edit letter)
  for design in [Design.heart, :blank, :flower] {
    press_signet(edit letter, design.engraved(), steps: 30)
    expect letter.report() == Report { stage: :unmarked, softness: 0, share: none }
  }
}

test "a good seal that's pressed again as it hardens is called crisp" {
  set_time_limit(120s)
  var letter = poured()
  run_for(edit letter, 5 * 60)
  press_signet(edit letter, flower, steps: 170)
  run_for(edit letter, 30)
  expect letter.report().stage == :settling and share_of(letter) > 90
  press_signet(edit letter, flower, steps: 3 * 60)
  expect letter.report().stage == :crisp and (letter.report().share else 0) > 90
}

test "a press that squashes an earlier design isn't said to have left no mark" {
  set_time_limit(120s)
  var letter = poured()
  run_for(edit letter, 5 * 60)
  press_signet(edit letter, flower, steps: 170)
  run_for(edit letter, 30)
  petal = column_at(letter, 152, 92).height()
  press_signet(edit letter, Design.blank.engraved(), steps: 3 * 60)
  expect column_at(letter, 152, 92).height() < petal - 1
  expect letter.report().stage == :gapped
}

test "a design that's pressed again before it slumps is judged as a whole" {
  set_time_limit(120s)
  var letter = poured()
  run_for(edit letter, 4 * 60)
  press_signet(edit letter, flower, steps: 100)
  expect (letter.report().share else 0) > 80
  press_signet(edit letter, flower, steps: 4 * 60)
  expect letter.report().stage == :crisp
}

test "what's said of a second press is what someone who looked at the wax would say" {
  set_time_limit(240s)
  (design, shift, hold, is_reheated) = each(
    (Design.flower, 0, 170, false),
    (Design.flower, 1, 170, false),
    (Design.flower, 4, 185, false),
    (Design.flower, 0, 280, true),
    (Design.heart, 0, 155, false),
    (Design.heart, 0, 170, false),
    (Design.heart, 0, 215, false),
    (Design.blank, 0, 155, false),
    (Design.blank, 0, 170, false),
  )

  var letter = ready_pool()
  press_signet(edit letter, flower, steps: hold)
  if is_reheated {
    for _ in 0..30 { letter.warm(middle + vec2(30, 0)) }
  }

  run_for(edit letter, 30)
  (before, at) = (copy wax_of(letter), middle + vec2(F32(shift), 0))
  press_signet(edit letter, design.engraved(), steps: 2 * 60, at: at)

  Report { stage, share, .. } = letter.report()
  moved = dent(before, wax_of(letter), at)
  flower_left = Impression.begin(flower, middle, Pool.new()).share(0, wax_of(letter))
  if moved > 250 and flower_left < 80 { expect stage != :unmarked }
  if moved < 50 { expect stage is :unmarked | :crisp }

  // All of a Flower that reaches the brass counts, whichever press made it, and none of it counts
  // as another design.
  shown = share else return
  there = Impression.begin(design.engraved(), at, Pool.new())
  if design == :flower {
    expect shown == there.share(level_at_lift(letter), wax_of(letter))
  } else {
    expect shown < there.share(0, wax_of(letter))
  }
}
