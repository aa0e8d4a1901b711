import shading { direction, vec2 }
import ./designs { Design }
import ./engraver { Cutter, Width }
import ./impression { Impression }
import ./initials { Initials }
import ./report { Stage, ready_from, ready_until }
import ./seals { last_seal_share }
import ./sticks { Dripper }

const middle = vec2(132, 92)

fn run_for(edit letter: Letter, steps: Int) {
  for _ in 0..steps { letter.step() }
}

fn column_at(letter: Letter, x: Int, y: Int) -> wax.Column {
  letter.pool.columns[sheet.cell_at(x, y)]
}

test "a drop takes its specks from its own stick, lands where it's aimed, and hardens" {
  var letter = blank(1)
  letter.drip(:indigo, middle)
  run_for(edit letter, 30)
  expect (letter.pool.count(:indigo) - drop.drop_specks).abs() < drop.drop_specks / 50
  expect letter.pool.count(:crimson) == 0
  expect column_at(letter, 132, 92).softness() > 0.9 and column_at(letter, 132, 60).depth() == 0

  run_for(edit letter, 30 * 60)
  expect column_at(letter, 132, 92).is_hard()
}

test "a drop that misses the envelope adds nothing to it" {
  var letter = blank(1)
  for at in [vec2(-20, 90), vec2(300, 90), vec2(100, -1e9), vec2(1e9, 1e9)] {
    letter.drip(:plum, at)
  }

  run_for(edit letter, 20)
  expect letter.pool.count(:plum) == 0
}

test "two drops that touch run together, and the pool stops spreading while it's still soft" {
  var letter = blank(1)
  letter.drip(:crimson, middle - vec2(9, 0))
  letter.drip(:gold, middle + vec2(9, 0))
  run_for(edit letter, 5 * 60)
  expect column_at(letter, 132, 92).height() > 6
  expect column_at(letter, 132, 92).softness() > 0.5

  covered = letter.pool.columns.count(column => column.height() > 1)
  run_for(edit letter, 2 * 60)
  expect 500 < covered < 1200
  expect (letter.pool.columns.count(column => column.height() > 1) - covered).abs() < 15
}

test "a drop in a pool pushes the other color aside, and the border stays sharp" {
  var letter = blank(1)
  for color in [Color.crimson, :crimson, :crimson, :crimson, :gold, :gold, :gold, :gold] {
    letter.drip(color, middle)
    run_for(edit letter, 20)
  }

  var gold_percents = List<Int>()
  for x in 132..170 {
    column = column_at(letter, x, 92)
    if column.height() > 2 {
      gold_percents.push(100 * Int(column.specks[1]) / column.depth())
    }
  }

  expect gold_percents[0] > 95 and gold_percents.last() == 0
  expect gold_percents.count(percent => 10 < percent < 90) <= 7
}

// A pool of twenty drops of two colors, as soon as the last has landed.
fn poured() -> Letter {
  var letter = blank(1)
  for k in 0..20 {
    letter.drip(if k % 4 == 1 { :gold } else { :crimson }, middle + direction(F32(k) * 2.4) * 9)
    run_for(edit letter, 14)
  }

  letter
}

// A single groove runs to the right from the center.
fn barred() -> Engraving {
  var face = Engraving.blank()
  face.cut(vec2(0, 0.5), vec2(25, 0.5), 3)
  face
}

fn bar_height(letter: Letter) -> F32 {
  column_at(letter, 147, 92).height() - column_at(letter, 147, 99).height()
}

fn press_for(edit letter: Letter, steps: Int, at: Vec2 = middle) {
  letter.set_signet(barred(), at)
  run_for(edit letter, steps)
  letter.lift_signet()
}

fn counted(letter: Letter) -> List<Int> {
  List.filled_by(color_count, color => letter.pool.columns.sum(column => Int(column.specks[color])))
}

test "pressing drives wax into the grooves and out into a rim, and keeps every speck" {
  set_time_limit(120s)
  var letter = poured()
  expect letter.report().stage == :runny
  run_for(edit letter, 5 * 60)
  expect letter.report().stage == :ready
  (before, reach) = (counted(letter), letter.picture().patch.right)
  press_for(edit letter, 4 * 60)
  run_for(edit letter, 60)

  expect counted(letter) == before
  expect 1.8 < bar_height(letter) < 2.4
  expect (column_at(letter, 117, 92).height() - column_at(letter, 117, 99).height()).abs() < 0.2
  expect column_at(letter, 132 + 47, 92).height() > column_at(letter, 132 + 30, 99).height() + 3
  expect letter.picture().patch.right > reach + 5
  expect letter.report().stage == :crisp
}

// No turn or mirror image of an F is like it.
fn lopsided() -> Engraving {
  var face = Engraving.blank()
  face.cut(vec2(-12, -22), vec2(-12, 22), 3)
  face.cut(vec2(-12, -22), vec2(16, -22), 3)
  face.cut(vec2(-12, -2), vec2(6, -2), 3)
  face
}

test "wax takes a lopsided design groove for groove, the way round that it was cut" {
  set_time_limit(120s)
  var letter = poured()
  run_for(edit letter, 5 * 60)
  face = lopsided()
  letter.set_signet(face, vec2(133.2, 89.9))
  run_for(edit letter, 4 * 60)
  letter.lift_signet()

  floor = column_at(letter, 133 + 20, 90 + 15).depth()
  for index, groove in face.grooves {
    if engraving.place_of(index).length() > 34 { continue }
    column = column_at(letter, 133 - 43 + index % 86, 90 - 43 + index / 86)
    expect (column.depth() - floor - groove).abs() < 100
  }
}

test "a drop that lands under the brass brings its own specks, and no more" {
  var pressed = blank(1), left_alone = blank(1)
  pressed.drip(:gold, middle)
  left_alone.drip(:gold, middle)
  for step in 0..40 {
    if step == 3 { pressed.set_signet(barred(), middle) }
    pressed.step()
    left_alone.step()
    expect counted(pressed) == counted(left_alone)
  }

  gold = pressed.count(:gold)
  expect 1_195_000 < gold <= 1_200_000 and counted(pressed) == [0, gold, 0, 0, 0, 0]
}

test "the last drop of a stick brings only what's left of it, even under the brass" {
  var letter = blank(1)
  letter.pool.melt(:plum, sheet.cell_at(20, 20), stick_specks - 1000)
  harden(edit letter)
  letter.drip(:plum, middle)
  press_for(edit letter, 20)
  expect counted(letter) == [0, 0, 0, 0, 0, stick_specks]
}

test "pressing hard wax leaves no mark" {
  set_time_limit(120s)
  var letter = poured()
  run_for(edit letter, 30 * 60)
  before = letter.pool.columns.map(column => column.specks)
  press_for(edit letter, 3 * 60)
  expect letter.pool.columns.map(column => column.specks) == before
}

test "a groove that no wax reaches doesn't show" {
  set_time_limit(120s)
  var letter = blank(1)
  letter.drip(:plum, middle - vec2(20, 0))
  run_for(edit letter, 60)
  press_for(edit letter, 4 * 60)
  expect column_at(letter, 112, 92).height() < 4.5 and column_at(letter, 147, 92).depth() == 0
  expect letter.report().stage == :short
}

test "lifting too early slumps a design that the wax had taken" {
  set_time_limit(120s)
  var letter = poured()
  run_for(edit letter, 4 * 60)
  press_for(edit letter, 100)
  expect bar_height(letter) > 1.8

  run_for(edit letter, 2 * 60)
  expect bar_height(letter) < 0.9 and letter.report().stage == :slumped
}

test "pressing too late takes the middle of a design, and leaves gaps around it" {
  set_time_limit(120s)
  var letter = poured()
  run_for(edit letter, 16 * 60)
  press_for(edit letter, 3 * 60)
  expect column_at(letter, 136, 92).height() > column_at(letter, 136, 97).height() + 0.3
  expect column_at(letter, 132, 92 + 37).height() < column_at(letter, 132, 92 + 34).height()
  expect letter.report().stage == :gapped
}

fn pour_at(edit letter: Letter, drops: Int, at: Vec2) {
  for _ in 0..drops {
    letter.drip(:crimson, at)
    run_for(edit letter, 14)
  }
}

test "a pool is judged at its middle, though the last drop fell to one side" {
  set_time_limit(120s)
  var letter = blank(1)
  pour_at(edit letter, 22, middle)
  for offset in [vec2(30, 0), vec2(0, -45), vec2(-60, 0)] {
    pour_at(edit letter, 1, middle + offset)
    expect letter.report().stage == :runny
  }

  run_for(edit letter, 4 * 60)
  expect letter.report().stage == :ready
  press_for(edit letter, 4 * 60)
  expect letter.report().stage == :crisp
}

test "a stray drop that falls well clear of a full pool doesn't hide its moment" {
  set_time_limit(120s)
  var letter = poured()
  run_for(edit letter, 3 * 60)
  pour_at(edit letter, 1, middle + vec2(100, 0))
  expect letter.report().stage == :ready
}

test "a pool that's too small is still scant, wherever the last drop fell" {
  set_time_limit(120s)
  var letter = blank(1)
  pour_at(edit letter, 14, middle)
  expect letter.report().stage == :scant
  pour_at(edit letter, 1, middle + vec2(30, 0))
  expect letter.report().stage == :scant
}

// This saves waiting half a minute.
fn harden(edit letter: Letter) {
  letter.pool.cool(List.filled_by(cell_count, cell => wax.Loss { cell, heat: wax.molten_heat }))
}

test "a hard pool isn't ready until the taper has melted its edge too, and then it seals well" {
  set_time_limit(120s)
  var letter = poured()
  run_for(edit letter, 60)
  harden(edit letter)
  for _ in 0..100 { letter.warm(middle) }
  expect letter.report().stage == :obstructed

  for k in 0..220 { letter.warm(middle + direction(F32(k)) * 30) }
  expect letter.report().stage == :runny
  run_for(edit letter, 5 * 60)
  expect letter.report().stage == :ready
  press_for(edit letter, 4 * 60)
  expect letter.report().stage == :crisp
}

test "a pool that was left to stiffen and then topped up isn't ready until it's reheated" {
  set_time_limit(240s)
  var letter = blank(1)
  pour_at(edit letter, 11, middle - vec2(16, 0))
  run_for(edit letter, 14 * 60)
  pour_at(edit letter, 11, middle + vec2(16, 0))
  expect ready_until < letter.report().softness < ready_from
  expect letter.report().stage == :obstructed

  for k in 0..220 { letter.warm(middle + direction(F32(k)) * 30) }
  run_for(edit letter, 5 * 60)
  expect letter.report().stage == :ready
  press_for(edit letter, 4 * 60)
  expect letter.report().stage == :crisp
}

fn press_until_set(edit letter: Letter, at: Vec2) {
  letter.set_signet(Design.flower.engraved(), at)
  while letter.report().stage == :chilling { letter.step() }
  letter.lift_signet()
}

test "a seal isn't said to have set while the wax that was dripped last could still slump" {
  set_time_limit(240s)
  var letter = blank(1)
  pour_at(edit letter, 14, middle - vec2(40, 0))
  run_for(edit letter, 8 * 60)
  pour_at(edit letter, 5, middle)
  expect letter.report().stage == :ready
  at = middle - vec2(30, 0)
  press_until_set(edit letter, at)
  lifted = copy letter.pool
  run_for(edit letter, 5 * 60)
  expect dent(lifted, letter.pool, at) < 10

  // The pool has a waist, where it falls short of the ring.
  letter.gild()
  bare = bare_places(letter, Design.flower.engraved(), at: at)
  expect letter.report().stage == :short and bare.size > 50
  expect bare.all(place => place.y.abs() > 30)
}

// A part of a pool that was poured earlier or later than the rest.
type Part = half | core | outer_ring | spot

fn Part.has(self, offset: Vec2) -> Bool {
  match self {
    :half => offset.x < 0
    :core => offset.length() < 18
    :outer_ring => offset.length() > 26
    :spot => (offset - vec2(0, 22)).length() < 9
  }
}

fn molten_pool() -> Pool {
  var letter = blank(1)
  for k in 0..20 {
    letter.drip(:crimson, middle + direction(F32(k) * 2.4) * (F32(k).sqrt() * 6))
  }

  run_for(edit letter, 90)
  letter.pool
}

fn cooled_unevenly(pool: Pool, heat: i32, part: Part, part_heat: i32) -> Letter {
  var letter = blank(1)
  letter.pool = pool
  letter.pool.cool(List.filled_by(cell_count, cell => {
    wanted = if part.has(sheet.center_of(cell) - middle) { part_heat } else { heat }
    wax.Loss { cell, heat: max(pool.columns[cell].heat - wanted, 0) }
  }))

  letter
}

test "whenever a pool is called ready, it takes a crisp seal, however unevenly it has cooled" {
  set_time_limit(240s)
  (pool, part) = (molten_pool(), each(Part.half, :core, :outer_ring, :spot))
  var pressed = 0
  for (heat, part_heat) in [
    (i32(78_000), i32(54_000)),
    (78_000, 44_000),
    (78_000, 36_000),
    (78_000, 24_000),
    (62_000, 46_000),
    (62_000, 34_000),
  ] {
    var letter = cooled_unevenly(pool, heat, part, part_heat)
    if letter.report().stage != :ready { continue }
    pressed += 1
    seal_with(edit letter, :flower, 4 * 60)
    expect letter.report().stage == :crisp
  }

  expect pressed > 0
}

test "once a seal is said to have set, it keeps its design, however unevenly it has cooled" {
  set_time_limit(240s)
  (pool, part) = (molten_pool(), each(Part.half, :core, :outer_ring, :spot))
  for heat in [i32(50_000), 62_000] {
    var letter = cooled_unevenly(pool, heat, part, 90_000)
    press_until_set(edit letter, middle)
    lifted = letter.report().share else 0
    run_for(edit letter, 3 * 60)
    expect lifted > 0 and (letter.report().share else 0) >= lifted - 1
  }
}

fn share_of(letter: Letter) -> Int { letter.report().share else panic("there's no seal") }

// Each `last_share` is what was left when a slump was over in a few steps.
test "a design sags gradually, and ends up as spoiled as if it had slumped at once" {
  set_time_limit(240s)
  (hold, last_share) = each((30, 4), (100, 10), (120, 30), (135, 58), (150, 82))
  var letter = cooled_unevenly(molten_pool(), 70_000, :spot, 70_000)
  seal_with(edit letter, :flower, hold)
  var shares = List<Int>()
  for _ in 0..=8 {
    shares.push(share_of(letter))
    run_for(edit letter, 15)
  }

  // At most three fifths of the loss comes in any quarter of a second, and it's over in six.
  lost = shares[0] - shares[8]
  for k in 0..8 { expect shares[k] - shares[k + 1] <= lost * 3 / 5 }
  expect shares[0] > 90 and (shares[6] - shares[8]).abs() <= 1
  expect (shares[8] - last_share).abs() <= 5
}

test "a seal isn't called crisp until it has stopped sagging, and then it stays crisp" {
  set_time_limit(240s)
  (hold, expected) = each(
    (140, [Stage.settling, :slumped]),
    (152, [Stage.settling, :slumped]),
    (160, [Stage.settling, :crisp]),
    (168, [Stage.settling, :crisp]),
  )

  var letter = cooled_unevenly(molten_pool(), 70_000, :spot, 70_000)
  seal_with(edit letter, :flower, hold)
  var stages = List<Stage>(), share_when_judged = 0
  for _ in 0..3 * 60 {
    stage = letter.report().stage
    if stages.last() != stage {
      stages.push(stage)
      share_when_judged = share_of(letter)
    }

    letter.step()
  }

  expect stages == expected[..]
  if expected[1] == :crisp { expect share_of(letter) == share_when_judged }
}

test "a crisp seal that warm wax runs over isn't said to have been lifted too early" {
  set_time_limit(120s)
  var letter = cooled_unevenly(molten_pool(), 70_000, :spot, 70_000)
  press_until_set(edit letter, middle)
  expect letter.report().stage == :crisp
  sheet.each_near(middle + vec2(44, 0), 12, (cell, _) => letter.pool.melt(:gold, cell, 30_000))
  for _ in 0..2 * 60 {
    letter.step()
    expect letter.report().stage is :crisp | :blurred
  }

  expect letter.report().stage == :blurred
}

test "a click on wax that's only just stiffening is lifted too early, and not pressed too late" {
  var letter = cooled_unevenly(molten_pool(), 54_000, :spot, 54_000)
  expect letter.report().stage == :stiff
  seal_with(edit letter, :flower, 5)
  expect letter.report().stage == :slumped
}

test "a press is never called late if holding it for longer would have made a crisp seal" {
  set_time_limit(240s)
  (pool, heat) = (molten_pool(), each(i32(55_000), 49_000, 45_000, 36_000))
  var held = cooled_unevenly(pool, heat, :spot, heat)
  press_until_set(edit held, middle)
  for steps in [0, 10, 40] {
    var brief = cooled_unevenly(pool, heat, :spot, heat)
    seal_with(edit brief, :flower, steps)
    expect (brief.report().stage is :gapped | :unmarked) == (held.report().stage != :crisp)
  }
}

fn seal_with(edit letter: Letter, design: Design, steps: Int) {
  letter.set_signet(design.engraved(), middle)
  run_for(edit letter, steps)
  letter.lift_signet()
}

test "pressing a hard seal leaves no mark, however much its design is like the signet's" {
  set_time_limit(120s)
  var letter = poured()
  run_for(edit letter, 5 * 60)
  seal_with(edit letter, :flower, 4 * 60)
  expect letter.report().stage == :crisp
  harden(edit letter)
  for design in [Design.heart, :blank, :flower] {
    seal_with(edit letter, design, 30)
    expect letter.report() == Report { stage: :unmarked, softness: 0, share: none }
  }
}

test "a good seal that's pressed again as it hardens is called crisp" {
  set_time_limit(120s)
  var letter = poured()
  run_for(edit letter, 5 * 60)
  seal_with(edit letter, :flower, 170)
  run_for(edit letter, 30)
  expect letter.report().stage == :settling and share_of(letter) > 90
  seal_with(edit letter, :flower, 3 * 60)
  expect letter.report().stage == :crisp and (letter.report().share else 0) > 90
}

test "a press that squashes an earlier design isn't said to have left no mark" {
  set_time_limit(120s)
  var letter = poured()
  run_for(edit letter, 5 * 60)
  seal_with(edit letter, :flower, 170)
  run_for(edit letter, 30)
  petal = column_at(letter, 152, 92).height()
  seal_with(edit letter, :blank, 3 * 60)
  expect column_at(letter, 152, 92).height() < petal - 1
  expect letter.report().stage == :gapped
}

test "a design that's pressed again before it slumps is judged as a whole" {
  set_time_limit(120s)
  var letter = poured()
  run_for(edit letter, 4 * 60)
  seal_with(edit letter, :flower, 100)
  expect (letter.report().share else 0) > 80
  seal_with(edit letter, :flower, 4 * 60)
  expect letter.report().stage == :crisp
}

// The most that the wax has risen or sunk anywhere under a signet's design.
fn dent(before: Pool, after: Pool, at: Vec2) -> Int {
  var most = 0
  sheet.each_near(at, 40, (cell, _) => {
    most = max(most, (after.columns[cell].depth() - before.columns[cell].depth()).abs())
  })

  most
}

test "what's said of a second press is what someone who looked at the wax would say" {
  set_time_limit(240s)
  (design, shift, hold, is_reheated) = each(
    (Design.flower, 0, 170, false),
    (Design.flower, 1, 170, false),
    (Design.flower, 4, 185, false),
    (Design.flower, 0, 280, true),
    (Design.heart, 0, 155, false),
    (Design.heart, 0, 170, false),
    (Design.heart, 0, 215, false),
    (Design.blank, 0, 155, false),
    (Design.blank, 0, 170, false),
  )

  var letter = cooled_unevenly(molten_pool(), 70_000, :spot, 70_000)
  seal_with(edit letter, :flower, hold)
  if is_reheated {
    for _ in 0..30 { letter.warm(middle + vec2(30, 0)) }
  }

  run_for(edit letter, 30)
  (before, at) = (copy letter.pool, middle + vec2(F32(shift), 0))
  letter.set_signet(design.engraved(), at)
  run_for(edit letter, 2 * 60)
  letter.lift_signet()

  Report { stage, share, .. } = letter.report()
  moved = dent(before, letter.pool, at)
  flower = Impression.begin(Design.flower.engraved(), middle, Pool.new()).share(0, letter.pool)
  if moved > 250 and flower < 80 { expect stage != :unmarked }
  if moved < 50 { expect stage is :unmarked | :crisp }

  // All of a Flower that reaches the brass counts, whichever press made it, and none of it counts
  // as another design.
  shown = share else return
  there = Impression.begin(design.engraved(), at, Pool.new())
  if design == :flower {
    expect shown == there.share(letter.seals.last_imprint()?.level else 0, letter.pool)
  } else {
    expect shown < there.share(0, letter.pool)
  }
}

test "a needle drags color along with it, and leaves the pool's shape and its specks alone" {
  var letter = blank(1)
  for k in 0..8 {
    letter.drip(
      if k < 4 { :crimson } else { :gold },
      middle + vec2(if k < 4 { -12 } else { 12 }, 0),
    )
    run_for(edit letter, 14)
  }

  run_for(edit letter, 60)
  (before, column) = (counted(letter), column_at(letter, 144, 92))
  for k in 0..15 {
    letter.stir(vec2(118 + F32(k) * 2, 92), vec2(120 + F32(k) * 2, 92))
  }

  stirred = column_at(letter, 144, 92)
  expect column.specks[0] < column.specks[1] / 10 and stirred.specks[0] > stirred.specks[1]
  expect (stirred.height() - column.height()).abs() < 0.2 and counted(letter) == before
}

test "a flame melts the part of a seal that's under it, and the rest stays still" {
  set_time_limit(120s)
  var letter = poured()
  run_for(edit letter, 5 * 60)
  press_for(edit letter, 5 * 60)
  far = column_at(letter, 95, 92)
  expect far.is_hard() and bar_height(letter) > 1.8

  for _ in 0..90 {
    letter.warm(vec2(150, 92))
    letter.step()
  }

  expect bar_height(letter) < 0.5 and column_at(letter, 95, 92).specks == far.specks
}

test "a hard seal stays as it was while soft wax is poured, swirled and pressed against it" {
  set_time_limit(120s)
  var letter = poured()
  run_for(edit letter, 5 * 60)
  seal_with(edit letter, :flower, 4 * 60)
  harden(edit letter)
  (columns, origins) = (copy letter.pool.columns, copy letter.grain.origins)

  beside = middle + vec2(75, 0)
  pour_at(edit letter, 12, beside)
  for k in 0..40 {
    letter.stir(beside - vec2(F32(k) * 2, 0), beside - vec2(F32(k + 1) * 2, 0))
    letter.step()
  }

  soft = column_at(letter, 207, 92)
  press_for(edit letter, 2 * 60, at: beside + vec2(20, 0))
  expect column_at(letter, 207, 92).height() < soft.height() - 2

  // The fresh wax has run onto the foot of the rim, but no farther.
  expect column_at(letter, 132 + 52, 92).depth() > columns[sheet.cell_at(132 + 52, 92)].depth()
  sheet.each_near(middle, 47, (cell, _) => {
    expect letter.pool.columns[cell] == columns[cell]
      and letter.grain.origins[cell] == origins[cell]
  })
}

// Each action is done near a place that may be on the envelope's edge or past it.
type Action = drip(Color) | stir(i8, i8) | warm | set_signet | lift_signet

test "any handling keeps the specks, and only the sticks add to them" (
  actions: [(Action, i8, i8); 6],
  corner: Bool,
) {
  set_time_limit(120s)
  var letter = blank(1), only_dripped = blank(1)
  for (action, x, y) in actions {
    at = vec2(F32(x), F32(y)) / 8 + (if corner { vec2(264, 184) } else { Vec2.zero() })
    before = Color.all.map(color => letter.count(color))
    was_landing = not letter.landing.is_empty()
    match action {
      :drip(color) => letter.drip(color, at)
      :stir(dx, dy) => letter.stir(at, at + vec2(F32(dx), F32(dy)))
      :warm => letter.warm(at)
      :set_signet => letter.set_signet(barred(), at)
      :lift_signet => letter.lift_signet()
    }

    letter.step()
    if not was_landing and action is not :drip(_) { expect counted(letter) == before }

    // A drop that's still landing adds just what it would have if it had been left alone.
    if action is :drip(color) { only_dripped.drip(color, at) }
    only_dripped.step()
    expect counted(letter) == counted(only_dripped)
  }

  // Wax keeps off the envelope's border, where the picture wouldn't show it.
  var specks_inside = 0
  sheet.usable.each(cell => specks_inside += letter.pool.columns[cell].depth())
  expect specks_inside == counted(letter).sum()
}

// ## Gilding

fn gold_on(letter: Letter) -> List<Int> {
  List.filled_by(cell_count, cell => Int(letter.gilding.at(cell)))
}

// The groove that a signet at this place has over each cell.
fn grooves_over(face: Engraving, at: Vec2) -> List<Int> {
  var grooves = List.filled(cell_count, 0)
  for index, groove in face.grooves {
    if sheet.usable_cell(at + engraving.place_of(index)) is some(cell) { grooves[cell] = groove }
  }

  grooves
}

// Whether the gold has the outline of this design, to within a tenth of the deepest groove.
fn is_gilded_as(letter: Letter, face: Engraving, at: Vec2 = middle) -> Bool {
  gold = gold_on(letter)
  for cell, groove in grooves_over(face, at) {
    if not min(groove, 500) - 140 <= gold[cell] <= groove { return false }
  }

  true
}

fn ready_pool() -> Letter { cooled_unevenly(molten_pool(), 70_000, :spot, 70_000) }

fn run_until_hard(edit letter: Letter) {
  letter.step()
  while not letter.pool.columns.all(column => column.is_hard()) { letter.step() }
}

fn gilded_flower() -> Letter {
  var letter = ready_pool()
  press_until_set(edit letter, middle)
  letter.gild()
  letter
}

test "a crisp seal is gilded groove for groove, once, and its wax and its report are as they were" {
  set_time_limit(240s)
  face = each(lopsided(), Design.moon.engraved(), Initials.read("WWW").engraved())
  var letter = ready_pool()
  expect not letter.can_gild()
  letter.set_signet(face, middle)
  while letter.report().stage == :chilling { letter.step() }
  letter.gild()
  expect not letter.can_gild() and not letter.gilding.has_gold()

  letter.lift_signet()
  (pool, report) = (copy letter.pool, letter.report())
  expect letter.can_gild() and not letter.gilding.has_gold()
  letter.gild()
  expect is_gilded_as(letter, face) and not letter.can_gild()
  expect letter.pool == pool and letter.report() == report
}

test "a seal can be gilded from when it's called crisp, and keeps all of that gold" {
  set_time_limit(240s)
  var letter = ready_pool()
  seal_with(edit letter, :flower, each(160, 168, 240))
  is_at_once = each(true, false)
  for _ in 0..if is_at_once { 0 } else { 10 * 60 } {
    expect letter.can_gild() == (letter.report().stage == :crisp)
    letter.step()
  }

  while not letter.can_gild() { letter.step() }
  letter.gild()
  gold = gold_on(letter)
  run_until_hard(edit letter)
  expect gold_on(letter) == gold and is_gilded_as(letter, Design.flower.engraved())
}

// How many cells have enough gold to be seen, between two distances from a place.
fn gold_between(letter: Letter, at: Vec2, inner: F32, outer: F32) -> Int {
  var count = 0
  for cell, groove in gold_on(letter) {
    if groove > 250 and inner <= (sheet.center_of(cell) - at).length() < outer { count += 1 }
  }

  count
}

test "gold doesn't draw a design that has slumped, or been melted away" {
  set_time_limit(240s)
  var letter = ready_pool()
  if each(true, false) {
    seal_with(edit letter, :flower, 80)
  } else {
    press_until_set(edit letter, middle)
    for k in 0..400 { letter.warm(middle + direction(F32(k)) * F32(k % 3) * 18) }
  }

  expect not letter.can_gild()
  run_until_hard(edit letter)
  expect letter.can_gild() and last_seal_share(letter.seals, letter.pool) < 10
  letter.gild()
  expect gold_between(letter, middle, 0, 300) == 0 and not letter.can_gild()
}

test "a seal with gaps is gilded in its middle, and has no gold where the wax fell short" {
  set_time_limit(240s)
  var letter = poured()
  run_for(edit letter, 18 * 60)
  press_until_set(edit letter, middle)
  expect letter.report().stage == :gapped
  letter.gild()
  expect gold_between(letter, middle, 0, 15) > 200 and gold_between(letter, middle, 33, 300) == 0
}

test "a press that leaves no mark is no seal, so the one before it is gilded, or stays so" {
  set_time_limit(240s)
  var letter = ready_pool()
  harden(edit letter)
  seal_with(edit letter, :heart, 30)
  expect not letter.can_gild()

  letter = ready_pool()
  press_until_set(edit letter, middle)
  harden(edit letter)
  for is_gilded in [false, true] {
    seal_with(edit letter, :heart, 30)
    expect letter.can_gild() == not is_gilded and letter.gilding.has_gold() == is_gilded
    letter.gild()
    expect is_gilded_as(letter, Design.flower.engraved())
  }
}

test "gold is lost where its wax is melted or covered, and nowhere else" {
  set_time_limit(240s)
  var letter = gilded_flower()
  harden(edit letter)
  (at, gold) = (middle + vec2(24, 0), gold_on(letter))
  expect gold_between(letter, at, 0, 7) > 50
  if each(true, false) {
    for _ in 0..40 { letter.warm(at) }
  } else {
    letter.drip(:ivory, at)
  }

  run_until_hard(edit letter)
  expect gold_between(letter, at, 0, 7) == 0 and not letter.can_gild()
  for cell, left in gold_on(letter) {
    expect left == gold[cell] or (left == 0 and (sheet.center_of(cell) - at).length() < 30)
  }
}

test "a drop that has landed on a seal gets no gold" {
  set_time_limit(240s)
  var letter = ready_pool()
  press_until_set(edit letter, middle)
  at = middle + vec2(24, 0)
  letter.drip(:ivory, at)
  run_for(edit letter, 30)
  expect not letter.can_gild()
  run_until_hard(edit letter)
  letter.gild()
  expect gold_between(letter, at, 0, 9) == 0
    and gold_between(letter, middle - vec2(24, 0), 0, 7) > 50
}

test "a gilded seal that's melted and pressed anew can be gilded anew" {
  set_time_limit(240s)
  var letter = gilded_flower()
  for k in 0..600 { letter.warm(middle + direction(F32(k)) * F32(k % 3) * 22) }
  run_for(edit letter, 5 * 60)
  seal_with(edit letter, :heart, 5 * 60)
  expect letter.report().stage == :crisp and not letter.gilding.has_gold()
  letter.gild()
  expect is_gilded_as(letter, Design.heart.engraved())
}

test "a seal that's half melted and pressed again in its place is gilded whole" {
  set_time_limit(240s)
  var letter = ready_pool()
  press_until_set(edit letter, middle)
  harden(edit letter)
  for _ in 0..30 { letter.warm(middle + vec2(20, 0)) }
  run_for(edit letter, 20)
  press_until_set(edit letter, middle)
  letter.gild()
  for side in [F32(-24), 24] {
    expect gold_between(letter, middle + vec2(side, 0), 0, 7) > 50
  }
}

test "a seal that overlaps a hard one with the same design puts no gold on that one's wax" {
  set_time_limit(240s)
  var letter = ready_pool()
  press_until_set(edit letter, middle)
  harden(edit letter)
  pour_at(edit letter, 19, middle + vec2(80, 0))
  run_for(edit letter, 4 * 60)
  before = copy letter.pool
  press_until_set(edit letter, middle + vec2(60, 0))
  letter.gild()
  expect letter.gilding.has_gold()
  for cell, groove in gold_on(letter) {
    was = before.columns[cell]
    if was.is_hard() and letter.pool.columns[cell].specks == was.specks { expect groove == 0 }
  }
}

test "a seal that hangs over the envelope's corner is gilded as far as it has wax" {
  set_time_limit(240s)
  at = each(vec2(15, 15), vec2(249, 169))
  var letter = blank(1)
  pour_at(edit letter, 12, at)
  run_for(edit letter, 4 * 60)
  press_until_set(edit letter, at)
  letter.gild()
  expect gold_between(letter, at, 0, 20) > 300 and gold_between(letter, at, 41, 400) == 0
}

test "a face that's cut away all over is gilded all over" {
  set_time_limit(240s)
  var face = Engraving.blank(), letter = ready_pool()
  for row in -20..=20 {
    face.cut(vec2(-40, F32(row) * 2), vec2(40, F32(row) * 2), 4.4)
  }

  letter.set_signet(face, middle)
  run_for(edit letter, 5 * 60)
  letter.lift_signet()
  letter.gild()
  expect is_gilded_as(letter, face)
}

// ## Judging a seal as it looks

// Holds a stick on the middle for this many drops, and then waits.
fn dripped(drops: Int, wait: Int) -> Letter {
  var letter = blank(1), dripper = Dripper.new()
  for _ in 0..drops * sticks.steps_between_drops {
    dripper.drip(:indigo, middle)
    for drop in dripper.step() { letter.drip(drop.color, drop.target) }
    letter.step()
  }

  run_for(edit letter, wait)
  letter
}

// Another letter with the same wax, which saves pouring it again.
fn with_wax_of(other: Letter) -> Letter {
  var letter = blank(1)
  letter.pool = other.pool
  letter
}

fn hold(edit letter: Letter, face: Engraving, steps: Int, at: Vec2 = middle) {
  letter.set_signet(face, at)
  run_for(edit letter, steps)
  letter.lift_signet()
}

// The places in a design's deeper grooves that have too little gold to be seen.
fn bare_places(letter: Letter, face: Engraving, at: Vec2 = middle) -> List<Vec2> {
  var places = List<Vec2>()
  for cell, groove in grooves_over(face, at) {
    if groove > 500 and letter.gilding.at(cell) < 240 { places.push(sheet.center_of(cell) - at) }
  }

  places
}

// Whether no gold can be seen all the way across the ring, due left of its center.
fn is_broken_on_the_left(letter: Letter) -> Bool {
  List.filled_by(6, k => letter.gilding.at(sheet.cell_at(132 - 40 + k, 92))).all(gold => gold < 240)
}

test "a late press that breaks the ring is said to have gaps, and has less of a share" {
  set_time_limit(600s)
  (face, drops, wait) =
    each((Initials.read("WWW").engraved(), 20, 804), (Engraving.blank(), 17, 780))
  var late = dripped(drops, 5 * 60)
  var on_time = with_wax_of(late)
  hold(edit on_time, face, 4 * 60)
  on_time.gild()
  expect on_time.report().stage == :crisp and is_gilded_as(on_time, face)

  run_for(edit late, wait - 5 * 60)
  hold(edit late, face, 4 * 60)
  late.gild()
  expect is_broken_on_the_left(late)
  expect late.report().stage == :gapped and share_of(late) < share_of(on_time)
}

test "a seal that's called crisp is gilded whole, and any that isn't whole has less of a share" {
  set_time_limit(1500s)
  (face, drops) = each((Design.bee.engraved(), 17), (Initials.read("WWW").engraved(), 20))
  var pool = dripped(drops, 0), whole = List<Int>(), broken = List<Int>()

  // These are pressed off center, lifted early, and pressed later and later.
  for (wait, shift, steps) in [
    (300, F32(0), 240),
    (0, -18, 240),
    (0, 0, 160),
    (180, -14, 240),
    (150, 0, 180),
    (100, 0, 180),
    (50, 0, 180),
    (50, 0, 180),
  ] {
    run_for(edit pool, wait)
    var letter = with_wax_of(pool)
    at = middle + vec2(shift, 0)
    hold(edit letter, face, steps, at: at)
    while not letter.can_gild() { letter.step() }
    letter.gild()
    is_crisp = letter.report().stage == :crisp
    if is_crisp { whole.push(share_of(letter)) }
    if bare_places(letter, face, at: at).is_empty() { continue }
    expect not is_crisp
    broken.push(share_of(letter))
  }

  expect whole.size >= 2 and broken.size >= 3
  expect broken.all(share => whole.all(other => share < other))
}

// Draws a mirrored half circle, this many pixels from the middle of the brass at 960 by 600.
fn bordered(design: Engraving, width: Width, pixels: F32) -> Engraving {
  var face = copy design
  places = List.filled_by(37, k => middle + direction(F32(k - 18) * 3.1416 / 36) * (pixels / 2))
  for k in 0..36 { Cutter { width }.stroke(edit face, places[k], places[k + 1]) }
  face
}

fn bordered_blank() -> Engraving { bordered(Engraving.blank(), :medium, 164) }

// A Blank with upright lines from side to side, this many cells apart.
fn shaded(width: Width, spacing: F32, first: F32 = -42) -> Engraving {
  var face = Engraving.blank(), x = first
  while x < 43 {
    face.cut(vec2(x, -43), vec2(x, 43), width.reach)
    x += spacing
  }

  face
}

fn hold_until_set(edit letter: Letter, face: Engraving) {
  letter.set_signet(face, middle)
  while letter.report().stage == :chilling { letter.step() }
  letter.lift_signet()
}

test "a border or shading seals crisply early, midway and late in the gauge's band" {
  set_time_limit(1500s)
  softness = each(ready_from, (ready_from + ready_until) / 2, ready_until + 0.005)
  var pool = dripped(20, 0)
  while pool.report().softness > softness { pool.step() }
  expect pool.report().stage == :ready
  for face in [
    bordered_blank(),
    bordered(Initials.read("JR").engraved(), :medium, 164),
    shaded(:fine, 1.95),
  ] {
    var letter = with_wax_of(pool)
    hold_until_set(edit letter, face)
    letter.gild()
    expect letter.report().stage == :crisp and bare_places(letter, face).is_empty()
  }
}

test "a bordered Blank slumps if it's held for a second, and has gaps if it's pressed after 17" {
  set_time_limit(600s)
  (wait, steps, stage) = each((5 * 60, 60, Stage.slumped), (17 * 60, 4 * 60, Stage.gapped))
  var letter = dripped(20, wait)
  hold(edit letter, bordered_blank(), steps)
  run_for(edit letter, 2 * 60)
  expect letter.report().stage == stage and share_of(letter) < 5
}

// The percentage of the grooves' room that wax has filled, above where the signet's face was.
fn fullness(letter: Letter, face: Engraving) -> Int {
  (level, grooves) = (letter.seals.last_imprint()?.level else 0, grooves_over(face, middle))
  var filled = 0
  for cell, groove in grooves {
    filled += (letter.pool.columns[cell].depth() - level).clamp(0, groove)
  }

  filled * 100 / grooves.sum()
}

// A Blank's are 87% full.
test "any design whose grooves are about as full as a Blank's is called crisp" {
  set_time_limit(1500s)
  var faces = Design.all.map(design => design.engraved())
  faces.extend([shaded(:fine, 2, first: -41.5), shaded(:fine, 3.1), shaded(:broad, 2)])
  faces.push(bordered(Engraving.blank(), :broad, 170))

  pool = dripped(20, 5 * 60)
  for face in faces {
    var letter = with_wax_of(pool)
    hold_until_set(edit letter, face)
    expect fullness(letter, face) >= 80 and letter.report().stage == :crisp
  }
}

test "a fresh Flower that's touched again is still the seal, and is gilded whole" {
  set_time_limit(1500s)
  (pool, flower) = (dripped(20, 5 * 60), Design.flower.engraved())
  for (steps, design, shift) in [
    (186, Design.flower, F32(3)),
    (186, :flower, 7),
    (186, :flower, 15),
    (186, :moon, 0),
    (182, :moon, 0),
  ] {
    var letter = with_wax_of(pool)
    hold(edit letter, flower, steps)
    run_for(edit letter, 30)
    hold(edit letter, design.engraved(), 60, at: middle + vec2(shift, 0))
    run_for(edit letter, 2 * 60)
    expect letter.report().stage == :unmarked and letter.report().share is none
    letter.gild()
    expect is_gilded_as(letter, flower)
  }
}

test "a touched seal is gilded whole after another touch, but not once it has been melted" {
  set_time_limit(600s)
  var letter = dripped(20, 5 * 60)
  hold(edit letter, Design.flower.engraved(), 182)
  run_for(edit letter, 30)
  for design in [Design.moon, :heart] { hold(edit letter, design.engraved(), 50) }
  is_melted = each(false, true)
  if is_melted {
    for k in 0..400 { letter.warm(middle + direction(F32(k)) * F32(k % 3) * 18) }
  }

  run_until_hard(edit letter)
  letter.gild()
  expect is_gilded_as(letter, Design.flower.engraved()) == not is_melted
  if is_melted { expect gold_between(letter, middle, 0, 300) == 0 }
}

test "a Moon that's pressed at once over a soft Flower is a crisp seal, and only it is gilded" {
  set_time_limit(600s)
  var letter = dripped(20, 4 * 60)
  hold(edit letter, Design.flower.engraved(), 24)
  hold_until_set(edit letter, Design.moon.engraved())
  letter.gild()
  expect letter.report().stage == :crisp and is_gilded_as(letter, Design.moon.engraved())
}

// The percentage of a design's grooves whose wax has risen or sunk by enough to be seen.
fn disturbed(before: Pool, after: Pool, face: Engraving, at: Vec2) -> Int {
  var moved = 0
  grooves = grooves_over(face, at)
  for cell, groove in grooves {
    shift = after.columns[cell].depth() - before.columns[cell].depth()
    if groove > 0 and shift.abs() > 200 { moved += 1 }
  }

  moved * 100 / grooves.count(groove => groove > 0)
}

test "a press that leaves a seal looking as it did never takes its gold, or blames it for gaps" {
  set_time_limit(1500s)

  // The first seal is whole, or has sagged a little, or hangs off its pool.
  (first, steps, place) = each(
    (Design.bee, 180, middle),
    (Design.flower, 155, middle),
    (Design.heart, 190, middle - vec2(26, 0)),
  )

  pool = dripped(20, 5 * 60)
  for (second, shift) in [
    (first, vec2(0, -6)),
    (Design.fern, vec2(20, 9)),
    (Design.blank, vec2(62, 0)),
  ] {
    var letter = with_wax_of(pool)
    hold(edit letter, first.engraved(), steps, at: place)
    while not letter.can_gild() { letter.step() }
    before = copy letter.pool
    var untouched = copy letter.gilding, seals = copy letter.seals
    seals.gild(edit untouched, before)
    hold(edit letter, second.engraved(), 90, at: place + shift)
    expect dent(before, letter.pool, place + shift) > 0
    expect disturbed(before, letter.pool, first.engraved(), place) < 5

    while not letter.can_gild() { letter.step() }
    expect letter.report().stage == :unmarked
    letter.gild()
    grooves = grooves_over(first.engraved(), place)
    for cell, gold in gold_on(letter) { expect untouched.at(cell) - 100 <= gold <= grooves[cell] }
    expect gold_between(letter, place, 0, 41) > 900
  }
}

// The gold at a place between the cells.
fn gold_near(letter: Letter, at: Vec2) -> F32 {
  var gold: F32 = 0
  sheet.each_near(at, 1.5, (cell, _) => {
    away = (sheet.center_of(cell) - at).abs()
    gold += F32(letter.gilding.at(cell)) * max(1 - away.x, 0) * max(1 - away.y, 0)
  })

  gold
}

// How far one edge of a gilded ring strays from a circle, in cells. `step` leads toward that edge.
fn wobble(letter: Letter, step: F32) -> F32 {
  var least: F32 = 50, most: F32 = 0
  for k in 0..180 {
    var radius: F32 = 37.5
    while gold_near(letter, middle + direction(F32(k) * 0.0349) * radius) > 240 { radius += step }
    (least, most) = (min(least, radius), max(most, radius))
  }

  most - least
}

test "a thickened ring's gold is as round outside as it is inside" {
  set_time_limit(600s)
  face = each(bordered(Design.flower.engraved(), :broad, 158), bordered_blank())
  var letter = dripped(20, 5 * 60)
  hold_until_set(edit letter, face)
  letter.gild()
  expect letter.report().stage == :crisp
  expect wobble(letter, 0.01) < wobble(letter, -0.01) + 0.1
}
