import ./helpers { run_for }
import ./letter_helpers { barred, flower, middle, pour_at, poured, press_signet }
import ./measures { bar_height, column_at }

// ## What other files' tests may see of a letter, and do to it

pub fn wax_of(letter: Letter) -> read Pool { letter.pool }

pub fn gold_at(letter: Letter, cell: Cell) -> Int { letter.gilding.at(cell) }

pub fn has_gold(letter: Letter) -> Bool { letter.gilding.has_gold() }

pub fn level_at_lift(letter: Letter) -> Int {
  letter.seals.last_imprint()?.level else panic("there's no press")
}

pub fn last_seal_share(letter: Letter) -> Int {
  seals.last_seal_imprint(letter.seals).share(letter.pool)
}

// The gold that each cell would have, if the letter were gilded now.
pub fn gold_if_gilded(letter: Letter) -> List<Int> {
  var gilding = copy letter.gilding, gilded = copy letter.seals
  gilded.gild(edit gilding, letter.pool)
  List.filled_by(cell_count, cell => Int(gilding.at(cell)))
}

// A fresh letter with this wax on it, which saves pouring it again.
pub fn with_wax(pool: Pool) -> Letter {
  var letter = blank(1)
  letter.pool = pool
  letter
}

// Lays down a deep patch of molten wax, all at once.
pub fn flood(edit letter: Letter, at: Vec2) {
  sheet.each_near(at, 12, (cell, _) => letter.pool.melt(:gold, cell, 30_000))
}

// This saves waiting half a minute.
pub fn harden(edit letter: Letter) {
  letter.pool.cool(List.filled_by(cell_count, cell => wax.Loss { cell, heat: wax.molten_heat }))
}

// ## Drops run together

test "a drop takes its specks from its own stick, lands where it's aimed, and hardens" {
  var letter = blank(1)
  letter.drip(:indigo, middle)
  run_for(edit letter, 30)
  expect (letter.pool.count(:indigo) - drop.drop_specks).abs() < drop.drop_specks / 50
  expect letter.pool.count(:crimson) == 0
  expect column_at(letter, 132, 92).softness() > 0.9 and column_at(letter, 132, 60).depth() == 0

  run_for(edit letter, 30 * 60)
  expect column_at(letter, 132, 92).is_hard()
}

test "a drop that misses the envelope adds nothing to it" {
  var letter = blank(1)
  for at in [vec2(-20, 90), vec2(300, 90), vec2(100, -1e9), vec2(1e9, 1e9)] {
    letter.drip(:plum, at)
  }

  run_for(edit letter, 20)
  expect letter.pool.count(:plum) == 0
}

test "two drops that touch run together, and the pool stops spreading while it's still soft" {
  var letter = blank(1)
  letter.drip(:crimson, middle - vec2(9, 0))
  letter.drip(:gold, middle + vec2(9, 0))
  run_for(edit letter, 5 * 60)
  expect column_at(letter, 132, 92).height() > 6
  expect column_at(letter, 132, 92).softness() > 0.5

  covered = letter.pool.columns.count(column => column.height() > 1)
  run_for(edit letter, 2 * 60)
  expect 500 < covered < 1200
  expect (letter.pool.columns.count(column => column.height() > 1) - covered).abs() < 15
}

test "a drop in a pool pushes the other color aside, and the border stays sharp" {
  var letter = blank(1)
  for color in [Color.crimson, :crimson, :crimson, :crimson, :gold, :gold, :gold, :gold] {
    letter.drip(color, middle)
    run_for(edit letter, 20)
  }

  var gold_percents = List<Int>()
  for x in 132..170 {
    column = column_at(letter, x, 92)
    if column.height() > 2 {
      gold_percents.push(100 * Int(column.specks[1]) / column.depth())
    }
  }

  expect gold_percents[0] > 95 and gold_percents.last() == 0
  expect gold_percents.count(percent => 10 < percent < 90) <= 7
}

test "a needle drags color along with it, and leaves the pool's shape and its specks alone" {
  var letter = blank(1)
  for k in 0..8 {
    letter.drip(
      if k < 4 { :crimson } else { :gold },
      middle + vec2(if k < 4 { -12 } else { 12 }, 0),
    )
    run_for(edit letter, 14)
  }

  run_for(edit letter, 60)
  (before, column) = (counted(letter), column_at(letter, 144, 92))
  for k in 0..15 {
    letter.stir(vec2(118 + F32(k) * 2, 92), vec2(120 + F32(k) * 2, 92))
  }

  stirred = column_at(letter, 144, 92)
  expect column.specks[0] < column.specks[1] / 10 and stirred.specks[0] > stirred.specks[1]
  expect (stirred.height() - column.height()).abs() < 0.2 and counted(letter) == before
}

// ## Pressing never changes the number of specks

fn counted(letter: Letter) -> List<Int> {
  List.filled_by(color_count, color => letter.pool.columns.sum(column => Int(column.specks[color])))
}

test "pressing drives wax into the grooves and out into a rim, and keeps every speck" {
  set_time_limit(120s)
  var letter = poured()
  expect letter.report().stage == :runny
  run_for(edit letter, 5 * 60)
  expect letter.report().stage == :ready
  (before, reach) = (counted(letter), letter.picture().patch.right)
  press_signet(edit letter, barred(), steps: 4 * 60)
  run_for(edit letter, 60)

  expect counted(letter) == before
  expect 1.8 < bar_height(letter) < 2.4
  expect (column_at(letter, 117, 92).height() - column_at(letter, 117, 99).height()).abs() < 0.2
  expect column_at(letter, 132 + 47, 92).height() > column_at(letter, 132 + 30, 99).height() + 3
  expect letter.picture().patch.right > reach + 5
  expect letter.report().stage == :crisp
}

test "a drop that lands under the brass brings its own specks, and no more" {
  var pressed = blank(1), left_alone = blank(1)
  pressed.drip(:gold, middle)
  left_alone.drip(:gold, middle)
  for step in 0..40 {
    if step == 3 { pressed.set_signet(barred(), middle) }
    pressed.step()
    left_alone.step()
    expect counted(pressed) == counted(left_alone)
  }

  gold = pressed.count(:gold)
  expect 1_195_000 < gold <= 1_200_000 and counted(pressed) == [0, gold, 0, 0, 0, 0]
}

test "the last drop of a stick brings only what's left of it, even under the brass" {
  var letter = blank(1)
  letter.pool.melt(:plum, sheet.cell_at(20, 20), stick_specks - 1000)
  harden(edit letter)
  letter.drip(:plum, middle)
  press_signet(edit letter, barred(), steps: 20)
  expect counted(letter) == [0, 0, 0, 0, 0, stick_specks]
}

// Each action is done near a place that may be on the envelope's edge or past it.
type Action = drip(Color) | stir(i8, i8) | warm | set_signet | lift_signet

test "any handling keeps the specks, and only the sticks add to them" (
  actions: [(Action, i8, i8); 6],
  corner: Bool,
) {
  set_time_limit(120s)
  var letter = blank(1), only_dripped = blank(1)
  for (action, x, y) in actions {
    at = vec2(F32(x), F32(y)) / 8 + (if corner { vec2(264, 184) } else { Vec2.zero() })
    before = Color.all.map(color => letter.count(color))
    was_landing = not letter.landing.is_empty()
    match action {
      :drip(color) => letter.drip(color, at)
      :stir(dx, dy) => letter.stir(at, at + vec2(F32(dx), F32(dy)))
      :warm => letter.warm(at)
      :set_signet => letter.set_signet(barred(), at)
      :lift_signet => letter.lift_signet()
    }

    letter.step()
    if not was_landing and action is not :drip(_) { expect counted(letter) == before }

    // A drop that's still landing adds just what it would have if it had been left alone.
    if action is :drip(color) { only_dripped.drip(color, at) }
    only_dripped.step()
    expect counted(letter) == counted(only_dripped)
  }

  // Wax keeps off the envelope's border, where the picture wouldn't show it.
  var specks_inside = 0
  sheet.usable.each(cell => specks_inside += letter.pool.columns[cell].depth())
  expect specks_inside == counted(letter).sum()
}

// ## Hardened wax stays still until it's reheated

test "pressing hard wax leaves no mark" {
  set_time_limit(120s)
  var letter = poured()
  run_for(edit letter, 30 * 60)
  before = letter.pool.columns.map(column => column.specks)
  press_signet(edit letter, barred(), steps: 3 * 60)
  expect letter.pool.columns.map(column => column.specks) == before
}

test "a flame melts the part of a seal that's under it, and the rest stays still" {
  set_time_limit(120s)
  var letter = poured()
  run_for(edit letter, 5 * 60)
  press_signet(edit letter, barred(), steps: 5 * 60)
  far = column_at(letter, 95, 92)
  expect far.is_hard() and bar_height(letter) > 1.8

  for _ in 0..90 {
    letter.warm(vec2(150, 92))
    letter.step()
  }

  expect bar_height(letter) < 0.5 and column_at(letter, 95, 92).specks == far.specks
}

test "a hard seal stays as it was while soft wax is poured, swirled and pressed against it" {
  set_time_limit(120s)
  var letter = poured()
  run_for(edit letter, 5 * 60)
  press_signet(edit letter, flower, steps: 4 * 60)
  harden(edit letter)
  (columns, origins) = (copy letter.pool.columns, copy letter.grain.origins)

  beside = middle + vec2(75, 0)
  pour_at(edit letter, 12, beside)
  for k in 0..40 {
    letter.stir(beside - vec2(F32(k) * 2, 0), beside - vec2(F32(k + 1) * 2, 0))
    letter.step()
  }

  soft = column_at(letter, 207, 92)
  press_signet(edit letter, barred(), steps: 2 * 60, at: beside + vec2(20, 0))
  expect column_at(letter, 207, 92).height() < soft.height() - 2

  // The fresh wax has run onto the foot of the rim, but no farther.
  expect column_at(letter, 132 + 52, 92).depth() > columns[sheet.cell_at(132 + 52, 92)].depth()
  sheet.each_near(middle, 47, (cell, _) => {
    expect letter.pool.columns[cell] == columns[cell]
      and letter.grain.origins[cell] == origins[cell]
  })
}
