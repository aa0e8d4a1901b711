import shading { direction, vec2 }

const middle = vec2(132, 92)

fn run_for(edit letter: Letter, steps: Int) {
  for _ in 0..steps { letter.step() }
}

fn column_at(letter: Letter, x: Int, y: Int) -> wax.Column {
  letter.pool.columns[sheet.cell_at(x, y)]
}

test "a drop takes its specks from its own stick, lands where it's aimed, and hardens" {
  var letter = blank(1)
  letter.drip(:indigo, middle)
  run_for(edit letter, 30)
  expect (letter.pool.count(:indigo) - drop.drop_specks).abs() < drop.drop_specks / 50
  expect letter.pool.count(:crimson) == 0
  expect column_at(letter, 132, 92).softness() > 0.9 and column_at(letter, 132, 60).depth() == 0

  run_for(edit letter, 30 * 60)
  expect column_at(letter, 132, 92).is_hard()
}

test "a drop that misses the envelope adds nothing to it" {
  var letter = blank(1)
  for at in [vec2(-20, 90), vec2(300, 90), vec2(100, -1e9), vec2(1e9, 1e9)] {
    letter.drip(:plum, at)
  }

  run_for(edit letter, 20)
  expect letter.pool.count(:plum) == 0
}

test "two drops that touch run together, and the pool stops spreading while it's still soft" {
  var letter = blank(1)
  letter.drip(:crimson, middle - vec2(9, 0))
  letter.drip(:gold, middle + vec2(9, 0))
  run_for(edit letter, 5 * 60)
  expect column_at(letter, 132, 92).height() > 6
  expect column_at(letter, 132, 92).softness() > 0.5

  covered = letter.pool.columns.count(column => column.height() > 1)
  run_for(edit letter, 2 * 60)
  expect 500 < covered < 1200
  expect (letter.pool.columns.count(column => column.height() > 1) - covered).abs() < 15
}

test "a drop in a pool pushes the other color aside, and the border stays sharp" {
  var letter = blank(1)
  for color in [Color.crimson, :crimson, :crimson, :crimson, :gold, :gold, :gold, :gold] {
    letter.drip(color, middle)
    run_for(edit letter, 20)
  }

  var gold_percents = List<Int>()
  for x in 132..170 {
    column = column_at(letter, x, 92)
    if column.height() > 2 {
      gold_percents.push(100 * Int(column.specks[1]) / column.depth())
    }
  }

  expect gold_percents[0] > 95 and gold_percents.last() == 0
  expect gold_percents.count(percent => 10 < percent < 90) <= 7
}

// A pool of twenty drops of two colors, as soon as the last has landed.
fn poured() -> Letter {
  var letter = blank(1)
  for k in 0..20 {
    letter.drip(if k % 4 == 1 { :gold } else { :crimson }, middle + direction(F32(k) * 2.4) * 9)
    run_for(edit letter, 14)
  }

  letter
}

// A single groove runs to the right from the center.
fn barred() -> Engraving {
  var face = Engraving.blank()
  face.cut(vec2(0, 0.5), vec2(25, 0.5), 3)
  face
}

fn bar_height(letter: Letter) -> F32 {
  column_at(letter, 147, 92).height() - column_at(letter, 147, 99).height()
}

fn press_for(edit letter: Letter, steps: Int, at: Vec2 = middle) {
  letter.set_signet(barred(), at)
  run_for(edit letter, steps)
  letter.lift_signet()
}

fn counted(letter: Letter) -> List<Int> {
  List.filled_by(color_count, color => letter.pool.columns.sum(column => Int(column.specks[color])))
}

test "pressing drives wax into the grooves and out into a rim, and keeps every speck" {
  set_time_limit(120s)
  var letter = poured()
  expect letter.report().stage == :runny
  run_for(edit letter, 5 * 60)
  expect letter.report().stage == :ready
  (before, reach) = (counted(letter), letter.picture().patch.right)
  press_for(edit letter, 4 * 60)
  run_for(edit letter, 60)

  expect counted(letter) == before
  expect 1.8 < bar_height(letter) < 2.4
  expect (column_at(letter, 117, 92).height() - column_at(letter, 117, 99).height()).abs() < 0.2
  expect column_at(letter, 132 + 47, 92).height() > column_at(letter, 132 + 30, 99).height() + 3
  expect letter.picture().patch.right > reach + 5
  expect letter.report().stage == :crisp
}

test "pressing hard wax leaves no mark" {
  set_time_limit(120s)
  var letter = poured()
  run_for(edit letter, 30 * 60)
  before = letter.pool.columns.map(column => column.specks)
  press_for(edit letter, 3 * 60)
  expect letter.pool.columns.map(column => column.specks) == before
}

test "a groove that no wax reaches doesn't show" {
  set_time_limit(120s)
  var letter = blank(1)
  letter.drip(:plum, middle - vec2(20, 0))
  run_for(edit letter, 60)
  press_for(edit letter, 4 * 60)
  expect column_at(letter, 112, 92).height() < 4.5 and column_at(letter, 147, 92).depth() == 0
  expect letter.report().stage == :short
}

test "lifting too early slumps a design that the wax had taken" {
  set_time_limit(120s)
  var letter = poured()
  run_for(edit letter, 4 * 60)
  press_for(edit letter, 100)
  expect bar_height(letter) > 1.8

  run_for(edit letter, 2 * 60)
  expect bar_height(letter) < 0.9 and letter.report().stage == :slumped
}

test "pressing too late takes the middle of a design, and leaves gaps around it" {
  set_time_limit(120s)
  var letter = poured()
  run_for(edit letter, 16 * 60)
  press_for(edit letter, 3 * 60)
  expect column_at(letter, 136, 92).height() > column_at(letter, 136, 97).height() + 0.3
  expect column_at(letter, 132, 92 + 37).height() < column_at(letter, 132, 92 + 34).height()
  expect letter.report().stage == :gapped
}
