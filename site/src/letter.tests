import shading { vec2 }

const middle = vec2(132, 92)

fn run_for(edit letter: Letter, steps: Int) {
  for _ in 0..steps { letter.step() }
}

fn column_at(letter: Letter, x: Int, y: Int) -> wax.Column {
  letter.pool.columns[sheet.cell_at(x, y)]
}

test "a drop takes its specks from its own stick, lands where it's aimed, and hardens" {
  var letter = blank(1)
  letter.drip(:indigo, middle)
  run_for(edit letter, 30)
  expect (letter.pool.count(:indigo) - drop.drop_specks).abs() < drop.drop_specks / 50
  expect letter.pool.count(:crimson) == 0
  expect column_at(letter, 132, 92).softness() > 0.9 and column_at(letter, 132, 60).depth() == 0

  run_for(edit letter, 30 * 60)
  expect column_at(letter, 132, 92).is_hard()
}

test "a drop that misses the envelope adds nothing to it" {
  var letter = blank(1)
  for at in [vec2(-20, 90), vec2(300, 90), vec2(100, -1e9), vec2(1e9, 1e9)] {
    letter.drip(:plum, at)
  }

  run_for(edit letter, 20)
  expect letter.pool.count(:plum) == 0
}

test "two drops that touch run together, and the pool stops spreading while it's still soft" {
  var letter = blank(1)
  letter.drip(:crimson, middle - vec2(9, 0))
  letter.drip(:gold, middle + vec2(9, 0))
  run_for(edit letter, 5 * 60)
  expect column_at(letter, 132, 92).height() > 6
  expect column_at(letter, 132, 92).softness() > 0.5

  covered = letter.pool.columns.count(column => column.height() > 1)
  run_for(edit letter, 2 * 60)
  expect 500 < covered < 1200
  expect (letter.pool.columns.count(column => column.height() > 1) - covered).abs() < 15
}

test "a drop in a pool pushes the other color aside, and the border stays sharp" {
  var letter = blank(1)
  for color in [Color.crimson, :crimson, :crimson, :crimson, :gold, :gold, :gold, :gold] {
    letter.drip(color, middle)
    run_for(edit letter, 20)
  }

  var gold_percents = List<Int>()
  for x in 132..170 {
    column = column_at(letter, x, 92)
    if column.height() > 2 {
      gold_percents.push(100 * Int(column.specks[1]) / column.depth())
    }
  }

  expect gold_percents[0] > 95 and gold_percents.last() == 0
  expect gold_percents.count(percent => 10 < percent < 90) <= 7
}
