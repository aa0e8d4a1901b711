import shading { vec2 }
import ./helpers { run_for }
import ./letter { blank }
import ./letter_helpers { barred, lopsided, middle, poured, press_signet }
import ./measures { bar_height, column_at }

// ## A groove appears only as far as wax filled it

test "wax takes a lopsided design groove for groove, the way round that it was cut" {
  set_time_limit(120s)
  var letter = poured()
  run_for(edit letter, 5 * 60)
  face = lopsided()
  press_signet(edit letter, face, steps: 4 * 60, at: vec2(133.2, 89.9))

  floor = column_at(letter, 133 + 20, 90 + 15).depth()
  for index, groove in face.grooves {
    if engraving.place_of(index).length() > 34 { continue }
    column = column_at(letter, 133 - 43 + index % 86, 90 - 43 + index / 86)
    expect (column.depth() - floor - groove).abs() < 100
  }
}

test "a groove that no wax reaches doesn't show" {
  set_time_limit(120s)
  var letter = blank(1)
  letter.drip(:plum, middle - vec2(20, 0))
  run_for(edit letter, 60)
  press_signet(edit letter, barred(), steps: 4 * 60)
  expect column_at(letter, 112, 92).height() < 4.5 and column_at(letter, 147, 92).depth() == 0
  expect letter.report().stage == :short
}

test "lifting too early slumps a design that the wax had taken" {
  set_time_limit(120s)
  var letter = poured()
  run_for(edit letter, 4 * 60)
  press_signet(edit letter, barred(), steps: 100)
  expect bar_height(letter) > 1.8

  run_for(edit letter, 2 * 60)
  expect bar_height(letter) < 0.9 and letter.report().stage == :slumped
}

test "pressing too late takes the middle of a design, and leaves gaps around it" {
  set_time_limit(120s)
  var letter = poured()
  run_for(edit letter, 16 * 60)
  press_signet(edit letter, barred(), steps: 3 * 60)
  expect column_at(letter, 136, 92).height() > column_at(letter, 136, 97).height() + 0.3
  expect column_at(letter, 132, 92 + 37).height() < column_at(letter, 132, 92 + 34).height()
  expect letter.report().stage == :gapped
}
