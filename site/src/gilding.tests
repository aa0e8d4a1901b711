import shading { Vec2, direction, vec2 }
import ./designs { Design }
import ./engraving { Engraving }
import ./helpers { run_for }
import ./initials { Initials }
import ./letter { Letter, blank, gold_at, harden, has_gold, last_seal_share, wax_of }
import ./letter_helpers {
  bordered, bordered_blank, dripped, flower, lopsided, melt_seal, middle, pour_at, poured,
  press_signet, ready_pool, run_until_hard, run_until_settled,
}
import ./measures { gold_between, gold_on, is_gilded_as }

// ## Gold goes as far as the wax shows the design

test "a crisp seal is gilded groove for groove, once, and its wax and its report are as they were" {
  set_time_limit(240s)
  face = each(lopsided(), Design.moon.engraved(), Initials.read("WWW").engraved())
  var letter = ready_pool()
  expect not letter.can_gild()
  letter.set_signet(face, middle)
  while letter.report().stage == :chilling { letter.step() }
  letter.gild()
  expect not letter.can_gild() and not has_gold(letter)

  letter.lift_signet()
  (pool, report) = (copy wax_of(letter), letter.report())
  expect letter.can_gild() and not has_gold(letter)
  letter.gild()
  expect is_gilded_as(letter, face) and not letter.can_gild()
  expect wax_of(letter) == pool and letter.report() == report
}

test "a seal can be gilded from when it's called crisp, and keeps all of that gold" {
  set_time_limit(240s)
  var letter = ready_pool()
  press_signet(edit letter, flower, steps: each(160, 168, 240))
  is_at_once = each(true, false)
  for _ in 0..if is_at_once { 0 } else { 10 * 60 } {
    expect letter.can_gild() == (letter.report().stage == :crisp)
    letter.step()
  }

  run_until_settled(edit letter)
  letter.gild()
  gold = gold_on(letter)
  run_until_hard(edit letter)
  expect gold_on(letter) == gold and is_gilded_as(letter, flower)
}

test "gold doesn't draw a design that has slumped, or been melted away" {
  set_time_limit(240s)
  var letter = ready_pool()
  if each(true, false) {
    press_signet(edit letter, flower, steps: 80)
  } else {
    press_signet(edit letter, flower)
    melt_seal(edit letter)
  }

  expect not letter.can_gild()
  run_until_hard(edit letter)
  expect letter.can_gild() and last_seal_share(letter) < 10
  letter.gild()
  expect gold_between(letter, middle, 0, 300) == 0 and not letter.can_gild()
}

test "a seal with gaps is gilded in its middle, and has no gold where the wax fell short" {
  set_time_limit(240s)
  var letter = poured()
  run_for(edit letter, 18 * 60)
  press_signet(edit letter, flower)
  expect letter.report().stage == :gapped
  letter.gild()
  expect gold_between(letter, middle, 0, 15) > 200 and gold_between(letter, middle, 33, 300) == 0
}

test "a drop that has landed on a seal gets no gold" {
  set_time_limit(240s)
  var letter = ready_pool()
  press_signet(edit letter, flower)
  at = middle + vec2(24, 0)
  letter.drip(:ivory, at)
  run_for(edit letter, 30)
  expect not letter.can_gild()
  run_until_hard(edit letter)
  letter.gild()
  expect gold_between(letter, at, 0, 9) == 0
    and gold_between(letter, middle - vec2(24, 0), 0, 7) > 50
}

test "a seal that hangs over the envelope's corner is gilded as far as it has wax" {
  set_time_limit(240s)
  at = each(vec2(15, 15), vec2(249, 169))
  var letter = blank(1)
  pour_at(edit letter, 12, at)
  run_for(edit letter, 4 * 60)
  press_signet(edit letter, flower, at: at)
  letter.gild()
  expect gold_between(letter, at, 0, 20) > 300 and gold_between(letter, at, 41, 400) == 0
}

test "a face that's cut away all over is gilded all over" {
  set_time_limit(240s)
  var face = Engraving.blank(), letter = ready_pool()
  for row in -20..=20 {
    face.cut(vec2(-40, F32(row) * 2), vec2(40, F32(row) * 2), 4.4)
  }

  press_signet(edit letter, face, steps: 5 * 60)
  letter.gild()
  expect is_gilded_as(letter, face)
}

// The gold at a place between the cells.
fn gold_near(letter: Letter, at: Vec2) -> F32 {
  var gold: F32 = 0
  sheet.each_near(at, 1.5, (cell, _) => {
    away = (sheet.center_of(cell) - at).abs()
    gold += F32(gold_at(letter, cell)) * max(1 - away.x, 0) * max(1 - away.y, 0)
  })

  gold
}

// How far one edge of a gilded ring strays from a circle, in cells. `step` leads toward that edge.
fn wobble(letter: Letter, step: F32) -> F32 {
  var least: F32 = 50, most: F32 = 0
  for k in 0..180 {
    var radius: F32 = 37.5
    while gold_near(letter, middle + direction(F32(k) * 0.0349) * radius) > 240 { radius += step }
    (least, most) = (min(least, radius), max(most, radius))
  }

  most - least
}

test "a thickened ring's gold is as round outside as it is inside" {
  set_time_limit(600s)
  face = each(bordered(flower, :broad, 158), bordered_blank())
  var letter = dripped(20, 5 * 60)
  press_signet(edit letter, face)
  letter.gild()
  expect letter.report().stage == :crisp
  expect wobble(letter, 0.01) < wobble(letter, -0.01) + 0.1
}

// ## It stays until its wax is melted, moved or covered

fn gilded_flower() -> Letter {
  var letter = ready_pool()
  press_signet(edit letter, flower)
  letter.gild()
  letter
}

test "gold is lost where its wax is melted or covered, and nowhere else" {
  set_time_limit(240s)
  var letter = gilded_flower()
  harden(edit letter)
  (at, gold) = (middle + vec2(24, 0), gold_on(letter))
  expect gold_between(letter, at, 0, 7) > 50
  if each(true, false) {
    for _ in 0..40 { letter.warm(at) }
  } else {
    letter.drip(:ivory, at)
  }

  run_until_hard(edit letter)
  expect gold_between(letter, at, 0, 7) == 0 and not letter.can_gild()
  for cell, left in gold_on(letter) {
    expect left == gold[cell] or (left == 0 and (sheet.center_of(cell) - at).length() < 30)
  }
}

test "a gilded seal that's melted and pressed anew can be gilded anew" {
  set_time_limit(240s)
  var letter = gilded_flower()
  for k in 0..600 { letter.warm(middle + direction(F32(k)) * F32(k % 3) * 22) }
  run_for(edit letter, 5 * 60)
  press_signet(edit letter, Design.heart.engraved(), steps: 5 * 60)
  expect letter.report().stage == :crisp and not has_gold(letter)
  letter.gild()
  expect is_gilded_as(letter, Design.heart.engraved())
}
