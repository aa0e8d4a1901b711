import shading { vec2 }
import ./designs { Design }
import ./helpers { run_for }
import ./letter { gold_if_gilded, harden, has_gold, wax_of, with_wax }
import ./letter_helpers {
  dripped, flower, melt_seal, middle, pour_at, press_signet, ready_pool, run_until_hard,
  run_until_settled,
}
import ./measures { dent, disturbed, gold_between, gold_on, grooves_over, is_gilded_as }

pub fn last_seal_imprint(seals: Seals) -> read Imprint {
  seals.last_seal?.imprint else panic("there's no seal")
}

// ## Which seal Gild takes

test "a press that leaves no mark is no seal, so the one before it is gilded, or stays so" {
  set_time_limit(240s)
  var letter = ready_pool()
  harden(edit letter)
  press_signet(edit letter, Design.heart.engraved(), steps: 30)
  expect not letter.can_gild()

  letter = ready_pool()
  press_signet(edit letter, flower)
  harden(edit letter)
  for is_gilded in [false, true] {
    press_signet(edit letter, Design.heart.engraved(), steps: 30)
    expect letter.can_gild() == not is_gilded and has_gold(letter) == is_gilded
    letter.gild()
    expect is_gilded_as(letter, flower)
  }
}

test "a Moon that's pressed at once over a soft Flower is a crisp seal, and only it is gilded" {
  set_time_limit(600s)
  var letter = dripped(20, 4 * 60)
  press_signet(edit letter, flower, steps: 24)
  press_signet(edit letter, Design.moon.engraved())
  letter.gild()
  expect letter.report().stage == :crisp and is_gilded_as(letter, Design.moon.engraved())
}

test "a seal that's half melted and pressed again in its place is gilded whole" {
  set_time_limit(240s)
  var letter = ready_pool()
  press_signet(edit letter, flower)
  harden(edit letter)
  for _ in 0..30 { letter.warm(middle + vec2(20, 0)) }
  run_for(edit letter, 20)
  press_signet(edit letter, flower)
  letter.gild()
  for shift in [F32(-24), 24] {
    expect gold_between(letter, middle + vec2(shift, 0), 0, 7) > 50
  }
}

test "a seal that overlaps a hard one with the same design puts no gold on that one's wax" {
  set_time_limit(240s)
  var letter = ready_pool()
  press_signet(edit letter, flower)
  harden(edit letter)
  pour_at(edit letter, 19, middle + vec2(80, 0))
  run_for(edit letter, 4 * 60)
  before = copy wax_of(letter)
  press_signet(edit letter, flower, at: middle + vec2(60, 0))
  letter.gild()
  expect has_gold(letter)
  for cell, groove in gold_on(letter) {
    was = before.columns[cell]
    if was.is_hard() and wax_of(letter).columns[cell].specks == was.specks { expect groove == 0 }
  }
}

// ## A touch costs the last seal nothing

test "a fresh Flower that's touched again is still the seal, and is gilded whole" {
  set_time_limit(1500s)
  pool = dripped(20, 5 * 60)
  for (steps, design, shift) in [
    (186, Design.flower, F32(3)),
    (186, :flower, 7),
    (186, :flower, 15),
    (186, :moon, 0),
    (182, :moon, 0),
  ] {
    var letter = with_wax(wax_of(pool))
    press_signet(edit letter, flower, steps: steps)
    run_for(edit letter, 30)
    press_signet(edit letter, design.engraved(), steps: 60, at: middle + vec2(shift, 0))
    run_for(edit letter, 2 * 60)
    expect letter.report().stage == :unmarked and letter.report().share is none
    letter.gild()
    expect is_gilded_as(letter, flower)
  }
}

test "a touched seal is gilded whole after another touch, but not once it has been melted" {
  set_time_limit(600s)
  var letter = dripped(20, 5 * 60)
  press_signet(edit letter, flower, steps: 182)
  run_for(edit letter, 30)
  for design in [Design.moon, :heart] { press_signet(edit letter, design.engraved(), steps: 50) }
  is_melted = each(false, true)
  if is_melted { melt_seal(edit letter) }
  run_until_hard(edit letter)
  letter.gild()
  expect is_gilded_as(letter, flower) == not is_melted
  if is_melted { expect gold_between(letter, middle, 0, 300) == 0 }
}

test "a press that leaves a seal looking as it did never takes its gold, or blames it for gaps" {
  set_time_limit(1500s)

  // The first seal is whole, or has sagged a little, or hangs off its pool.
  (first, steps, place) = each(
    (Design.bee, 180, middle),
    (Design.flower, 155, middle),
    (Design.heart, 190, middle - vec2(26, 0)),
  )

  pool = dripped(20, 5 * 60)
  for (second, shift) in [
    (first, vec2(0, -6)),
    (Design.fern, vec2(20, 9)),
    (Design.blank, vec2(62, 0)),
  ] {
    var letter = with_wax(wax_of(pool))
    press_signet(edit letter, first.engraved(), steps: steps, at: place)
    run_until_settled(edit letter)
    before = copy wax_of(letter)
    untouched = gold_if_gilded(letter)
    press_signet(edit letter, second.engraved(), steps: 90, at: place + shift)
    expect dent(before, wax_of(letter), place + shift) > 0
    expect disturbed(before, wax_of(letter), first.engraved(), place) < 5

    run_until_settled(edit letter)
    expect letter.report().stage == :unmarked
    letter.gild()
    grooves = grooves_over(first.engraved(), place)
    for cell, gold in gold_on(letter) { expect untouched[cell] - 100 <= gold <= grooves[cell] }
    expect gold_between(letter, place, 0, 41) > 900
  }
}
