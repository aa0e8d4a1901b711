// How the desk, the tools and the wax are drawn.
import shading { Vec2, direction, vec2 }
import test_tabs { BrowserTab, TestColor, css, wait }
import ./steps {
  advice, brightness, choose, color_at, colors_at, engrave_an_r, grain_at, hold_at, is_blue, is_red,
  look, move_to, open_desk, open_page, pour, put_back, ripples_around, share_shown, tally,
}

with test_tabs

// ## The desk and the tools

test "a pale envelope lies on a dark desk, and the light follows the lamp" {
  set_time_limit(1800s)
  tab = open_desk()
  look(tab)
  expect brightness(color_at(tab, 132, 40)) > 150 and brightness(color_at(tab, 132, -20)) < 80
  expect brightness(color_at(tab, -44, 20)) > 240
  expect brightness(color_at(tab, 20, 92)) > brightness(color_at(tab, 244, 92)) + 20

  move_to(tab, -44, 20)
  tab.pointer_down()
  move_to(tab, 300, 0)
  wait(500ms)
  look(tab)
  expect brightness(color_at(tab, 300, 0)) > 240 and brightness(color_at(tab, -44, 20)) < 80
  expect brightness(color_at(tab, 244, 92)) > brightness(color_at(tab, 20, 92)) + 20
}

test "a stick drips its own color where it's held, and its specks are counted" {
  set_time_limit(1800s)
  tab = open_desk()
  look(tab)
  expect is_red(color_at(tab, 335, 12)) and is_blue(color_at(tab, 320, 89))
  expect tally(tab).is_empty()

  // One stick is chosen by its button, and the other is picked up from the desk.
  tab.click("Crimson")
  hold_at(tab, 80, 130, 3s)
  hold_at(tab, 320, 89, 0s)
  hold_at(tab, 200, 50, 0s)
  move_to(tab, 132, -20)
  wait(1s)
  look(tab)
  expect is_red(color_at(tab, 84, 134)) and is_blue(color_at(tab, 202, 53))
  expect not is_red(color_at(tab, 130, 80))
  expect tally(tab).size == 2
    and tally(tab)[1].starts_with("1,")
    and tally(tab)[1].ends_with(" indigo specks")
  expect 1_195_000 < (tally(tab)[1].cut(' ').0.replace(",", "").to_int() else 0) <= 1_200_000

  // The crimson stick is shorter than it was.
  expect is_red(color_at(tab, 300, 15)) and not is_red(color_at(tab, 345, 11))
}

test "the taper lies on the desk until it's picked up, and burns in the hand" {
  set_time_limit(1800s)
  tab = open_desk()
  look(tab)
  (resting, paper) = (brightness(color_at(tab, 320, 147)), brightness(color_at(tab, 200, 94)))
  expect resting > brightness(color_at(tab, 320, 157)) + 40

  hold_at(tab, 320, 147, 0s)
  move_to(tab, 200, 100)
  wait(500ms)
  look(tab)
  expect brightness(color_at(tab, 320, 147)) < resting - 40
  expect brightness(color_at(tab, 200, 94)) > max(paper, 220)
}

test "the burnisher in the hand has a round tip, where the graver has a point" {
  set_time_limit(1800s)
  tab = open_page()
  for label in ["Engrave", "Blank"] { choose(tab, label) }
  move_to(tab, 132, 92)
  wait(1s)

  // Steel is gray, and brass isn't. These are ahead of the tip, and to each side.
  around_tip = [vec2(-1.8, -1.2), vec2(-1.2, 1.8), vec2(1.2, -1.8)]
  for (label, on_steel) in [("Graver", 0), ("Burnisher", 3)] {
    choose(tab, label)
    look(tab)
    expect colors_at(tab, around_tip).count(color => color.b * 3 > color.r * 2) == on_steel
  }
}

test "gold glitters finely in the close view, and its keepsake is smooth" {
  set_time_limit(3600s)
  tab = open_desk()
  pour(tab, "Gold", time: 2s)
  tab.click("Admire")
  wait(2s)
  look(tab)
  close = grain_at(tab, 474, 264, 12)
  tab.click("Send")
  wait(2s)
  look(tab)
  small = grain_at(tab, 347, 39, 10)
  expect color_at(tab, 68, -24).r > color_at(tab, 68, -24).b + 80
  expect small.all(grain => grain.abs() <= 2)

  // A few pixels glint, each by itself.
  expect 3 <= close.count(grain => grain > 20) <= 20
}

// ## A groove appears only as far as wax filled it

test "the signet prints its design, pushes out a rim, and leaves the count of specks as it was" {
  set_time_limit(3600s)
  tab = open_desk()
  pour(tab, "Crimson", time: 4500ms)
  hold_at(tab, -52, 134, 0s)
  wait(4s)
  look(tab)
  expect advice(tab) == "Now! Press on the pool, and hold."
  band = tab.bounding_box(css(".band"))
  expect tab.bounding_box(css(".bead")).overlaps(band)
  before = tally(tab)
  expect ripples_around(tab, vec2(132, 92), 20) == 0
    and ripples_around(tab, vec2(-52, 134), 20) > 12
  expect not is_red(color_at(tab, 132 - 50, 92))

  move_to(tab, 132, 92)
  tab.pointer_down()
  wait(4s)
  look(tab)
  expect not is_red(color_at(tab, 132 - 30, 92)) and is_red(color_at(tab, 132 - 50, 92))
  expect ripples_around(tab, vec2(-52, 134), 20) == 0

  expect advice(tab) == "It has set. Lift the signet."
  expect tab.bounding_box(css(".bead")).x > band.x + band.width + 40
  tab.pointer_up()
  move_to(tab, 132, -20)
  wait(1s)
  look(tab)
  expect advice(tab).starts_with("A crisp seal.")
  expect ripples_around(tab, vec2(132, 92), 20) > 12
  expect ripples_around(tab, vec2(132, 92), 29.5) > 12
  expect before.size == 1 and tally(tab) == before
}

// Presses in the middle of the envelope, and then puts the signet back to look at the seal.
fn press_and_look(tab: BrowserTab, time: Duration) {
  hold_at(tab, 132, 92, time)
  put_back(tab)
  look(tab)
}

test "a seal that's lifted too early is drawn with its design at first, and then smooth" {
  set_time_limit(3600s)
  tab = open_desk()
  pour(tab, "Crimson", time: 4500ms)
  tab.click("Press")
  wait(3s)
  hold_at(tab, 132, 92, 1700ms)
  move_to(tab, 132, -20)
  wait(70ms)
  expect advice(tab) == "The wax is settling."
  wait(140ms)
  look(tab)
  expect ripples_around(tab, vec2(132, 92), 20) > 12

  wait(2s)
  look(tab)
  expect advice(tab) == "Lifted too early, so the design slumped."
  expect share_shown(tab) == ["1% of the design shows"]
  expect is_red(color_at(tab, 132, 92)) and is_red(color_at(tab, 132, 92 + 30))
  for radius in [F32(12), 20, 29.5] { expect ripples_around(tab, vec2(132, 92), radius) == 0 }
}

test "a seal with gaps is drawn with the middle of its design, and without the dots around it" {
  set_time_limit(3600s)
  tab = open_desk()
  pour(tab, "Crimson", time: 4500ms)
  tab.click("Press")
  wait(20s)
  press_and_look(tab, 2s)
  expect advice(tab) == "Pressed too late, so the design has gaps."
  expect ripples_around(tab, vec2(132, 92), 12) > 12
  expect ripples_around(tab, vec2(132, 92), 29.5) == 0 and is_red(color_at(tab, 132, 92 + 30))
}

// How much the brightness varies within two cells of a place on a seal, which is measured from the
// middle of the envelope. A ridge has a light side and a dark side, and smooth wax has neither.
fn contrast_at(tab: BrowserTab, place: Vec2) -> Int {
  levels = List.filled_by(8, k => {
    at = vec2(132, 92) + place + direction(F32(k) * 6.283 / 8) * 2
    brightness(color_at(tab, at.x, at.y))
  })

  (levels.max() else 0) - (levels.min() else 0)
}

test "an R is drawn in the wax the way round that it was engraved" {
  set_time_limit(3600s)
  tab = open_desk()
  engrave_an_r(tab)
  pour(tab, "Crimson", time: 4500ms)
  tab.click("Press")
  wait(4s)
  press_and_look(tab, 4s)

  // The stem, the top, the bowl and the leg stand out. Where a mirror or a turn would put the stem
  // or the top, the wax is flat.
  for place in [vec2(-12, 10), vec2(0, -22), vec2(12, -13), vec2(7, 17)] {
    expect contrast_at(tab, place) > 15
  }

  for place in [vec2(12, 9), vec2(-2, 22), vec2(22, 0), vec2(-22, 0)] {
    expect contrast_at(tab, place) < 5
  }
}

// ## Hardened wax stays still

// The colors on a spiral that runs from the middle of a seal out over its rim.
fn colors_across_seal(tab: BrowserTab) -> List<TestColor> {
  List.filled_by(100, k => {
    at = vec2(132, 92) + direction(F32(k) * 2.4) * (F32(k).sqrt() * 5)
    color_at(tab, at.x, at.y)
  })
}

test "a hard seal is drawn just as it was, once another design has been pressed on it" {
  set_time_limit(3600s)
  tab = open_page()
  tab.click("Engrave")
  wait(100ms)
  tab.click("Heart")
  tab.click("Press")
  wait(5s)
  look(tab)
  (colors, counts) = (colors_across_seal(tab), tally(tab))
  expect ripples_around(tab, vec2(132, 92), 20) > 12

  press_and_look(tab, 2s)
  expect colors_across_seal(tab) == colors and tally(tab) == counts
  expect advice(tab) == "The wax was too hard to take a mark. The taper will melt it."
  expect share_shown(tab).is_empty()
}
