// How a gilded seal is drawn.
import json
import shading { Vec2, direction, vec2 }
import test_tabs { BrowserTab, TestColor, css, wait }
import ../designs { Design }
import ../engraving
import ../initials { Initials }
import ./steps {
  advice, all_that_is_kept, brightness, choose, color_at, colors_at, cut_initials, grain_at,
  hold_at, is_blue, is_gold, kept_design, look, move_to, open_desk, pour, pour_and_hold, put_back,
}

with test_tabs

fn circle(radius: F32) -> List<Vec2> { List.filled_by(12, k => direction(F32(k) * 0.52) * radius) }

test "Gild turns WWW and its ring gold, on the desk and the keepsake, and changes nothing else" {
  set_time_limit(3600s)
  tab = open_desk()
  choose(tab, "Engrave")
  cut_initials(tab, "WWW")
  pour_and_hold(tab, "Indigo")
  expect tab.is_disabled("Gild")
  tab.pointer_up()
  put_back(tab)
  look(tab)

  // These are the deepest places along two rows through the letters, and the ring.
  face = Initials.read("WWW").engraved()
  var design = circle(37.5)
  for index, groove in face.grooves {
    at = engraving.place_of(index)
    if groove > 680 and at.y.abs() == 3.5 and at.length() < 34 { design.push(at) }
  }

  for third in [F32(-22), 0, 22] { expect design.any(at => (at - vec2(third, 0)).length() < 9) }
  ground = [vec2(-11, 5), vec2(11, 5), vec2(0, -20), vec2(0, 20), vec2(0, 33)]
  others = ground + circle(42) + circle(47) + circle(70)
  (words, before, kept) =
    (tab.texts(css(".tally, .advice")), colors_at(tab, others), all_that_is_kept(tab))
  expect colors_at(tab, design).count(is_gold) == 0 and colors_at(tab, ground).all(is_blue)

  choose(tab, "Gild")
  look(tab)
  expect colors_at(tab, design).all(is_gold) and colors_at(tab, others) == before
  expect tab.texts(css(".tally, .advice")) == words and all_that_is_kept(tab) == kept
  expect tab.attribute("Press", "aria-pressed") == "true" and tab.is_disabled("Gild")

  tab.click("Send")
  wait(1s)
  look(tab)
  expect tab.is_disabled("Gild")
  across_keepsake = List.filled_by(40, k => color_at(tab, 66, -24 - F32(k) / 2))
  expect across_keepsake[20..].any(is_gold) and across_keepsake[10..20].all(is_blue)

  // A pool that's poured in the same place on the fresh envelope has no gold.
  pour(tab, "Indigo", time: 2s)
  move_to(tab, 132, -20)
  wait(1s)
  look(tab)
  expect colors_at(tab, design.filter(at => at.length() < 15)).count(is_gold) == 0
}

test "a Flower that's touched again just after the lift is gilded whole, and nothing beside it" {
  set_time_limit(3600s)
  tab = open_desk()
  pour(tab, "Indigo")
  tab.click("Press")
  wait(5s)
  hold_at(tab, 132, 92, 3100ms)
  wait(500ms)
  hold_at(tab, 135, 92, 1s)
  put_back(tab)
  expect advice(tab) == "The wax was too hard to take a mark. The taper will melt it."

  choose(tab, "Gild")
  look(tab)
  spokes = List.filled_by(16, k => direction(F32(k) * 6.283 / 16))
  for k, spoke in spokes {
    (design, ground) = if k % 2 == 0 {
      (spoke * 20, spoke * 34)
    } else {
      (spoke * 29.5, spoke * 24)
    }

    expect colors_at(tab, [design, spoke * 37.5]).all(is_gold)
    expect colors_at(tab, [ground, spoke * 42, spoke * 47]).count(is_gold) == 0
  }
}

fn difference(a: TestColor, b: TestColor) -> Int {
  (a.r - b.r).abs() + (a.g - b.g).abs() + (a.b - b.b).abs()
}

// In the close view of the envelope's middle, a cell is 3.33 pixels wide.
fn close_color_at(tab: BrowserTab, at: Vec2) -> TestColor {
  tab.color_at(css("canvas"), 480 + at.x * 3.333, 270 + at.y * 3.333)
}

test "a gilded Bee stands out from gold or pale wax, and is smooth, and its gleam follows the lamp" {
  set_time_limit(3600s)
  tab = open_desk()
  for label in ["Engrave", "Bee"] { choose(tab, label) }
  pour_and_hold(tab, each("Gold", "Ivory"))
  tab.pointer_up()
  put_back(tab)
  for label in ["Gild", "Admire"] { choose(tab, label) }
  wait(2s)

  // The Bee's chest is a dome, which gleams on the side that's toward the lamp.
  for side in [F32(-1), 1] {
    hold_at(tab, 132 + side * 170, 80, 1s)
    look(tab)
    (near, far) =
      (close_color_at(tab, vec2(side * 3, -5)), close_color_at(tab, vec2(side * -3, -5)))
    expect brightness(near) > brightness(far) + 30
    for wing in [vec2(-19, -10), vec2(19, -10)] {
      gold = close_color_at(tab, wing)
      ground = close_color_at(tab, wing - vec2(0, 11))
      expect is_gold(gold) and difference(gold, ground) > 60

      // A dark line runs between them.
      between = List.filled_by(12, k => close_color_at(tab, wing - vec2(0, 3.6 + F32(k) * 0.3)))
      expect between.any(color => brightness(color) < brightness(ground) - 50)
    }

    expect grain_at(tab, 538, 234, 6).all(grain => grain.abs() <= 3)
  }
}

// How much the picture changes around a circle in the close view. That's little along a smooth
// edge, since the light changes slowly.
fn roughness(tab: BrowserTab, radius: F32) -> Int {
  levels = List.filled_by(180, k => {
    at = direction(F32(k) * 0.0349) * radius
    [F32(-0.6), -0.3, 0, 0.3, 0.6].sum(out => close_color_at(tab, at * (1 + out / radius)).g) / 5
  })

  List.filled_by(180, k => (levels[k] - levels[(k + 1) % 180]).abs()).sum() / 180
}

// This runs from the top of the brass to its foot, 158 pixels from the middle.
fn draw_half_circle(tab: BrowserTab) {
  for k in 0..=36 {
    at = vec2(132, 92) + direction(F32(k - 18) * 3.1416 / 36) * 79
    move_to(tab, at.x, at.y)
    if k == 0 { tab.pointer_down() }
  }

  tab.pointer_up()
}

test "a thickened ring is gilded as round outside as inside, and can be undone but not rubbed out" {
  set_time_limit(3600s)
  tab = open_desk()
  for label in ["Engrave", "Broad"] { choose(tab, label) }
  draw_half_circle(tab)
  pour_and_hold(tab, "Indigo")
  tab.pointer_up()
  put_back(tab)
  expect advice(tab).starts_with("A crisp seal.")
  for label in ["Gild", "Admire"] { choose(tab, label) }
  wait(3s)
  look(tab)
  (inner, outer) = (roughness(tab, 34.3), roughness(tab, 39.9))
  expect 0 < outer <= inner + 3

  for label in ["Engrave", "Undo"] { choose(tab, label) }
  expect kept_design(tab) == json.encode(Design.flower.engraved())
  for label in ["Blank", "Burnisher"] { choose(tab, label) }
  wait(2s)
  draw_half_circle(tab)
  expect kept_design(tab) == json.encode(Design.blank.engraved())
}
