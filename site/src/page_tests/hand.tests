// One pointer works the hand at a time, and the keyboard can do all that it does.
import shading { Vec2, vec2 }
import test_tabs { BrowserTab, css, wait }
import ./steps { advice, brightness, color_at, look, move_to, open_desk, pour, share_shown, tally }

with test_tabs

test "a second finger doesn't lift the signet that the first is holding down" {
  set_time_limit(1800s)
  tab = open_desk()
  pour(tab, "Crimson", time: 500ms)
  tab.click("Press")
  wait(500ms)
  tab.finger_down(css("canvas"), 480.0, 276.0)
  wait(200ms)
  tab.finger_down(css("canvas"), 20.0, 300.0, finger: 2)
  tab.finger_up(finger: 2)
  wait(200ms)
  expect advice(tab) == "Hold still while the brass chills the wax."

  tab.finger_up()
  wait(200ms)
  expect share_shown(tab).size == 1
}

fn hold_space(tab: BrowserTab, time: Duration) {
  tab.key_down("space")
  wait(time / 2)
  tab.key_repeat("space")
  wait(time / 2)
  tab.key_up("space")
}

test "a seal can be poured and pressed with the keyboard alone" {
  set_time_limit(3600s)
  tab = open_desk()
  tab.press("left")
  hold_space(tab, 4500ms)
  expect tally(tab).size == 1

  tab.press_in("Press", "enter")
  tab.press("right")
  wait(4s)
  hold_space(tab, 4s)
  wait(200ms)
  expect advice(tab).starts_with("A crisp seal.")
}

test "the keys' hand shows while they're in use, and lets go when the focus leaves the desk" {
  set_time_limit(1800s)
  tab = open_desk()
  expect not tab.is_visible(css(".crosshair"))
  tab.press("shift+right")
  box = tab.bounding_box(css(".crosshair"))
  expect (box.x + box.width / 2 - 482).abs() < 0.5 and (box.y + box.height / 2 - 276).abs() < 0.5

  tab.key_down("space")
  tab.focus("Gold")
  wait(1s)
  expect not tab.is_visible(css(".crosshair"))
  expect tally(tab).size == 1 and tally(tab)[0].starts_with("1,19")
}

// Moves the hand by steps of four cells.
fn walk(tab: BrowserTab, is_keyed: Bool, from: Vec2, right: Int, down: Int) {
  var at = from
  for (key, count, step) in [
    (if right < 0 { "left" } else { "right" }, right.abs(), vec2(F32(right.clamp(-1, 1)), 0)),
    (if down < 0 { "up" } else { "down" }, down.abs(), vec2(0, F32(down.clamp(-1, 1)))),
  ] {
    for _ in 0..count {
      at += step * 4
      if is_keyed { tab.press(key) } else { move_to(tab, at.x, at.y) }
    }
  }
}

// Holds the hand down while it moves, and for a moment after.
fn stroke(tab: BrowserTab, is_keyed: Bool, from: Vec2, right: Int, down: Int) {
  if is_keyed { tab.key_down("space") } else { tab.pointer_down() }
  walk(tab, is_keyed, from, right, down)
  wait(400ms)
  if is_keyed { tab.key_up("space") } else { tab.pointer_up() }
  wait(400ms)
}

// Uses each tool in turn, and then drags the lamp. Returns what the page says after each, and the
// brightness across the wax, the signet and the lamp at the end.
fn use_everything(is_keyed: Bool) -> (List<Text>, List<Int>) {
  // In one browser, the second run would press the design that the first had engraved.
  tab = open_desk(browser: if is_keyed { "keys" } else { "mouse" })
  var screens = List<Text>()
  for label in ["Crimson", "Ivory", "Swirl", "Reheat", "Press", "Engrave"] {
    if is_keyed { tab.press_in(label, "enter") } else { tab.click(label) }
    walk(tab, is_keyed, vec2(132, 92), -2, 0)
    stroke(tab, is_keyed, vec2(124, 92), 2, 0)
    screens.push(tab.texts(css(".tally li, .advice")).join(" "))
  }

  if is_keyed { tab.press_in("Swirl", "enter") } else { tab.click("Swirl") }
  walk(tab, is_keyed, vec2(132, 92), -44, -18)
  stroke(tab, is_keyed, vec2(-44, 20), 0, 8)
  look(tab)
  places = [vec2(126, 90), vec2(132, 96), vec2(140, 92), vec2(-55, 134), vec2(-44, 52)]
  levels = places.map(at => brightness(color_at(tab, at.x, at.y)))
  tab.close()
  (screens, levels)
}

test "the keyboard does what the mouse does, with every tool and with the lamp" {
  set_time_limit(3600s)
  (screens, levels) = use_everything(false)
  expect use_everything(true) == (screens, levels) and levels[4] > 240
}
