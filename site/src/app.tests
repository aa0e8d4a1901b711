import json
import shading { Vec2, direction, vec2 }
import test_tabs {
  BoundingBox, BrowserTab, TestColor, becomes_true, css, open_blank_tab, open_tab, wait,
}
import ./designs { Design }
import ./engraving { Engraving }
import ./initials { Initials }
import ./engraver

with test_tabs

// The window is 960 by 600, so a cell is two pixels wide, and the envelope's corner is here.
const corner = vec2(216, 92)

fn open_page(browser: Str = "tab") -> BrowserTab {
  tab = open_blank_tab(browser: browser)
  show_page(tab, 960, 600)
  tab
}

fn show_page(tab: BrowserTab, width: Int, height: Int) {
  tab.add_gpu()
  tab.resize(width, height)
  tab.set_frame_rate(15)
  tab.visit("/")
  tab.set_gpu_drawing(false)
  wait(140ms)
}

// Takes over from the writer, with a fresh envelope.
fn open_desk(browser: Str = "tab") -> BrowserTab {
  tab = open_page(browser: browser)
  tab.click("Send")
  wait(1s)
  tab
}

// Drawing is slow in a test, so it's only turned on for a look.
fn look(tab: BrowserTab) {
  tab.set_gpu_drawing(true)
  wait(70ms)
  tab.set_gpu_drawing(false)
}

// These take places on the desk, in cells.
fn color_at(tab: BrowserTab, x: F32, y: F32) -> TestColor {
  tab.color_at(css("canvas"), corner.x + x * 2, corner.y + y * 2)
}

fn move_to(tab: BrowserTab, x: F32, y: F32) {
  tab.point_at(css("canvas"), corner.x + x * 2, corner.y + y * 2)
}

fn brightness(color: TestColor) -> Int { (color.r + color.g + color.b) / 3 }

test "a pale envelope lies on a dark desk, and the light follows the lamp" {
  set_time_limit(1800s)
  tab = open_desk()
  look(tab)
  expect brightness(color_at(tab, 132, 40)) > 150 and brightness(color_at(tab, 132, -20)) < 80
  expect brightness(color_at(tab, -44, 20)) > 240
  expect brightness(color_at(tab, 20, 92)) > brightness(color_at(tab, 244, 92)) + 20

  move_to(tab, -44, 20)
  tab.pointer_down()
  move_to(tab, 300, 0)
  wait(500ms)
  look(tab)
  expect brightness(color_at(tab, 300, 0)) > 240 and brightness(color_at(tab, -44, 20)) < 80
  expect brightness(color_at(tab, 244, 92)) > brightness(color_at(tab, 20, 92)) + 20
}

test "a browser without WebGPU is told so" {
  tab = open_tab("/")
  expect tab.is_visible("This page needs a browser that has WebGPU.")
}

fn is_red(color: TestColor) -> Bool {
  color.r > 70 and color.r > 2 * color.g and color.r > 2 * color.b
}

fn is_blue(color: TestColor) -> Bool { color.b > 60 and color.b > color.r + 25 }

fn hold_at(tab: BrowserTab, x: F32, y: F32, time: Duration) {
  move_to(tab, x, y)
  tab.pointer_down()
  wait(time)
  tab.pointer_up()
}

fn tally(tab: BrowserTab) -> List<Text> { tab.texts(css(".tally li")) }

test "a stick drips its own color where it's held, and its specks are counted" {
  set_time_limit(1800s)
  tab = open_desk()
  look(tab)
  expect is_red(color_at(tab, 335, 12)) and is_blue(color_at(tab, 320, 89))
  expect tally(tab).is_empty()

  // One stick is chosen by its button, and the other is picked up from the desk.
  tab.click("Crimson")
  hold_at(tab, 80, 130, 3s)
  hold_at(tab, 320, 89, 0s)
  hold_at(tab, 200, 50, 0s)
  move_to(tab, 132, -20)
  wait(1s)
  look(tab)
  expect is_red(color_at(tab, 84, 134)) and is_blue(color_at(tab, 202, 53))
  expect not is_red(color_at(tab, 130, 80))
  expect tally(tab).size == 2
    and tally(tab)[1].starts_with("1,")
    and tally(tab)[1].ends_with(" indigo specks")
  expect 1_195_000 < (tally(tab)[1].cut(' ').0.replace(",", "").to_int() else 0) <= 1_200_000

  // The crimson stick is shorter than it was.
  expect is_red(color_at(tab, 300, 15)) and not is_red(color_at(tab, 345, 11))
}

// How many times the picture swings between light and dark around a circle.
fn ripples_around(tab: BrowserTab, center: Vec2, radius: F32) -> Int {
  levels = List.filled_by(48, k => {
    at = center + direction(F32(k) * 6.283 / 48) * radius
    brightness(color_at(tab, at.x, at.y))
  })

  List.filled_by(48, k => (levels[k] - levels[(k + 1) % 48]).abs()).count(change => change > 12)
}

fn advice(tab: BrowserTab) -> Text { tab.texts(css(".advice p")).join("") }

test "the signet prints its design, pushes out a rim, and leaves the count of specks as it was" {
  set_time_limit(3600s)
  tab = open_desk()
  hold_at(tab, 132, 92, 4500ms)
  hold_at(tab, -52, 134, 0s)
  wait(4s)
  look(tab)
  expect advice(tab) == "Now! Press on the pool, and hold."
  band = tab.bounding_box(css(".band"))
  expect tab.bounding_box(css(".bead")).overlaps(band)
  before = tally(tab)
  expect ripples_around(tab, vec2(132, 92), 20) == 0
    and ripples_around(tab, vec2(-52, 134), 20) > 12
  expect not is_red(color_at(tab, 132 - 50, 92))

  move_to(tab, 132, 92)
  tab.pointer_down()
  wait(4s)
  look(tab)
  expect not is_red(color_at(tab, 132 - 30, 92)) and is_red(color_at(tab, 132 - 50, 92))
  expect ripples_around(tab, vec2(-52, 134), 20) == 0

  expect advice(tab) == "It has set. Lift the signet."
  expect tab.bounding_box(css(".bead")).x > band.x + band.width + 40
  tab.pointer_up()
  move_to(tab, 132, -20)
  wait(1s)
  look(tab)
  expect advice(tab).starts_with("A crisp seal.")
  expect ripples_around(tab, vec2(132, 92), 20) > 12
  expect ripples_around(tab, vec2(132, 92), 29.5) > 12
  expect before.size == 1 and tally(tab) == before
}

// Presses in the middle of the envelope, and then puts the signet back to look at the seal.
fn press_and_look(tab: BrowserTab, time: Duration) {
  hold_at(tab, 132, 92, time)
  move_to(tab, 132, -20)
  wait(2s)
  look(tab)
}

fn pour_and_take_signet(tab: BrowserTab) {
  tab.click("Crimson")
  hold_at(tab, 132, 92, 4500ms)
  tab.click("Press")
}

fn share_shown(tab: BrowserTab) -> List<Text> { tab.texts(css(".advice small")) }

test "a seal that's lifted too early is drawn with its design at first, and then smooth" {
  set_time_limit(3600s)
  tab = open_desk()
  pour_and_take_signet(tab)
  wait(3s)
  hold_at(tab, 132, 92, 1700ms)
  move_to(tab, 132, -20)
  wait(70ms)
  expect advice(tab) == "The wax is settling."
  wait(140ms)
  look(tab)
  expect ripples_around(tab, vec2(132, 92), 20) > 12

  wait(2s)
  look(tab)
  expect advice(tab) == "Lifted too early, so the design slumped."
  expect share_shown(tab) == ["1% of the design shows"]
  expect is_red(color_at(tab, 132, 92)) and is_red(color_at(tab, 132, 92 + 30))
  for radius in [F32(12), 20, 29.5] { expect ripples_around(tab, vec2(132, 92), radius) == 0 }
}

test "a seal with gaps is drawn with the middle of its design, and without the dots around it" {
  set_time_limit(3600s)
  tab = open_desk()
  pour_and_take_signet(tab)
  wait(20s)
  press_and_look(tab, 2s)
  expect advice(tab) == "Pressed too late, so the design has gaps."
  expect ripples_around(tab, vec2(132, 92), 12) > 12
  expect ripples_around(tab, vec2(132, 92), 29.5) == 0 and is_red(color_at(tab, 132, 92 + 30))
}

// The colors on a spiral that runs from the middle of a seal out over its rim.
fn colors_across_seal(tab: BrowserTab) -> List<TestColor> {
  List.filled_by(100, k => {
    at = vec2(132, 92) + direction(F32(k) * 2.4) * (F32(k).sqrt() * 5)
    color_at(tab, at.x, at.y)
  })
}

test "a hard seal is drawn just as it was, once another design has been pressed on it" {
  set_time_limit(3600s)
  tab = open_page()
  tab.click("Engrave")
  wait(100ms)
  tab.click("Heart")
  tab.click("Press")
  wait(5s)
  look(tab)
  (colors, counts) = (colors_across_seal(tab), tally(tab))
  expect ripples_around(tab, vec2(132, 92), 20) > 12

  press_and_look(tab, 2s)
  expect colors_across_seal(tab) == colors and tally(tab) == counts
  expect advice(tab) == "The wax was too hard to take a mark. The taper will melt it."
  expect share_shown(tab).is_empty()
}

// How much the brightness varies within two cells of a place on a seal, which is measured from the
// middle of the envelope. A ridge has a light side and a dark side, and smooth wax has neither.
fn contrast_at(tab: BrowserTab, place: Vec2) -> Int {
  levels = List.filled_by(8, k => {
    at = vec2(132, 92) + place + direction(F32(k) * 6.283 / 8) * 2
    brightness(color_at(tab, at.x, at.y))
  })

  (levels.max() else 0) - (levels.min() else 0)
}

fn engrave_an_r(tab: BrowserTab) {
  tab.click("Engrave")
  wait(100ms)
  tab.click("Blank")
  tab.click("Freehand")

  // The signet is held up at about twice its size. This goes up the stem, round the bowl, and down
  // the leg.
  move_to(tab, 107, 137)
  tab.pointer_down()
  for at in [vec2(107, 47), vec2(157, 47), vec2(157, 88), vec2(107, 88), vec2(157, 137)] {
    move_to(tab, at.x, at.y)
  }

  tab.pointer_up()
}

test "an R is drawn in the wax the way round that it was engraved" {
  set_time_limit(3600s)
  tab = open_desk()
  engrave_an_r(tab)
  pour_and_take_signet(tab)
  wait(4s)
  press_and_look(tab, 4s)

  // The stem, the top, the bowl and the leg stand out. Where a mirror or a turn would put the stem
  // or the top, the wax is flat.
  for place in [vec2(-12, 10), vec2(0, -22), vec2(12, -13), vec2(7, 17)] {
    expect contrast_at(tab, place) > 15
  }

  for place in [vec2(12, 9), vec2(-2, 22), vec2(22, 0), vec2(-22, 0)] {
    expect contrast_at(tab, place) < 5
  }
}

test "a stroke of the graver shows on the signet, and so does its mirror image" {
  set_time_limit(1800s)
  tab = open_desk()
  tab.click("Engrave")
  wait(100ms)
  tab.click("Blank")
  wait(500ms)
  look(tab)
  places = [vec2(172, 70), vec2(92, 70), vec2(132, 70), vec2(172, 114)]
  before = places.map(at => brightness(color_at(tab, at.x, at.y)))

  move_to(tab, 172, 55)
  tab.pointer_down()
  move_to(tab, 172, 85)
  tab.pointer_up()
  move_to(tab, 132, -20)
  wait(500ms)
  look(tab)
  after = places.map(at => brightness(color_at(tab, at.x, at.y)))
  expect after[0] < before[0] - 25 and after[1] < before[1] - 25
  expect after[2] == before[2] and after[3] == before[3]

  // A slip onto a ready-made design can be taken back.
  tab.click("Bee")
  wait(100ms)
  tab.click("Undo")
  wait(100ms)
  look(tab)
  expect places.map(at => brightness(color_at(tab, at.x, at.y))) == after
}

test "the burnisher rubs out what the graver cut, and its stroke is kept" {
  set_time_limit(1800s)
  tab = open_page()
  choose(tab, "Engrave")
  tab.click("Blank")
  blank = kept_design(tab)
  tab.click("Broad")
  hold_at(tab, 100, 80, 0s)
  dots = kept_design(tab)

  // A Fine burnisher only takes the middle out of a Broad dot.
  tab.click("Burnisher")
  tab.click("Fine")
  hold_at(tab, 100, 80, 0s)
  expect kept_design(tab) != dots and kept_design(tab) != blank
  expect tab.texts(css(".choice [aria-pressed=true]")) == ["Burnisher", "Fine", "Mirror"]
  expect advice(tab) == "Drag on the brass to rub out its grooves."
  tab.click("Broad")
  hold_at(tab, 100, 80, 0s)
  expect kept_design(tab) == blank and dots != blank
}

test "a sent letter leaves a keepsake and a fresh envelope, and both outlast the GPU" {
  set_time_limit(1800s)
  tab = open_desk()
  expect tab.is_disabled("Send")
  hold_at(tab, 132, 92, 2s)
  wait(500ms)
  tab.click("Send")
  wait(1s)
  expect tally(tab).is_empty()
  hold_at(tab, 60, 140, 500ms)
  move_to(tab, -80, 70)
  tab.lose_gpu(missing_for: 1s)
  wait(3s)
  look(tab)
  expect is_red(color_at(tab, 68, -22)) and not is_red(color_at(tab, 112, -22))
  expect is_red(color_at(tab, 62, 142))
  paper = color_at(tab, 132, 92)
  expect not is_red(paper) and paper.r > paper.b + 60  // The third envelope is brown.
}

test "the page opens on a marbled seal, which the writer admires until someone takes over" {
  set_time_limit(1800s)
  tab = open_page()
  look(tab)
  rim = List.filled_by(24, k => {
    at = vec2(132, 92) + direction(F32(k) * 6.283 / 24) * 47
    color_at(tab, at.x, at.y)
  })

  expect rim.any(color => is_red(color))
    and rim.any(color => color.g > 90 and color.g > 2 * color.b)
  expect ripples_around(tab, vec2(132, 92), 20) > 12 and tally(tab).size == 3
  expect advice(tab) == "A crisp seal. Admire it, or send it and make another."

  wait(2s)
  expect tab.attribute("Admire", "aria-pressed") == "true"
  tab.click("Take over from the writer")
  wait(140ms)
  expect tab.is_visible("Watch the writer") and tab.attribute("Crimson", "aria-pressed") == "true"
}

test "a second finger doesn't lift the signet that the first is holding down" {
  set_time_limit(1800s)
  tab = open_desk()
  hold_at(tab, 132, 92, 500ms)
  tab.click("Press")
  wait(500ms)
  tab.finger_down(css("canvas"), 480.0, 276.0)
  wait(200ms)
  tab.finger_down(css("canvas"), 20.0, 300.0, finger: 2)
  tab.finger_up(finger: 2)
  wait(200ms)
  expect advice(tab) == "Hold still while the brass chills the wax."

  tab.finger_up()
  wait(200ms)
  expect share_shown(tab).size == 1
}

fn hold_space(tab: BrowserTab, time: Duration) {
  tab.key_down("space")
  wait(time / 2)
  tab.key_repeat("space")
  wait(time / 2)
  tab.key_up("space")
}

test "a seal can be poured and pressed with the keyboard alone" {
  set_time_limit(3600s)
  tab = open_desk()
  tab.press("left")
  hold_space(tab, 4500ms)
  expect tally(tab).size == 1

  tab.press_in("Press", "enter")
  tab.press("right")
  wait(4s)
  hold_space(tab, 4s)
  wait(200ms)
  expect advice(tab).starts_with("A crisp seal.")
}

test "the keys' hand shows while they're in use, and lets go when the focus leaves the desk" {
  set_time_limit(1800s)
  tab = open_desk()
  expect not tab.is_visible(css(".crosshair"))
  tab.press("shift+right")
  box = tab.bounding_box(css(".crosshair"))
  expect (box.x + box.width / 2 - 482).abs() < 0.5 and (box.y + box.height / 2 - 276).abs() < 0.5

  tab.key_down("space")
  tab.focus("Gold")
  wait(1s)
  expect not tab.is_visible(css(".crosshair"))
  expect tally(tab).size == 1 and tally(tab)[0].starts_with("1,19")
}

// Moves the hand by steps of four cells.
fn walk(tab: BrowserTab, is_keyed: Bool, from: Vec2, right: Int, down: Int) {
  var at = from
  for (key, count, step) in [
    (if right < 0 { "left" } else { "right" }, right.abs(), vec2(F32(right.clamp(-1, 1)), 0)),
    (if down < 0 { "up" } else { "down" }, down.abs(), vec2(0, F32(down.clamp(-1, 1)))),
  ] {
    for _ in 0..count {
      at += step * 4
      if is_keyed { tab.press(key) } else { move_to(tab, at.x, at.y) }
    }
  }
}

// Holds the hand down while it moves, and for a moment after.
fn stroke(tab: BrowserTab, is_keyed: Bool, from: Vec2, right: Int, down: Int) {
  if is_keyed { tab.key_down("space") } else { tab.pointer_down() }
  walk(tab, is_keyed, from, right, down)
  wait(400ms)
  if is_keyed { tab.key_up("space") } else { tab.pointer_up() }
  wait(400ms)
}

// Uses each tool in turn, and then drags the lamp. Returns what the page says after each, and the
// brightness across the wax, the signet and the lamp at the end.
fn use_everything(is_keyed: Bool) -> (List<Text>, List<Int>) {
  // In one browser, the second run would press the design that the first had engraved.
  tab = open_desk(browser: if is_keyed { "keys" } else { "mouse" })
  var screens = List<Text>()
  for label in ["Crimson", "Ivory", "Swirl", "Reheat", "Press", "Engrave"] {
    if is_keyed { tab.press_in(label, "enter") } else { tab.click(label) }
    walk(tab, is_keyed, vec2(132, 92), -2, 0)
    stroke(tab, is_keyed, vec2(124, 92), 2, 0)
    screens.push(tab.texts(css(".tally li, .advice")).join(" "))
  }

  if is_keyed { tab.press_in("Swirl", "enter") } else { tab.click("Swirl") }
  walk(tab, is_keyed, vec2(132, 92), -44, -18)
  stroke(tab, is_keyed, vec2(-44, 20), 0, 8)
  look(tab)
  places = [vec2(126, 90), vec2(132, 96), vec2(140, 92), vec2(-55, 134), vec2(-44, 52)]
  levels = places.map(at => brightness(color_at(tab, at.x, at.y)))
  tab.close()
  (screens, levels)
}

test "the keyboard does what the mouse does, with every tool and with the lamp" {
  set_time_limit(3600s)
  (screens, levels) = use_everything(false)
  expect use_everything(true) == (screens, levels) and levels[4] > 240
}

// The GPU is slow to come, so nothing is drawn for two seconds.
fn open_loading_page() -> BrowserTab {
  tab = open_blank_tab()
  tab.add_gpu()
  tab.resize(960, 600)
  tab.set_frame_rate(15)
  tab.lose_gpu(missing_for: 1s)
  tab.visit("/")
  tab.set_gpu_drawing(false)
  tab
}

test "a click while the page is loading drips no wax on the opening letter" {
  set_time_limit(1800s)
  tab = open_loading_page()
  hold_at(tab, 340, -10, 0s)
  wait(3s)
  expect advice(tab) == "A crisp seal. Admire it, or send it and make another."
}

test "nothing that's done before the desk shows has any effect on it" {
  set_time_limit(1800s)
  left_alone = open_loading_page()
  wait(3s)
  expected = left_alone.screen()
  left_alone.close()

  tab = open_loading_page()
  for at in [vec2(132, 92), vec2(-44, 20), vec2(-52, 134), vec2(320, 89)] {
    hold_at(tab, at.x, at.y, 0s)
    tab.finger_down(css("canvas"), corner.x + at.x * 2, corner.y + at.y * 2)
    tab.finger_up()
  }

  // This one is still held when the desk appears.
  tab.pointer_down()
  move_to(tab, 100, 60)
  wait(3s)
  tab.pointer_up()
  expect tab.screen() == expected and tab.is_visible("Take over from the writer")
}

test "the taper lies on the desk until it's picked up, and burns in the hand" {
  set_time_limit(1800s)
  tab = open_desk()
  look(tab)
  (resting, paper) = (brightness(color_at(tab, 320, 147)), brightness(color_at(tab, 200, 94)))
  expect resting > brightness(color_at(tab, 320, 157)) + 40

  hold_at(tab, 320, 147, 0s)
  move_to(tab, 200, 100)
  wait(500ms)
  look(tab)
  expect brightness(color_at(tab, 320, 147)) < resting - 40
  expect brightness(color_at(tab, 200, 94)) > max(paper, 220)
}

// How far a box keeps from a point.
fn distance_to(box: BoundingBox, x: F64, y: F64) -> F64 {
  across = max(max(box.x - x, x - box.x - box.width), 0.0)
  down = max(max(box.y - y, y - box.y - box.height), 0.0)
  (across * across + down * down).sqrt()
}

test "nothing covers the brass or another control, even while all of the notes show" {
  set_time_limit(1800s)

  // The brass has this center and radius, in pixels.
  (width, height, x, y, radius) = each(
    (960, 600, 480.0, 276.0, 176.3),
    (390, 800, 195.0, 328.0, 122.8),
    (390, 664, 195.0, 272.2, 102.7),
  )

  // Buttons are taller on a touch screen.
  is_phone = width < height
  tab = open_blank_tab()
  if is_phone or each(false, true) { tab.add_touch_screen() }
  show_page(tab, width, height)

  // The tally is at its tallest.
  for color in ["Forest", "Indigo", "Plum"] {
    choose(tab, color)
    tab.point_at(css("canvas"), x, y)
    tab.pointer_down()
    tab.pointer_up()
  }

  wait(400ms)
  expect tally(tab).size == 6
  tab.set_storage_full(true)
  choose(tab, "Engrave")

  // Cut is refused, since nothing has been typed.
  for label in ["Bee", "Cut"] {
    choose(tab, label)
    tab.press("left")
    expect tab.is_visible(css("#refusal")) == (label == "Cut") and tab.count(css(".notes p")) == 2
    boxes = tab.bounding_boxes(css("header, .tally, .notes p, .advice, .toolbar"))
    expect boxes.size == if is_phone and label == "Cut" { 6 } else { 7 }
    for k, box in boxes {
      expect distance_to(box, x, y) > radius + 4
      expect not boxes[..k].any(other => other.overlaps(box))
      expect 0 <= box.x <= F64(width) - box.width and 0 <= box.y <= F64(height) - box.height
    }

    // On a phone, the controls keep clear of the envelope too.
    if height == 800 {
      expect tab.bounding_boxes(css(".advice, .toolbar")).all(box => box.y > 470)
    }

    if height == 664 {
      expect tab.bounding_boxes(css(".toolbar")).all(box => box.y > 380)
    }
  }

  expect tab.bounding_boxes(css(".bench button, .bench input"))
    .all(box => min(box.width, box.height) >= 40)
}

// A circle in the window, in pixels.
data Brass { x: F64, y: F64, radius: F64 }

// The keys' hand starts on the middle of the brass and moves by four cells, which gives its place
// and its size. The brass's radius is 88.15 cells.
fn find_brass(tab: BrowserTab) -> Brass {
  tab.press("down")
  below = tab.bounding_box(css(".crosshair"))
  tab.press("up")
  box = tab.bounding_box(css(".crosshair"))
  Brass {
    x: box.x + box.width / 2,
    y: box.y + box.height / 2,
    radius: (below.y - box.y) / 4 * 88.15,
  }
}

fn expect_all_clear(tab: BrowserTab, brass: Brass, width: Int, height: Int) {
  expect brass.radius >= 70 and brass.radius < brass.y
  for target in [
    "header, .tally, .notes p, .advice, .toolbar",
    "button, input, .tally, .notes p, #refusal",
  ] {
    boxes = tab.bounding_boxes(css(target))
    for k, box in boxes {
      expect distance_to(box, brass.x, brass.y) > brass.radius + 2
      expect not boxes[..k].any(other => other.overlaps(box))
      expect 0 <= box.x <= F64(width) - box.width and 0 <= box.y <= F64(height) - box.height
    }
  }

  // There are 25 engraving controls, and 13 below them. Each is big enough for a finger.
  controls = tab.bounding_boxes(css(".toolbar :is(button, input)"))
  expect controls.size == 38 and controls.all(box => min(box.width, box.height) >= 34)
}

fn open_phone() -> BrowserTab {
  tab = open_blank_tab()
  tab.add_touch_screen()
  show_page(tab, 390, 800)
  tab
}

test "on a small phone the whole brass is clear, and a finger cuts just inside the ring's foot" {
  set_time_limit(3600s)
  tab = open_phone()
  for label in ["Engrave", "Freehand"] { choose(tab, label) }
  wait(700ms)
  for (width, height) in [(375, 667), (360, 640), (375, 553), (360, 553), (360, 780), (430, 739)] {
    tab.resize(width, height)
    wait(140ms)
    brass = find_brass(tab)
    choose(tab, "Blank")
    expect_all_clear(tab, brass, width, height)
    expect tab.is_visible(css(".advice")) and tally(tab).size == 3

    // This is 32.5 cells below the middle of the face, and 2.5 to the right.
    cell = brass.radius / 43
    tab.finger_down(css("canvas"), brass.x + 2.5 * cell, brass.y + 32.5 * cell)
    tab.finger_up()
    face = json.decode<Engraving>(kept_design(tab) else "")
    row = (engraving.radius + 32) * engraving.side + engraving.radius
    expect face.grooves[row - 1..row + 6]
      is [0, 150..=300, 700..=850, 920..=940, 700..=850, 150..=300, 0]
  }
}

test "the brass is clear in every phone's window, whichever notes show" {
  set_time_limit(7200s)
  tab = open_phone()

  // The tally is at its tallest.
  for color in ["Forest", "Indigo", "Plum"] {
    choose(tab, color)
    tab.finger_down(css("canvas"), 195.0, 328.0)
    tab.finger_up()
  }

  for label in ["Engrave", "Burnisher"] { choose(tab, label) }
  wait(700ms)
  expect tally(tab).size == 6

  // Cut is refused, since nothing has been typed.
  for (is_storage_full, label) in [(false, "Bee"), (false, "Cut"), (true, "Fern"), (true, "Cut")] {
    tab.set_storage_full(is_storage_full)
    choose(tab, label)
    expect tab.is_visible(css("#unkept")) == is_storage_full
    expect tab.is_visible(css("#refusal")) == (label == "Cut")
    for width in [360, 375, 389, 390, 430] {
      for height in [553, 585, 615, 640, 663, 664, 720, 760, 761, 800, 932] {
        tab.resize(width, height)
        wait(70ms)
        brass = find_brass(tab)
        expect tab.is_visible(css("#keys"))
        expect_all_clear(tab, brass, width, height)
        tab.focus(label)
        expect_all_clear(tab, brass, width, height)
      }
    }
  }
}

fn kept_design(tab: BrowserTab) -> Text? {
  wait(140ms)
  tab.stored(:local, "signet")
}

fn reload(tab: BrowserTab) {
  tab.reload()
  tab.set_gpu_drawing(false)
  wait(140ms)
  expect tab.is_visible("Take over from the writer")
}

fn choose(tab: BrowserTab, label: Str) {
  tab.click(label)
  wait(140ms)
}

// The grooves of the signet that's being engraved, which a change and its undoing write out.
fn design_on_brass(tab: BrowserTab) -> Text? {
  choose(tab, "Compass")
  tab.click("Undo")
  kept_design(tab)
}

test "an R outlasts a reload, even one while the writer's design is on the brass" {
  set_time_limit(3600s)
  tab = open_page()
  expect kept_design(tab) is none
  engrave_an_r(tab)
  own = kept_design(tab)
  expect own is not none

  reload(tab)
  choose(tab, "Engrave")
  expect tab.is_disabled("Undo")
  wait(500ms)
  look(tab)

  // The stem is dark, and the brass where its mirror image would be isn't.
  expect brightness(color_at(tab, 107, 112)) < brightness(color_at(tab, 157, 112)) - 25

  // By now the writer has chosen the Bee.
  choose(tab, "Watch the writer")
  wait(3s)
  expect tab.attribute("Engrave", "aria-pressed") == "true" and not tab.is_disabled("Undo")
  reload(tab)
  choose(tab, "Engrave")
  expect kept_design(tab) == own and design_on_brass(tab) == own
}

test "a stroke that was undone isn't kept, and nonsense that's kept gives the Flower" {
  set_time_limit(3600s)
  tab = open_page()
  choose(tab, "Engrave")
  flower = design_on_brass(tab)
  engrave_an_r(tab)
  own = kept_design(tab)
  hold_at(tab, 90, 92, 0s)
  expect kept_design(tab) != own and own != flower
  choose(tab, "Undo")
  reload(tab)
  first_screen = tab.screen()
  choose(tab, "Engrave")
  expect design_on_brass(tab) == own

  too_deep = (own else "").replace("[0,", "[1401,")
  for nonsense in ["nonsense", `{"grooves":[1,2,3]}`, too_deep[..]] {
    tab.store(:local, "signet", nonsense)
    reload(tab)
    expect tab.screen() == first_screen
    choose(tab, "Engrave")
    expect kept_design(tab) == nonsense and design_on_brass(tab) == flower
  }
}

test "a design that can't be kept is still cut and pressed, and the page says that it won't be kept" {
  set_time_limit(3600s)
  warning = "This design won't be kept after a reload, since the browser couldn't save it."
  tab = open_desk()
  tab.set_storage_full(true)
  choose(tab, "Engrave")
  expect not tab.is_visible(warning)
  hold_at(tab, 110, 83, 0s)
  expect kept_design(tab) is none and tab.is_visible(warning) and not tab.is_disabled("Undo")

  tab.click("Crimson")
  hold_at(tab, 132, 92, 500ms)
  tab.click("Press")
  hold_at(tab, 132, 92, 500ms)
  wait(140ms)
  expect share_shown(tab).size == 1 and not tab.is_visible(warning)

  choose(tab, "Engrave")
  expect tab.is_visible(warning)
  tab.set_storage_full(false)
  tab.click("Bee")
  expect kept_design(tab) is not none and not tab.is_visible(warning)

  // The warning is about the chosen signet, or else about the choice.
  tab.set_storage_full(true)
  choose(tab, "Signet 2")
  expect tab.is_visible(warning.replace("design", "choice of signet"))
  choose(tab, "Moon")
  expect tab.is_visible(warning)
  tab.set_storage_full(false)
  choose(tab, "Signet 1")
  expect tab.count(css("#unkept")) == 0
}

test "the last change in either of two tabs is kept, and opening or watching changes nothing" {
  set_time_limit(3600s)
  first = open_page()
  choose(first, "Engrave")
  first.click("Heart")
  heart = kept_design(first)
  second = open_page()
  expect kept_design(second) == heart

  // The second tab has what's kept once it's reloaded.
  first.click("Fern")
  fern = kept_design(first)
  reload(second)
  choose(second, "Engrave")
  expect design_on_brass(second) == fern and fern != heart

  choose(second, "Heart")
  choose(first, "Watch the writer")
  choose(first, "Engrave")
  expect kept_design(first) == heart and design_on_brass(first) == fern
}

test "the visitor's letter leaves no keepsake while it's aside, and a click only brings it back" {
  set_time_limit(3600s)
  tab = open_desk()
  tab.click("Indigo")
  hold_at(tab, 60, 140, 1s)
  wait(500ms)
  (counts, words) = (tally(tab), advice(tab))
  choose(tab, "Watch the writer")
  look(tab)
  wait(800ms)
  look(tab)
  writers_paper = color_at(tab, 132, 40)
  expect tally(tab).is_empty() and not is_blue(color_at(tab, 62, 142))
  expect is_red(color_at(tab, 24, -22)) and not is_blue(color_at(tab, 68, -22))

  hold_at(tab, 200, 140, 1s)
  wait(500ms)
  look(tab)
  expect tally(tab) == counts and advice(tab) == words and is_blue(color_at(tab, 62, 142))
  expect color_at(tab, 132, 40).b > writers_paper.b + 30  // Theirs is pink, and the writer's brown.

  // Once it's sent, it lies beside the opening letter's keepsake.
  tab.click("Send")
  wait(1s)
  look(tab)
  expect is_blue(color_at(tab, 68, -22))
}

fn cut_initials(tab: BrowserTab, typed: Str) {
  tab.type("Initials", typed)
  tab.press_in("Initials", "enter")
  wait(140ms)
}

fn initials_as_kept(typed: Str) -> Text { json.encode(Initials.read(typed).engraved()) }

test "initials are cut by Enter or by Cut, and are kept, and one Undo takes them back" {
  set_time_limit(1800s)
  tab = open_page()
  choose(tab, "Engrave")
  flower = design_on_brass(tab)
  tab.click("Rosette")
  cut_initials(tab, "j r")
  expect kept_design(tab) == initials_as_kept("JR")
  tab.click("Undo")
  expect kept_design(tab) == flower
  tab.type("Initials", "A&B")
  tab.click("Cut")
  expect kept_design(tab) == initials_as_kept("A&B")
}

test "initials that can't be cut are refused with the reason, and change nothing" {
  set_time_limit(1800s)
  tab = open_page()
  choose(tab, "Engrave")
  for (typed, reason) in [
    ("", "Type one to three letters first."),
    ("ABCD", "There's only room for three letters."),
    ("A1", "Only A to Z and & can be cut."),
    ("É", "Only A to Z and & can be cut."),
  ] {
    cut_initials(tab, typed)
    expect tab.texts(css("[role=alert]")) == [reason]
    expect tab.is_disabled("Undo") and tab.stored_keys(:local).is_empty()
  }

  tab.type("Initials", "E")
  expect tab.count(css("[role=alert]")) == 0
}

test "in the field for initials, Space and the arrow keys only edit the text" {
  set_time_limit(1800s)
  tab = open_page()
  choose(tab, "Engrave")
  hand = tab.attribute(css(".crosshair"), "style")
  tab.type("Initials", "AB")
  for key in ["left", "&"] { tab.press(key) }
  expect tab.value("Initials") == "A&B"
  for key in ["right", "space", "up", "down"] { tab.press(key) }
  wait(140ms)
  expect tab.value("Initials") == "A&B " and tab.is_focused("Initials") and tab.is_disabled("Undo")
  expect tab.attribute(css(".crosshair"), "style") == hand and hand is not none
}

// The writer is engraving when this ends.
fn watch_the_writer_engrave(tab: BrowserTab) {
  choose(tab, "Watch the writer")
  expect becomes_true(5s, () => tab.attribute("Engrave", "aria-pressed") == "true")
}

test "Cut, or a click or a key in the field for initials, only takes over from the writer" {
  set_time_limit(1800s)
  tab = open_desk()
  for way in 0..3 {
    watch_the_writer_engrave(tab)
    match way {
      0 => tab.click("Cut")
      1 => tab.click("Initials")
      else => tab.press_in("Initials", "r")
    }

    wait(140ms)
    expect tab.is_visible("Watch the writer") and tab.attribute("Engrave", "aria-pressed") == "true"
    expect tab.count(css("[role=alert]")) == 0 and tab.stored_keys(:local).is_empty()
    expect way == 0 or tab.is_focused("Initials")
  }

  tab.press("enter")
  expect kept_design(tab) == initials_as_kept("R")
}

// The grooves that are drawn on each of the small signets.
fn miniatures(tab: BrowserTab) -> List<Text?> {
  List.filled_by(6, place => tab.attribute(css(".drawer button:nth-child({place + 1}) path"), "d"))
}

fn chosen_signet(tab: BrowserTab) -> List<Text> { tab.texts(css(".drawer [aria-pressed=true]")) }

test "each signet is seen small, is chosen by pointer or keyboard, and has its own Undo" {
  set_time_limit(1800s)
  tab = open_page()
  choose(tab, "Engrave")
  first = miniatures(tab)
  expect chosen_signet(tab) == ["1"]
    and first[0] != first[1]
    and first[1..].all(it => it == first[5])
  cut_initials(tab, "R")
  r = copy miniatures(tab)[0]
  choose(tab, "Signet 2")
  expect chosen_signet(tab) == ["2"] and tab.is_disabled("Undo")
  choose(tab, "Bee")
  bee = copy miniatures(tab)[1]
  expect not first.has(r) and not first.has(bee) and r != bee

  tab.press_in("Signet 1", "space")
  wait(140ms)
  choose(tab, "Undo")
  expect chosen_signet(tab) == ["1"] and miniatures(tab) == [first[0], bee] + first[2..]
  choose(tab, "Redo")
  expect miniatures(tab) == [r, bee] + first[2..]
}

test "all six signets and the choice outlast a reload, with nothing to undo" {
  set_time_limit(3600s)
  tab = open_page()
  choose(tab, "Engrave")
  blank = copy miniatures(tab)[5]
  cut_initials(tab, "R")
  for label in ["Signet 2", "Bee", "Signet 1", "Undo", "Redo", "Signet 2"] { choose(tab, label) }
  before = miniatures(tab)
  reload(tab)
  choose(tab, "Engrave")
  expect chosen_signet(tab) == ["2"]
    and miniatures(tab) == before
    and before[2..].all(it => it == blank)
  expect tab.stored(:local, "signet") == initials_as_kept("R")
  expect tab.stored(:local, "signet-2") == json.encode(Design.bee.engraved())

  // Each is given a design of its own, to show that none is kept in another's place.
  for number in 1..=6 {
    choose(tab, "Signet {number}")
    expect tab.is_disabled("Undo") and tab.is_disabled("Redo")
    cut_initials(tab, "ABCDEF"[number - 1..number])
  }

  lettered = miniatures(tab)
  reload(tab)
  choose(tab, "Engrave")
  expect chosen_signet(tab) == ["6"] and miniatures(tab) == lettered
}

test "a Heart that was kept before there was a drawer is on signet 1" {
  set_time_limit(1800s)
  heart = json.encode(Design.heart.engraved())
  tab = open_page()
  tab.store(:local, "signet", heart)
  reload(tab)
  choose(tab, "Engrave")
  expect chosen_signet(tab) == ["1"] and design_on_brass(tab) == heart
}

test "two tabs keep each other's signets, and one that can't be read harms no other" {
  set_time_limit(3600s)
  (first, second) = (open_page(), open_page())
  for label in ["Engrave", "Signet 2", "Heart"] { choose(first, label) }
  for label in ["Engrave", "Signet 3", "Fern"] { choose(second, label) }
  [flower, heart, blank, ..] = miniatures(first) else panic("there are six")
  fern = copy miniatures(second)[2]
  expect heart != blank and fern != blank and heart != fern
  for tab in [first, second] {
    reload(tab)
    choose(tab, "Engrave")
    expect miniatures(tab) == [flower, heart, fern, blank, blank, blank]
      and chosen_signet(tab) == ["3"]
  }

  second.close()
  for (key, nonsense, chosen) in [("signet-3", "nonsense", "3"), ("chosen-signet", "6", "1")] {
    first.store(:local, key, nonsense)
    reload(first)
    choose(first, "Engrave")
    expect miniatures(first) == [flower, heart, blank, blank, blank, blank]
      and chosen_signet(first) == [chosen]
  }
}

fn all_that_is_kept(tab: BrowserTab) -> List<(Text, Text?)> {
  tab.stored_keys(:local).map(key => (key, tab.stored(:local, key)))
}

test "a click on Moon while the writer engraves changes no signet, and a second click does" {
  set_time_limit(3600s)
  tab = open_desk()
  for label in ["Engrave", "Signet 4"] { choose(tab, label) }
  cut_initials(tab, "R")
  (before, kept) = (miniatures(tab), all_that_is_kept(tab))
  watch_the_writer_engrave(tab)
  expect becomes_true(1s, () => tab.is_enabled("Undo"))
  choose(tab, "Moon")
  expect tab.is_visible("Watch the writer") and tab.attribute("Engrave", "aria-pressed") == "true"
  expect chosen_signet(tab) == ["4"] and miniatures(tab) == before and all_that_is_kept(tab) == kept

  choose(tab, "Moon")
  expect tab.stored(:local, "signet-4") == json.encode(Design.moon.engraved())
  choose(tab, "Undo")
  expect tab.stored(:local, "signet-4") == initials_as_kept("R") and miniatures(tab) == before
}

// How much brighter each pixel in a square is than the mean of those to its left and right. The
// square's corner is in pixels.
fn grain_at(tab: BrowserTab, left: Int, top: Int, size: Int) -> List<Int> {
  var grain = List<Int>()
  for y in top..top + size {
    row = List.filled_by(
      size + 2,
      k => brightness(tab.color_at(css("canvas"), F64(left + k - 1), F64(y))),
    )
    for k in 0..size { grain.push(row[k + 1] - (row[k] + row[k + 2]) / 2) }
  }

  grain
}

test "gold glitters finely in the close view, and its keepsake is smooth" {
  set_time_limit(3600s)
  tab = open_desk()
  tab.click("Gold")
  hold_at(tab, 132, 92, 2s)
  tab.click("Admire")
  wait(2s)
  look(tab)
  close = grain_at(tab, 474, 264, 12)
  tab.click("Send")
  wait(2s)
  look(tab)
  small = grain_at(tab, 347, 39, 10)
  expect color_at(tab, 68, -24).r > color_at(tab, 68, -24).b + 80
  expect small.all(grain => grain.abs() <= 2)

  // A few pixels glint, each by itself.
  expect 3 <= close.count(grain => grain > 20) <= 20
}

// ## Gilding

fn is_gold(color: TestColor) -> Bool {
  color.r > 170 and color.g > 130 and color.r > color.b + 25 and color.g > color.b
}

// Drips twenty drops on the middle, waits five seconds, and holds the signet there until it has
// set.
fn pour_and_hold(tab: BrowserTab, color: Str) {
  tab.click(color)
  hold_at(tab, 132, 92, 4300ms)
  tab.click("Press")
  wait(5s)
  expect tab.is_disabled("Gild")
  move_to(tab, 132, 92)
  tab.pointer_down()
  wait(4s)
  expect advice(tab) == "It has set. Lift the signet."
}

fn lift_and_put_back(tab: BrowserTab) {
  tab.pointer_up()
  move_to(tab, 132, -20)
  wait(2s)
}

fn colors_at(tab: BrowserTab, places: [Vec2]) -> List<TestColor> {
  places.map(at => color_at(tab, 132 + at.x, 92 + at.y))
}

fn circle(radius: F32) -> List<Vec2> { List.filled_by(12, k => direction(F32(k) * 0.52) * radius) }

test "Gild turns WWW and its ring gold, on the desk and the keepsake, and changes nothing else" {
  set_time_limit(3600s)
  tab = open_desk()
  choose(tab, "Engrave")
  cut_initials(tab, "WWW")
  pour_and_hold(tab, "Indigo")
  expect tab.is_disabled("Gild")
  lift_and_put_back(tab)
  look(tab)

  // These are the deepest places along two rows through the letters, and the ring.
  face = Initials.read("WWW").engraved()
  var design = circle(37.5)
  for index, groove in face.grooves {
    at = engraving.place_of(index)
    if groove > 680 and at.y.abs() == 3.5 and at.length() < 34 { design.push(at) }
  }

  for third in [F32(-22), 0, 22] { expect design.any(at => (at - vec2(third, 0)).length() < 9) }
  ground = [vec2(-11, 5), vec2(11, 5), vec2(0, -20), vec2(0, 20), vec2(0, 33)]
  others = ground + circle(42) + circle(47) + circle(70)
  (words, before, kept) =
    (tab.texts(css(".tally, .advice")), colors_at(tab, others), all_that_is_kept(tab))
  expect colors_at(tab, design).count(is_gold) == 0 and colors_at(tab, ground).all(is_blue)

  choose(tab, "Gild")
  look(tab)
  expect colors_at(tab, design).all(is_gold) and colors_at(tab, others) == before
  expect tab.texts(css(".tally, .advice")) == words and all_that_is_kept(tab) == kept
  expect tab.attribute("Press", "aria-pressed") == "true" and tab.is_disabled("Gild")

  tab.click("Send")
  wait(1s)
  look(tab)
  expect tab.is_disabled("Gild")
  across_keepsake = List.filled_by(40, k => color_at(tab, 66, -24 - F32(k) / 2))
  expect across_keepsake[20..].any(is_gold) and across_keepsake[10..20].all(is_blue)

  // A pool that's poured in the same place on the fresh envelope has no gold.
  tab.click("Indigo")
  hold_at(tab, 132, 92, 2s)
  move_to(tab, 132, -20)
  wait(1s)
  look(tab)
  expect colors_at(tab, design.filter(at => at.length() < 15)).count(is_gold) == 0
}

test "a Flower that's touched again just after the lift is gilded whole, and nothing beside it" {
  set_time_limit(3600s)
  tab = open_desk()
  tab.click("Indigo")
  hold_at(tab, 132, 92, 4300ms)
  tab.click("Press")
  wait(5s)
  hold_at(tab, 132, 92, 3100ms)
  wait(500ms)
  hold_at(tab, 135, 92, 1s)
  move_to(tab, 132, -20)
  wait(2s)
  expect advice(tab) == "The wax was too hard to take a mark. The taper will melt it."

  choose(tab, "Gild")
  look(tab)
  spokes = List.filled_by(16, k => direction(F32(k) * 6.283 / 16))
  for k, spoke in spokes {
    (design, ground) = if k % 2 == 0 {
      (spoke * 20, spoke * 34)
    } else {
      (spoke * 29.5, spoke * 24)
    }

    expect colors_at(tab, [design, spoke * 37.5]).all(is_gold)
    expect colors_at(tab, [ground, spoke * 42, spoke * 47]).count(is_gold) == 0
  }
}

fn difference(a: TestColor, b: TestColor) -> Int {
  (a.r - b.r).abs() + (a.g - b.g).abs() + (a.b - b.b).abs()
}

// In the close view of the envelope's middle, a cell is 3.33 pixels wide.
fn close_color_at(tab: BrowserTab, at: Vec2) -> TestColor {
  tab.color_at(css("canvas"), 480 + at.x * 3.333, 270 + at.y * 3.333)
}

test "a gilded Bee stands out from gold or pale wax, and is smooth, and its gleam follows the lamp" {
  set_time_limit(3600s)
  tab = open_desk()
  for label in ["Engrave", "Bee"] { choose(tab, label) }
  pour_and_hold(tab, each("Gold", "Ivory"))
  lift_and_put_back(tab)
  for label in ["Gild", "Admire"] { choose(tab, label) }
  wait(2s)

  // The Bee's chest is a dome, which gleams on the side that's toward the lamp.
  for side in [F32(-1), 1] {
    hold_at(tab, 132 + side * 170, 80, 1s)
    look(tab)
    (near, far) =
      (close_color_at(tab, vec2(side * 3, -5)), close_color_at(tab, vec2(side * -3, -5)))
    expect brightness(near) > brightness(far) + 30
    for wing in [vec2(-19, -10), vec2(19, -10)] {
      gold = close_color_at(tab, wing)
      ground = close_color_at(tab, wing - vec2(0, 11))
      expect is_gold(gold) and difference(gold, ground) > 60

      // A dark line runs between them.
      between = List.filled_by(12, k => close_color_at(tab, wing - vec2(0, 3.6 + F32(k) * 0.3)))
      expect between.any(color => brightness(color) < brightness(ground) - 50)
    }

    expect grain_at(tab, 538, 234, 6).all(grain => grain.abs() <= 3)
  }
}

// How much the picture changes around a circle in the close view. That's little along a smooth
// edge, since the light changes slowly.
fn roughness(tab: BrowserTab, radius: F32) -> Int {
  levels = List.filled_by(180, k => {
    at = direction(F32(k) * 0.0349) * radius
    [F32(-0.6), -0.3, 0, 0.3, 0.6].sum(out => close_color_at(tab, at * (1 + out / radius)).g) / 5
  })

  List.filled_by(180, k => (levels[k] - levels[(k + 1) % 180]).abs()).sum() / 180
}

test "a thickened ring is gilded as round outside as inside, and can be undone but not rubbed out" {
  set_time_limit(3600s)
  tab = open_desk()
  for label in ["Engrave", "Broad"] { choose(tab, label) }
  draw_half_circle(tab)
  pour_and_hold(tab, "Indigo")
  lift_and_put_back(tab)
  expect advice(tab).starts_with("A crisp seal.")
  for label in ["Gild", "Admire"] { choose(tab, label) }
  wait(3s)
  look(tab)
  (inner, outer) = (roughness(tab, 34.3), roughness(tab, 39.9))
  expect 0 < outer <= inner + 3

  for label in ["Engrave", "Undo"] { choose(tab, label) }
  expect kept_design(tab) == json.encode(Design.flower.engraved())
  for label in ["Blank", "Burnisher"] { choose(tab, label) }
  wait(2s)
  draw_half_circle(tab)
  expect kept_design(tab) == json.encode(Design.blank.engraved())
}

// This runs from the top of the brass to its foot, 158 pixels from the middle.
fn draw_half_circle(tab: BrowserTab) {
  for k in 0..=36 {
    at = vec2(132, 92) + direction(F32(k - 18) * 3.1416 / 36) * 79
    move_to(tab, at.x, at.y)
    if k == 0 { tab.pointer_down() }
  }

  tab.pointer_up()
}

test "a click on Gild takes over from the writer, and the next gilds a Flower that's the visitor's" {
  set_time_limit(3600s)
  tab = open_page()
  wait(2s)
  expect tab.attribute("Admire", "aria-pressed") == "true"
  choose(tab, "Gild")
  expect tab.is_visible("Watch the writer") and tab.is_enabled("Gild")
  wait(2s)
  look(tab)
  petals = [vec2(-20, 0), vec2(20, 0), vec2(0, -20), vec2(0, 20)]
  expect colors_at(tab, petals).count(is_gold) == 0

  choose(tab, "Gild")
  choose(tab, "Watch the writer")
  wait(1s)
  expect tally(tab).is_empty() and tab.is_disabled("Gild")
  choose(tab, "Take over from the writer")
  look(tab)
  expect colors_at(tab, petals).all(is_gold) and tab.is_disabled("Gild")
}

test "Gild lies beside Admire, and can be reached by pointer and by keyboard in each window" {
  set_time_limit(1800s)
  (width, height) = each((960, 600), (390, 800), (390, 664))
  tab = open_blank_tab()
  if width < height { tab.add_touch_screen() }
  show_page(tab, width, height)
  (gild, admire) = (tab.bounding_box("Gild"), tab.bounding_box("Admire"))
  expect gild.y == admire.y and 0 <= gild.x - admire.x - admire.width <= 2
  expect gild.x + gild.width <= F64(width) and gild.y + gild.height <= F64(height)

  // The pointer takes over, and the keyboard gilds.
  choose(tab, "Gild")
  expect tab.is_visible("Watch the writer")
  tab.focus("Admire")
  tab.press("tab")
  expect tab.is_focused("Gild")
  tab.press("enter")
  wait(140ms)
  expect tab.is_disabled("Gild")

  // The arrow keys still move the hand.
  tab.press("left")
  expect tab.is_focused(css("canvas"))
}

test "the burnisher in the hand has a round tip, where the graver has a point" {
  set_time_limit(1800s)
  tab = open_page()
  for label in ["Engrave", "Blank"] { choose(tab, label) }
  move_to(tab, 132, 92)
  wait(1s)

  // Steel is gray, and brass isn't. These are ahead of the tip, and to each side.
  around_tip = [vec2(-1.8, -1.2), vec2(-1.2, 1.8), vec2(1.2, -1.8)]
  for (label, on_steel) in [("Graver", 0), ("Burnisher", 3)] {
    choose(tab, label)
    look(tab)
    expect colors_at(tab, around_tip).count(color => color.b * 3 > color.r * 2) == on_steel
  }
}

test "a stick runs out at 48,000,000 specks, and a fresh envelope comes with a fresh one" {
  set_time_limit(3600s)
  tab = open_desk()
  tab.click("Crimson")
  hold_at(tab, 132, 92, 10s)
  wait(1s)
  expect tally(tab) == ["48,000,000 crimson specks"]
  hold_at(tab, 132, 92, 1s)
  wait(500ms)
  expect tally(tab) == ["48,000,000 crimson specks"]

  tab.click("Send")
  wait(1s)
  expect tally(tab).is_empty()
  hold_at(tab, 132, 92, 0s)
  wait(1s)
  expect tally(tab) is [count] and count.starts_with("1,") and count.ends_with(" crimson specks")
}

test "the advice suits the tool in hand, on bare paper and after one drop" {
  set_time_limit(1800s)
  tab = open_desk()
  for (label, words) in [
    ("Press", "There's no wax here yet. Choose a color, and drip some."),
    ("Admire", "Drag the lamp around, and watch the light move."),
    ("Crimson", "Hold on the envelope to drip wax. Change colors as you go."),
  ] {
    choose(tab, label)
    expect advice(tab) == words
  }

  hold_at(tab, 132, 92, 0s)
  wait(1s)
  for (label, words) in [
    ("Crimson", "Keep dripping, until the pool is as wide as the signet."),
    ("Swirl", "Drag through the soft wax to marble it."),
    ("Reheat", "Hold the flame over the wax to melt it."),
  ] {
    choose(tab, label)
    expect advice(tab) == words
  }
}

test "a pool that's left alone is called runny, ready, stiff and then hard" {
  set_time_limit(3600s)
  tab = open_desk()
  tab.click("Crimson")
  hold_at(tab, 132, 92, 4300ms)
  for (time, words) in [
    (1s, "That's enough wax, but it's runny. Wait a moment."),
    (4s, "The wax is ready. Take up the signet."),
    (7s, "It's getting stiff. Press now, or never."),
    (23s, "The wax has hardened, but the taper will melt it again."),
  ] {
    wait(time)
    expect advice(tab) == words
  }
}

test "with nothing put aside, taking over leaves the writer's color in hand, and their wax" {
  set_time_limit(1800s)
  tab = open_desk()
  choose(tab, "Plum")
  tab.click("Watch the writer")
  wait(5s)
  choose(tab, "Take over from the writer")
  expect tab.attribute("Indigo", "aria-pressed") == "true" and tab.is_visible("Watch the writer")
  expect tally(tab) is [count] and count.ends_with(" indigo specks")
}

test "a double click on Send brings the visitor's letter back, and then sends it" {
  set_time_limit(3600s)
  tab = open_desk()
  tab.click("Plum")
  hold_at(tab, 132, 92, 4s)
  tab.click("Watch the writer")

  wait(3s)
  tab.click("Send")
  wait(100ms)
  expect tally(tab) is [count] and count.ends_with(" plum specks")
  choose(tab, "Send")
  expect tally(tab).is_empty() and tab.is_disabled("Send")
  expect tab.attribute("Plum", "aria-pressed") == "true" and tab.is_visible("Watch the writer")
}

test "letting go of a button that was held when the writer started takes over" {
  set_time_limit(1800s)
  tab = open_desk()
  choose(tab, "Press")
  move_to(tab, 132, 92)
  tab.pointer_down()
  tab.press_in("Watch the writer", "enter")
  wait(1s)
  expect tab.is_visible("Take over from the writer")
  tab.pointer_up()
  wait(140ms)
  expect tab.is_visible("Watch the writer")
}

test "one stroke in an old tab replaces the newer design that another tab has kept" {
  set_time_limit(1800s)
  (first, second) = (open_page(), open_page())
  choose(second, "Engrave")
  flower = copy miniatures(second)[0]
  for label in ["Engrave", "Heart"] { choose(first, label) }
  expect kept_design(first) == json.encode(Design.heart.engraved())
  expect miniatures(second)[0] == flower and miniatures(first)[0] != flower

  hold_at(second, 100, 80, 0s)
  var stroked = Design.flower.engraved()
  engraver.Cutter {}.stroke(edit stroked, vec2(100, 80), vec2(100, 80))
  expect kept_design(second) == json.encode(stroked) and stroked != Design.flower.engraved()
}
