// What the page's tests share.
import json
import shading { Vec2, direction, vec2 }
import test_tabs { BrowserTab, TestColor, becomes_true, css, open_blank_tab, wait }
import ../initials { Initials }

// Places are on the desk, in cells. In a window of 960 by 600, a cell is two pixels wide, and the
// envelope's corner is here.
pub const corner = vec2(216, 92)

// ## Opening the page

pub fn open_page(
  browser: Str = "tab",
  width: Int = 960,
  height: Int = 600,
  has_touch: Bool = false,
) -> BrowserTab {
  tab = open_blank_tab(browser: browser)
  if has_touch { tab.add_touch_screen() }
  tab.add_gpu()
  tab.resize(width, height)
  tab.set_frame_rate(15)
  tab.visit("/")
  tab.set_gpu_drawing(false)
  wait(140ms)
  tab
}

// Takes over from the writer, with a fresh envelope.
pub fn open_desk(browser: Str = "tab") -> BrowserTab {
  tab = open_page(browser: browser)
  tab.click("Send")
  wait(1s)
  tab
}

pub fn reload(tab: BrowserTab) {
  tab.reload()
  tab.set_gpu_drawing(false)
  wait(140ms)
  expect tab.is_visible("Take over from the writer")
}

// ## Working at it

// Clicks a control, and waits for the page to show what it did.
pub fn choose(tab: BrowserTab, label: Str) {
  tab.click(label)
  wait(140ms)
}

pub fn move_to(tab: BrowserTab, x: F32, y: F32) {
  tab.point_at(css("canvas"), corner.x + x * 2, corner.y + y * 2)
}

pub fn hold_at(tab: BrowserTab, x: F32, y: F32, time: Duration) {
  move_to(tab, x, y)
  tab.pointer_down()
  wait(time)
  tab.pointer_up()
}

// Takes the hand off the envelope, and waits for its tool to get back to its place.
pub fn put_back(tab: BrowserTab) {
  move_to(tab, 132, -20)
  wait(2s)
}

// Holds a stick on the middle of the envelope. That drips twenty drops, unless the time is given.
pub fn pour(tab: BrowserTab, color: Str, time: Duration = 4300ms) {
  tab.click(color)
  hold_at(tab, 132, 92, time)
}

// Pours a pool, waits five seconds, and holds the signet on it until it has set.
pub fn pour_and_hold(tab: BrowserTab, color: Str) {
  pour(tab, color)
  tab.click("Press")
  wait(5s)
  expect tab.is_disabled("Gild")
  move_to(tab, 132, 92)
  tab.pointer_down()
  wait(4s)
  expect advice(tab) == "It has set. Lift the signet."
}

pub fn engrave_an_r(tab: BrowserTab) {
  tab.click("Engrave")
  wait(100ms)
  tab.click("Blank")
  tab.click("Freehand")

  // The signet is held up at about twice its size. This goes up the stem, round the bowl, and down
  // the leg.
  move_to(tab, 107, 137)
  tab.pointer_down()
  for at in [vec2(107, 47), vec2(157, 47), vec2(157, 88), vec2(107, 88), vec2(157, 137)] {
    move_to(tab, at.x, at.y)
  }

  tab.pointer_up()
}

pub fn cut_initials(tab: BrowserTab, typed: Str) {
  tab.type("Initials", typed)
  tab.press_in("Initials", "enter")
  wait(140ms)
}

// The writer is engraving when this ends.
pub fn watch_the_writer_engrave(tab: BrowserTab) {
  choose(tab, "Watch the writer")
  expect becomes_true(5s, () => tab.attribute("Engrave", "aria-pressed") == "true")
}

// ## Reading its words and its storage

pub fn advice(tab: BrowserTab) -> Text { tab.texts(css(".advice p")).join("") }

pub fn share_shown(tab: BrowserTab) -> List<Text> { tab.texts(css(".advice small")) }

pub fn tally(tab: BrowserTab) -> List<Text> { tab.texts(css(".tally li")) }

// The grooves that are drawn on each of the small signets.
pub fn miniatures(tab: BrowserTab) -> List<Text?> {
  List.filled_by(6, place => tab.attribute(css(".drawer button:nth-child({place + 1}) path"), "d"))
}

pub fn chosen_signet(tab: BrowserTab) -> List<Text> {
  tab.texts(css(".drawer [aria-pressed=true]"))
}

pub fn kept_design(tab: BrowserTab) -> Text? {
  wait(140ms)
  tab.stored(:local, "signet")
}

// The grooves of the signet that's being engraved, which a change and its undoing write out.
pub fn design_on_brass(tab: BrowserTab) -> Text? {
  choose(tab, "Compass")
  tab.click("Undo")
  kept_design(tab)
}

pub fn all_that_is_kept(tab: BrowserTab) -> List<(Text, Text?)> {
  tab.stored_keys(:local).map(key => (key, tab.stored(:local, key)))
}

pub fn initials_as_kept(typed: Str) -> Text { json.encode(Initials.read(typed).engraved()) }

// ## Looking at its picture

// Drawing is slow in a test, so it's only turned on for a look.
pub fn look(tab: BrowserTab) {
  tab.set_gpu_drawing(true)
  wait(70ms)
  tab.set_gpu_drawing(false)
}

pub fn color_at(tab: BrowserTab, x: F32, y: F32) -> TestColor {
  tab.color_at(css("canvas"), corner.x + x * 2, corner.y + y * 2)
}

// These places are measured from the middle of the envelope.
pub fn colors_at(tab: BrowserTab, places: [Vec2]) -> List<TestColor> {
  places.map(at => color_at(tab, 132 + at.x, 92 + at.y))
}

pub fn brightness(color: TestColor) -> Int { (color.r + color.g + color.b) / 3 }

pub fn is_red(color: TestColor) -> Bool {
  color.r > 70 and color.r > 2 * color.g and color.r > 2 * color.b
}

pub fn is_blue(color: TestColor) -> Bool { color.b > 60 and color.b > color.r + 25 }

pub fn is_gold(color: TestColor) -> Bool {
  color.r > 170 and color.g > 130 and color.r > color.b + 25 and color.g > color.b
}

// How many times the picture swings between light and dark around a circle.
pub fn ripples_around(tab: BrowserTab, center: Vec2, radius: F32) -> Int {
  levels = List.filled_by(48, k => {
    at = center + direction(F32(k) * 6.283 / 48) * radius
    brightness(color_at(tab, at.x, at.y))
  })

  List.filled_by(48, k => (levels[k] - levels[(k + 1) % 48]).abs()).count(change => change > 12)
}

// How much brighter each pixel in a square is than the mean of those to its left and right. The
// square's corner is in pixels.
pub fn grain_at(tab: BrowserTab, left: Int, top: Int, size: Int) -> List<Int> {
  var grain = List<Int>()
  for y in top..top + size {
    row = List.filled_by(
      size + 2,
      k => brightness(tab.color_at(css("canvas"), F64(left + k - 1), F64(y))),
    )
    for k in 0..size { grain.push(row[k + 1] - (row[k] + row[k + 2]) / 2) }
  }

  grain
}
