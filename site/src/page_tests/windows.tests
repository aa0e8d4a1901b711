// The brass is clear, and every control within reach, in each size of window.
import json
import test_tabs { BoundingBox, BrowserTab, css, wait }
import ../engraving { Engraving }
import ./steps { choose, kept_design, open_page, tally }

with test_tabs

// A circle in the window, in pixels.
data Brass { x: F64, y: F64, radius: F64 }

// The keys' hand starts on the middle of the brass and moves by four cells, which gives its place
// and its size. The brass's radius is 88.15 cells.
fn find_brass(tab: BrowserTab) -> Brass {
  tab.press("down")
  below = tab.bounding_box(css(".crosshair"))
  tab.press("up")
  box = tab.bounding_box(css(".crosshair"))
  Brass {
    x: box.x + box.width / 2,
    y: box.y + box.height / 2,
    radius: (below.y - box.y) / 4 * 88.15,
  }
}

// How far a box keeps from a point.
fn distance_to(box: BoundingBox, x: F64, y: F64) -> F64 {
  across = max(max(box.x - x, x - box.x - box.width), 0.0)
  down = max(max(box.y - y, y - box.y - box.height), 0.0)
  (across * across + down * down).sqrt()
}

const panels = "header, .tally, .notes p, .advice, .toolbar"

// Nothing comes within `margin` pixels of the brass, covers anything else, or is out of the window.
fn expect_all_clear(tab: BrowserTab, brass: Brass, width: Int, height: Int, margin: F64 = 2.0) {
  expect brass.radius >= 70 and brass.radius < brass.y
  for target in [panels, "button, input, .tally, .notes p, #refusal"] {
    boxes = tab.bounding_boxes(css(target))
    for k, box in boxes {
      expect distance_to(box, brass.x, brass.y) > brass.radius + margin
      expect not boxes[..k].any(other => other.overlaps(box))
      expect 0 <= box.x <= F64(width) - box.width and 0 <= box.y <= F64(height) - box.height
    }
  }

  // There are 25 engraving controls, and 13 below them. On a phone, each is big enough for a
  // finger.
  controls = tab.bounding_boxes(css(".toolbar :is(button, input)"))
  expect controls.size == 38
  if width < height { expect controls.all(box => min(box.width, box.height) >= 34) }
}

// The opening seal has three colors, so this makes the tally its tallest. `touch` taps the
// envelope.
fn fill_the_tally(tab: BrowserTab, touch: fn()) {
  for color in ["Forest", "Indigo", "Plum"] {
    choose(tab, color)
    touch()
  }
}

test "nothing covers the brass or another control, even while all of the notes show" {
  set_time_limit(1800s)
  (width, height, brass) = each(
    (960, 600, Brass { x: 480.0, y: 276.0, radius: 176.3 }),
    (390, 800, Brass { x: 195.0, y: 328.0, radius: 122.8 }),
    (390, 664, Brass { x: 195.0, y: 272.2, radius: 102.7 }),
  )

  // Buttons are taller on a touch screen.
  is_phone = width < height
  tab = open_page(width: width, height: height, has_touch: is_phone or each(false, true))
  fill_the_tally(tab, () => {
    tab.point_at(css("canvas"), brass.x, brass.y)
    tab.pointer_down()
    tab.pointer_up()
  })

  wait(400ms)
  expect tally(tab).size == 6
  tab.set_storage_full(true)
  choose(tab, "Engrave")

  // Cut is refused, since nothing has been typed.
  for label in ["Bee", "Cut"] {
    choose(tab, label)
    tab.press("left")
    expect tab.is_visible(css("#refusal")) == (label == "Cut") and tab.count(css(".notes p")) == 2
    expect tab.bounding_boxes(css(panels)).size == if is_phone and label == "Cut" { 6 } else { 7 }
    expect_all_clear(tab, brass, width, height, margin: 4.0)

    // On a phone, the controls keep clear of the envelope too.
    if height == 800 {
      expect tab.bounding_boxes(css(".advice, .toolbar")).all(box => box.y > 470)
    }

    if height == 664 {
      expect tab.bounding_boxes(css(".toolbar")).all(box => box.y > 380)
    }
  }

  expect tab.bounding_boxes(css(".bench button, .bench input"))
    .all(box => min(box.width, box.height) >= 40)
}

test "on a small phone the whole brass is clear, and a finger cuts just inside the ring's foot" {
  set_time_limit(3600s)
  tab = open_page(width: 390, height: 800, has_touch: true)
  for label in ["Engrave", "Freehand"] { choose(tab, label) }
  wait(700ms)
  for (width, height) in [(375, 667), (360, 640), (375, 553), (360, 553), (360, 780), (430, 739)] {
    tab.resize(width, height)
    wait(140ms)
    brass = find_brass(tab)
    choose(tab, "Blank")
    expect_all_clear(tab, brass, width, height)
    expect tab.is_visible(css(".advice")) and tally(tab).size == 3

    // This is 32.5 cells below the middle of the face, and 2.5 to the right.
    cell = brass.radius / 43
    tab.finger_down(css("canvas"), brass.x + 2.5 * cell, brass.y + 32.5 * cell)
    tab.finger_up()
    face = json.decode<Engraving>(kept_design(tab) else "")
    row = (engraving.radius + 32) * engraving.side + engraving.radius
    expect face.grooves[row - 1..row + 6]
      is [0, 150..=300, 700..=850, 920..=940, 700..=850, 150..=300, 0]
  }
}

test "the brass is clear in every phone's window, whichever notes show" {
  set_time_limit(7200s)
  tab = open_page(width: 390, height: 800, has_touch: true)
  fill_the_tally(tab, () => {
    tab.finger_down(css("canvas"), 195.0, 328.0)
    tab.finger_up()
  })

  for label in ["Engrave", "Burnisher"] { choose(tab, label) }
  wait(700ms)
  expect tally(tab).size == 6

  // Cut is refused, since nothing has been typed.
  for (is_storage_full, label) in [(false, "Bee"), (false, "Cut"), (true, "Fern"), (true, "Cut")] {
    tab.set_storage_full(is_storage_full)
    choose(tab, label)
    expect tab.is_visible(css("#unkept")) == is_storage_full
    expect tab.is_visible(css("#refusal")) == (label == "Cut")
    for width in [360, 375, 389, 390, 430] {
      for height in [553, 585, 615, 640, 663, 664, 720, 760, 761, 800, 932] {
        tab.resize(width, height)
        wait(70ms)
        brass = find_brass(tab)
        expect tab.is_visible(css("#keys"))
        expect_all_clear(tab, brass, width, height)
        tab.focus(label)
        expect_all_clear(tab, brass, width, height)
      }
    }
  }
}

test "Gild lies beside Admire, and can be reached by pointer and by keyboard in each window" {
  set_time_limit(1800s)
  (width, height) = each((960, 600), (390, 800), (390, 664))
  tab = open_page(width: width, height: height, has_touch: width < height)
  (gild, admire) = (tab.bounding_box("Gild"), tab.bounding_box("Admire"))
  expect gild.y == admire.y and 0 <= gild.x - admire.x - admire.width <= 2
  expect gild.x + gild.width <= F64(width) and gild.y + gild.height <= F64(height)

  // The pointer takes over, and the keyboard gilds.
  choose(tab, "Gild")
  expect tab.is_visible("Watch the writer")
  tab.focus("Admire")
  tab.press("tab")
  expect tab.is_focused("Gild")
  tab.press("enter")
  wait(140ms)
  expect tab.is_disabled("Gild")

  // The arrow keys still move the hand.
  tab.press("left")
  expect tab.is_focused(css("canvas"))
}
