// What the page shows as it opens, and when it has no GPU. Its other tests are in page_tests.
import shading { direction, vec2 }
import test_tabs { BrowserTab, css, open_blank_tab, open_tab, wait }
import ./page_tests/steps {
  advice, color_at, corner, hold_at, is_red, look, move_to, open_desk, open_page, pour,
  ripples_around, tally,
}

with test_tabs

test "the page opens on a marbled seal, which the writer admires until someone takes over" {
  set_time_limit(1800s)
  tab = open_page()
  look(tab)
  rim = List.filled_by(24, k => {
    at = vec2(132, 92) + direction(F32(k) * 6.283 / 24) * 47
    color_at(tab, at.x, at.y)
  })

  expect rim.any(color => is_red(color))
    and rim.any(color => color.g > 90 and color.g > 2 * color.b)
  expect ripples_around(tab, vec2(132, 92), 20) > 12 and tally(tab).size == 3
  expect advice(tab) == "A crisp seal. Admire it, or send it and make another."

  wait(2s)
  expect tab.attribute("Admire", "aria-pressed") == "true"
  tab.click("Take over from the writer")
  wait(140ms)
  expect tab.is_visible("Watch the writer") and tab.attribute("Crimson", "aria-pressed") == "true"
}

test "a browser without WebGPU is told so" {
  tab = open_tab("/")
  expect tab.is_visible("This page needs a browser that has WebGPU.")
}

// The GPU is slow to come, so nothing is drawn for two seconds.
fn open_loading_page() -> BrowserTab {
  tab = open_blank_tab()
  tab.add_gpu()
  tab.resize(960, 600)
  tab.set_frame_rate(15)
  tab.lose_gpu(missing_for: 1s)
  tab.visit("/")
  tab.set_gpu_drawing(false)
  tab
}

test "a click while the page is loading drips no wax on the opening letter" {
  set_time_limit(1800s)
  tab = open_loading_page()
  hold_at(tab, 340, -10, 0s)
  wait(3s)
  expect advice(tab) == "A crisp seal. Admire it, or send it and make another."
}

test "nothing that's done before the desk shows has any effect on it" {
  set_time_limit(1800s)
  left_alone = open_loading_page()
  wait(3s)
  expected = left_alone.screen()
  left_alone.close()

  tab = open_loading_page()
  for at in [vec2(132, 92), vec2(-44, 20), vec2(-52, 134), vec2(320, 89)] {
    hold_at(tab, at.x, at.y, 0s)
    tab.finger_down(css("canvas"), corner.x + at.x * 2, corner.y + at.y * 2)
    tab.finger_up()
  }

  // This one is still held when the desk appears.
  tab.pointer_down()
  move_to(tab, 100, 60)
  wait(3s)
  tab.pointer_up()
  expect tab.screen() == expected and tab.is_visible("Take over from the writer")
}

test "a sent letter leaves a keepsake and a fresh envelope, and both outlast the GPU" {
  set_time_limit(1800s)
  tab = open_desk()
  expect tab.is_disabled("Send")
  pour(tab, "Crimson", time: 2s)
  wait(500ms)
  tab.click("Send")
  wait(1s)
  expect tally(tab).is_empty()
  hold_at(tab, 60, 140, 500ms)
  move_to(tab, -80, 70)
  tab.lose_gpu(missing_for: 1s)
  wait(3s)
  look(tab)
  expect is_red(color_at(tab, 68, -22)) and not is_red(color_at(tab, 112, -22))
  expect is_red(color_at(tab, 62, 142))
  paper = color_at(tab, 132, 92)
  expect not is_red(paper) and paper.r > paper.b + 60  // The third envelope is brown.
}
