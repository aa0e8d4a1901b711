// Watching the writer never changes or loses what's the visitor's.
import json
import shading { vec2 }
import test_tabs { becomes_true, css, wait }
import ../designs { Design }
import ./steps {
  advice, all_that_is_kept, choose, chosen_signet, color_at, colors_at, cut_initials, hold_at,
  initials_as_kept, is_blue, is_gold, is_red, kept_design, look, miniatures, move_to, open_desk,
  open_page, pour, tally, watch_the_writer_engrave,
}

with test_tabs

test "the visitor's letter leaves no keepsake while it's aside, and a click only brings it back" {
  set_time_limit(3600s)
  tab = open_desk()
  tab.click("Indigo")
  hold_at(tab, 60, 140, 1s)
  wait(500ms)
  (counts, words) = (tally(tab), advice(tab))
  choose(tab, "Watch the writer")
  look(tab)
  wait(800ms)
  look(tab)
  writers_paper = color_at(tab, 132, 40)
  expect tally(tab).is_empty() and not is_blue(color_at(tab, 62, 142))
  expect is_red(color_at(tab, 24, -22)) and not is_blue(color_at(tab, 68, -22))

  hold_at(tab, 200, 140, 1s)
  wait(500ms)
  look(tab)
  expect tally(tab) == counts and advice(tab) == words and is_blue(color_at(tab, 62, 142))
  expect color_at(tab, 132, 40).b > writers_paper.b + 30  // Theirs is pink, and the writer's brown.

  // Once it's sent, it lies beside the opening letter's keepsake.
  tab.click("Send")
  wait(1s)
  look(tab)
  expect is_blue(color_at(tab, 68, -22))
}

test "with nothing put aside, taking over leaves the writer's color in hand, and their wax" {
  set_time_limit(1800s)
  tab = open_desk()
  choose(tab, "Plum")
  tab.click("Watch the writer")
  wait(5s)
  choose(tab, "Take over from the writer")
  expect tab.attribute("Indigo", "aria-pressed") == "true" and tab.is_visible("Watch the writer")
  expect tally(tab) is [count] and count.ends_with(" indigo specks")
}

test "a double click on Send brings the visitor's letter back, and then sends it" {
  set_time_limit(3600s)
  tab = open_desk()
  pour(tab, "Plum", time: 4s)
  tab.click("Watch the writer")

  wait(3s)
  tab.click("Send")
  wait(100ms)
  expect tally(tab) is [count] and count.ends_with(" plum specks")
  choose(tab, "Send")
  expect tally(tab).is_empty() and tab.is_disabled("Send")
  expect tab.attribute("Plum", "aria-pressed") == "true" and tab.is_visible("Watch the writer")
}

test "letting go of a button that was held when the writer started takes over" {
  set_time_limit(1800s)
  tab = open_desk()
  choose(tab, "Press")
  move_to(tab, 132, 92)
  tab.pointer_down()
  tab.press_in("Watch the writer", "enter")
  wait(1s)
  expect tab.is_visible("Take over from the writer")
  tab.pointer_up()
  wait(140ms)
  expect tab.is_visible("Watch the writer")
}

test "Cut, or a click or a key in the field for initials, only takes over from the writer" {
  set_time_limit(1800s)
  tab = open_desk()
  for way in 0..3 {
    watch_the_writer_engrave(tab)
    match way {
      0 => tab.click("Cut")
      1 => tab.click("Initials")
      else => tab.press_in("Initials", "r")
    }

    wait(140ms)
    expect tab.is_visible("Watch the writer") and tab.attribute("Engrave", "aria-pressed") == "true"
    expect tab.count(css("[role=alert]")) == 0 and tab.stored_keys(:local).is_empty()
    expect way == 0 or tab.is_focused("Initials")
  }

  tab.press("enter")
  expect kept_design(tab) == initials_as_kept("R")
}

test "a click on Moon while the writer engraves changes no signet, and a second click does" {
  set_time_limit(3600s)
  tab = open_desk()
  for label in ["Engrave", "Signet 4"] { choose(tab, label) }
  cut_initials(tab, "R")
  (before, kept) = (miniatures(tab), all_that_is_kept(tab))
  watch_the_writer_engrave(tab)
  expect becomes_true(1s, () => tab.is_enabled("Undo"))
  choose(tab, "Moon")
  expect tab.is_visible("Watch the writer") and tab.attribute("Engrave", "aria-pressed") == "true"
  expect chosen_signet(tab) == ["4"] and miniatures(tab) == before and all_that_is_kept(tab) == kept

  choose(tab, "Moon")
  expect tab.stored(:local, "signet-4") == json.encode(Design.moon.engraved())
  choose(tab, "Undo")
  expect tab.stored(:local, "signet-4") == initials_as_kept("R") and miniatures(tab) == before
}

test "a click on Gild takes over from the writer, and the next gilds a Flower that's the visitor's" {
  set_time_limit(3600s)
  tab = open_page()
  wait(2s)
  expect tab.attribute("Admire", "aria-pressed") == "true"
  choose(tab, "Gild")
  expect tab.is_visible("Watch the writer") and tab.is_enabled("Gild")
  wait(2s)
  look(tab)
  petals = [vec2(-20, 0), vec2(20, 0), vec2(0, -20), vec2(0, 20)]
  expect colors_at(tab, petals).count(is_gold) == 0

  choose(tab, "Gild")
  choose(tab, "Watch the writer")
  wait(1s)
  expect tally(tab).is_empty() and tab.is_disabled("Gild")
  choose(tab, "Take over from the writer")
  look(tab)
  expect colors_at(tab, petals).all(is_gold) and tab.is_disabled("Gild")
}
