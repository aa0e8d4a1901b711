// The engraving controls.
import shading { vec2 }
import test_tabs { css, wait }
import ./steps {
  advice, brightness, choose, chosen_signet, color_at, cut_initials, design_on_brass, hold_at,
  initials_as_kept, kept_design, look, miniatures, move_to, open_desk, open_page,
}

with test_tabs

test "a stroke of the graver shows on the signet, and so does its mirror image" {
  set_time_limit(1800s)
  tab = open_desk()
  tab.click("Engrave")
  wait(100ms)
  tab.click("Blank")
  wait(500ms)
  look(tab)
  places = [vec2(172, 70), vec2(92, 70), vec2(132, 70), vec2(172, 114)]
  before = places.map(at => brightness(color_at(tab, at.x, at.y)))

  move_to(tab, 172, 55)
  tab.pointer_down()
  move_to(tab, 172, 85)
  tab.pointer_up()
  move_to(tab, 132, -20)
  wait(500ms)
  look(tab)
  after = places.map(at => brightness(color_at(tab, at.x, at.y)))
  expect after[0] < before[0] - 25 and after[1] < before[1] - 25
  expect after[2] == before[2] and after[3] == before[3]

  // A slip onto a ready-made design can be taken back.
  tab.click("Bee")
  wait(100ms)
  tab.click("Undo")
  wait(100ms)
  look(tab)
  expect places.map(at => brightness(color_at(tab, at.x, at.y))) == after
}

test "the burnisher rubs out what the graver cut, and its stroke is kept" {
  set_time_limit(1800s)
  tab = open_page()
  choose(tab, "Engrave")
  tab.click("Blank")
  blank = kept_design(tab)
  tab.click("Broad")
  hold_at(tab, 100, 80, 0s)
  dots = kept_design(tab)

  // A Fine burnisher only takes the middle out of a Broad dot.
  tab.click("Burnisher")
  tab.click("Fine")
  hold_at(tab, 100, 80, 0s)
  expect kept_design(tab) != dots and kept_design(tab) != blank
  expect tab.texts(css(".choice [aria-pressed=true]")) == ["Burnisher", "Fine", "Mirror"]
  expect advice(tab) == "Drag on the brass to rub out its grooves."
  tab.click("Broad")
  hold_at(tab, 100, 80, 0s)
  expect kept_design(tab) == blank and dots != blank
}

test "each signet is seen small, is chosen by pointer or keyboard, and has its own Undo" {
  set_time_limit(1800s)
  tab = open_page()
  choose(tab, "Engrave")
  first = miniatures(tab)
  expect chosen_signet(tab) == ["1"]
    and first[0] != first[1]
    and first[1..].all(it => it == first[5])
  cut_initials(tab, "R")
  r = copy miniatures(tab)[0]
  choose(tab, "Signet 2")
  expect chosen_signet(tab) == ["2"] and tab.is_disabled("Undo")
  choose(tab, "Bee")
  bee = copy miniatures(tab)[1]
  expect not first.has(r) and not first.has(bee) and r != bee

  tab.press_in("Signet 1", "space")
  wait(140ms)
  choose(tab, "Undo")
  expect chosen_signet(tab) == ["1"] and miniatures(tab) == [first[0], bee] + first[2..]
  choose(tab, "Redo")
  expect miniatures(tab) == [r, bee] + first[2..]
}

// ## Initials

test "initials are cut by Enter or by Cut, and are kept, and one Undo takes them back" {
  set_time_limit(1800s)
  tab = open_page()
  choose(tab, "Engrave")
  flower = design_on_brass(tab)
  tab.click("Rosette")
  cut_initials(tab, "j r")
  expect kept_design(tab) == initials_as_kept("JR")
  tab.click("Undo")
  expect kept_design(tab) == flower
  tab.type("Initials", "A&B")
  tab.click("Cut")
  expect kept_design(tab) == initials_as_kept("A&B")
}

test "initials that can't be cut are refused with the reason, and change nothing" {
  set_time_limit(1800s)
  tab = open_page()
  choose(tab, "Engrave")
  for (typed, reason) in [
    ("", "Type one to three letters first."),
    ("ABCD", "There's only room for three letters."),
    ("A1", "Only A to Z and & can be cut."),
    ("É", "Only A to Z and & can be cut."),
  ] {
    cut_initials(tab, typed)
    expect tab.texts(css("[role=alert]")) == [reason]
    expect tab.is_disabled("Undo") and tab.stored_keys(:local).is_empty()
  }

  tab.type("Initials", "E")
  expect tab.count(css("[role=alert]")) == 0
}

test "in the field for initials, Space and the arrow keys only edit the text" {
  set_time_limit(1800s)
  tab = open_page()
  choose(tab, "Engrave")
  hand = tab.attribute(css(".crosshair"), "style")
  tab.type("Initials", "AB")
  for key in ["left", "&"] { tab.press(key) }
  expect tab.value("Initials") == "A&B"
  for key in ["right", "space", "up", "down"] { tab.press(key) }
  wait(140ms)
  expect tab.value("Initials") == "A&B " and tab.is_focused("Initials") and tab.is_disabled("Undo")
  expect tab.attribute(css(".crosshair"), "style") == hand and hand is not none
}
