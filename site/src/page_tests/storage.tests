// The six signets, and which is chosen, outlast a reload.
import json
import shading { vec2 }
import test_tabs { css, wait }
import ../designs { Design }
import ../engraver { Cutter }
import ./steps {
  brightness, choose, chosen_signet, color_at, cut_initials, design_on_brass, engrave_an_r, hold_at,
  initials_as_kept, kept_design, look, miniatures, open_desk, open_page, pour, reload, share_shown,
}

with test_tabs

test "an R outlasts a reload, even one while the writer's design is on the brass" {
  set_time_limit(3600s)
  tab = open_page()
  expect kept_design(tab) is none
  engrave_an_r(tab)
  own = kept_design(tab)
  expect own is not none

  reload(tab)
  choose(tab, "Engrave")
  expect tab.is_disabled("Undo")
  wait(500ms)
  look(tab)

  // The stem is dark, and the brass where its mirror image would be isn't.
  expect brightness(color_at(tab, 107, 112)) < brightness(color_at(tab, 157, 112)) - 25

  // By now the writer has chosen the Bee.
  choose(tab, "Watch the writer")
  wait(3s)
  expect tab.attribute("Engrave", "aria-pressed") == "true" and not tab.is_disabled("Undo")
  reload(tab)
  choose(tab, "Engrave")
  expect kept_design(tab) == own and design_on_brass(tab) == own
}

test "all six signets and the choice outlast a reload, with nothing to undo" {
  set_time_limit(3600s)
  tab = open_page()
  choose(tab, "Engrave")
  blank = copy miniatures(tab)[5]
  cut_initials(tab, "R")
  for label in ["Signet 2", "Bee", "Signet 1", "Undo", "Redo", "Signet 2"] { choose(tab, label) }
  before = miniatures(tab)
  reload(tab)
  choose(tab, "Engrave")
  expect chosen_signet(tab) == ["2"]
    and miniatures(tab) == before
    and before[2..].all(it => it == blank)
  expect tab.stored(:local, "signet") == initials_as_kept("R")
  expect tab.stored(:local, "signet-2") == json.encode(Design.bee.engraved())

  // Each is given a design of its own, to show that none is kept in another's place.
  for number in 1..=6 {
    choose(tab, "Signet {number}")
    expect tab.is_disabled("Undo") and tab.is_disabled("Redo")
    cut_initials(tab, "ABCDEF"[number - 1..number])
  }

  lettered = miniatures(tab)
  reload(tab)
  choose(tab, "Engrave")
  expect chosen_signet(tab) == ["6"] and miniatures(tab) == lettered
}

test "a Heart that was kept before there was a drawer is on signet 1" {
  set_time_limit(1800s)
  heart = json.encode(Design.heart.engraved())
  tab = open_page()
  tab.store(:local, "signet", heart)
  reload(tab)
  choose(tab, "Engrave")
  expect chosen_signet(tab) == ["1"] and design_on_brass(tab) == heart
}

test "a stroke that was undone isn't kept, and nonsense that's kept gives the Flower" {
  set_time_limit(3600s)
  tab = open_page()
  choose(tab, "Engrave")
  flower = design_on_brass(tab)
  engrave_an_r(tab)
  own = kept_design(tab)
  hold_at(tab, 90, 92, 0s)
  expect kept_design(tab) != own and own != flower
  choose(tab, "Undo")
  reload(tab)
  first_screen = tab.screen()
  choose(tab, "Engrave")
  expect design_on_brass(tab) == own

  too_deep = (own else "").replace("[0,", "[1401,")
  for nonsense in ["nonsense", `{"grooves":[1,2,3]}`, too_deep[..]] {
    tab.store(:local, "signet", nonsense)
    reload(tab)
    expect tab.screen() == first_screen
    choose(tab, "Engrave")
    expect kept_design(tab) == nonsense and design_on_brass(tab) == flower
  }
}

test "a design that can't be kept is still cut and pressed, and the page says that it won't be kept" {
  set_time_limit(3600s)
  warning = "This design won't be kept after a reload, since the browser couldn't save it."
  tab = open_desk()
  tab.set_storage_full(true)
  choose(tab, "Engrave")
  expect not tab.is_visible(warning)
  hold_at(tab, 110, 83, 0s)
  expect kept_design(tab) is none and tab.is_visible(warning) and not tab.is_disabled("Undo")

  pour(tab, "Crimson", time: 500ms)
  tab.click("Press")
  hold_at(tab, 132, 92, 500ms)
  wait(140ms)
  expect share_shown(tab).size == 1 and not tab.is_visible(warning)

  choose(tab, "Engrave")
  expect tab.is_visible(warning)
  tab.set_storage_full(false)
  tab.click("Bee")
  expect kept_design(tab) is not none and not tab.is_visible(warning)

  // The warning is about the chosen signet, or else about the choice.
  tab.set_storage_full(true)
  choose(tab, "Signet 2")
  expect tab.is_visible(warning.replace("design", "choice of signet"))
  choose(tab, "Moon")
  expect tab.is_visible(warning)
  tab.set_storage_full(false)
  choose(tab, "Signet 1")
  expect tab.count(css("#unkept")) == 0
}

// ## Two tabs

test "the last change in either of two tabs is kept, and opening or watching changes nothing" {
  set_time_limit(3600s)
  first = open_page()
  choose(first, "Engrave")
  first.click("Heart")
  heart = kept_design(first)
  second = open_page()
  expect kept_design(second) == heart

  // The second tab has what's kept once it's reloaded.
  first.click("Fern")
  fern = kept_design(first)
  reload(second)
  choose(second, "Engrave")
  expect design_on_brass(second) == fern and fern != heart

  choose(second, "Heart")
  choose(first, "Watch the writer")
  choose(first, "Engrave")
  expect kept_design(first) == heart and design_on_brass(first) == fern
}

test "one stroke in an old tab replaces the newer design that another tab has kept" {
  set_time_limit(1800s)
  (first, second) = (open_page(), open_page())
  choose(second, "Engrave")
  flower = copy miniatures(second)[0]
  for label in ["Engrave", "Heart"] { choose(first, label) }
  expect kept_design(first) == json.encode(Design.heart.engraved())
  expect miniatures(second)[0] == flower and miniatures(first)[0] != flower

  hold_at(second, 100, 80, 0s)
  var stroked = Design.flower.engraved()
  Cutter {}.stroke(edit stroked, vec2(100, 80), vec2(100, 80))
  expect kept_design(second) == json.encode(stroked) and stroked != Design.flower.engraved()
}

test "two tabs keep each other's signets, and one that can't be read harms no other" {
  set_time_limit(3600s)
  (first, second) = (open_page(), open_page())
  for label in ["Engrave", "Signet 2", "Heart"] { choose(first, label) }
  for label in ["Engrave", "Signet 3", "Fern"] { choose(second, label) }
  [flower, heart, blank, ..] = miniatures(first) else panic("there are six")
  fern = copy miniatures(second)[2]
  expect heart != blank and fern != blank and heart != fern
  for tab in [first, second] {
    reload(tab)
    choose(tab, "Engrave")
    expect miniatures(tab) == [flower, heart, fern, blank, blank, blank]
      and chosen_signet(tab) == ["3"]
  }

  second.close()
  for (key, nonsense, chosen) in [("signet-3", "nonsense", "3"), ("chosen-signet", "6", "1")] {
    first.store(:local, key, nonsense)
    reload(first)
    choose(first, "Engrave")
    expect miniatures(first) == [flower, heart, blank, blank, blank, blank]
      and chosen_signet(first) == [chosen]
  }
}
