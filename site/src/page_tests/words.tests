// What the advice and the tally say.
import test_tabs { wait }
import ./steps { advice, choose, hold_at, move_to, open_desk, pour, share_shown, tally }

with test_tabs

test "the first seal in README.md goes as it says" {
  set_time_limit(3600s)
  tab = open_desk()
  expect advice(tab) == "Hold on the envelope to drip wax. Change colors as you go."
  pour(tab, "Indigo")
  expect advice(tab) == "That's enough wax, but it's runny. Wait a moment."
  tab.click("Press")
  wait(5s)
  expect advice(tab) == "Now! Press on the pool, and hold."
  move_to(tab, 132, 92)
  tab.pointer_down()
  wait(4s)
  expect advice(tab) == "It has set. Lift the signet."
  tab.pointer_up()
  wait(140ms)
  expect advice(tab) == "A crisp seal. Admire it, or send it and make another."
  expect share_shown(tab) == ["100% of the design shows"]
}

test "the advice suits the tool in hand, on bare paper and after one drop" {
  set_time_limit(1800s)
  tab = open_desk()
  for (label, words) in [
    ("Press", "There's no wax here yet. Choose a color, and drip some."),
    ("Admire", "Drag the lamp around, and watch the light move."),
    ("Crimson", "Hold on the envelope to drip wax. Change colors as you go."),
  ] {
    choose(tab, label)
    expect advice(tab) == words
  }

  hold_at(tab, 132, 92, 0s)
  wait(1s)
  for (label, words) in [
    ("Crimson", "Keep dripping, until the pool is as wide as the signet."),
    ("Swirl", "Drag through the soft wax to marble it."),
    ("Reheat", "Hold the flame over the wax to melt it."),
  ] {
    choose(tab, label)
    expect advice(tab) == words
  }
}

test "a pool that's left alone is called runny, ready, stiff and then hard" {
  set_time_limit(3600s)
  tab = open_desk()
  pour(tab, "Crimson")
  for (time, words) in [
    (1s, "That's enough wax, but it's runny. Wait a moment."),
    (4s, "The wax is ready. Take up the signet."),
    (7s, "It's getting stiff. Press now, or never."),
    (23s, "The wax has hardened, but the taper will melt it again."),
  ] {
    wait(time)
    expect advice(tab) == words
  }
}

test "a stick runs out at 48,000,000 specks, and a fresh envelope comes with a fresh one" {
  set_time_limit(3600s)
  tab = open_desk()
  pour(tab, "Crimson", time: 10s)
  wait(1s)
  expect tally(tab) == ["48,000,000 crimson specks"]
  hold_at(tab, 132, 92, 1s)
  wait(500ms)
  expect tally(tab) == ["48,000,000 crimson specks"]

  tab.click("Send")
  wait(1s)
  expect tally(tab).is_empty()
  hold_at(tab, 132, 92, 0s)
  wait(1s)
  expect tally(tab) is [count] and count.starts_with("1,") and count.ends_with(" crimson specks")
}
