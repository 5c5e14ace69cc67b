import test_tabs { BrowserTab, css, open_tab }
import ./support/diver {
  advice, cards, group, has_group_controls, lists, measure, point, press_each, sweep,
}

with test_tabs

test "the reef can be played and heard without a pointer" {
  tab = open_tab("/")
  expect tab.texts(css("[aria-label=Clues] li")) == [
    "A3: the cell that Lemon and Sapphire dispute",
    "E5 and E6: the border between Lemon and Sapphire",
    "D4 and D5: the border between Lemon and Sapphire",
    "A7: Sapphire’s garden of 12",
  ]

  tab.focus(css("#reef"))
  press_each(tab, "down up left down right space")
  expect tab.texts(css("#cursor")) == ["B2: crossed out for Lemon"]
  press_each(tab, "2 f enter")
  expect tab.texts(css("#cursor")) == ["B2: open for Sapphire, Sapphire is here"]
  tab.press("right")
  expect tab.texts(css("#cursor")) == ["B3: coral"]
}

test "holding H gives one hint, and a missing fish's number does nothing" {
  tab = open_tab("/")
  tab.key_down("h")
  tab.key_repeat("h")
  tab.key_up("h")
  tab.press("5")
  expect cards(tab) == ["9 homes left", "31 homes left"]
}

test "Undo in the middle of a drag takes back just that stroke, and ends it" {
  tab = open_tab("/")
  sweep(tab, "A1")
  point(tab, "C1")
  tab.pointer_down()
  point(tab, "C2")
  tab.press("ctrl+z")
  point(tab, "C7")
  tab.pointer_up()
  expect cards(tab)[0] == "30 homes left"
}

test "a reef can be solved by groups with the keyboard alone, for a star" {
  set_time_limit(5m)
  tab = open_tab("/")
  tab.set_frame_rate(1)

  // From both sides of E5, each fish loses the other's side and the ties.
  press_each(
    tab,
    "tab tab tab m down down down down down right right right right space b s g g g g",
  )
  expect group(tab).starts_with("10 homes for Lemon, nearer to Sapphire’s side")
  press_each(tab, "x g")
  expect group(tab).ends_with(": A2, A3, A4, B4, C5, C6, D5, F5.")
  press_each(tab, "x 2 x g")
  expect group(tab) == ""
  press_each(tab, "g g g g s x")
  expect cards(tab) == ["13 homes left", "10 homes left"]

  press_each(tab, "1 up left space b g g g g g")
  expect group(tab) == "4 homes for Lemon, equally far from both sides: A1, B2, E5, F4."
  press_each(tab, "x up up up left space")
  expect lists(tab) == ["2 to 5 steps", "5 to 8 steps"]
  press_each(tab, "g g = = = = = - x")
  expect group(tab) == "No homes for Lemon, 4 or fewer steps from the center."
  press_each(tab, "2 g = = x down down down down right")
  expect tab.texts(css("#cursor"))[0].starts_with("E4: crossed out for Sapphire, Lemon is here")
  press_each(tab, "- -")
  expect group(tab) == "3 homes for Sapphire, 4 or more steps from the center: C7, D6, E6."

  press_each(tab, "right space b s g x = =")
  expect group(tab) == "1 home for Sapphire, exactly 2 steps from Sapphire’s side: C7."
  tab.press("x")
  expect advice(tab).starts_with("You found them without a hint.")
  expect not has_group_controls(tab) and not tab.is_visible("Hide rings")
  tab.click("Tide pool 1")
  expect tab.is_visible("Tide pool 1, solved without hints")
}

test "Tab reaches a group's controls, which keep the focus and let the shortcuts through" {
  set_time_limit(120s)
  tab = open_tab("/")
  measure(tab, "A3")
  tab.focus("Hint")
  press_each(tab, "tab tab tab enter tab tab end left left 2 tab tab space")
  expect cards(tab) == ["31 homes left", "22 homes left"] and tab.is_focused(css(".cross-out"))
  press_each(tab, "ctrl+z escape")
  expect cards(tab)[1] == "31 homes left" and not has_group_controls(tab)
  press_each(tab, "s g = x")
  expect tab.is_disabled("Undo") and not has_group_controls(tab)
}

test "X in the middle of a drag ends that stroke, and the group is a step of its own" {
  set_time_limit(120s)
  tab = open_tab("/")
  measure(tab, "A3")
  press_each(tab, "p = = =")
  point(tab, "C1")
  tab.pointer_down()
  expect group(tab).ends_with(": C5, D2.")
  tab.press("x")
  point(tab, "C3")
  tab.pointer_up()
  expect cards(tab)[0] == "28 homes left"
  tab.press("ctrl+z")
  expect cards(tab)[0] == "30 homes left"
}
