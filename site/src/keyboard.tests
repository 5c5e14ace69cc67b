import test_tabs { css, open_tab }
import ./diver { cards, point, sweep }

with test_tabs

test "the reef can be played and heard without a pointer" {
  tab = open_tab("/")
  expect tab.texts(css("[aria-label=Clues] li")) == [
    "A3: the cell that Lemon and Sapphire dispute",
    "E5 and E6: the border between Lemon and Sapphire",
    "D4 and D5: the border between Lemon and Sapphire",
    "A7: Sapphire’s garden of 12",
  ]

  tab.focus(css("#reef"))
  for key in "down up left down right space".words() { tab.press(key) }
  expect tab.texts(css("#cursor")) == ["B2: crossed out for Lemon"]
  for key in "2 f enter".words() { tab.press(key) }
  expect tab.texts(css("#cursor")) == ["B2: open for Sapphire, Sapphire is here"]
  tab.press("right")
  expect tab.texts(css("#cursor")) == ["B3: coral"]
}

test "holding H gives one hint, and a missing fish's number does nothing" {
  tab = open_tab("/")
  tab.key_down("h")
  tab.key_repeat("h")
  tab.key_up("h")
  tab.press("5")
  expect cards(tab) == ["9 homes left", "31 homes left"]
}

test "Undo in the middle of a drag takes back just that stroke, and ends it" {
  tab = open_tab("/")
  sweep(tab, "A1")
  point(tab, "C1")
  tab.pointer_down()
  point(tab, "C2")
  tab.press("ctrl+z")
  point(tab, "C7")
  tab.pointer_up()
  expect cards(tab)[0] == "30 homes left"
}
