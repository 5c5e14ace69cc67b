import test_tabs { css, open_tab, role }
import ./support/diver { press_each }

with test_tabs

test "the page fits a phone" {
  tab = open_tab("/?reef=maze-9999")
  tab.resize(360, 740)
  expect not tab.overflows_horizontally(css("html"))
  for button in ["How to play", "Coral maze 9999"] {
    tab.click(button)
    expect not tab.overflows_horizontally(css("dialog"))
    tab.click("Close")
  }
}

test "a hint doesn't resize the reef in a short window" {
  tab = open_tab("/?reef=maze-1")
  tab.resize(1200, 560)
  before = tab.bounding_box(css("#reef"))
  tab.click("Hint")
  expect tab.bounding_box(css("#reef")) == before
}

test "a measurement's controls don't move the reef" {
  set_time_limit(120s)
  tab = open_tab("/?reef=maze-77")
  (width, height) = each((1200, 560), (800, 1100), (360, 740))
  tab.resize(width, height)
  before = tab.bounding_box(css("#reef"))
  tab.focus(css("#reef"))
  press_each(tab, "m down down down right right right right right right space b g")
  expect tab.is_visible("Equally far") and tab.bounding_box(css("#reef")) == before
  expect not tab.overflows_horizontally(css("html"))
    and not tab.overflows_horizontally(css("aside"))
}

test "the guide opens and closes, and keys don't reach the game behind it" {
  tab = open_tab("/")
  tab.click("How to play")
  expect tab.has_text(role(:dialog), "fewest steps")
  expect tab.has_text(role(:dialog), "Both sides")
    and tab.has_text(role(:dialog), "Cross out a group")
  expect tab.has_text(role(:dialog), "A red mark")
  tab.press("h")
  tab.press("escape")
  expect tab.count(role(:dialog)) == 0 and tab.is_disabled("Undo")
}

test "random use doesn't break the page" {
  set_time_limit(120s)
  tab = open_tab("/?reef=lagoon-1")
  tab.set_frame_rate(2)
  tab.run_random_steps(60)
}
