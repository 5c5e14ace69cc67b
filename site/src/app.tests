import test_tabs { css, open_tab, role }

with test_tabs

test "the page fits a phone" {
  tab = open_tab("/?reef=maze-9999")
  tab.resize(360, 740)
  expect not tab.overflows_horizontally(css("html"))
}

test "the guide opens and closes, and keys don't reach the game behind it" {
  tab = open_tab("/")
  tab.click("How to play")
  expect tab.has_text(role(:dialog), "fewest steps")
  tab.press("h")
  tab.press("escape")
  expect tab.count(role(:dialog)) == 0 and tab.is_disabled("Undo")
}

test "random use doesn't break the page" {
  set_time_limit(120s)
  tab = open_tab("/?reef=lagoon-1")
  tab.set_frame_rate(2)
  tab.run_random_steps(60)
}
