import test_tabs { css, open_tab, wait }
import ./rules/sketches { patch }
import ./support/canvas { cells_where, darkened }
import ./support/diver {
  advice, cards, dive_of, headline, measure, open_reef, origins, place, point, saved_by, select,
  sweep,
}

with test_tabs

test "a hint strikes out the wrong side of a border once its rings arrive, and can be undone" {
  tab = open_tab("/")
  tab.set_frame_rate(10)
  tab.click("Hint")
  wait(3s)

  // Only B1, C1, C2, C3, D2, D4, E2, E3 and E4 are nearer to D4 than to D5.
  expect headline(tab) == "22 homes ruled out for Lemon"
  expect cards(tab) == ["9 homes left", "31 homes left"]
  expect cells_where(tab, 0.0, -28.0, paint => paint.r > 2 * paint.g)
    == "A1 A2 A3 A4 A6 A7 B2 B4 B7 C5 C6 C7 D5 D6 D7 E5 E6 E7 F4 F5 F6 F7"
  tab.click("Undo")
  expect cards(tab) == ["31 homes left", "31 homes left"]
  expect headline(tab) == "Where can’t Lemon live?"
}

test "a hint switches to the fish that it's about" {
  tab = open_tab("/")
  select(tab, "Sapphire")
  tab.click("Hint")
  expect tab.texts(css(".fish[aria-pressed=true] strong")) == ["Lemon"]
}

test "a hint is put away when the player goes on" {
  tab = open_tab("/")
  tab.click("Hint")
  sweep(tab, "F7")
  expect headline(tab) == "Where can’t Lemon live?"
  tab.click("Start over")
  tab.click("Hint")
  select(tab, "Sapphire")
  expect headline(tab) == "Where can’t Sapphire live?" and darkened(tab) == ""
}

test "a hint mends a wrong cross before it builds on it" {
  tab = open_tab("/")
  sweep(tab, "E4")
  tab.click("Hint")
  expect headline(tab) == "One cross too many for Lemon"
  expect cards(tab) == ["31 homes left", "31 homes left"]
}

test "a hint takes back a fish that's placed on a right cross" {
  tab = open_reef("pool-1")
  sweep(tab, "C1")
  place(tab, "Lemon", "C1")
  tab.click("Hint")
  expect headline(tab) == "Lemon has been taken back"
  expect advice(tab) == "It was in a home that’s crossed out, and the cross is right."
  expect cards(tab)[0] == "30 homes left"
}

test "hints alone finish the reef, and the last one can be read first" {
  tab = open_tab("/")
  for _ in 0..30 {
    if tab.is_visible("Hint") { tab.click("Hint") }
  }

  expect headline(tab).contains("ruled out")
  tab.click("Finish")
  expect headline(tab) == "Every fish is home!" and tab.is_disabled("Hint")
}

test "a hint doesn't argue from where a fish is being tried, even if that's its home" {
  tab = open_tab("/")
  place(tab, "Sapphire", each("E7", "D6"))
  for _ in 0..3 {
    if not advice(tab).contains("tie for this cell") { tab.click("Hint") }
  }

  // D6 is 5 steps from the disputed cell, but Sapphire still has homes that are 8 from it.
  expect advice(tab).ends_with("to 8 steps, so it’s the same for Lemon.")
}

test "measuring from a clue says what it means" {
  tab = open_tab("/")
  tab.click("Measure")
  sweep(tab, "A7")
  expect advice(tab) == "This cell is one of the 12 in Sapphire’s garden."
}

test "a dispute and a border are explained, and a right click places a fish without measuring" {
  tab = open_reef("pool-1")
  measure(tab, "A3")
  expect advice(tab) == "Lemon and Sapphire are the nearest fish to this cell, and they tie."
  sweep(tab, "E5")
  expect advice(tab)
    == "Lemon and Sapphire are each the same number of steps from their own side of this border."
  point(tab, "C3")
  tab.right_click(css("#reef"))
  expect saved_by(tab).entry(dive_of(tab)).notes.placed == [patch(0, "C3")]
  expect cards(tab)[0] == "placed" and origins(tab) == "Measuring from the center in E5."
}
