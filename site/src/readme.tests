// README.md's first reef, step by step. If one changes, the other has to.
import test_tabs { BrowserTab }
import ./rules/gardens { Fish }
import ./rules/generator { generate }
import ./rules/sketches { names }
import ./support/diver {
  advice, cards, cross_out, dive_of, headline, lists, measure, open_reef, pick, saved_by, select,
  sweep,
}

with test_tabs

fn open_homes(tab: BrowserTab, fish: Fish) -> Text {
  dive = dive_of(tab)
  names(saved_by(tab).entry(dive).notes.open_homes(generate(dive).reef, fish))
}

test "Tide pool 1 is solved as README.md shows" {
  set_time_limit(120s)
  tab = open_reef("pool-1")
  expect cards(tab) == ["31 homes left", "31 homes left"]

  measure(tab, "D4")
  for control in ["Both sides", "Sapphire’s side", "Nearer"] { tab.click(control) }
  cross_out(tab)
  tab.click("Equally far")
  cross_out(tab)
  expect cards(tab) == ["9 homes left", "31 homes left"]

  select(tab, "Sapphire")
  sweep(tab, "E5")
  for control in ["Both sides", "Lemon’s side", "Nearer"] { tab.click(control) }
  cross_out(tab)
  tab.click("Equally far")
  cross_out(tab)
  expect cards(tab) == ["9 homes left", "10 homes left"]

  sweep(tab, "A3")
  expect lists(tab) == ["2 to 5 steps", "5 to 8 steps"]

  select(tab, "Lemon")
  pick(tab, "Or fewer", 4)
  cross_out(tab)
  expect cards(tab) == ["1 home left", "10 homes left"] and open_homes(tab, 0) == "E4"

  select(tab, "Sapphire")
  pick(tab, "Or more", 6)
  cross_out(tab)
  expect open_homes(tab, 1) == "C7 D6 E6"

  tab.click("Place")
  sweep(tab, "D6")
  expect headline(tab) == "Every fish is home!"
  expect advice(tab).starts_with("You found them without a hint.")
}
