import test_tabs { css, open_tab }
import ./rules/depths { Depth, Dive }
import ./rules/generator { generate }
import ./rules/grid
import ./support/diver { cards, headline, open_reef, place_all, select, solve, sweep }
import ./words { describe }

with test_tabs

test "each reef keeps its own marks, and Back returns to the last" {
  tab = open_tab("/")
  sweep(tab, "C1 C3")
  tab.click("Tide pool 1")
  tab.click("Coral maze 2, not started")
  expect tab.address() == "/?reef=maze-2" and cards(tab).size == 5
  expect tab.is_disabled("Undo") and tab.is_disabled("Start over")
  select(tab, "Talbot")
  tab.click("Hint")
  tab.back()
  expect cards(tab) == ["28 homes left", "31 homes left"]
  expect headline(tab) == "Where can’t Lemon live?"
}

test "a new visit goes on with the reef that was last played" {
  tab = open_tab("/?reef=lagoon-4")
  tab.click("Hint")
  before = cards(tab)
  tab.visit("/")
  expect tab.is_visible("Lagoon 4") and cards(tab) == before
  expect tab.address() == "/?reef=lagoon-4"
}

test "solving without hints earns a star, and leads to the next reef" {
  tab = open_tab("/")
  solve(tab)
  tab.reload()
  tab.click("On to Tide pool 2")
  tab.click("Tide pool 2")
  expect tab.is_visible("Tide pool 1, solved without hints")
}

test "the third tide pool leads to the first lagoon that isn't solved" {
  set_time_limit(120s)
  tab = open_reef("lagoon-1")
  place_all(tab, "G2 D5 G9")
  tab.visit("/?reef=pool-3")
  place_all(tab, "E6 B6")
  expect tab.texts(css(".coach a")) == ["On to Lagoon 2"]
}

test "undoing a hint doesn't win the star back" {
  tab = open_tab("/")
  tab.click("Hint")
  tab.click("Undo")
  solve(tab)
  expect tab.has_text(css(".coach"), "with 1 hint.")
  tab.click("Tide pool 1")
  expect tab.is_visible("Tide pool 1, solved")
}

test "starting over keeps the count of hints" {
  tab = open_tab("/")
  tab.click("Hint")
  tab.click("Start over")
  solve(tab)
  expect tab.has_text(css(".coach"), "with 1 hint.")
}

test "the dice open a reef of their own depth" {
  tab = open_tab("/")
  tab.click("Tide pool 1")
  tab.click("A random Lagoon")
  expect tab.address().starts_with("/?reef=lagoon-") and cards(tab).size == 3
}

// The audits in test/ and slow/ run as native code, and the page is JavaScript.
test "a link opens the same reef in the browser as in the audits" {
  dive = Dive { depth: each(Depth.all), number: each(77, 9999) }
  tab = open_tab("/?reef={dive.code()}")
  expect tab.texts(css("[aria-label=Clues] li")) == generate(dive).clues.map(clue => {
    "{clue.cells().map(grid.name_of).join(" and ")}: {describe(clue)}"
  })
}
