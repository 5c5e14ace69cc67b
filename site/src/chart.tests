import test_tabs { css, open_blank_tab, open_tab }
import ./diver { cards, headline, select, solve, sweep }

with test_tabs

test "each reef keeps its own marks, and Back returns to the last" {
  tab = open_tab("/")
  sweep(tab, "C1 C3")
  tab.click("Tide pool 1")
  tab.click("Coral maze 2, not started")
  expect tab.address() == "/?reef=maze-2" and cards(tab).size == 5
  expect tab.is_disabled("Undo") and tab.is_disabled("Start over")
  select(tab, "Talbot")
  tab.click("Hint")
  tab.back()
  expect cards(tab) == ["28 homes left", "31 homes left"]
  expect headline(tab) == "Where can’t Lemon live?"
}

test "a new visit goes on with the reef that was last played" {
  tab = open_tab("/?reef=lagoon-4")
  tab.click("Hint")
  before = cards(tab)
  tab.visit("/")
  expect tab.is_visible("Lagoon 4") and cards(tab) == before
  expect tab.address() == "/?reef=lagoon-4"
}

test "solving without hints earns a star, and leads to the next reef" {
  tab = open_tab("/")
  solve(tab)
  tab.reload()
  tab.click("On to Tide pool 2")
  tab.click("Tide pool 2")
  expect tab.is_visible("Tide pool 1, solved without hints")
}

test "undoing a hint doesn't win the star back" {
  tab = open_tab("/")
  tab.click("Hint")
  tab.click("Undo")
  solve(tab)
  expect tab.has_text(css(".coach"), "with 1 hint.")
  tab.click("Tide pool 1")
  expect tab.is_visible("Tide pool 1, solved")
}

test "the dice open a reef of their own depth" {
  tab = open_tab("/")
  tab.click("Tide pool 1")
  tab.click("A random Lagoon")
  expect tab.address().starts_with("/?reef=lagoon-") and cards(tab).size == 3
}

test "two tabs on one reef share their marks" {
  (first, second) = (open_tab("/"), open_tab("/"))
  sweep(first, "C1")
  sweep(second, "C2")
  expect cards(first)[0] == "29 homes left" and first.is_disabled("Undo")
}

test "a bad address and unreadable saves fall back on the first reef" {
  tab = open_blank_tab()
  tab.store(:local, "logbook", "not JSON")
  tab.visit("/?reef=sky-0")
  expect tab.is_visible("Tide pool 1")
}

test "the game goes on when nothing can be saved" {
  tab = open_tab("/")
  tab.set_storage_full(true)
  sweep(tab, "C1")
  sweep(tab, "C2")
  expect cards(tab)[0] == "29 homes left"
}
