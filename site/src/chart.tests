import test_tabs { css, open_blank_tab, open_tab }
import ./rules/depths { Depth, Dive }
import ./rules/generator { generate }
import ./rules/grid
import ./support/canvas { darkened }
import ./support/diver { cards, headline, select, solve, sweep }
import ./words { describe }

with test_tabs

test "each reef keeps its own marks, and Back returns to the last" {
  tab = open_tab("/")
  sweep(tab, "C1 C3")
  tab.click("Tide pool 1")
  tab.click("Coral maze 2, not started")
  expect tab.address() == "/?reef=maze-2" and cards(tab).size == 5
  expect tab.is_disabled("Undo") and tab.is_disabled("Start over")
  select(tab, "Talbot")
  tab.click("Hint")
  tab.back()
  expect cards(tab) == ["28 homes left", "31 homes left"]
  expect headline(tab) == "Where can’t Lemon live?"
}

test "a new visit goes on with the reef that was last played" {
  tab = open_tab("/?reef=lagoon-4")
  tab.click("Hint")
  before = cards(tab)
  tab.visit("/")
  expect tab.is_visible("Lagoon 4") and cards(tab) == before
  expect tab.address() == "/?reef=lagoon-4"
}

test "solving without hints earns a star, and leads to the next reef" {
  tab = open_tab("/")
  solve(tab)
  tab.reload()
  tab.click("On to Tide pool 2")
  tab.click("Tide pool 2")
  expect tab.is_visible("Tide pool 1, solved without hints")
}

test "undoing a hint doesn't win the star back" {
  tab = open_tab("/")
  tab.click("Hint")
  tab.click("Undo")
  solve(tab)
  expect tab.has_text(css(".coach"), "with 1 hint.")
  tab.click("Tide pool 1")
  expect tab.is_visible("Tide pool 1, solved")
}

test "starting over keeps the count of hints" {
  tab = open_tab("/")
  tab.click("Hint")
  tab.click("Start over")
  solve(tab)
  expect tab.has_text(css(".coach"), "with 1 hint.")
}

test "the dice open a reef of their own depth" {
  tab = open_tab("/")
  tab.click("Tide pool 1")
  tab.click("A random Lagoon")
  expect tab.address().starts_with("/?reef=lagoon-") and cards(tab).size == 3
}

test "two tabs on one reef share their marks" {
  (first, second) = (open_tab("/"), open_tab("/"))
  sweep(first, "C1")
  sweep(second, "C2")
  expect cards(first)[0] == "29 homes left" and first.is_disabled("Undo")
}

test "a bad address and unreadable saves fall back on the first reef" {
  tab = open_blank_tab()
  tab.store(:local, "logbook", "not JSON")
  tab.visit("/?reef=sky-0")
  expect tab.is_visible("Tide pool 1")
}

test "the game goes on when nothing can be saved" {
  tab = open_tab("/")
  tab.set_storage_full(true)
  sweep(tab, "C1")
  sweep(tab, "C2")
  expect cards(tab)[0] == "29 homes left"
}

// The audits in test/ and slow/ run as native code, and the page is JavaScript.
test "a link opens the same reef in the browser as in the audits" {
  dive = Dive { depth: each(Depth.all), number: each(77, 9999) }
  tab = open_tab("/?reef={dive.code()}")
  expect tab.texts(css("[aria-label=Clues] li")) == generate(dive).clues.map(clue => {
    "{clue.cells().map(grid.name_of).join(" and ")}: {describe(clue)}"
  })
}

const first_release_save = `{"last":"pool-2","entries":{`
  + `"pool-2":{"notes":{"crossed":[{"fish":0,"cell":12},{"fish":0,"cell":50},{"fish":1,"cell":3}],`
  + `"placed":[{"fish":1,"cell":26}]},"hints":0,"standing":"started"},`
  + `"lagoon-3":{"notes":{"crossed":[],"placed":[]},"hints":1,"standing":"untouched"},`
  + `"channels-1":{"notes":{"crossed":[],"placed":[]},"hints":4,"standing":"solved"},`
  + `"maze-7":{"notes":{"crossed":[],"placed":[]},"hints":0,"standing":"unaided"}}}`

test "what the first release saved still means the same" {
  tab = open_blank_tab()
  tab.store(:local, "logbook", first_release_save)
  tab.visit("/")
  expect darkened(tab) == "B2 E7" and cards(tab) == ["27 homes left", "placed"]
  expect not tab.is_visible("Some of your saved progress couldn’t be read.")
  tab.click("Tide pool 2")
  expect tab.is_visible("Channels 1, solved")
  expect tab.is_visible("Coral maze 7, solved without hints")
}
