// What a player has marked isn't lost to another tab.
import test_tabs { open_tab }
import ./diver { cards, solve, sweep }

with test_tabs

test "a solved reef keeps its crosses and its Undo while another tab plays another reef" {
  set_time_limit(120s)
  (first, second) = (open_tab("/?reef=pool-1"), open_tab("/?reef=pool-2"))
  sweep(first, "C1 C3")
  solve(first)
  second.click("Hint")
  expect first.is_enabled("Undo")
  for _ in 0..2 { first.click("Undo") }
  expect cards(first) == ["28 homes left", "31 homes left"]
}
