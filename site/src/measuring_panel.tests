import test_tabs { BrowserTab, css, open_tab }
import ./diver { lists, measure, place, point, select, sweep }

with test_tabs

fn open_pool(number: Int = 1) -> BrowserTab {
  tab = open_tab("/?reef=pool-{number}")
  tab.set_frame_rate(1)
  tab
}

fn origins(tab: BrowserTab) -> Text { tab.texts(css("#origins")).join("") }

const sides_of_e5 = "Measuring from Lemon’s side in E5 and Sapphire’s side in E6."

test "Both sides is only offered on a border, and not for a hint's rings" {
  set_time_limit(120s)
  tab = open_pool()
  measure(tab, "A3")
  tab.press("b")
  expect not tab.is_visible("Both sides") and origins(tab) == "Measuring from the center in A3."
  sweep(tab, "E5")
  expect tab.is_visible("Both sides")
  tab.click("Hint")
  tab.press("b")
  expect not tab.is_visible("Both sides") and origins(tab) == ""
}

test "holding B shows both sides once, and the cursor says its steps to each" {
  set_time_limit(120s)
  tab = open_pool()
  measure(tab, "E5")
  point(tab, "A1")
  expect tab.texts(css("#cursor")) == ["A1: open for Lemon, 6 steps from the center"]
  tab.key_down("b")
  tab.key_repeat("b")
  tab.key_up("b")
  expect origins(tab) == sides_of_e5 and tab.attribute("Both sides", "aria-pressed") == "true"
  expect tab.texts(css("#cursor"))
    == ["A1: open for Lemon, 6 steps from Lemon’s side, 7 steps from Sapphire’s side"]
}

test "the lists count every home that's left, wherever a fish is placed, even during a stroke" {
  set_time_limit(120s)
  tab = open_pool()
  place(tab, "Sapphire", "E6")
  measure(tab, "A3")
  expect lists(tab) == ["0 to 8 steps", "0 to 8 steps"]
  tab.click("Pencil")
  point(tab, "A3")
  tab.pointer_down()
  expect lists(tab) == ["0 to 8 steps", "1 to 8 steps"]
  tab.pointer_up()
  tab.click("Undo")
  expect lists(tab) == ["0 to 8 steps", "0 to 8 steps"]
}

test "with both sides showing, each fish has a list for each side" {
  set_time_limit(120s)
  tab = open_pool()
  sweep(tab, "E6")
  measure(tab, "E6")
  tab.click("Both sides")
  expect tab.texts(css(".distances thead th"))
    == ["Fish", "From Lemon’s side", "From Sapphire’s side"]
  expect tab.texts(css(".distances strong")) == ["Lemon", "Sapphire"]
  expect lists(tab) == ["0 to 6 steps", "1 to 7 steps", "0 to 6 steps", "0 to 7 steps"]
}
