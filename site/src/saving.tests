// The save: what's in it, and saves that are old, shared with another tab, damaged or refused.
import json
import random
import test_tabs { BrowserTab, css, open_blank_tab, open_tab, wait }
import ./logbook { Logbook }
import ./rules/depths { Dive }
import ./rules/notes { Notes }
import ./rules/sketches { patch }
import ./support/canvas { darkened, next_frame }
import ./support/diver {
  advice, cards, cross_out, group, has_group_controls, headline, measure, open_reef, pick,
  press_each, saved_by, solve, sweep,
}

with test_tabs

const notice = "Some of your saved progress couldn’t be read."

fn open_with(save: Str) -> BrowserTab {
  tab = open_blank_tab()
  tab.store(:local, "logbook", save)
  tab.visit("/")
  tab
}

const first_release_save = `{"last":"pool-2","entries":{`
  + `"pool-2":{"notes":{"crossed":[{"fish":0,"cell":12},{"fish":0,"cell":50},{"fish":1,"cell":3}],`
  + `"placed":[{"fish":1,"cell":26}]},"hints":0,"standing":"started"},`
  + `"lagoon-3":{"notes":{"crossed":[],"placed":[]},"hints":1,"standing":"untouched"},`
  + `"channels-1":{"notes":{"crossed":[],"placed":[]},"hints":4,"standing":"solved"},`
  + `"maze-7":{"notes":{"crossed":[],"placed":[]},"hints":0,"standing":"unaided"}}}`

test "what the first release saved still means the same" {
  tab = open_with(first_release_save)
  expect darkened(tab) == "B2 E7" and cards(tab) == ["27 homes left", "placed"]
  expect not tab.is_visible(notice)
  tab.click("Tide pool 2")
  expect tab.is_visible("Channels 1, solved")
  expect tab.is_visible("Coral maze 7, solved without hints")
}

test "a link with a padded number is saved under the reef's own code" {
  tab = open_reef("pool-01")
  expect tab.is_visible("Tide pool 1")
  sweep(tab, "C1")
  tab.reload()
  expect cards(tab)[0] == "30 homes left" and not tab.is_visible(notice)
  expect saved_by(tab).entries.keys() == ["pool-1"] and saved_by(tab).last == "pool-1"
}

test "a solved reef is saved without its crosses, and keeps its star when it's played again" {
  set_time_limit(120s)
  tab = open_reef("pool-1")
  sweep(tab, "C1 C3")
  solve(tab)
  expect saved_by(tab).entry(Dive {}).notes == Notes { placed: [patch(0, "E4"), patch(1, "D6")] }
  tab.reload()
  for control in ["Start over", "Hint"] { tab.click(control) }
  solve(tab)
  expect advice(tab).starts_with("You found them with 1 hint.")
  tab.click("Tide pool 1")
  expect tab.is_visible("Tide pool 1, solved without hints")
}

test "two tabs on one reef share their marks" {
  (first, second) = (open_tab("/"), open_tab("/"))
  sweep(first, "C1")
  sweep(second, "C2")
  expect cards(first)[0] == "29 homes left" and first.is_disabled("Undo")
}

test "a solved reef keeps its crosses and its Undo while another tab plays another reef" {
  set_time_limit(120s)
  (first, second) = (open_tab("/?reef=pool-1"), open_tab("/?reef=pool-2"))
  sweep(first, "C1 C3")
  solve(first)
  second.click("Hint")
  expect first.is_enabled("Undo")
  for _ in 0..2 { first.click("Undo") }
  expect cards(first) == ["28 homes left", "31 homes left"]
}

type Move = cross | try_a_home | measure | hint | undo | redo | start_over | finish

// Keys can be pressed in any state, where a button might be disabled.
fn play(tab: BrowserTab, move: Move) {
  match move {
    :cross => mark(tab, "1 p", "C1")
    :try_a_home => mark(tab, "2 f", "F7")
    :measure => mark(tab, "m", "A1")
    :hint => tab.press("h")
    :undo => tab.press("ctrl+z")
    :redo => tab.press("ctrl+shift+z")
    :start_over => if tab.is_enabled("Start over") { tab.click("Start over") }
    :finish => {
      mark(tab, "1 f", "E4")
      mark(tab, "2", "D6")
    }
  }
}

fn mark(tab: BrowserTab, keys: Str, cell: Str) {
  press_each(tab, keys)
  sweep(tab, cell)
}

test "a save of another reef changes nothing here, after any two moves" {
  set_time_limit(120s)
  (tab, first) = (open_tab("/"), each(Move.all))
  tab.set_frame_rate(1)
  for second in Move.all {
    for move in [Move.start_over, first, second] { play(tab, move) }
    before = tab.screen()
    var theirs = saved_by(tab)
    theirs.count_hint(Dive { number: 2 })
    tab.store(:local, "logbook", json.encode(theirs))
    expect tab.screen() == before
  }
}

const a2_and_a4_crossed =
  `{"entries":{"pool-1":{"notes":{"crossed":[{"fish":0,"cell":1},{"fish":0,"cell":3}]}}}}`

// A tab can miss a save while the browser has frozen it.
test "a tab that missed another's save adds its cross to that one's" {
  tab = open_tab("/")
  tab.store(:local, "logbook", a2_and_a4_crossed, is_heard: false)
  sweep(tab, "C1")
  tab.reload()
  expect darkened(tab) == "A2 A4 C1"
}

test "each move shows and saves the same, whether or not the tab heard of the last save" {
  set_time_limit(120s)
  move = each(Move.all)
  (awake, asleep) = (open_tab("/", browser: "awake"), open_tab("/", browser: "asleep"))
  for (tab, is_heard) in [(awake, true), (asleep, false)] {
    for earlier in [Move.try_a_home, :cross, :undo] { play(tab, earlier) }
    tab.store(:local, "logbook", a2_and_a4_crossed, is_heard: is_heard)
    play(tab, move)
  }

  expect saved_by(asleep) == saved_by(awake)
  expect asleep.screen() == awake.screen()
}

test "a group leaves out another tab's cross, and is shared with that tab" {
  set_time_limit(120s)
  (first, second) = (open_tab("/"), open_tab("/"))
  sweep(first, "C1")
  measure(second, "A3")
  pick(second, "Exactly", 3)
  expect group(second) == "2 homes for Lemon, exactly 3 steps from the center: C5, D2."
  cross_out(second)
  expect cards(first)[0] == "28 homes left" and cards(second)[0] == "28 homes left"
  expect saved_by(first).entry(Dive {}).hints == 0
}

// The other tab has rubbed out C1, so the group has a home that this one never showed.
test "a tab that missed another's save doesn't cross out a group that it showed before" {
  set_time_limit(120s)
  tab = open_tab("/")
  sweep(tab, "C1")
  measure(tab, "A3")
  pick(tab, "Exactly", 3)
  tab.store(:local, "logbook", a2_and_a4_crossed, is_heard: false)
  cross_out(tab)
  expect darkened(tab) == "A2 A4" and not has_group_controls(tab)
  expect tab.stored(:local, "logbook") == a2_and_a4_crossed
}

const a_third_fish = `{"notes":{"crossed":[{"fish":2,"cell":0}],"placed":[{"fish":2,"cell":0}]}}`
const the_most_hints = `{"hints":72057594037927936}`

test "a save that was edited by hand doesn't break the hints" {
  tab = open_tab("/")
  entry = each(a_third_fish, the_most_hints)
  tab.store(:local, "logbook", `{"entries":{"pool-1":` + entry + `}}`)
  tab.click("Hint")
  next_frame()
  expect headline(tab) == "22 homes ruled out for Lemon"
}

test "marks and hints that couldn't be saved outlast another tab's save" {
  set_time_limit(120s)
  tab = open_tab("/")
  tab.set_storage_full(true)
  tab.click("Hint")
  tab.set_storage_full(false)
  tab.store(:local, "logbook", `{"last":"pool-2"}`)
  sweep(tab, "C1")
  expect cards(tab)[0] == "8 homes left"
  solve(tab)
  expect advice(tab).starts_with("You found them with 1 hint.")
}

const one_bad_entry = `{"last":"pool-1","entries":{`
  + `"pool-1":{"notes":{"placed":[{"fish":0,"cell":47},{"fish":1,"cell":38}]},"standing":"unaided"},`
  + `"pool-2":{"hints":"x"},`
  + `"pool-3":{"notes":{"crossed":[{"fish":0,"cell":33}]},"standing":"started"}}}`

test "a bad entry restarts only its own reef, and the page says so until that's saved" {
  set_time_limit(120s)
  tab = open_with(one_bad_entry)
  expect headline(tab) == "Every fish is home!" and tab.is_visible(notice)
  tab.click("Tide pool 1")
  expect tab.is_visible("Tide pool 1, solved without hints")
  tab.click("Tide pool 2, not started")
  sweep(tab, "B2")
  tab.reload()
  expect darkened(tab) == "B2" and not tab.is_visible(notice)
  expect tab.stored(:local, "logbook.unread") == one_bad_entry
  tab.click("Tide pool 2")
  expect tab.is_visible("Tide pool 1, solved without hints")
  tab.click("Tide pool 3, in progress")
  expect cards(tab)[0] == "30 homes left"
}

test "a save that can't be read at all gets the notice, and its text is kept" {
  tab = open_with("not json")
  expect tab.is_visible(notice) and cards(tab) == ["31 homes left", "31 homes left"]
  sweep(tab, "C1")
  tab.reload()
  expect cards(tab)[0] == "30 homes left" and tab.stored(:local, "logbook.unread") == "not json"
}

test "a bad address and unreadable saves fall back on the first reef" {
  tab = open_blank_tab()
  tab.store(:local, "logbook", "not JSON")
  tab.visit("/?reef=sky-0")
  expect tab.is_visible("Tide pool 1")
}

test "a second unreadable save is kept beside the first" {
  set_time_limit(120s)
  tab = open_with("first")
  sweep(tab, "C1")
  tab.store(:local, "logbook", "second", is_heard: false)
  tab.reload()
  expect tab.is_visible(notice) and cards(tab)[0] == "31 homes left"
  sweep(tab, "C2")
  expect tab.stored(:local, "logbook.unread") == "first"
  expect tab.stored(:local, "logbook.unread.2") == "second"
}

test "the notice stays until it's dismissed, and a first visit has none" {
  tab = open_with("not json")
  tab.set_frame_rate(1)
  wait(20s)
  expect tab.is_visible(notice)
  tab.click("Dismiss")
  sweep(tab, "C1")
  wait(1s)
  expect not tab.is_visible(notice)
  expect not open_tab("/", browser: "new").is_visible(notice)
}

// Each part of an entry is wrong in one of these, and the last four aren't even JSON.
const bad_entries = [
  `null`,
  `[]`,
  `{"hints":-1}`,
  `{"hints":1,"hints":2}`,
  `{"standing":"famous"}`,
  `{"notes":7}`,
  `{"notes":{"crossed":[{"fish":0,"cell":99}]}}`,
  `{"notes":{"placed":[{"fish":0}]}}`,
  `{"hints":"x","pool-3":{},"maze-7":{}}`,
  `{"hints":x}`,
  `{"hints":1`,
  `{"hints:1}}`,
  "",
]

test "whatever is wrong with an entry, the next save keeps those on both sides, and the old text" {
  set_time_limit(120s)
  tab = open_tab("/")
  tab.set_frame_rate(1)
  before = `{"entries":{"pool-3":{"notes":{"crossed":[{"fish":0,"cell":33}]},"hints":2},`
  after = `"maze-7":{"standing":"unaided"}}}`
  for entry in bad_entries {
    save = before + `"pool-2":` + entry + "," + after
    tab.store(:local, "logbook", save)
    tab.store(:local, "logbook.unread", none)
    tab.reload()
    play(tab, :undo)
    var kept = saved_by(tab).entries

    // An entry that only lacks its closing brace can still be read.
    expect kept.has("pool-2") == (entry == `{"hints":1`)
    kept.retain((code, _) => code != "pool-1" and code != "pool-2")
    expect kept == json.decode<Logbook>(before + after).entries
    expect tab.stored(:local, "logbook.unread") == save
  }
}

test "a tab that's open when the save is damaged says so, and keeps what it had read" {
  set_time_limit(120s)
  damaged = each("not json", `{"entries":{"pool-1":{"notez":{}}}}`)
  tab = open_tab("/")
  tab.set_storage_full(each(false, true))
  sweep(tab, "C1")
  tab.set_storage_full(false)
  tab.store(:local, "logbook", damaged, is_heard: each(true, false))
  sweep(tab, "C2")
  expect tab.is_visible(notice)
  tab.reload()
  expect cards(tab)[0] == "29 homes left" and tab.stored(:local, "logbook.unread") == damaged
}

// Tide pool 1 has a star, and Tide pool 3 has D1 crossed out for Lemon.
const a_star_and_a_cross = `{"last":"pool-3","entries":{`
  + `"pool-1":{"notes":{"crossed":[],"placed":[{"fish":0,"cell":47},{"fish":1,"cell":38}]},`
  + `"hints":0,"standing":"unaided"},`
  + `"pool-3":{"notes":{"crossed":[{"fish":0,"cell":33}],"placed":[]},"hints":0,"standing":"started"}}}`

fn standing_of_pool_1(tab: BrowserTab) -> Text {
  tab.click("Tide pool 3")
  label = tab.name_of(css("dialog a[href$=pool-1]"))
  tab.press("escape")
  label.replace("Tide pool 1, ", "")
}

test "a damaged name for the entries gets the notice, and costs no reef" {
  set_time_limit(120s)
  tab = open_tab("/?reef=pool-1")
  solve(tab)
  tab.visit("/?reef=pool-3")
  sweep(tab, "D1")
  expect tab.stored(:local, "logbook") == a_star_and_a_cross
  damaged = a_star_and_a_cross.replace("entries", "entrias")
  tab.store(:local, "logbook", damaged, is_heard: false)
  tab.reload()
  expect tab.is_visible(notice) and cards(tab)[0] == "30 homes left"
  expect standing_of_pool_1(tab) == "solved without hints"
  sweep(tab, "D2")
  tab.reload()
  expect not tab.is_visible(notice) and cards(tab)[0] == "29 homes left"
  expect standing_of_pool_1(tab) == "solved without hints"
  expect tab.stored(:local, "logbook.unread") == damaged
}

test "a damaged name in an entry, or a damaged code, gets the notice and costs just that reef" {
  set_time_limit(120s)
  (right, wrong, standing, homes) = each(
    (`"standing":"unaided"`, `"standinh":"unaided"`, "not started", 30),
    (`"pool-1"`, `"poom-1"`, "not started", 30),
    (`"pool-3":{"notes"`, `"pool-3":{"notez"`, "solved without hints", 31),
  )

  tab = open_with(a_star_and_a_cross.replace(right, wrong))
  expect tab.is_visible(notice) and cards(tab)[0] == "{homes} homes left"
  expect standing_of_pool_1(tab) == standing
}

const not_saved = "Your changes couldn't be saved on this device."

test "the game goes on when nothing can be saved" {
  tab = open_tab("/")
  tab.set_storage_full(true)
  sweep(tab, "C1")
  sweep(tab, "C2")
  expect cards(tab)[0] == "29 homes left"
}

test "a tab whose save failed saves again once there's room, beside another tab's reef" {
  set_time_limit(120s)
  first = open_tab("/?reef=pool-1")
  first.set_storage_full(true)
  sweep(first, "C1")
  expect first.is_visible(not_saved)
  first.set_storage_full(false)
  second = open_tab("/?reef=pool-3")
  sweep(second, "D1")
  sweep(first, "C2")
  expect not first.is_visible(not_saved)
  for tab in [first, second] { tab.reload() }
  expect cards(first)[0] == "29 homes left" and cards(second)[0] == "30 homes left"
}

// The page takes hints on the first two reefs, and another tab on the last two.
type Event = hint | change_reef | fill_or_free | other_tab_hints(is_shared: Bool, is_heard: Bool)

const each_event: List<Event> = [
  :hint, :hint, :hint, :change_reef, :change_reef, :fill_or_free, :fill_or_free,
  :other_tab_hints(false, false), :other_tab_hints(false, true),
  :other_tab_hints(true, false), :other_tab_hints(true, true),
]

test "after any saves and failures, a change with room saves every tab's hints" {
  set_time_limit(120s)
  var events = each_event, rng = random.new(each(0..6))
  rng.shuffle(edit events)
  tab = open_tab("/")
  tab.set_frame_rate(1)
  var here = 1, is_full = false, hints = [0, 0, 0]
  for event in [Event.fill_or_free, :hint] + events {
    match event {
      :hint => if hints[here - 1] < 3 {
        tab.click("Hint")
        hints[here - 1] += 1
      }
      :change_reef => {
        tab.click("Tide pool {here}")
        here = 3 - here
        tab.click(css("dialog a[href$=pool-{here}]"))
      }
      :fill_or_free => is_full = not is_full
      :other_tab_hints(is_shared, is_heard) => {
        number = if is_shared { 2 } else { 3 }
        var theirs = saved_by(tab)
        theirs.count_hint(Dive { number })
        tab.set_storage_full(false)
        tab.store(:local, "logbook", json.encode(theirs), is_heard: is_heard)
        hints[number - 1] += 1
      }
    }

    tab.set_storage_full(is_full)
  }

  tab.set_storage_full(false)
  sweep(tab, "B2")
  shown = cards(tab)
  tab.reload()
  expect cards(tab) == shown
  expect [1, 2, 3].map(number => Int(saved_by(tab).entry(Dive { number }).hints)) == hints
}
