import json
import test_tabs { BrowserTab, css, open_tab }
import ./owner { open_save, pass_week, play_another_summer, reply, store_save, wait_for_autumn }
import ./readings { save_of }
import ./rules/editions { Edition, newest_edition }

with test_tabs

fn edition_of(tab: BrowserTab) -> Edition { json.decode<Diary>(save_of(tab)).edition }

// The second Saturday, with a reply to take back or rename, and enough in the till for a porter.
fn open_in_week_two() -> BrowserTab {
  tab = open_tab("/")
  for name in ["Pauline Yardley", "Gareth Zielinski"] { reply(tab, "Promise a fix: {name}") }
  pass_week(tab)
  reply(tab, "Call it a tradition: Len Okafor")
  tab
}

type Elsewhere = next_week | other_summer

// What another tab might save next. The other summer has got to the same day, and its seed gives
// its guests the same ids, so nothing but the seed tells it from this one.
fn moved_on(save: Str, elsewhere: Elsewhere) -> Text {
  if elsewhere == :other_summer { return save.replace(`"seed":1959`, `"seed":11959`) }
  other = open_save(save, browser: "elsewhere")
  pass_week(other)
  save_of(other)
}

// Every way to change the save, as the presses that it takes.
const changes: List<List<Text>> = [
  ["Apologize: Rosalind Pickering", "Post reply"],
  ["Take back the reply to Len Okafor"],
  ["Rename the tradition in the reply to Len Okafor", "Save"],
  ["Repairs", "Pay £800: Hire a night porter"],
  ["Take bookings"],
  ["Apologize: Rosalind Pickering", "Take bookings", "Throw it away"],
  ["Start a new summer", "Start again"],
]

test "a press changes only the Saturday that the owner was looking at" {
  set_time_limit(120s)
  (presses, elsewhere) = (each(changes), each(Elsewhere.all))
  tab = open_in_week_two()
  for press in presses[..presses.size - 1] { tab.click(press) }

  // A tab that was frozen misses the news. One with a question open hears it, but has asked.
  is_heard = tab.count(css("dialog[open]")) > 0 and each(true, false)
  newer = moved_on(save_of(tab), elsewhere)
  expect newer != save_of(tab)
  store_save(tab, newer, is_heard: is_heard)
  tab.click(presses[presses.size - 1])
  expect save_of(tab) == newer
  expect tab.has_text(css("body"), "The game has moved on in another tab")

  // The tab has caught up, so the owner can carry on.
  expect tab.texts(css("#date, #till, .tally")) == open_tab("/").texts(css("#date, #till, .tally"))
}

// No claim covers the closure that saves, which could put any diary in place of the saved one.
test "in a later summer, every press is saved, and none loses a plaque or an earlier week" {
  presses = each(changes)
  tab = open_in_week_two()
  store_save(tab, save_of(tab).replace(`"won":[]`, `"won":["honest"]`))
  before = json.decode<Diary>(save_of(tab))
  for press in presses { tab.click(press) }
  after = json.decode<Diary>(save_of(tab))
  expect after != before and after.won == [:honest]
  expect presses.has("Start again")
    or (after.seed == before.seed and after.past[0] == before.past[0])
}

test "no press changes a save that can't be read, even in a tab that hasn't heard of it" {
  set_time_limit(120s)
  (presses, is_heard) = (each(changes), each(true, false))
  tab = open_in_week_two()
  for press in presses[..presses.size - 1] { tab.click(press) }
  later = save_of(tab).replace(json.encode(newest_edition), `"later"`)
  store_save(tab, later, is_heard: is_heard)
  tab.click(presses[presses.size - 1])
  expect save_of(tab) == later and tab.count(css("main [role=alert]")) == 1
}

test "a move replaces a save just when it can be read" (
  moves: [Move; 2],
  at: u16,
  damage: Text,
  is_cut: Bool,
) {
  set_time_limit(120s)
  whole = `{"seed":77,"edition":"third","won":["honest"],"today":` + json.encode(moves) + "}"
  kept = whole.first_bytes(at % (whole.size + 1))
  save = kept + damage + if is_cut { "" } else { whole[kept.size..] }
  tab = open_save(save)
  tab.click("Take bookings")
  expect (save_of(tab) != save) == (json.try_decode<Diary>(save) is not none)
}

test "a first visit begins under the newest rules, and so does starting afresh" {
  is_damaged = each(false, true)
  tab = if is_damaged { open_save(`{"past": 7}`) } else { open_tab("/") }
  if is_damaged { owner.start_afresh(tab) }
  pass_week(tab)
  expect edition_of(tab) == newest_edition
}

test "an old summer keeps its rules through every press, until a new summer begins" {
  presses = each(changes)
  tab = open_in_week_two()
  store_save(tab, save_of(tab).replace(`"edition":` + json.encode(newest_edition) + ",", ""))
  expect not save_of(tab).contains("edition")
  tab.reload()
  for press in presses { tab.click(press) }
  expect edition_of(tab) == if presses.has("Start again") { newest_edition } else { :first }
}

test "a tab that still shows autumn doesn't erase the summer that has begun since" {
  tab = open_tab("/")
  pass_week(tab)
  under_way = moved_on(save_of(tab), :other_summer)
  wait_for_autumn(tab)
  store_save(tab, under_way, is_heard: false)
  play_another_summer(tab)
  expect save_of(tab) == under_way
}

test "a report or a draft doesn't carry over into another summer" {
  (press, left_open) =
    each(("Take bookings", ".report"), ("Deny it: Rosalind Pickering", "#composer"))
  tab = open_in_week_two()
  tab.click(press)
  expect tab.count(css(left_open)) == 1
  store_save(tab, moved_on(save_of(tab), :other_summer))
  expect tab.count(css(left_open)) == 0
}
