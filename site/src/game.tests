// Saving, above all when another tab has moved on.
import json
import test_tabs { css, open_tab }
import ./owner {
  open_in_week_two, open_save, open_with_a_tradition, pass_week, play_another_summer, reply,
  store_save, wait_for_autumn, ways_to_save,
}
import ./readings { save_of, text_of }

with test_tabs

type Elsewhere = next_week | other_summer

// What another tab might save next. The other summer has got to the same day, and its seed gives
// its guests the same ids, so nothing but the seed tells it from this one.
fn moved_on(save: Str, elsewhere: Elsewhere) -> Text {
  if elsewhere == :other_summer { return save.replace(`"seed":1959`, `"seed":11959`) }
  other = open_save(save, browser: "elsewhere")
  pass_week(other)
  save_of(other)
}

test "a press changes only the Saturday that the owner was looking at" {
  set_time_limit(120s)
  (presses, elsewhere) = (each(ways_to_save), each(Elsewhere.all))
  tab = open_in_week_two()
  for press in presses[..presses.size - 1] { tab.click(press) }

  // A tab that was frozen misses the news. One with a question open hears it, but has asked.
  is_heard = tab.count(css("dialog[open]")) > 0 and each(true, false)
  newer = moved_on(save_of(tab), elsewhere)
  expect newer != save_of(tab)
  store_save(tab, newer, is_heard: is_heard)
  tab.click(presses[presses.size - 1])
  expect save_of(tab) == newer
  expect tab.has_text(css("body"), "The game has moved on in another tab")

  // The tab has caught up, so the owner can carry on.
  expect tab.texts(css("#date, #till, .tally")) == open_tab("/").texts(css("#date, #till, .tally"))
}

test "a move that the rules refuse, since another tab got there first, says why" {
  tab = open_in_week_two()
  other = open_save(save_of(tab), browser: "elsewhere")
  reply(other, "Deny it: Rosalind Pickering")
  store_save(tab, save_of(other), is_heard: false)
  reply(tab, "Apologize: Rosalind Pickering")
  expect tab.has_text(css("body"), "That review already has a reply.")
  expect save_of(tab) == save_of(other)
}

// No claim covers the closure that saves, which could put any diary in place of the saved one.
test "in a later summer, every press is saved, and none loses a plaque or an earlier week" {
  presses = each(ways_to_save)
  tab = open_in_week_two()
  store_save(tab, save_of(tab).replace(`"won":[]`, `"won":["honest"]`))
  before = json.decode<Diary>(save_of(tab))
  for press in presses { tab.click(press) }
  after = json.decode<Diary>(save_of(tab))
  expect after != before and after.won == [:honest]
  expect presses.has("Start again")
    or (after.seed == before.seed and after.past[0] == before.past[0])
}

test "a tab that still shows autumn doesn't erase the summer that has begun since" {
  tab = open_tab("/")
  pass_week(tab)
  under_way = moved_on(save_of(tab), :other_summer)
  wait_for_autumn(tab)
  store_save(tab, under_way, is_heard: false)
  play_another_summer(tab)
  expect save_of(tab) == under_way
}

test "a report or a draft doesn't carry over into another summer" {
  (press, left_open) =
    each(("Take bookings", ".report"), ("Deny it: Rosalind Pickering", "#composer"))
  tab = open_in_week_two()
  tab.click(press)
  expect tab.count(css(left_open)) == 1
  store_save(tab, moved_on(save_of(tab), :other_summer))
  expect tab.count(css(left_open)) == 0
}

test "the game goes on when the browser can't save it" {
  tab = open_tab("/")
  tab.set_storage_full(true)
  open_with_a_tradition(tab)
  pass_week(tab)
  expect text_of(tab, "#date") == "10 July" and tab.count(css(".reply")) == 3
}
