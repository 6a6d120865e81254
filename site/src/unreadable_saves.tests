// What the page does with a save that it can't read.
import json
import test_tabs { BrowserTab, css, open_tab }
import ./owner {
  open_in_week_two, open_save, pass_week, rename_button, reply, reply_to_newest, start_afresh,
  store_save, ways_to_save,
}
import ./readings { save_of, text_of }
import ./rules/diary { Diary, Move }
import ./rules/editions { newest_edition }

with test_tabs

const later_edition =
  `{"seed":77,"edition":"fourth","past":[[],[]],"today":[],"won":["honest","notorious"]}`

const later_move = `{"seed":77,"edition":"third","past":[[{"paint":"pink"}],[]],"today":[],`
  + `"won":["honest","notorious"]}`

const readable = `{"seed":1959,"edition":"third","past":[[],[]],"today":[],"won":["honest"]}`

fn has_notice(tab: BrowserTab) -> Bool {
  notice = text_of(tab, "main [role=alert]")
  notice.contains("can't read your saved game") and notice.contains("reload")
}

test "a page that's opened on a later version's save says so, and leaves it alone" {
  save = each(later_edition, later_move)
  tab = open_save(save)
  tab.click("Take bookings")
  expect save_of(tab) == save
  reply(tab, "Deny it: Len Okafor")
  for press in ["Cancel", "Start a new summer", "Repairs"] { tab.click(press) }
  expect has_notice(tab) and save_of(tab) == save
  tab.reload()
  expect has_notice(tab) and save_of(tab) == save
}

test "an open tab makes no move until another tab's save can be read" {
  tab = open_tab("/")
  reply(tab, "Call it a tradition: Len Okafor")
  pass_week(tab)
  tab.click(rename_button("Len Okafor"))
  tab.type("New name", "Towelgate")
  store_save(tab, later_edition)
  for press in ["Save", "Take bookings"] {
    tab.click(press)
    expect save_of(tab) == later_edition
  }

  expect has_notice(tab) and not text_of(tab, "body").contains("new game")
  store_save(tab, readable)
  expect not has_notice(tab) and text_of(tab, "#date") == "17 July"
  pass_week(tab)
  expect text_of(tab, "#date") == "24 July" and save_of(tab).contains(`"won":["honest"]`)
}

const cut_short = `{"seed":19`

test "a damaged save is given up only after a yes, and a copy of it is kept" {
  set_time_limit(120s)
  damaged = each(
    cut_short,
    "",
    `{"past": 7}`,
    `{"won":["honest","from_a_later_version"]}`,
    `{"won":["honest"],"pa`,
    `{"edition":"from_a_later_version"}`,
  )
  tab = open_save(damaged)
  tab.click("Start afresh")
  expect tab.has_text(css("dialog"), "The saved summer and its plaques will be lost.")
  tab.click("Cancel")
  expect has_notice(tab) and save_of(tab) == damaged

  start_afresh(tab)
  expect not has_notice(tab) and text_of(tab, "#date, #till") == "3 July | £600"
  expect save_of(tab).ends_with(`"edition":"third","past":[],"today":[],"won":[]}`)
  expect tab.count(css(".review")) == 4
  reply_to_newest(tab, :deny)
  tab.reload()
  expect tab.count(css(".reply")) == 1 and tab.stored(:local, "diary.unread") == damaged
}

test "while the storage is full, starting afresh says that it couldn't save, and changes nothing" {
  tab = open_save(cut_short)
  tab.set_storage_full(true)
  start_afresh(tab)
  expect tab.has_text(css("body"), "Your changes couldn't be saved on this device.")
  expect has_notice(tab) and save_of(tab) == cut_short
  tab.click("Take bookings")
  expect text_of(tab, "#date") == "3 July" and save_of(tab) == cut_short
}

test "starting afresh keeps nothing of the summer that an open tab last read" {
  (tab, other) = (open_save(readable), open_tab("/"))
  tab.click("Deny it: Len Okafor")
  store_save(tab, cut_short)
  expect has_notice(other)
  start_afresh(tab)
  expect save_of(tab).contains(`"won":[]`) and tab.count(css("#composer")) == 0
  expect not has_notice(other) and text_of(other, "#date") == "3 July"
}

test "a yes gives up only the save that was asked about" {
  (newer, is_heard) = (each(readable, later_edition), each(true, false))
  tab = open_save(cut_short)
  tab.click("Start afresh")
  store_save(tab, newer, is_heard: is_heard)
  tab.click("Lose them")
  expect save_of(tab) == newer and tab.has_text(css("body"), "The game has moved on in another tab")
}

test "a tab that missed the save's repair catches up, and doesn't offer to lose it" {
  tab = open_save(cut_short)
  store_save(tab, readable, is_heard: false)
  tab.click("Start afresh")
  expect tab.count(css("dialog[open]")) == 0 and save_of(tab) == readable
  expect not has_notice(tab) and text_of(tab, "#date") == "17 July"
}

test "a reply that's being written outlasts a spell of being unable to post it" {
  tab = open_save(readable)
  tab.click("Deny it: Len Okafor")
  store_save(tab, later_edition)
  for press in ["Post reply", "Take bookings"] { tab.click(press) }
  store_save(tab, readable)
  tab.click("Post reply")
  expect tab.count(css(".reply")) == 1
}

test "no press changes a save that can't be read, even in a tab that hasn't heard of it" {
  set_time_limit(120s)
  (presses, is_heard) = (each(ways_to_save), each(true, false))
  tab = open_in_week_two()
  for press in presses[..presses.size - 1] { tab.click(press) }
  later = save_of(tab).replace(json.encode(newest_edition), `"later"`)
  store_save(tab, later, is_heard: is_heard)
  tab.click(presses[presses.size - 1])
  expect save_of(tab) == later and tab.count(css("main [role=alert]")) == 1
}

test "a move replaces a save just when it can be read" (
  moves: [Move; 2],
  at: u16,
  damage: Text,
  is_cut: Bool,
) {
  set_time_limit(120s)
  whole = `{"seed":77,"edition":"third","won":["honest"],"today":` + json.encode(moves) + "}"
  kept = whole.first_bytes(at % (whole.size + 1))
  save = kept + damage + if is_cut { "" } else { whole[kept.size..] }
  tab = open_save(save)
  tab.click("Take bookings")
  expect (save_of(tab) != save) == (json.try_decode<Diary>(save) is not none)
}
