// Which edition of the rules a summer gets, and how the page plays one of an older edition. The
// saves here are just as earlier versions wrote them, so never change their text.
import json
import test_tabs { BrowserTab, css, open_tab }
import ./owner {
  deny_the_lift_until, open_in_week_two, open_save, open_second_edition, pass_week,
  play_another_summer, rename, reply, reply_to_newest, start_afresh, store_save, ways_to_save,
}
import ./readings { beloved, flats, plaque, save_of, standing, text_of, things_work }
import ./rules/diary { Diary }
import ./rules/editions { Edition, newest_edition }

with test_tabs

fn edition_of(tab: BrowserTab) -> Edition { json.decode<Diary>(save_of(tab)).edition }

test "a first visit begins under the newest rules, and so does starting afresh" {
  is_damaged = each(false, true)
  tab = if is_damaged { open_save(`{"past": 7}`) } else { open_tab("/") }
  if is_damaged { start_afresh(tab) }
  pass_week(tab)
  expect edition_of(tab) == newest_edition
}

test "an old summer keeps its rules through every press, until a new summer begins" {
  presses = each(ways_to_save)
  tab = open_in_week_two()
  store_save(tab, save_of(tab).replace(`"edition":` + json.encode(newest_edition) + ",", ""))
  expect not save_of(tab).contains("edition")
  tab.reload()
  for press in presses { tab.click(press) }
  expect edition_of(tab) == if presses.has("Start again") { newest_edition } else { :first }
}

// The first edition's page wrote these two saves, during the summer of `deny_the_lift_until` and at
// its end.
const old_save_in_august = `{"seed":1959,"past":[[],[],[],[],[],[]],"today":[],"won":[]}`

const old_save_in_autumn = `{"seed":1959,"past":[[],[],[],[],[],[],`
  + `[{"reply":{"review":2602,"quirk":"lift","stance":"deny","wording":0}}],`
  + `[{"reply":{"review":2701,"quirk":"lift","stance":"deny","wording":1}},`
  + `{"reply":{"review":2700,"quirk":"lift","stance":"deny","wording":2}},`
  + `{"reply":{"review":2690,"quirk":"lift","stance":"deny","wording":3}}],`
  + `[],[],[],[]],"today":[],"won":[]}`

test "a summer from the first edition is played to its end under that edition's rules" {
  set_time_limit(120s)
  tab = open_save(old_save_in_august)
  deny_the_lift_until(tab, "11 September", should_reload: true)
  expect text_of(tab, "#known-for") == things_work
  deny_the_lift_until(tab, "25 September", should_reload: true)
  expect plaque(tab) == things_work and standing(tab) == ["1.9", "£1,100"]
}

test "a first-edition plaque stays on the shelf, and the same moves don't win it next summer" {
  set_time_limit(120s)
  tab = open_save(old_save_in_autumn)
  expect plaque(tab) == things_work and standing(tab) == ["1.9", "£1,100"]
  play_another_summer(tab)
  tab.reload()

  // The new summer's readers are random, so this brings back the first summer's.
  save = save_of(tab)
  seed = json.parse(save).at("seed").int()
  store_save(tab, save.replace("{seed}", "1959"))
  deny_the_lift_until(tab, "11 September")
  expect text_of(tab, "#known-for") == "Flawless, according to the management"
  deny_the_lift_until(tab, "25 September")
  expect plaque(tab) == flats and standing(tab) == ["1.7", "−£700"]
  expect tab.texts(css(".won")) == [things_work, flats]
}

// The second edition's page wrote this on 10 July.
const save_of_three_traditions = `{"seed":1959,"edition":"second","past":[[`
  + `{"reply":{"review":1962,"quirk":"towels","stance":"tradition","wording":0,"name":"The Dawn Towel Dash"}},`
  + `{"reply":{"review":1961,"quirk":"towels","stance":"tradition","wording":1,"name":"The Dawn Towel Dash"}},`
  + `{"reply":{"review":1960,"quirk":"towels","stance":"tradition","wording":2,"name":"The Dawn Towel Dash"}}`
  + `]],"today":[],"won":[]}`

test "a second-edition summer's replies last until autumn, and the next summer's wear out" {
  set_time_limit(120s)
  tab = open_save(save_of_three_traditions)
  while tab.is_visible("Take bookings") {
    if tab.is_visible("Read the reviews") { tab.click("Read the reviews") }
    tab.click("Take bookings")
    expect tab.count(css(".slip")) == 3
    expect tab.count(css(".until, #second-looks, .returns, .second-stay, .ending")) == 0
  }

  expect not text_of(tab, "body").contains(beloved)
  tab.click("Close for the winter")
  expect plaque(tab) == beloved and standing(tab) == ["3.2", "£3,100"]

  play_another_summer(tab)
  reply_to_newest(tab, :deny)
  expect text_of(tab, ".slip time") == "17 July" and text_of(tab, ".caller time") == "17 July"
}

const second_edition_save = `{"seed":1959,"edition":"second","past":[],"today":[`
  + `{"reply":{"review":1962,"quirk":"towels","stance":"tradition","wording":0,"name":"The Dawn Towel Dash"}},`
  + `{"reply":{"review":1961,"quirk":"towels","stance":"tradition","wording":1,"name":"The Dawn Towel Dash"}},`
  + `{"reply":{"review":1960,"quirk":"towels","stance":"tradition","wording":2,"name":"The Dawn Towel Dash"}}`
  + `],"won":[]}`

test "a second-edition summer's tradition can be renamed, until the hotel closes" {
  set_time_limit(120s)
  derby = "The Towel Derby"
  tab = open_save(second_edition_save)
  rename(tab, "Rosalind Pickering", derby)
  while tab.is_visible("Take bookings") {
    expect tab.count(css(".slip button")) == 3
    pass_week(tab)
    expect text_of(tab, ".slip q") == "{derby} | {derby} | {derby}"
  }

  expect tab.count(css(".slip button")) == 0
  expect plaque(tab) == beloved and standing(tab) == ["3.2", "£3,100"]
}

test "in the second edition a reply has no last Saturday, and stays on show" {
  tab = open_second_edition()
  reply(tab, "Deny it: Pauline Yardley")
  for _ in 0..3 { pass_week(tab) }
  expect tab.count(css(".slip")) == 1 and tab.count(css(".until")) == 0
  expect text_of(tab, ".reply small") == "3 July · on show"
  expect text_of(tab, "#board .hint") == "Readers see only your 6 newest, and book by them."
}

test "in the second edition, no list or form speaks of looking again" {
  tab = open_second_edition()
  tab.click("Deny it: Len Okafor")
  expect not text_of(tab, "body").contains("look again")
}

test "in the second edition, the memo has nothing on replies wearing out or guests coming back" {
  tab = open_second_edition()
  expect tab.count(css(".memo p")) == 2
  pass_week(tab)
  expect not text_of(tab, ".memo").contains("on show")
}
