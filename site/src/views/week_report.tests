import test_tabs { css, open_tab, wait }
import ../owner { open_with_a_tradition, pass_week, reply, reply_to_newest, start_new_summer }
import ../readings { guests_reported, is_in_sight, standing, text_of }
import ../rules/booking { would_book }
import ../rules/diary { Diary }
import ../rules/samples { said }

with test_tabs

test "the report says who booked, why, and what that earned" {
  tab = open_tab("/")
  open_with_a_tradition(tab)
  tab.click("Take bookings")
  expect text_of(tab, ".report h2") == "52 people read your page, and 9 booked"
  expect tab.texts(css(".drawn p")) == [
    "4 early risers and 1 hopeless romantic fell for The Dawn Towel Dash",
    "2 bargain hunters fell for They do scream a bit",
    "2 families needed no persuading",
  ]
  expect guests_reported(tab) == 9 and tab.count(css(".lodger")) == 9
  expect text_of(tab, ".repelled") == "Of those who stayed away, 32 winced at The Dawn Towel Dash."

  // The scores are 2, 2, 1 and 2, and then 3, 3, 5 and 4.
  expect tab.texts(css(".report dd")) == ["£900", "£700", "£200", "1.8 → 2.8"]
  expect text_of(tab, "#till") == "£800"

  tab.hover(css(".drawn li:first-child .faces > :first-child"))
  wait(1s)
  expect text_of(tab, "[role=tooltip]") == "Ingrid Vance, from Dorking"
}

test "a double click passes one week, and leaves its report open" {
  tab = open_tab("/")
  tab.double_click("Take bookings")
  expect text_of(tab, "#date") == "10 July" and tab.is_visible("Read the reviews")
}

test "an unposted reply isn't lost without asking, and is never posted by accident" {
  tab = open_tab("/")
  tab.click("Deny it: Pauline Yardley")
  tab.click("Repairs")
  tab.click("Take bookings")
  tab.click("Go back")
  expect text_of(tab, "#date") == "3 July" and tab.is_visible("Post reply")
  tab.click("Take bookings")
  tab.click("Throw it away")
  expect text_of(tab, "#date") == "10 July" and tab.count(css("#composer, .reply")) == 0
}

test "two tabs that end the same day pass one week between them" {
  (tab, other) = (open_tab("/"), open_tab("/"))
  tab.click("Deny it: Pauline Yardley")
  tab.click("Take bookings")
  other.click("Take bookings")
  tab.click("Throw it away")
  expect text_of(tab, "#date") == "10 July" and text_of(other, "#date") == "10 July"
}

test "a thin week is reported as a loss" {
  tab = open_tab("/")

  // With no replies, the third week is the first that has fewer than seven guests.
  for _ in 0..2 { pass_week(tab) }
  tab.click("Take bookings")
  guests = guests_reported(tab)
  expect tab.texts(css(".report dt"))[2] == "Loss"
  expect tab.texts(css(".report dd"))[2] == "£{700 - 100 * guests}"
}

test "a week in which nobody books has only the bills, and no reviews" {
  tab = open_tab("/")
  for name in ["Len Okafor", "Rosalind Pickering"] { reply(tab, "Deny it: {name}") }
  reply(tab, "Call it a tradition: Gareth Zielinski")
  tab.click("Take bookings")
  expect text_of(tab, ".report h2") == "52 people read your page, and nobody booked"
  expect text_of(tab, ".report dt") == "Takings | Bills | Loss | Rating"
  expect text_of(tab, ".report dd") == "£0 | £700 | £700 | 1.8 → 1.8"
  tab.click("Read the reviews")
  expect standing(tab) == ["1.8", "−£100"]
  expect text_of(tab, ".feed section:first-of-type > *")
    == "Posted 10 July | Nobody stayed, so nobody complained."
}

test "a full week's report counts those who were too late" {
  tab = open_tab("/")
  for _ in 0..3 { reply_to_newest(tab, :deny) }
  tab.click("Take bookings")
  denials = List.filled(3, said(:deny, :towels))
  var diary = Diary()
  diary.apply(:end_day, diary.saturday())
  willing = diary.replay().weeks[1].readers.count(reader => would_book(reader.tastes, denials))
  expect text_of(tab, ".report h2")
    == "52 people read your page, and {willing} wanted your 10 rooms"
}

test "a question that's left open doesn't pass a week of a summer that another tab has begun" {
  (tab, other) = (open_tab("/"), open_tab("/"))
  tab.click("Deny it: Pauline Yardley")
  tab.click("Take bookings")
  start_new_summer(other)
  tab.click("Throw it away")
  expect text_of(other, "#date") == "3 July"
}

test "the keyboard can find out who each new guest is, as the mouse can" {
  tab = open_tab("/")
  open_with_a_tradition(tab)
  tab.click("Take bookings")

  // The faces come just before the button that has the focus, and there are nine.
  for _ in 0..9 { tab.press("shift+tab") }
  wait(1s)
  expect text_of(tab, "[role=tooltip]") == "Ingrid Vance, from Dorking"
}

test "the report names who came back, and its figures add up to the till's change" {
  tab = open_tab("/")
  for name in ["Len Okafor", "Rosalind Pickering"] { reply(tab, "Deny it: {name}") }
  for _ in 0..2 {
    tab.click("Take bookings")
    expect tab.count(css(".returns")) == 0 and not tab.is_visible("Refunds")
    tab.click("Read the reviews")
  }

  before = text_of(tab, "#till")
  tab.click("Take bookings")
  expect tab.texts(css(".returns li")) == [
    "Len Okafor came back, and was refunded £100.",
    "Rosalind Pickering came back, and was refunded £100.",
  ]
  expect text_of(tab, ".report dt") == "Takings | Refunds | Bills | Profit | Rating"
  expect tab.texts(css(".report dd"))[..4] == ["£1,000", "£200", "£700", "£100"]
  expect (before, text_of(tab, "#till")) == ("£1,200", "£1,300")

  // The rank brings 48 readers, and these two are extra.
  expect text_of(tab, ".report h2").starts_with("50 people read your page")
}

test "on a small screen, a report opens at its heading, and the rest is a scroll away" {
  set_time_limit(120s)
  (width, height) = each((360, 640), (390, 664), (844, 390))
  tab = open_tab("/")
  tab.resize(width, height)
  reply(tab, "Call it a tradition: Len Okafor")
  reply(tab, "Apologize: Rosalind Pickering")
  reply(tab, "Promise a fix: Gareth Zielinski")
  for week in 1..=3 {
    tab.click("Take bookings")
    wait(1s)
    expect is_in_sight(tab, ".report hgroup", height)
    if week == 3 {
      expect text_of(tab, ".report h2") == "55 people read your page, and 8 booked"
    }

    if week > 1 {
      tab.scroll_by(css(".report"), 0.0, 2000.0)
      wait(1s)
      expect [".report dl", ".report > .primary"].all(part => is_in_sight(tab, part, height))
    }

    tab.press("enter")
    expect tab.count(css(".report")) == 0
  }
}
