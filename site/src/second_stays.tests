// Whole games, played on the page, in which replies wear out and guests come back.
import test_tabs { BrowserTab, css, open_tab }
import ./owner {
  answer_the_three, mend_the_towels, pass_until, pass_week, reply, reply_about, the_three,
  wait_for_autumn,
}
import ./readings {
  card, flats, guests_reported, newest_authors, plaque, second_card, standing, stars_on, text_of,
}

with test_tabs

// Takes a Saturday's bookings, and leaves its report open.
fn take_bookings_on(tab: BrowserTab, date: Str) {
  pass_until(tab, date)
  tab.click("Take bookings")
}

test "three traditions on the first day wear out, and aren't enough to save the hotel" {
  set_time_limit(120s)
  tab = open_tab("/")
  answer_the_three(tab, :tradition)
  expect text_of(tab, ".slip time") == "17 July | 17 July | 17 July"
  take_bookings_on(tab, "17 July")
  expect tab.texts(css(".returns li"))
    == the_three.map(name => "{name} looked again, and stayed away.")
  tab.click("Read the reviews")
  expect tab.count(css(".slip, .second-stay")) == 0
  tab.click("Take bookings")
  expect guests_reported(tab) == 5
  tab.click("Read the reviews")
  wait_for_autumn(tab)
  expect plaque(tab) == flats and standing(tab) == ["2.0", "−£900"]
}

test "three guests who were lied to come back first, give one star and are refunded" {
  tab = open_tab("/")
  answer_the_three(tab, :deny)
  pass_until(tab, "17 July")
  expect text_of(tab, "#till") == "£1,200"
  tab.click("Take bookings")
  expect guests_reported(tab) == 10
  expect tab.texts(css(".report dd"))[..4] == ["£1,000", "£300", "£700", "£0"]
  tab.click("Read the reviews")
  expect newest_authors(tab)
    == the_three + ["Nigel Kowalski", "Siobhan Mudge", "Clive Haddad", "Mei Spratt"]
  for position, verdict in ["worse", "no different", "worse"] {
    review = second_card(the_three[position])
    expect stars_on(tab, review) == 1 and text_of(tab, "{review} .opening").contains(verdict)
  }

  expect text_of(tab, "#review-count") == "19 reviews" and standing(tab) == ["1.5", "£1,200"]
}

test "three guests whose promise was kept come back, pay, and give five stars" {
  tab = open_tab("/")
  answer_the_three(tab, :promise)
  pass_week(tab)
  mend_the_towels(tab)
  take_bookings_on(tab, "17 July")
  expect tab.texts(css(".returns li")) == the_three.map(name => "{name} came back.")
  expect not tab.is_visible("Refunds")
  tab.click("Read the reviews")
  expect the_three.map(name => stars_on(tab, second_card(name))) == [5, 5, 5]
  expect the_three.all(name => text_of(tab, "{second_card(name)} .opening").contains("better"))
  expect the_three.map(name => stars_on(tab, card(name))) == [2, 1, 2]
  expect text_of(tab, "#review-count") == "19 reviews" and standing(tab) == ["3.4", "£700"]
}

test "the same line has one wording in a second review, and another in a first" {
  tab = open_tab("/")
  answer_the_three(tab, :promise)
  pass_week(tab)
  mend_the_towels(tab)
  for _ in 0..2 { pass_week(tab) }
  (len, nigel) = (second_card("Len Okafor"), card("Nigel Kowalski"))
  expect newest_authors(tab).has("Nigel Kowalski")
  expect text_of(tab, "{len} h4") == "They actually fixed it"
  expect text_of(tab, "{nigel} h4") == "Well, I never"
  expect text_of(tab, "{len} .opening")
    == "Last time I was here, the towels had a nicer holiday than I did. This stay was better. I have had to throw away a whole speech."

  incident = "You can just walk up to a lounger and sit on it. Anyone can."
  (second, first) = (tab.texts(css("{len} .remark")), tab.texts(css("{nigel} .remark")))
  expect second.size == 1
    and second[0].ends_with("{incident} They kept their word. I may frame it.")
  expect first[0] == second[0].replace(". I may frame it.", ", which I did not see coming.")
}

test "a guest remembers a promise that's no longer on show, which nobody else has read" {
  tab = open_tab("/")
  reply(tab, "Promise a fix: Gareth Zielinski")
  for names in [
    ["Mei Prosser", "Philippa Rahman", "Comfort Yardley"],
    ["Len Jellicoe", "Fatima Kettle", "Hamish Lumb"],
  ] {
    pass_week(tab)
    for name in names { reply_about(tab, "Promise a fix: {name}", "the pipes") }
  }

  expect text_of(tab, "{card("Gareth Zielinski")} .reply small") == "3 July · no longer on show"
  pass_week(tab)
  (gareth, siobhan) = (second_card("Gareth Zielinski"), card("Siobhan Mudge"))
  for reviewer in ["Gareth Zielinski, second stay", "Siobhan Mudge"] {
    tab.click("Verified stay: {reviewer}")
  }

  expect text_of(tab, "{gareth} .receipt li").starts_with("Towels: read an old promise,")
  expect text_of(tab, "{siobhan} .receipt li").contains("Towels: was told nothing,")
  expect stars_on(tab, gareth) == 2 and text_of(tab, "{gareth} .refund") == "Refunded £100."
  expect text_of(tab, "#till") == "£1,400"

  // He booked by the six promises about the pipes, and not by his own.
  booked = tab.texts(css("{gareth} .receipt p"))[0]
  expect booked.starts_with("Booked on 17 July, with 6 replies on show.")
  expect not booked.contains("lounger")
}

test "a newer apology beats a remembered promise, and its subject still comes first" {
  tab = open_tab("/")
  reply(tab, "Promise a fix: Pauline Yardley")
  pass_week(tab)
  reply_about(tab, "Apologize: Comfort Yardley", "the towels")
  take_bookings_on(tab, "17 July")
  expect guests_reported(tab) == 9 and text_of(tab, ".returns") == "Pauline Yardley came back."
  tab.click("Read the reviews")
  pauline = second_card("Pauline Yardley")
  expect newest_authors(tab)[0] == "Pauline Yardley" and stars_on(tab, pauline) == 4
  tab.click("Verified stay: Pauline Yardley, second stay")
  lines = tab.texts(css(".receipt li span"))
  expect lines[0].starts_with("Towels: was warned,") and lines[1].starts_with("Pipes:")
  expect text_of(tab, ".receipt .points") == "−1 | +2" and tab.count(css(".refund")) == 0
  expect standing(tab) == ["2.5", "£1,400"]
}

test "a lucky guest goes looking, and a reply to a second review brings nobody back" {
  set_time_limit(120s)
  tab = open_tab("/")
  reply(tab, "Deny it: Len Okafor")
  pass_week(tab)
  expect stars_on(tab, card("Trevor Whelk")) == 4
  reply_about(tab, "Deny it: Trevor Whelk", "the towels")
  pass_until(tab, "24 July")
  tab.click("Deny it: Len Okafor")
  expect text_of(tab, ".second-look").starts_with("Len won't look again.")
  tab.click("Post reply")
  expect text_of(tab, "{card("Len Okafor")} .reply small") == "3 July · no longer on show"
  expect text_of(tab, "{second_card("Len Okafor")} .reply small").starts_with("24 July")
  expect text_of(tab, ".caller b") == "Trevor Whelk"

  tab.reload()
  tab.click("Take bookings")
  expect text_of(tab, ".returns") == "Trevor Whelk came back, and was refunded £100."
  tab.click("Read the reviews")
  expect stars_on(tab, second_card("Trevor Whelk")) == 1
  take_bookings_on(tab, "7 August")
  expect tab.count(css(".returns")) == 0 and guests_reported(tab) == 4
  tab.click("Read the reviews")
  expect text_of(tab, "#review-count") == "30 reviews" and standing(tab) == ["1.6", "£1,300"]
}

test "nobody looks again for a reply that was taken back, or that came too late" {
  set_time_limit(120s)
  tab = open_tab("/")
  reply(tab, "Deny it: Len Okafor")
  expect text_of(tab, ".caller :is(b, time)") == "Len Okafor | 17 July"
  tab.click("Take back the reply to Len Okafor")
  expect tab.count(css(".caller")) == 0
  take_bookings_on(tab, "17 July")
  expect tab.count(css(".returns")) == 0
  tab.click("Read the reviews")

  pass_until(tab, "4 September")
  reply(tab, "Deny it: Len Okafor")
  pass_week(tab)
  tab.click("Deny it: Gareth Zielinski")
  expect text_of(tab, ".second-look").starts_with("Gareth won't look again")
  tab.click("Post reply")
  expect text_of(tab, ".caller :is(b, time)") == "Len Okafor | 18 September"

  // Autumn counts Len once, though the register has him twice.
  pass_week(tab)
  reply(tab, "Deny it: Rosalind Pickering")
  expect text_of(tab, ".slip time") == "2 October | 25 September | 18 September"
  pass_week(tab)
  expect tab.count(css(".caller")) == 0 and tab.count(css(".second-stay")) == 1
  tab.click("Progress")
  expect tab.texts(css(".totals dd"))[1] == "{tab.count(css(".room[data-tribe]")) - 1}"
}

// Len Jellicoe reads an old promise about the towels, and is answered about the pipes. That promise
// has worn out by the time that he's due back.
fn open_on_the_day_that_len_returns() -> BrowserTab {
  tab = open_tab("/")
  reply(tab, "Promise a fix: Len Okafor")
  pass_until(tab, "17 July")
  reply_about(tab, "Apologize: Len Jellicoe", "the pipes")
  pass_until(tab, "31 July")
  tab
}

// The line about the towels in a Verified stay, with its points.
fn towels_line(tab: BrowserTab, reviewer: Str) -> Text {
  tab.click("Verified stay: {reviewer}")
  tab.texts(css("{card(reviewer)} .receipt li", showing: "Towels:"))[0]
}

test "a guest who called one promise old doesn't take the next for the first" {
  tab = open_on_the_day_that_len_returns()
  reply(tab, "Promise a fix: Gareth Zielinski")
  pass_week(tab)
  (first, second) = (card("Len Jellicoe"), second_card("Len Jellicoe"))
  expect (stars_on(tab, first), stars_on(tab, second)) == (1, 3)
  expect text_of(tab, "{first} .remark").contains("That promise is getting old.")
  expect towels_line(tab, "Len Jellicoe, second stay").ends_with(" 0")
  expect standing(tab) == ["2.0", "£1,400"]
  expect text_of(tab, "{second} .remark").contains("A fix is promised, so I am counting to ten.")
}

test "Verified stay doesn't say that a guest was told nothing of what they had read about" {
  tab = open_on_the_day_that_len_returns()
  pass_week(tab)
  expect stars_on(tab, second_card("Len Jellicoe")) == 3
  expect standing(tab) == ["1.9", "£1,200"]
  expect towels_line(tab, "Len Jellicoe").starts_with("Towels: read an old promise,")
  line = towels_line(tab, "Len Jellicoe, second stay")
  expect line.ends_with(" −2")
  expect line.starts_with("Towels: read nothing about it for this stay,")
}
