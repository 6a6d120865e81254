import test_tabs { BrowserTab, css, open_tab, wait }
import ./owner {
  answer_the_three, open_with_a_tradition, pass_week, rename_button, reply, reply_to_newest,
  store_save, wait_for_autumn,
}
import ./readings {
  beloved, card, is_in_sight, near_the_sea, newest_authors, standing, stars_on, text_of,
}
import ./rules/replies { Stance }

with test_tabs

test "the season opens on four furious reviews" {
  tab = open_tab("/")
  expect tab.texts(css("#date")) == ["3 July"] and tab.texts(css("#till")) == ["£600"]
  expect tab.count(css(".review")) == 4
  expect tab.texts(css(".review h4"))[0] == "WHO IS DOING THIS"

  // The scores are 1, 2, 2 and 2, so this is a tie that rounds up.
  expect tab.texts(css("#rating")) == ["1.8"]
  expect tab.texts(css(".tally .count")) == ["0", "0", "0", "3", "1"]
  expect tab.count(css(".tally li:nth-child(4) .meter > [style*='75%']")) == 1
  expect tab.count(css(".remark")) == 6 and tab.count(css(".remark.glad")) == 1
  expect tab.texts(css("#rank")) == ["No. 8 of 9 places to stay in Sandling-on-Sea"]
}

test "the first week plays just as the README shows it" {
  tab = open_tab("/")
  answer_the_three(tab, :tradition)
  tab.click("Take bookings")
  expect text_of(tab, ".report h2") == "52 people read your page, and 12 wanted your 10 rooms"
  expect text_of(tab, ".report dt") == "Takings | Bills | Profit | Rating"
  expect text_of(tab, ".report dd") == "£1,000 | £700 | £300 | 1.8 → 2.8"
  tab.click("Read the reviews")
  expect standing(tab) == ["2.8", "£900"]
  ingrid = card("Ingrid Vance")
  expect stars_on(tab, ingrid) == 4 and text_of(tab, "{ingrid} h4") == "The Wimbledon of towels"

  tab.click("Repairs")
  expect text_of(tab, ".job:has(.warning) b") == "Hire a night porter"
  expect text_of(tab, ".job .warning") == "Guests are being told that this is a tradition."

  tab.click("Guests")
  tab.click("Guest")
  guests = tab.texts(css(".register tbody td:first-child"))
  expect guests.size == 14 and guests == guests.sorted()
  expect (guests[0], guests[13]) == ("Gareth Zielinski", "Siobhan Prosser")
}

test "the listing changes to suit the guests who have come to love the place" {
  tab = open_tab("/")
  expect tab.texts(css("#known-for")) == [near_the_sea]
  open_with_a_tradition(tab)
  for _ in 0..4 { pass_week(tab) }
  expect tab.texts(css("#known-for")) == [beloved]
}

test "a week's reviews go above the old ones, and are still there after a reload" {
  tab = open_tab("/")
  pass_week(tab)
  expect tab.texts(css(".feed h3")) == ["Posted 10 July", "Posted 3 July"]
  titles = tab.texts(css(".review h4"))
  expect titles.size > 4 and titles[titles.size - 4] == "WHO IS DOING THIS"
  tab.reload()
  expect tab.texts(css("#date")) == ["10 July"] and tab.texts(css(".review h4")) == titles
}

test "on a phone, every tab fits, and the replies on show have their own" {
  tab = open_tab("/")
  open_with_a_tradition(tab)
  pass_week(tab)
  tab.resize(360, 740)
  tab.click("Call it a tradition: Ingrid Vance")
  for section in ["Reviews", "Repairs", "Progress", "Guests", "On show"] {
    tab.click(section)
    expect not tab.overflows_horizontally(css("html"))
  }

  expect tab.count(css(".slip")) == 3
  tab.resize(1280, 800)
  expect tab.count(css(".slip")) == 3 and tab.is_visible("Post reply")
}

// Presses a button that opens a dialog, and closes that by Escape, from its far end.
fn expect_to_open_at_top(tab: BrowserTab, button: Str, height: Int) {
  tab.click(button)
  wait(1s)
  expect is_in_sight(tab, "dialog[open] h2", height)
  tab.scroll_by(css("dialog[open]"), 0.0, 2000.0)
  tab.press("escape")
  expect tab.count(css("dialog[open]")) == 0
}

test "on the smallest phones, every dialog of a summer opens at its heading" {
  set_time_limit(120s)
  (width, height) = each((320, 480), (568, 260))
  tab = open_tab("/")
  tab.resize(width, height)
  open_with_a_tradition(tab)
  tab.click("On show")
  expect_to_open_at_top(tab, rename_button("Pauline Yardley"), height)
  expect_to_open_at_top(tab, "Start a new summer", height)
  for _ in 0..12 { expect_to_open_at_top(tab, "Take bookings", height) }
  expect_to_open_at_top(tab, "Play another summer", height)
  store_save(tab, "damaged")
  expect_to_open_at_top(tab, "Start afresh", height)
}

test "on every screen, whatever has a tooltip can take the focus" {
  tab = open_tab("/")
  unreachable = css(":is([data-tip], [title]):not(button, a[href], input, select, [tabindex='0'])")
  open_with_a_tradition(tab)
  tab.click("Take bookings")
  expect tab.count(css("[data-tip]")) > 0 and tab.count(unreachable) == 0
  tab.click("Read the reviews")
  for press in [
    "Verified stay: Ingrid Vance",
    "Call it a tradition: Ingrid Vance",
    "Cancel",
    "Repairs",
    "Progress",
    "Guests",
  ] {
    tab.click(press)
    expect tab.count(unreachable) == 0
  }

  wait_for_autumn(tab)
  expect tab.count(unreachable) == 0
}

// This works from the stars on the page's cards, and by long division, so it shares no code with
// the rating that it checks.
fn expect_rating_to_match_cards(tab: BrowserTab) {
  counts = [5, 4, 3, 2, 1].map(stars => tab.count(css(".review .stars[aria-label^='{stars} out']")))
  reviews = counts.sum()
  total = 5 * counts[0] + 4 * counts[1] + 3 * counts[2] + 2 * counts[3] + counts[4]
  hundredths = 100 * total / reviews
  tenths = hundredths / 10 + (if hundredths % 10 >= 5 { 1 } else { 0 })
  expect reviews == tab.count(css(".review"))
    and text_of(tab, "#review-count") == "{reviews} reviews"
  expect text_of(tab, "#rating") == "{tenths / 10}.{tenths % 10}"
  expect tab.attribute(css(".overall .stars svg"), "width") == "{2 * tenths}"
  expect tab.texts(css(".tally .count")) == counts.map(count => "{count}")
}

fn pounds_in(text: Str) -> Int {
  text.replace("−", "-").replace("£", "").replace(",", "").to_int() else panic("not a sum of money")
}

test "all season, the rating is the rounded average of the cards, and reviewers are guests" {
  set_time_limit(120s)
  tab = open_tab("/")
  var ratings: List<Text> = [text_of(tab, "#rating")]
  for week in 0..12 {
    for _ in 0..2 { reply_to_newest(tab, Stance.all[week / 3]) }
    till_before = pounds_in(text_of(tab, "#till"))
    tab.click("Take bookings")
    reported = text_of(tab, ".report dl > :last-child dd")

    // The takings come first, and then the outgoings, the profit or loss, and the rating.
    figures = tab.texts(css(".report dd"))
    change = pounds_in(figures[0]) - figures[1..figures.size - 2].sum(text => pounds_in(text))
    expect pounds_in(text_of(tab, "#till")) == till_before + change
    expect pounds_in(figures[figures.size - 2]) == change.abs()

    tab.click(css(".report > .primary"))
    expect_rating_to_match_cards(tab)
    ratings.push(text_of(tab, "#rating"))
    expect reported == "{ratings[week]} → {ratings[week + 1]}"

    newest = newest_authors(tab)
    tab.click("Guests")
    expect tab.texts(css(".register tbody td:first-child"))[..newest.size] == newest
    tab.click("Reviews")
  }

  // Everywhere else that the page gives a rating, it gives the same one.
  tab.click("Progress")
  expect tab.texts(css(".figure")) == ratings and text_of(tab, ".ranking .ours b") == ratings[12]
  for place in [".plaque", ".ranking .ours"] {
    for (part, name) in [(".stars", "aria-label"), (".stars svg", "width")] {
      expect tab.attribute(css("{place} {part}"), name)
        == tab.attribute(css(".overall {part}"), name)
    }
  }
}

// Each card's author, title and words, and then their scores, from the oldest card's to the
// newest's.
fn posted(tab: BrowserTab) -> (List<Text>, List<Int>) {
  words = tab.texts(css(".review .author b, .review h4, .review .remark")).reversed()
  authors = tab.texts(css(".review .author b")).reversed()
  (words, authors.map(name => stars_on(tab, card(name))))
}

test "nothing that the owner does, in either of two tabs, changes a review that's been posted" {
  set_time_limit(120s)
  (tab, other) = (open_tab("/"), open_tab("/"))
  for _ in 0..2 { reply_to_newest(tab, :promise) }
  pass_week(tab)
  (words, scores) = posted(tab)
  expect scores.size == 8

  reply(other, "Deny it: Len Okafor")
  expect posted(tab) == (words, scores)
  tab.click("Take back the reply to Len Okafor")
  expect posted(other) == (words, scores)

  other.click("Repairs")
  for button in ["Pay £800", "Call it off", "Pay £800"] {
    other.click("{button}: Hire a night porter")
    expect posted(tab) == (words, scores)
  }

  reply(tab, "Call it a tradition: Len Okafor")
  pass_week(other)
  tab.reload()
  (later_words, later_scores) = posted(tab)
  expect later_scores.size == 12
  expect (later_words[..words.size], later_scores[..8]) == (words, scores)
}

test "clicking at random breaks nothing" {
  set_time_limit(120s)
  open_tab("/").run_random_steps(120)
}
