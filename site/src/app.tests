import test_tabs { css, open_tab }
import ./owner { open_with_a_tradition, pass_week }

with test_tabs

test "the season opens on four furious reviews" {
  tab = open_tab("/")
  expect tab.texts(css("#date")) == ["3 July"] and tab.texts(css("#till")) == ["£600"]
  expect tab.count(css(".review")) == 4
  expect tab.texts(css(".review h4"))[0] == "WHO IS DOING THIS"

  // The scores are 1, 2, 2 and 2, so this is a tie that rounds up.
  expect tab.texts(css("#rating")) == ["1.8"]
  expect tab.texts(css(".tally .count")) == ["0", "0", "0", "3", "1"]
  expect tab.texts(css("#rank")) == ["No. 8 of 9 places to stay in Sandling-on-Sea"]
}

test "the listing changes to suit the guests who have come to love the place" {
  tab = open_tab("/")
  expect tab.texts(css("#known-for")) == ["A hotel, with rooms, near the sea"]
  open_with_a_tradition(tab)
  for _ in 0..4 { pass_week(tab) }
  expect tab.texts(css("#known-for")) == ["A beloved destination for competitive early risers"]
}

test "a week's reviews go above the old ones, and are still there after a reload" {
  tab = open_tab("/")
  pass_week(tab)
  titles = tab.texts(css(".review h4"))
  expect titles.size > 4 and titles[titles.size - 4] == "WHO IS DOING THIS"
  tab.reload()
  expect tab.texts(css("#date")) == ["10 July"] and tab.texts(css(".review h4")) == titles
}

test "on a phone, every tab fits, and the replies on show have their own" {
  tab = open_tab("/")
  open_with_a_tradition(tab)
  pass_week(tab)
  tab.resize(360, 740)
  tab.click("Call it a tradition: Ingrid Vance")
  for section in ["Reviews", "Repairs", "Progress", "Guests", "On show"] {
    tab.click(section)
    expect not tab.overflows_horizontally(css("html"))
  }

  expect tab.count(css(".slip")) == 3
  tab.resize(1280, 800)
  expect tab.count(css(".slip")) == 3 and tab.is_visible("Post reply")
}
