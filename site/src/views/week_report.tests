import test_tabs { css, open_tab }
import ../owner { open_with_a_tradition, text_of }

with test_tabs

test "the report says who booked, why, and what that earned" {
  tab = open_tab("/")
  open_with_a_tradition(tab)
  tab.click("Take bookings")
  expect text_of(tab, ".report h2") == "52 people read your page, and 9 booked"
  expect tab.texts(css(".drawn p")) == [
    "4 early risers and 1 hopeless romantic fell for The Dawn Towel Dash",
    "2 bargain hunters fell for They do scream a bit",
    "2 families needed no persuading",
  ]
  expect tab.count(css(".drawn .portrait")) == 9 and tab.count(css(".lodger")) == 9
  expect text_of(tab, ".repelled") == "Of those who stayed away, 32 winced at The Dawn Towel Dash."

  // The scores are 2, 2, 1 and 2, and then 3, 3, 5 and 4.
  expect tab.texts(css(".report dd")) == ["£900", "£700", "£200", "1.8 → 2.8"]
  expect text_of(tab, "#till") == "£800"
}

test "a double click passes one week, and leaves its report open" {
  tab = open_tab("/")
  tab.double_click("Take bookings")
  expect text_of(tab, "#date") == "10 July" and tab.is_visible("Read the reviews")
}

test "an unposted reply isn't lost without asking, and is never posted by accident" {
  tab = open_tab("/")
  tab.click("Deny it: Pauline Yardley")
  tab.click("Repairs")
  tab.click("Take bookings")
  tab.click("Go back")
  expect text_of(tab, "#date") == "3 July" and tab.is_visible("Post reply")
  tab.click("Take bookings")
  tab.click("Throw it away")
  expect text_of(tab, "#date") == "10 July" and tab.count(css("#composer, .reply")) == 0
}

test "two tabs that end the same day pass one week between them" {
  (tab, other) = (open_tab("/"), open_tab("/"))
  tab.click("Deny it: Pauline Yardley")
  tab.click("Take bookings")
  other.click("Take bookings")
  tab.click("Throw it away")
  expect text_of(tab, "#date") == "10 July" and text_of(other, "#date") == "10 July"
}
