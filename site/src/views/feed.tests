import test_tabs { css, open_tab }
import ../owner { open_with_a_tradition, pass_week, text_of }

with test_tabs

test "a review's receipt has what its author read and found" {
  tab = open_tab("/")
  open_with_a_tradition(tab)
  pass_week(tab)
  tab.click("Verified stay: Ingrid Vance")
  expect text_of(tab, ".receipt p")
    == "Booked on 3 July, with 3 replies on show. Fell for “The Dawn Towel Dash”."
  expect tab.texts(css(".receipt li span"))[0]
    == "Towels: expected a tradition, and ran into the trouble. This guest loves that sort of thing."
  expect tab.texts(css(".receipt .points")) == ["+8", "+2", "−1"]
}

test "a filter leaves the reviews that mention its subject, until the next week" {
  tab = open_tab("/")
  open_with_a_tradition(tab)
  pass_week(tab)
  tab.click("Gulls (3)")
  expect tab.texts(css(".author b")) == ["Philippa Rahman", "Ingrid Vance", "Malcolm Zielinski"]
  pass_week(tab)
  expect tab.count(css(".review")) == 12
}

test "a filter doesn't hide a reply that's being written" {
  tab = open_tab("/")
  open_with_a_tradition(tab)
  pass_week(tab)
  tab.click("Deny it: Len Okafor")
  tab.click("Gulls (3)")
  expect tab.count(css(".review")) == 4 and tab.is_visible("Post reply")
}
