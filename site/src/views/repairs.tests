import test_tabs { css, open_tab }
import ../owner { pass_week, reply }
import ../readings { text_of }

with test_tabs

test "only the faults that reviews mention are listed, and at first none is affordable" {
  tab = open_tab("/")
  tab.click("Repairs")
  expect tab.texts(css(".opinion")) == [
    "4 complaints about the towels, and 0 compliments",
    "1 complaint about the pipes, and 1 compliment",
  ]
  expect tab.texts(css(".shortfall")) == ["£200 short", "£600 short"]
  expect tab.is_disabled("Pay £800: Hire a night porter")
}

test "a promised repair is paid for, can be called off that day, and pleases the next guests" {
  tab = open_tab("/")
  for name in ["Pauline Yardley", "Gareth Zielinski"] { reply(tab, "Promise a fix: {name}") }
  pass_week(tab)
  expect text_of(tab, "#till") == "£900"

  tab.click("Repairs")
  expect tab.is_visible("You have promised this.")
  tab.click("Pay £800: Hire a night porter")
  expect text_of(tab, "#till") == "£100" and tab.count(css(".towel")) == 0
  tab.click("Call it off: Hire a night porter")
  expect text_of(tab, "#till") == "£900" and tab.count(css(".towel")) == 6

  tab.click("Pay £800: Hire a night porter")
  pass_week(tab)
  expect tab.has_text(css(".feed"), "A promise kept.")
  tab.click("Repairs")
  expect tab.is_visible("Done") and not tab.is_visible("Call it off: Hire a night porter")
}
