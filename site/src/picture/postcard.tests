import test_tabs { css, open_tab }
import ../owner { pass_week, reply }
import ../readings { text_of }

with test_tabs

test "the picture has last week's guests, and each trouble once it has begun" {
  tab = open_tab("/")
  expect tab.count(css(".lodger")) == 4 and tab.count(css(".towel")) == 6
  expect tab.count(css("[data-condition=faulty]")) == 2 and tab.count(css(".gull")) == 0
  expect text_of(tab, ".fallen") == "L | I | D"
  pass_week(tab)
  expect tab.count(css("[data-condition=faulty]")) == 3 and tab.count(css(".gull")) == 3
}

test "a sign gives the last word on its quirk" {
  tab = open_tab("/")
  reply(tab, "Deny it: Pauline Yardley")
  expect text_of(tab, ".sign") == "What towels?"
  reply(tab, "Call it a tradition: Gareth Zielinski")
  expect text_of(tab, ".sign") == "The Dawn Towel Dash"
}
