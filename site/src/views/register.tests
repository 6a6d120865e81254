import test_tabs { css, open_tab }
import ../owner { answer_the_three, open_with_a_tradition, pass_week }

with test_tabs

test "the register has every guest, with a score for just those who reviewed" {
  tab = open_tab("/")
  open_with_a_tradition(tab)
  pass_week(tab)
  tab.click("Guests")
  expect tab.count(css(".register tbody tr")) == 13
  expect tab.texts(css(".register tbody tr:nth-child(3) td"))
    == ["Ingrid Vance", "Early riser", "3 July", "“The Dawn Towel Dash”", "5"]
  expect tab.texts(css(".register tbody td:last-child"))
    == ["3", "3", "5", "4", "", "", "", "", "", "2", "2", "1", "2"]
}

test "the register has both of a returning guest's stays, each with its own score" {
  tab = open_tab("/")
  answer_the_three(tab, :deny)
  for _ in 0..3 { pass_week(tab) }
  tab.click("Guests")
  tab.type(css(".register input[type=search]"), "Len Okafor")
  expect tab.texts(css(".register tbody td:nth-child(3)")) == ["17 July (second stay)", "26 June"]
  expect tab.texts(css(".register tbody td:last-child")) == ["1", "2"]
}
