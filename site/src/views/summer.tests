import test_tabs { css, open_tab }
import ../owner { open_with_a_tradition, pass_week }
import ../readings { text_of }

with test_tabs

test "the chart has each week's rating and guests" {
  tab = open_tab("/")
  open_with_a_tradition(tab)
  pass_week(tab)
  tab.click("Progress")
  expect tab.texts(css(".figure")) == ["1.8", "2.8"]
  expect tab.attribute(css(".summer polyline"), "points") == "62,126 117,96"
  expect tab.count(css(".room[data-tribe]")) == 13
  expect tab.count(css(".column:nth-of-type(2) .room[data-tribe=early_risers]")) == 4
}

test "the hotel is ranked among its rivals, and wins a tie" {
  tab = open_tab("/")
  tab.click("Progress")
  expect tab.texts(css(".ranking span"))[6..]
    == ["Gasworks View", "Hotel Splendide", "The Bus Shelter on the Front"]
  expect text_of(tab, ".ranking b") == "4.3 | 3.9 | 3.6 | 3.3 | 3.0 | 2.6 | 2.2 | 1.8 | 1.8"
}
