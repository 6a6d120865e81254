import test_tabs { css, open_blank_tab, open_tab, wait }
import ../owner { pass_week, play_another_summer, reply, reply_to_newest, start_new_summer }
import ../readings { beloved, plaque, save_of, text_of }

with test_tabs

test "a summer isn't abandoned without asking" {
  tab = open_tab("/")
  reply(tab, "Deny it: Pauline Yardley")
  tab.click("Start a new summer")
  tab.click("Cancel")
  expect tab.count(css(".reply")) == 1
  start_new_summer(tab)
  expect tab.count(css(".reply")) == 0 and not tab.is_visible("Pauline Yardley")
}

test "a second tap on a phone doesn't erase the summer that has just ended" {
  set_time_limit(120s)
  tab = open_blank_tab()
  tab.add_touch_screen()
  tab.resize(390, 844)
  tab.visit("/")
  for week in 1..=12 {
    for _ in 0..3 { reply_to_newest(tab, :tradition) }
    if week < 12 { pass_week(tab) }
  }

  tab.tap("Take bookings")
  wait(1s)
  tab.scroll_by(css(".report"), 0.0, 2000.0)
  wait(1s)
  spot = tab.bounding_box("Close for the winter")
  finished = save_of(tab)
  tab.tap("Close for the winter")
  wait(600ms)
  page = tab.bounding_box(css("body"))
  (x, y) = (spot.x + spot.width / 2.0 - page.x, spot.y + spot.height / 2.0 - page.y)
  tab.finger_down(css("body"), x, y)
  tab.finger_up()
  expect text_of(tab, "#week") == "Autumn" and plaque(tab) == beloved

  // That tap may have brought up the question.
  tab.press("escape")
  for button in ["Play another summer", "Start a new summer"] {
    tab.click(button)
    expect tab.has_text(css("dialog"), "reviews will be lost. You keep your plaques.")
    tab.click("Cancel")
    expect save_of(tab) == finished
  }

  play_another_summer(tab)
  expect text_of(tab, "#week") == "Week 1 of 12"
  expect save_of(tab).contains(`"won":["for_early_risers"]`)
}

test "agreeing to abandon one summer doesn't erase the next, which another tab has begun" {
  (tab, other) = (open_tab("/"), open_tab("/"))
  tab.click("Start a new summer")
  start_new_summer(other)
  reply_to_newest(other, :deny)
  pass_week(other)
  tab.click("Start again")
  expect text_of(other, "#date") == "10 July" and other.count(css(".reply")) == 1
}
