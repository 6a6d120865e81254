// Whole games, played on the page, in which the guests vote on whether things work at the hotel.
import test_tabs
import ./owner {
  answer_the_three, deny_the_lift_until, mend_the_towels, open_second_edition, pass_week,
  wait_for_autumn,
}
import ./readings { near_the_sea, plaque, standing, text_of, things_work }
import ./rules/replies { Stance }

with test_tabs

test "a hotel isn't known for things working because its guests missed a fault that it denied" {
  set_time_limit(120s)
  should_reload = each(false, true)
  tab = open_second_edition()
  deny_the_lift_until(tab, "11 September", should_reload: should_reload)
  expect text_of(tab, "#known-for") == "Flawless, according to the management"
  deny_the_lift_until(tab, "25 September", should_reload: should_reload)
  expect plaque(tab) == near_the_sea and standing(tab) == ["1.9", "£1,100"]
}

test "a missed fault doesn't count toward things working, even if something else was mended" {
  set_time_limit(120s)
  tab = open_second_edition()
  deny_the_lift_until(tab, "17 July")
  mend_the_towels(tab)
  deny_the_lift_until(tab, "25 September")
  expect plaque(tab) == near_the_sea and standing(tab) == ["2.5", "£600"]
}

test "a hotel that mends what it denied, or what it promised to, is known for things working" {
  set_time_limit(120s)
  (stance, rating) = each((Stance.deny, "2.9"), (Stance.promise, "3.6"))
  tab = open_second_edition()
  answer_the_three(tab, stance)
  pass_week(tab)
  mend_the_towels(tab)
  wait_for_autumn(tab)
  expect plaque(tab) == things_work and standing(tab) == [rating, "£3,400"]
}
