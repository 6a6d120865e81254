import json
import test_tabs { BrowserTab, css, open_blank_tab, open_tab, wait }
import ../owner {
  answer_the_three, mend_the_towels, open_save, open_second_edition, open_with_a_tradition,
  pass_week, play_another_summer, reply, reply_about, reply_to_newest, start_new_summer, store_save,
  wait_for_autumn,
}
import ../readings { beloved, flats, near_the_sea, plaque, save_of, standing, text_of, things_work }
import ../rules/editions { Edition }
import ../rules/replies { Stance }

with test_tabs

test "a summer of proud towels ends in a plaque, and nothing more can be done" {
  tab = open_second_edition()
  open_with_a_tradition(tab)
  wait_for_autumn(tab)
  expect text_of(tab, "#date") == "25 September" and tab.count(css(".stances")) == 0
  expect plaque(tab) == beloved

  // Each guest paid £100, except the four who came before the game began.
  guests = tab.texts(css(".totals dd"))[1].to_int() else panic("not a number")
  expect text_of(tab, "#till") == labels.pounds(600 + 100 * (guests - 4) - 12 * 700)
  expect text_of(tab, "#rank").starts_with(tab.texts(css(".totals dd"))[0])
  expect tab.texts(css(".totals dd"))[2..] == ["3", "0"]

  tab.click("Copy your result")
  expect tab.copied()
    == "I answered the reviews of the Hotel Splendide, and by autumn it had {text_of(tab, "#rating")} stars: “{plaque(tab)}”."
}

test "plaques are kept from summer to summer, and each is counted once" {
  set_time_limit(120s)
  tab = open_second_edition()
  open_with_a_tradition(tab)
  for expected in [1, 2, 2] {
    wait_for_autumn(tab)
    expect text_of(tab, ".shelf h3") == "Your plaques: {expected} of 12"
    expect tab.count(css(".won")) == expected
    play_another_summer(tab)
    expect text_of(tab, "#date") == "3 July" and tab.count(css(".review")) == 4
    tab.reload()
  }
}

test "a summer isn't abandoned without asking" {
  tab = open_tab("/")
  reply(tab, "Deny it: Pauline Yardley")
  tab.click("Start a new summer")
  tab.click("Cancel")
  expect tab.count(css(".reply")) == 1
  start_new_summer(tab)
  expect tab.count(css(".reply")) == 0 and not tab.is_visible("Pauline Yardley")
}

test "a second tap on a phone doesn't erase the summer that has just ended" {
  set_time_limit(120s)
  tab = open_blank_tab()
  tab.add_touch_screen()
  tab.resize(390, 844)
  tab.visit("/")
  for week in 1..=12 {
    for _ in 0..3 { reply_to_newest(tab, :tradition) }
    if week < 12 { pass_week(tab) }
  }

  tab.tap("Take bookings")
  wait(1s)
  tab.scroll_by(css(".report"), 0.0, 2000.0)
  wait(1s)
  spot = tab.bounding_box("Close for the winter")
  finished = save_of(tab)
  tab.tap("Close for the winter")
  wait(600ms)
  page = tab.bounding_box(css("body"))
  (x, y) = (spot.x + spot.width / 2.0 - page.x, spot.y + spot.height / 2.0 - page.y)
  tab.finger_down(css("body"), x, y)
  tab.finger_up()
  expect text_of(tab, "#week") == "Autumn" and plaque(tab) == beloved

  // That tap may have brought up the question.
  tab.press("escape")
  for button in ["Play another summer", "Start a new summer"] {
    tab.click(button)
    expect tab.has_text(css("dialog"), "reviews will be lost. You keep your plaques.")
    tab.click("Cancel")
    expect save_of(tab) == finished
  }

  play_another_summer(tab)
  expect text_of(tab, "#week") == "Week 1 of 12"
  expect save_of(tab).contains(`"won":["for_early_risers"]`)
}

test "agreeing to abandon one summer doesn't erase the next, which another tab has begun" {
  (tab, other) = (open_tab("/"), open_tab("/"))
  tab.click("Start a new summer")
  start_new_summer(other)
  reply_to_newest(other, :deny)
  pass_week(other)
  tab.click("Start again")
  expect text_of(other, "#date") == "10 July" and other.count(css(".reply")) == 1
}

// Plays on in the first summer, in which the owner does nothing but tell four guests that the lift
// never sticks.
fn deny_the_lift_until(tab: BrowserTab, date: Str, should_reload: Bool = false) {
  while text_of(tab, "#date") != date {
    names: List<Text> = match text_of(tab, "#date") {
      "14 August" => ["Trevor Tibbs"]
      "21 August" => ["Fatima Pickering", "Len Zielinski", "Alastair Osei"]
      else => []
    }

    for name in names { reply_about(tab, "Deny it: {name}", "the lift") }
    pass_week(tab)
    if should_reload { tab.reload() }
  }
}

test "a hotel isn't known for things working because its guests missed a fault that it denied" {
  set_time_limit(120s)
  should_reload = each(false, true)
  tab = open_second_edition()
  deny_the_lift_until(tab, "11 September", should_reload: should_reload)
  expect text_of(tab, "#known-for") == "Flawless, according to the management"
  deny_the_lift_until(tab, "25 September", should_reload: should_reload)
  expect plaque(tab) == near_the_sea and standing(tab) == ["1.9", "£1,100"]
}

test "nor is it if something else was mended" {
  set_time_limit(120s)
  tab = open_second_edition()
  deny_the_lift_until(tab, "17 July")
  mend_the_towels(tab)
  deny_the_lift_until(tab, "25 September")
  expect plaque(tab) == near_the_sea and standing(tab) == ["2.5", "£600"]
}

test "a hotel that mends what it denied, or what it promised to, is known for things working" {
  set_time_limit(120s)
  (stance, rating) = each((Stance.deny, "2.9"), (Stance.promise, "3.6"))
  tab = open_second_edition()
  answer_the_three(tab, stance)
  pass_week(tab)
  mend_the_towels(tab)
  wait_for_autumn(tab)
  expect plaque(tab) == things_work and standing(tab) == [rating, "£3,400"]
}

// The first edition's page wrote these two saves, during that summer and at its end.
const old_save_in_august = `{"seed":1959,"past":[[],[],[],[],[],[]],"today":[],"won":[]}`

const old_save_in_autumn = `{"seed":1959,"past":[[],[],[],[],[],[],`
  + `[{"reply":{"review":2602,"quirk":"lift","stance":"deny","wording":0}}],`
  + `[{"reply":{"review":2701,"quirk":"lift","stance":"deny","wording":1}},`
  + `{"reply":{"review":2700,"quirk":"lift","stance":"deny","wording":2}},`
  + `{"reply":{"review":2690,"quirk":"lift","stance":"deny","wording":3}}],`
  + `[],[],[],[]],"today":[],"won":[]}`

test "a summer from the first edition is played to its end under that edition's rules" {
  set_time_limit(120s)
  tab = open_save(old_save_in_august)
  deny_the_lift_until(tab, "11 September", should_reload: true)
  expect text_of(tab, "#known-for") == things_work
  deny_the_lift_until(tab, "25 September", should_reload: true)
  expect plaque(tab) == things_work and standing(tab) == ["1.9", "£1,100"]
}

test "a plaque from the first edition stays on the shelf, and the next summer has the new rule" {
  set_time_limit(120s)
  tab = open_save(old_save_in_autumn)
  expect plaque(tab) == things_work and standing(tab) == ["1.9", "£1,100"]
  play_another_summer(tab)
  tab.reload()

  // The new summer's readers are random, so this brings back the first summer's.
  save = save_of(tab)
  seed = json.parse(save).at("seed").int()
  store_save(tab, save.replace("{seed}", "1959"))
  deny_the_lift_until(tab, "11 September")
  expect text_of(tab, "#known-for") == "Flawless, according to the management"
  deny_the_lift_until(tab, "25 September")
  expect plaque(tab) == flats and standing(tab) == ["1.7", "−£700"]
  expect tab.texts(css(".won")) == [things_work, flats]
}

test "nothing gives the plaque away until the last report is closed, in any edition" {
  set_time_limit(120s)
  (edition, by_key) = (each(Edition.all), each(false, true))
  tab = open_save(`{"edition":"` + edition.name + `","past":[[],[],[],[],[],[],[],[],[],[],[]]}`)
  tab.click("Take bookings")
  expect tab.count(css(".ending")) == 0 and not text_of(tab, "body").contains(flats)
  expect text_of(tab, "#known-for") == "Our inspector is at the engraver's"
  if by_key { tab.press("escape") } else { tab.click("Close for the winter") }
  expect tab.texts(css(".plaque h2, #known-for, .won")) == [flats, flats, flats]
}

test "a report that was left open in another summer doesn't hide this one's plaque" {
  tab = open_tab("/")
  tab.click("Take bookings")
  expect text_of(tab, "#known-for") == near_the_sea
  store_save(tab, `{"seed":7,"past":[[],[],[],[],[],[],[],[],[],[],[],[]]}`)
  expect tab.count(css(".plaque")) == 1
}
