import test_tabs { css, open_tab }
import ../owner {
  open_save, open_second_edition, open_with_a_tradition, pass_week, play_another_summer, store_save,
  wait_for_autumn,
}
import ../readings { beloved, flats, near_the_sea, plaque, standing, text_of }
import ../rules/editions { Edition }
import ../words/amounts

with test_tabs

test "a summer of proud towels ends in a plaque, and nothing more can be done" {
  tab = open_second_edition()
  open_with_a_tradition(tab)
  wait_for_autumn(tab)
  expect text_of(tab, "#date") == "25 September" and tab.count(css(".stances")) == 0
  expect plaque(tab) == beloved

  // Each guest paid £100, except the four who came before the game began.
  guests = tab.texts(css(".totals dd"))[1].to_int() else panic("not a number")
  expect text_of(tab, "#till") == amounts.pounds(600 + 100 * (guests - 4) - 12 * 700)
  expect text_of(tab, "#rank").starts_with(tab.texts(css(".totals dd"))[0])
  expect tab.texts(css(".totals dd"))[2..] == ["3", "0"]

  tab.click("Copy your result")
  expect tab.copied()
    == "I answered the reviews of the Hotel Splendide, and by autumn it had {text_of(tab, "#rating")} stars: “{plaque(tab)}”."
}

test "a silent summer ends at the bank, and a reload closes its last report" {
  set_time_limit(120s)
  tab = open_tab("/")
  for _ in 0..11 { pass_week(tab) }
  expect text_of(tab, "#date") == "18 September"
  expect text_of(tab, ".memo").ends_with("This is the last week of the season.")
  tab.click("Deny it: Len Okafor")
  expect text_of(tab, ".second-look") == "Len won't look again, as it's too late in the season."
  for press in ["Cancel", "Take bookings"] { tab.click(press) }
  expect tab.count(css(".report")) == 1

  tab.reload()
  expect tab.count(css(".report")) == 0
  expect plaque(tab) == flats and standing(tab) == ["1.5", "−£2,500"]
  hints = tab.texts(css(".shelf li:not(.won)"))
  expect text_of(tab, ".won") == flats and hints.size == 11
  expect hints[0] == "Be proud of the towels."
  tab.click("So who was putting out the towels?")
  expect text_of(tab, ".ending details p").starts_with("Mrs Abernathy, 94")
}

test "plaques are kept from summer to summer, and each is counted once" {
  set_time_limit(120s)
  tab = open_second_edition()
  open_with_a_tradition(tab)
  for expected in [1, 2, 2] {
    wait_for_autumn(tab)
    expect text_of(tab, ".shelf h3") == "Your plaques: {expected} of 12"
    expect tab.count(css(".won")) == expected
    play_another_summer(tab)
    expect text_of(tab, "#date") == "3 July" and tab.count(css(".review")) == 4
    tab.reload()
  }
}

test "nothing gives the plaque away until the last report is closed, in any edition" {
  set_time_limit(120s)
  (edition, by_key) = (each(Edition.all), each(false, true))
  tab = open_save(`{"edition":"` + edition.name + `","past":[[],[],[],[],[],[],[],[],[],[],[]]}`)
  tab.click("Take bookings")
  expect tab.count(css(".ending")) == 0 and not text_of(tab, "body").contains(flats)
  expect text_of(tab, "#known-for") == "Our inspector is at the engraver's"
  if by_key { tab.press("escape") } else { tab.click("Close for the winter") }
  expect tab.texts(css(".plaque h2, #known-for, .won")) == [flats, flats, flats]
}

test "a report that was left open in another summer doesn't hide this one's plaque" {
  tab = open_tab("/")
  tab.click("Take bookings")
  expect text_of(tab, "#known-for") == near_the_sea
  store_save(tab, `{"seed":7,"past":[[],[],[],[],[],[],[],[],[],[],[],[]]}`)
  expect tab.count(css(".plaque")) == 1
}
