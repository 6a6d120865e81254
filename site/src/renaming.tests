// Whole games, played on the page, in which a tradition is renamed.
import test_tabs { BrowserTab, css, open_tab }
import ./owner {
  answer_the_three, pass_week, rename, rename_button, reply, reply_about, wait_for_autumn,
}
import ./readings { card, flats, guests_reported, plaque, standing, text_of }

with test_tabs

const derby = "The Towel Derby"

fn name_under(tab: BrowserTab, reviewer: Str) -> Text { text_of(tab, "{card(reviewer)} .reply em") }

fn quotes(tab: BrowserTab, reviewer: Str, name: Str) -> Bool {
  text_of(tab, "{card(reviewer)} .remark").contains(name)
}

fn call_it(tab: BrowserTab, reviewer: Str, name: Str) {
  tab.click("Call it a tradition: {reviewer}")
  tab.type("Name it", name)
  tab.click("Post reply")
}

fn open_with_two_names_made_one() -> BrowserTab {
  tab = open_tab("/")
  reply(tab, "Call it a tradition: Len Okafor")
  call_it(tab, "Gareth Zielinski", "The Scramble")
  tab.click(rename_button("Len Okafor"))
  expect tab.value("New name") == "The Dawn Towel Dash"
  tab.type("New name", derby)
  tab.click("Save")
  tab
}

test "a renaming reaches both replies, the board and the sign, for nothing, and lasts" {
  tab = open_with_two_names_made_one()
  if each(false, true) { tab.reload() }
  expect tab.texts(css(".reply em, .slip q, .sign")) == List.filled(5, Text(derby))
  expect tab.attribute(css(".slip:first-child button"), "aria-label")
    == rename_button("Gareth Zielinski")
  expect text_of(tab, ".slip time") == "17 July | 17 July"
  expect text_of(tab, "#replies-left") == "1 of 3" and text_of(tab, "#till") == "£600"
  expect text_of(tab, ".caller q") == "{derby} | {derby}"
  tab.click("Call it a tradition: Rosalind Pickering")
  expect tab.value("Name it") == derby
}

test "a renamed reply can be taken back, and the next can have a name of its own" {
  tab = open_with_two_names_made_one()
  tab.click("Take back the reply to Len Okafor")
  expect text_of(tab, ".reply em") == derby and name_under(tab, "Gareth Zielinski") == derby
  expect text_of(tab, "#replies-left") == "2 of 3"
  call_it(tab, "Rosalind Pickering", "The Long Lie-Down")
  expect name_under(tab, "Rosalind Pickering") == "The Long Lie-Down"
  expect text_of(tab, ".sign") == "The Long Lie-Down"
  expect name_under(tab, "Gareth Zielinski") == derby
}

test "only traditions have Rename, which needs no reply left and touches only its subject" {
  tab = open_tab("/")
  reply(tab, "Call it a tradition: Len Okafor")
  reply_about(tab, "Call it a tradition: Rosalind Pickering", "the pipes")
  reply(tab, "Apologize: Gareth Zielinski")
  apology = text_of(tab, "{card("Gareth Zielinski")} .letter")
  expect text_of(tab, "#replies-left") == "0 of 3"
  expect text_of(tab, ".slip[data-stance=tradition] button") == "Rename | Rename"
  expect tab.count(css(".slip[data-stance=apologize] button")) == 0
  rename(tab, "Len Okafor", "Towelgate")
  expect text_of(tab, ".slip q")
    == "We do not know who is doing it | The Midnight Lament | Towelgate"
  expect name_under(tab, "Rosalind Pickering") == "The Midnight Lament"
  expect text_of(tab, "{card("Gareth Zielinski")} .letter") == apology
}

fn expect_name(tab: BrowserTab, name: Str) {
  expect text_of(tab, ".sign, .reply em, .slip q") == "{name} | {name} | {name}"
}

test "a new name follows the usual rules" {
  tab = open_tab("/")
  reply(tab, "Call it a tradition: Len Okafor")
  rename(tab, "Len Okafor", " Towelgate ")
  expect_name(tab, "Towelgate")

  tab.click(rename_button("Len Okafor"))
  expect tab.value("New name") == "Towelgate"
  tab.type("New name", "   ")
  expect tab.is_disabled("Save")
  tab.press("enter")
  tab.click("Cancel")
  expect_name(tab, "Towelgate")

  longest = "The Great Sandling Towel Tourney"
  rename(tab, "Len Okafor", longest)
  expect_name(tab, longest)
  tab.click(rename_button("Len Okafor"))
  tab.type("New name", "{longest}s")
  expect tab.value("New name") == "{longest}s" and tab.is_disabled("Save")
  tab.click("Cancel")

  rename(tab, "Len Okafor", "<b>*Dash*</b>")
  expect_name(tab, "<b>*Dash*</b>")
  tab.click(rename_button("Len Okafor"))
  tab.type("New name", "Oops")
  tab.click("Cancel")
  expect_name(tab, "<b>*Dash*</b>")
}

test "guests quote the new name, and the summer ends as it would have" {
  set_time_limit(120s)
  tab = open_tab("/")
  answer_the_three(tab, :tradition)
  rename(tab, "Len Okafor", derby)
  pass_week(tab)
  expect ["Ingrid Vance", "Pauline Spratt", "Rosalind Tibbs"].all(
    guest => quotes(tab, guest, derby)
  )
  wait_for_autumn(tab)
  expect plaque(tab) == flats and standing(tab) == ["2.0", "−£900"]
}

test "last week's reply keeps its dates when it's renamed, and the next guests take the name up" {
  tab = open_tab("/")
  reply(tab, "Call it a tradition: Rosalind Pickering")
  for name in ["Len Okafor", "Gareth Zielinski"] { reply(tab, "Promise a fix: {name}") }
  pass_week(tab)
  rename(tab, "Rosalind Pickering", derby)
  expect name_under(tab, "Rosalind Pickering") == derby
  expect text_of(tab, "{card("Rosalind Pickering")} .reply small")
    == "3 July · on show, at most until 17 July"
  expect text_of(tab, "#replies-left") == "3 of 3"
  reply(tab, "Call it a tradition: Pauline Yardley")
  tab.click("Take bookings")
  expect guests_reported(tab) == 10
  tab.click("Read the reviews")
  expect quotes(tab, "Marek Zielinski", derby)
  expect standing(tab) == ["2.3", "£1,200"]
}

// The reviews, Ingrid's Verified stay, and the register.
fn what_guests_said(tab: BrowserTab) -> List<Text> {
  tab.click("Verified stay: Ingrid Vance")
  var said = [".review :is(h4, .remark)", ".receipt"].map(place => text_of(tab, place))
  tab.click("Guests")
  said.push(text_of(tab, ".register td"))
  tab.click("Reviews")
  said
}

test "guests who have stayed keep the name that they read" {
  tab = open_tab("/")
  answer_the_three(tab, :tradition)
  pass_week(tab)
  before = what_guests_said(tab)
  expect before.all(words => words.contains("The Dawn Towel Dash"))
  rename(tab, "Len Okafor", derby)
  if each(false, true) { tab.reload() }
  expect name_under(tab, "Len Okafor") == derby and what_guests_said(tab) == before
}

test "a reply that has worn out is renamed too, and a guest who read it again keeps that name" {
  tab = open_tab("/")
  reply_about(tab, "Call it a tradition: Pauline Yardley", "the pipes")
  for _ in 0..2 { pass_week(tab) }
  rename(tab, "Pauline Yardley", "The Colonel")
  pass_week(tab)
  reply_about(tab, "Call it a tradition: Rosalind Pickering", "the pipes")
  rename(tab, "Rosalind Pickering", "The Knocking")
  expect text_of(tab, ".reply.buried em") == "The Knocking"
  expect quotes(tab, "Pauline Yardley, second stay", "The Colonel")
  tab.click("Verified stay: Pauline Yardley, second stay")
  expect text_of(tab, ".remembered").contains("That was The Colonel,")
}
