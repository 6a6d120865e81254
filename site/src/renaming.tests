// What a renaming changes, and what it leaves alone.
import test_tabs { BrowserTab, css, open_tab }
import ./owner {
  answer_the_three, pass_week, rename, rename_button, reply, reply_about, wait_for_autumn,
}
import ./readings { card, flats, guests_reported, plaque, standing, text_of }

with test_tabs

const derby = "The Towel Derby"

fn name_under(tab: BrowserTab, reviewer: Str) -> Text { text_of(tab, "{card(reviewer)} .reply em") }

fn quotes(tab: BrowserTab, reviewer: Str, name: Str) -> Bool {
  text_of(tab, "{card(reviewer)} .remark").contains(name)
}

fn call_it(tab: BrowserTab, reviewer: Str, name: Str) {
  tab.click("Call it a tradition: {reviewer}")
  tab.type("Name it", name)
  tab.click("Post reply")
}

fn open_with_two_names_made_one() -> BrowserTab {
  tab = open_tab("/")
  reply(tab, "Call it a tradition: Len Okafor")
  call_it(tab, "Gareth Zielinski", "The Scramble")
  tab.click(rename_button("Len Okafor"))
  expect tab.value("New name") == "The Dawn Towel Dash"
  tab.type("New name", derby)
  tab.click("Save")
  tab
}

test "a renaming reaches both replies, the board and the sign, for nothing, and lasts" {
  tab = open_with_two_names_made_one()
  if each(false, true) { tab.reload() }
  expect tab.texts(css(".reply em, .slip q, .sign")) == List.filled(5, Text(derby))
  expect tab.attribute(css(".slip:first-child button"), "aria-label")
    == rename_button("Gareth Zielinski")
  expect text_of(tab, ".slip time") == "17 July | 17 July"
  expect text_of(tab, "#replies-left") == "1 of 3" and text_of(tab, "#till") == "£600"
  expect text_of(tab, ".caller q") == "{derby} | {derby}"
  tab.click("Call it a tradition: Rosalind Pickering")
  expect tab.value("Name it") == derby
}

test "a renamed reply can be taken back, and the next can have a name of its own" {
  tab = open_with_two_names_made_one()
  tab.click("Take back the reply to Len Okafor")
  expect text_of(tab, ".reply em") == derby and name_under(tab, "Gareth Zielinski") == derby
  expect text_of(tab, "#replies-left") == "2 of 3"
  call_it(tab, "Rosalind Pickering", "The Long Lie-Down")
  expect name_under(tab, "Rosalind Pickering") == "The Long Lie-Down"
  expect text_of(tab, ".sign") == "The Long Lie-Down"
  expect name_under(tab, "Gareth Zielinski") == derby
}

test "only traditions have Rename, which needs no reply left and touches only its subject" {
  tab = open_tab("/")
  reply(tab, "Call it a tradition: Len Okafor")
  reply_about(tab, "Call it a tradition: Rosalind Pickering", "the pipes")
  reply(tab, "Apologize: Gareth Zielinski")
  apology = text_of(tab, "{card("Gareth Zielinski")} .letter")
  expect text_of(tab, "#replies-left") == "0 of 3"
  expect text_of(tab, ".slip[data-stance=tradition] button") == "Rename | Rename"
  expect tab.count(css(".slip[data-stance=apologize] button")) == 0
  rename(tab, "Len Okafor", "Towelgate")
  expect text_of(tab, ".slip q")
    == "We do not know who is doing it | The Midnight Lament | Towelgate"
  expect name_under(tab, "Rosalind Pickering") == "The Midnight Lament"
  expect text_of(tab, "{card("Gareth Zielinski")} .letter") == apology
}

test "guests quote the new name, and the summer ends as it would have" {
  set_time_limit(120s)
  tab = open_tab("/")
  answer_the_three(tab, :tradition)
  rename(tab, "Len Okafor", derby)
  pass_week(tab)
  expect ["Ingrid Vance", "Pauline Spratt", "Rosalind Tibbs"].all(
    guest => quotes(tab, guest, derby)
  )
  wait_for_autumn(tab)
  expect plaque(tab) == flats and standing(tab) == ["2.0", "−£900"]
}

test "last week's reply keeps its dates when it's renamed, and the next guests take the name up" {
  tab = open_tab("/")
  reply(tab, "Call it a tradition: Rosalind Pickering")
  for name in ["Len Okafor", "Gareth Zielinski"] { reply(tab, "Promise a fix: {name}") }
  pass_week(tab)
  rename(tab, "Rosalind Pickering", derby)
  expect name_under(tab, "Rosalind Pickering") == derby
  expect text_of(tab, "{card("Rosalind Pickering")} .reply small")
    == "3 July · on show, at most until 17 July"
  expect text_of(tab, "#replies-left") == "3 of 3"
  reply(tab, "Call it a tradition: Pauline Yardley")
  tab.click("Take bookings")
  expect guests_reported(tab) == 10
  tab.click("Read the reviews")
  expect quotes(tab, "Marek Zielinski", derby)
  expect standing(tab) == ["2.3", "£1,200"]
}

// The reviews, Ingrid's Verified stay, and the register.
fn what_guests_said(tab: BrowserTab) -> List<Text> {
  tab.click("Verified stay: Ingrid Vance")
  var said = [".review :is(h4, .remark)", ".receipt"].map(place => text_of(tab, place))
  tab.click("Guests")
  said.push(text_of(tab, ".register td"))
  tab.click("Reviews")
  said
}

test "guests who have stayed keep the name that they read" {
  tab = open_tab("/")
  answer_the_three(tab, :tradition)
  pass_week(tab)
  before = what_guests_said(tab)
  expect before.all(words => words.contains("The Dawn Towel Dash"))
  rename(tab, "Len Okafor", derby)
  if each(false, true) { tab.reload() }
  expect name_under(tab, "Len Okafor") == derby and what_guests_said(tab) == before
}

test "a reply that has worn out is renamed too, and a guest who read it again keeps that name" {
  tab = open_tab("/")
  reply_about(tab, "Call it a tradition: Pauline Yardley", "the pipes")
  for _ in 0..2 { pass_week(tab) }
  rename(tab, "Pauline Yardley", "The Colonel")
  pass_week(tab)
  reply_about(tab, "Call it a tradition: Rosalind Pickering", "the pipes")
  rename(tab, "Rosalind Pickering", "The Knocking")
  expect text_of(tab, ".reply.buried em") == "The Knocking"
  expect quotes(tab, "Pauline Yardley, second stay", "The Colonel")
  tab.click("Verified stay: Pauline Yardley, second stay")
  expect text_of(tab, ".remembered").contains("That was The Colonel,")
}

test "taking back a renamed reply doesn't take back the renaming" {
  tab = open_tab("/")
  reply(tab, "Call it a tradition: Len Okafor")
  pass_week(tab)
  reply(tab, "Call it a tradition: Gareth Zielinski")
  rename(tab, "Gareth Zielinski", "Towelgate")
  expect not tab.is_visible("Take back the reply to Len Okafor")
  tab.click("Take back the reply to Gareth Zielinski")
  expect text_of(tab, ".reply em") == "Towelgate" and text_of(tab, "#replies-left") == "3 of 3"
}

test "the next tradition starts with the new name, even if the renamed reply was taken back" {
  tab = open_tab("/")
  reply(tab, "Call it a tradition: Len Okafor")
  rename(tab, "Len Okafor", "Towelgate")
  tab.click("Take back the reply to Len Okafor")
  pass_week(tab)
  tab.click("Call it a tradition: Pauline Yardley")
  expect tab.value("Name it") == "Towelgate"
  tab.click("the pipes")
  expect tab.value("Name it") == "The Midnight Lament"
}

test "a draft takes up a new name, unless it's showing a name of its own" {
  (typed, meanwhile, expected) = each(
    ("", "Reword", "Towelgate"),
    ("The Scramble", "Reword", "The Scramble"),
    ("The Scramble", "the pipes", "Towelgate"),
    ("The Scramble", "Deny it", "Towelgate"),
  )
  tab = open_tab("/")
  reply(tab, "Call it a tradition: Len Okafor")
  tab.click("Call it a tradition: Pauline Yardley")
  if typed != "" { tab.type("Name it", typed) }
  tab.click(meanwhile)
  rename(tab, "Len Okafor", "Towelgate")
  if meanwhile == "the pipes" { expect tab.value("Name it") == "The Midnight Lament" }
  for press in ["the towels", "Call it a tradition", "Post reply"] { tab.click(press) }
  expect text_of(tab, ".slip q") == "{expected} | Towelgate"
}

test "two tabs can rename at once, and each subject keeps the last name that was saved" {
  (tab, other) = (open_tab("/"), open_tab("/"))
  reply(tab, "Call it a tradition: Len Okafor")
  reply_about(tab, "Call it a tradition: Pauline Yardley", "the pipes")
  tab.click(rename_button("Len Okafor"))
  tab.type("New name", "Towelgate")
  rename(other, "Len Okafor", "The Scramble")
  rename(other, "Pauline Yardley", "The Colonel")
  tab.click("Save")
  expect text_of(tab, ".slip q") == "The Colonel | Towelgate"
  expect text_of(other, ".slip q") == "The Colonel | Towelgate"
}
