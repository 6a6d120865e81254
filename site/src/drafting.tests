import test_tabs { BrowserTab, css, open_tab }
import ./owner { open_with_a_tradition, pass_week, reply }
import ./readings { text_of }

with test_tabs

test "a reply is posted in the words that its form showed" {
  tab = open_tab("/")
  tab.click("Deny it: Pauline Yardley")
  tab.click("the pipes")
  tab.click("Reword")
  words = "Dear Pauline, our pipes have never made a sound. We suggest that you ask a doctor about your ears."
  expect text_of(tab, "#composer .letter") == words
  tab.click("Post reply")
  tab.reload()
  expect text_of(tab, ".reply .letter") == words
  expect text_of(tab, "#replies-left") == "2 of 3"
  expect not tab.is_visible("Apologize: Pauline Yardley")
    and tab.is_visible("Apologize: Gareth Zielinski")
}

test "a draft that's canceled, or left for another, posts nothing" {
  tab = open_tab("/")
  tab.click("Apologize: Pauline Yardley")
  tab.click("Deny it: Gareth Zielinski")
  expect tab.count(css("#composer")) == 1 and tab.is_focused("Deny it")
  tab.press("escape")
  tab.click("Apologize: Pauline Yardley")
  tab.click("Cancel")
  expect tab.count(css("#composer, .reply")) == 0 and text_of(tab, "#replies-left") == "3 of 3"
}

test "there's no fourth reply, until one is taken back" {
  tab = open_tab("/")
  for name in ["Pauline Yardley", "Gareth Zielinski", "Rosalind Pickering"] {
    reply(tab, "Apologize: {name}")
  }

  expect tab.count(css(".stances")) == 0
  tab.click("Take back the reply to Gareth Zielinski")
  expect tab.count(css(".reply")) == 2 and tab.count(css(".stances")) == 2
}

test "a reply can't be taken back once guests have booked on it" {
  tab = open_tab("/")
  reply(tab, "Deny it: Pauline Yardley")
  expect tab.is_visible("Take back the reply to Pauline Yardley")
  pass_week(tab)
  expect text_of(tab, ".reply small") == "3 July · on show, at most until 17 July"
  expect not tab.is_visible("Take back the reply to Pauline Yardley")
}

test "a draft lapses when another tab answers its review" {
  (tab, other) = (open_tab("/"), open_tab("/"))
  tab.click("Apologize: Pauline Yardley")
  reply(other, "Deny it: Pauline Yardley")
  expect tab.count(css("#composer")) == 0
  expect text_of(tab, ".reply em") == "there are no towels on our loungers"
}

test "an apology to a delighted guest starts from their one complaint" {
  tab = open_tab("/")
  open_with_a_tradition(tab)
  pass_week(tab)
  tab.click("Apologize: Ingrid Vance")
  expect text_of(tab, "[aria-label=Subject] [aria-pressed=true]") == "the pipes"
}

test "the form doesn't offer patience for a promise that's been made before" {
  tab = open_tab("/")
  tab.click("Promise a fix: Pauline Yardley")
  expect text_of(tab, ".outlook").ends_with("patient for one week.")
  tab.click("Post reply")
  pass_week(tab)
  tab.click("Promise a fix: Len Okafor")
  expect text_of(tab, ".outlook").ends_with("expect it done by now.")
}

test "a name that's been typed is still there after a look at the review's other subject" {
  tab = open_tab("/")
  tab.click("Call it a tradition: Pauline Yardley")
  tab.type("Name it", "The Scramble")
  tab.click("the pipes")
  expect tab.value("Name it") == "The Midnight Lament"
  tab.click("the towels")
  expect tab.value("Name it") == "The Scramble"
}

// All that the owner can do with a draft open, short of posting it or giving it up.
type Detour = subject | stance | reword | other_review | other_reply | other_section

fn take_detour(tab: BrowserTab, detour: Detour) {
  match detour {
    :subject => tab.click("the pipes")
    :stance => tab.click("Promise a fix")
    :reword => tab.click("Reword")
    :other_review => tab.click("Deny it: Gareth Zielinski")
    :other_reply => reply(tab, "Apologize: Len Okafor")
    :other_section => for section in ["Repairs", "Reviews"] { tab.click(section) }
  }

  if tab.is_visible("Apologize: Pauline Yardley") { tab.click("Apologize: Pauline Yardley") }
}

test "a typed name lasts until it's posted or given up, whatever is pressed meanwhile" {
  set_time_limit(120s)
  (first, second) = (each(Detour.all), each(Detour.all))
  if first == :other_reply and second == :other_reply { return }
  tab = open_tab("/")
  tab.click("Call it a tradition: Pauline Yardley")
  tab.type("Name it", "The Scramble")
  for detour in [first, second] { take_detour(tab, detour) }
  for press in ["the towels", "Call it a tradition", "Post reply"] { tab.click(press) }
  expect text_of(tab, ".reply[data-stance=tradition] em") == "The Scramble"
}

test "the browser asks before a reload while a reply is being written and a name has been typed" {
  (name, last_press, asks) = each(
    ("", "Reword", false),
    ("The Scramble", "Reword", true),
    ("The Scramble", "Deny it: Len Okafor", true),
    ("The Scramble", "Post reply", false),
    ("The Scramble", "Cancel", false),
  )
  tab = open_tab("/")
  tab.click("Call it a tradition: Pauline Yardley")
  if name != "" { tab.type("Name it", name) }
  tab.click(last_press)
  tab.reload()
  expect tab.browser_messages().has("Leave site?") == asks
}

test "a name that's canceled doesn't come back" {
  tab = open_tab("/")
  tab.click("Call it a tradition: Pauline Yardley")
  tab.type("Name it", "asdf")
  tab.click("Cancel")
  tab.click("Call it a tradition: Pauline Yardley")
  expect tab.value("Name it") == "The Dawn Towel Dash"
}
