// What the page's tests do to the page. What they read off it is in readings.tests.
import test_tabs { BrowserTab, css, open_blank_tab, open_tab }
import ./readings { text_of }
import ./rules/replies { Stance }
import ./words/labels

// Three of the first summer's first four guests, in the order in which tests answer them.
pub const the_three: List<Text> = ["Len Okafor", "Rosalind Pickering", "Gareth Zielinski"]

// Replaces the save, as another tab would. A tab that's frozen doesn't hear of it.
pub fn store_save(tab: BrowserTab, save: Str, is_heard: Bool = true) {
  tab.store(:local, "diary", save, is_heard: is_heard)
}

pub fn open_save(save: Str, browser: Str = "tab") -> BrowserTab {
  tab = open_blank_tab(browser: browser)
  store_save(tab, save)
  tab.visit("/")
  tab
}

// The first summer's first day, under rules by which replies last and nobody comes back.
pub fn open_second_edition() -> BrowserTab { open_save(`{"edition":"second"}`) }

pub fn reply(tab: BrowserTab, button: Str) {
  tab.click(button)
  tab.click("Post reply")
}

// A review with one remark offers no choice of subject.
pub fn reply_about(tab: BrowserTab, button: Str, topic: Str) {
  tab.click(button)
  if tab.count(css(".review:has(#composer) .remark")) > 1 { tab.click(topic) }
  tab.click("Post reply")
}

// The label of this stance's button, on the topmost review that can still be answered.
pub fn newest_button(tab: BrowserTab, stance: Stance) -> Text {
  author = tab.texts(css(".review:has(.stances) .author b"))[0]
  "{labels.verb(stance)}: {author}"
}

pub fn reply_to_newest(tab: BrowserTab, stance: Stance) { reply(tab, newest_button(tab, stance)) }

// Gives each of `the_three` the same kind of reply, about the towels.
pub fn answer_the_three(tab: BrowserTab, stance: Stance) {
  for name in the_three { reply(tab, "{labels.verb(stance)}: {name}") }
}

// Two boasts about the towels and an apology for the pipes, on the first day.
pub fn open_with_a_tradition(tab: BrowserTab) {
  reply(tab, "Call it a tradition: Pauline Yardley")
  reply(tab, "Call it a tradition: Gareth Zielinski")
  reply_about(tab, "Apologize: Rosalind Pickering", "the pipes")
}

pub fn rename_button(reviewer: Str) -> Text { "Rename the tradition in the reply to {reviewer}" }

pub fn rename(tab: BrowserTab, reviewer: Str, name: Str) {
  tab.click(rename_button(reviewer))
  tab.type("New name", name)
  tab.click("Save")
}

pub fn mend_the_towels(tab: BrowserTab) {
  for press in ["Repairs", "Pay £800: Hire a night porter", "Reviews"] { tab.click(press) }
}

pub fn pass_week(tab: BrowserTab) {
  tab.click("Take bookings")
  tab.click(css(".report > .primary"))
}

pub fn pass_until(tab: BrowserTab, date: Str) {
  while text_of(tab, "#date") != date { pass_week(tab) }
}

pub fn wait_for_autumn(tab: BrowserTab) {
  while tab.is_visible("Take bookings") { pass_week(tab) }
}

pub fn start_new_summer(tab: BrowserTab) {
  tab.click("Start a new summer")
  tab.click("Start again")
}

pub fn play_another_summer(tab: BrowserTab) {
  tab.click("Play another summer")
  tab.click("Start again")
}

// Gives up a save that can't be read.
pub fn start_afresh(tab: BrowserTab) {
  tab.click("Start afresh")
  tab.click("Lose them")
}

// Plays on in the first summer, in which the owner does nothing but tell four guests that the lift
// never sticks.
pub fn deny_the_lift_until(tab: BrowserTab, date: Str, should_reload: Bool = false) {
  while text_of(tab, "#date") != date {
    names: List<Text> = match text_of(tab, "#date") {
      "14 August" => ["Trevor Tibbs"]
      "21 August" => ["Fatima Pickering", "Len Zielinski", "Alastair Osei"]
      else => []
    }

    for name in names { reply_about(tab, "Deny it: {name}", "the lift") }
    pass_week(tab)
    if should_reload { tab.reload() }
  }
}

// The second Saturday, with a reply to take back or rename, and enough in the till for a porter.
pub fn open_in_week_two() -> BrowserTab {
  tab = open_tab("/")
  for name in ["Pauline Yardley", "Gareth Zielinski"] { reply(tab, "Promise a fix: {name}") }
  pass_week(tab)
  reply(tab, "Call it a tradition: Len Okafor")
  tab
}

// Every way to change the save on that Saturday, as the presses that it takes.
pub const ways_to_save: List<List<Text>> = [
  ["Apologize: Rosalind Pickering", "Post reply"],
  ["Take back the reply to Len Okafor"],
  ["Rename the tradition in the reply to Len Okafor", "Save"],
  ["Repairs", "Pay £800: Hire a night porter"],
  ["Take bookings"],
  ["Apologize: Rosalind Pickering", "Take bookings", "Throw it away"],
  ["Start a new summer", "Start again"],
]
