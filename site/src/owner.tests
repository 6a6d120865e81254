// What the page's tests do to the page. What they read off it is in readings.tests.
import test_tabs { BrowserTab, css, open_tab }
import ./rules/replies { Stance }
import ./words/labels

pub fn open_save(save: Str) -> BrowserTab {
  tab = open_tab("/")
  tab.store(:local, "diary", save)
  tab.reload()
  tab
}

// The first summer's first day, under rules by which replies last and nobody comes back.
pub fn open_second_edition() -> BrowserTab { open_save(`{"edition":"second"}`) }

pub fn wait_for_autumn(tab: BrowserTab) {
  while tab.is_visible("Take bookings") { pass_week(tab) }
}

pub fn reply(tab: BrowserTab, button: Str) {
  tab.click(button)
  tab.click("Post reply")
}

// Two boasts about the towels and an apology for the pipes, on the first day.
pub fn open_with_a_tradition(tab: BrowserTab) {
  reply(tab, "Call it a tradition: Pauline Yardley")
  reply(tab, "Call it a tradition: Gareth Zielinski")
  tab.click("Apologize: Rosalind Pickering")
  tab.click("the pipes")
  tab.click("Post reply")
}

// One stance on the towels, to three of the first four guests.
pub fn answer_the_three(tab: BrowserTab, stance: Stance) {
  for name in ["Len Okafor", "Rosalind Pickering", "Gareth Zielinski"] {
    reply(tab, "{labels.verb(stance)}: {name}")
  }
}

pub fn rename_button(reviewer: Str) -> Text { "Rename the tradition in the reply to {reviewer}" }

pub fn rename(tab: BrowserTab, reviewer: Str, name: Str) {
  tab.click(rename_button(reviewer))
  tab.type("New name", name)
  tab.click("Save")
}

pub fn pass_week(tab: BrowserTab) {
  tab.click("Take bookings")
  tab.click(css(".report > .primary"))
}

pub fn start_new_summer(tab: BrowserTab) {
  tab.click("Start a new summer")
  tab.click("Start again")
}

// Gives up a save that can't be read.
pub fn start_afresh(tab: BrowserTab) {
  tab.click("Start afresh")
  tab.click("Lose them")
}

// The label of this stance's button, on the topmost review that can still be answered.
pub fn newest_button(tab: BrowserTab, stance: Stance) -> Text {
  author = tab.texts(css(".review:has(.stances) .author b"))[0]
  "{labels.verb(stance)}: {author}"
}

pub fn reply_to_newest(tab: BrowserTab, stance: Stance) { reply(tab, newest_button(tab, stance)) }
