// What the page's tests do over and over.
import test_tabs { BrowserTab, css }

// The text of all that a selector matches, with bars between.
pub fn text_of(tab: BrowserTab, selector: Str) -> Text { tab.texts(css(selector)).join(" | ") }

pub fn reply(tab: BrowserTab, button: Str) {
  tab.click(button)
  tab.click("Post reply")
}

pub fn pass_week(tab: BrowserTab) { tab.click("Take bookings") }
