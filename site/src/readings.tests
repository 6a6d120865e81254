// What the page's tests read off the page. What they do to it is in owner.tests.
import test_tabs { BrowserTab, css }

// These are the plaques that several files' tests end in.
pub const beloved = "A beloved destination for competitive early risers"
pub const things_work = "A hotel where things, alarmingly, work"
pub const near_the_sea = "A hotel, with rooms, near the sea"
pub const flats = "An exciting opportunity for flats"

// The text of all that a selector matches, with bars between.
pub fn text_of(tab: BrowserTab, selector: Str) -> Text { tab.texts(css(selector)).join(" | ") }

// The rating and the till.
pub fn standing(tab: BrowserTab) -> List<Text> { [text_of(tab, "#rating"), text_of(tab, "#till")] }

// Autumn's plaque, which the "Guestimate says" line has to agree with.
pub fn plaque(tab: BrowserTab) -> Text {
  headline = text_of(tab, ".plaque h2")
  expect text_of(tab, "#known-for") == headline
  headline
}

// The selector of a review's card.
pub fn card(reviewer: Str) -> Text { "[aria-label='Review by {reviewer}']" }

pub fn second_card(name: Str) -> Text { card("{name}, second stay") }

pub fn stars_on(tab: BrowserTab, review_card: Str) -> Int {
  label = tab.attribute(css("{review_card} .stars"), "aria-label") else panic("it has no stars")
  label.strip_suffix(" out of 5 stars")?.to_int() else panic("not a score")
}

pub fn newest_authors(tab: BrowserTab) -> List<Text> {
  tab.texts(css(".feed section:first-of-type .author b"))
}

// How many guests the open report shows.
pub fn guests_reported(tab: BrowserTab) -> Int { tab.count(css(".drawn .portrait")) }

pub fn save_of(tab: BrowserTab) -> Text {
  tab.stored(:local, "diary") else panic("nothing is saved")
}

// Whether all of it is inside both the open dialog and the window.
pub fn is_in_sight(tab: BrowserTab, selector: Str, window_height: Int) -> Bool {
  (box, frame) = (tab.bounding_box(css(selector)), tab.bounding_box(css("dialog[open]")))
  box.y >= max(0.0, frame.y)
    and box.y + box.height <= min(F64(window_height), frame.y + frame.height)
}
