// The dialog's keys and focus. What a renaming does is in ../renaming.tests.
import test_tabs { css, open_tab }
import ../owner { rename_button, reply }
import ../readings { text_of }

with test_tabs

test "Enter saves a name, Escape doesn't, and the focus goes back to the button" {
  (key, name) = each(("enter", "Towelgate"), ("escape", "The Dawn Towel Dash"))
  tab = open_tab("/")
  reply(tab, "Call it a tradition: Len Okafor")
  tab.click(rename_button("Len Okafor"))
  expect tab.is_focused("New name")
  tab.type("New name", "Towelgate")
  tab.press(key)
  expect text_of(tab, ".slip q") == name and tab.count(css("#rename")) == 0
  expect tab.is_focused(rename_button("Len Okafor"))
}

test "the browser asks before a reload loses a new name" {
  (name, should_save, asks) =
    each(("", false, false), ("Towelgate", false, true), ("Towelgate", true, false))
  tab = open_tab("/")
  reply(tab, "Call it a tradition: Len Okafor")
  tab.click(rename_button("Len Okafor"))
  if name != "" { tab.type("New name", name) }
  if should_save { tab.click("Save") }
  tab.reload()
  expect tab.browser_messages().has("Leave site?") == asks
}
