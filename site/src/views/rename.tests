import test_tabs { css, open_tab }
import ../owner { pass_week, rename, rename_button, reply, reply_about }
import ../readings { text_of }

with test_tabs

test "Enter saves a name, Escape doesn't, and the focus goes back to the button" {
  (key, name) = each(("enter", "Towelgate"), ("escape", "The Dawn Towel Dash"))
  tab = open_tab("/")
  reply(tab, "Call it a tradition: Len Okafor")
  tab.click(rename_button("Len Okafor"))
  expect tab.is_focused("New name")
  tab.type("New name", "Towelgate")
  tab.press(key)
  expect text_of(tab, ".slip q") == name and tab.count(css("#rename")) == 0
  expect tab.is_focused(rename_button("Len Okafor"))
}

test "taking back a renamed reply doesn't take back the renaming" {
  tab = open_tab("/")
  reply(tab, "Call it a tradition: Len Okafor")
  pass_week(tab)
  reply(tab, "Call it a tradition: Gareth Zielinski")
  rename(tab, "Gareth Zielinski", "Towelgate")
  expect not tab.is_visible("Take back the reply to Len Okafor")
  tab.click("Take back the reply to Gareth Zielinski")
  expect text_of(tab, ".reply em") == "Towelgate" and text_of(tab, "#replies-left") == "3 of 3"
}

test "two tabs can rename at once, and each subject keeps the last name that was saved" {
  (tab, other) = (open_tab("/"), open_tab("/"))
  reply(tab, "Call it a tradition: Len Okafor")
  reply_about(tab, "Call it a tradition: Pauline Yardley", "the pipes")
  tab.click(rename_button("Len Okafor"))
  tab.type("New name", "Towelgate")
  rename(other, "Len Okafor", "The Scramble")
  rename(other, "Pauline Yardley", "The Colonel")
  tab.click("Save")
  expect text_of(tab, ".slip q") == "The Colonel | Towelgate"
  expect text_of(other, ".slip q") == "The Colonel | Towelgate"
}

test "the browser asks before a reload loses a new name" {
  (name, should_save, asks) =
    each(("", false, false), ("Towelgate", false, true), ("Towelgate", true, false))
  tab = open_tab("/")
  reply(tab, "Call it a tradition: Len Okafor")
  tab.click(rename_button("Len Okafor"))
  if name != "" { tab.type("New name", name) }
  if should_save { tab.click("Save") }
  tab.reload()
  expect tab.browser_messages().has("Leave site?") == asks
}
