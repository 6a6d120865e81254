import test_tabs { css, open_tab }
import ../owner { open_with_a_tradition, pass_week, text_of }

with test_tabs

test "the memo explains the game, and then tells of each new trouble once" {
  tab = open_tab("/")
  expect tab.has_text(css(".memo"), "You own this hotel.")
  open_with_a_tradition(tab)
  pass_week(tab)
  expect text_of(tab, ".memo p") == "Guests have started to mention the gulls."
  pass_week(tab)
  expect text_of(tab, ".memo p") == "Guests have started to mention the Wi-Fi."
}

test "the memo warns of an overdraft" {
  tab = open_tab("/")
  while not text_of(tab, "#till").starts_with("−") {
    expect not text_of(tab, ".memo").contains("overdrawn")
    pass_week(tab)
  }

  expect text_of(tab, ".memo").contains("overdrawn")
}
