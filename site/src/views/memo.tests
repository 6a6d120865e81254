import test_tabs { css, open_tab }
import ../owner { open_with_a_tradition, pass_week, reply }
import ../readings { text_of }

with test_tabs

test "the memo explains the game, and then tells of each new trouble once" {
  tab = open_tab("/")
  expect tab.has_text(css(".memo"), "You own this hotel.")
  open_with_a_tradition(tab)
  pass_week(tab)
  expect text_of(tab, ".memo p") == "Guests have started to mention the gulls."
  pass_week(tab)
  expect text_of(tab, ".memo p") == "Guests have started to mention the Wi-Fi."
}

test "the memo warns of an overdraft" {
  tab = open_tab("/")
  while not text_of(tab, "#till").starts_with("−") {
    expect not text_of(tab, ".memo").contains("overdrawn")
    pass_week(tab)
  }

  expect text_of(tab, ".memo").contains("overdrawn")
}

test "the memo explains wearing out and looking again, and warns whenever no reply is on show" {
  tab = open_tab("/")
  expect text_of(tab, ".memo").contains("three Saturdays at most")
  expect text_of(tab, ".memo").contains("Whoever you answer looks again, two Saturdays later.")
  pass_week(tab)
  expect text_of(tab, ".memo").contains("No reply is on show")
  reply(tab, "Deny it: Len Okafor")
  for is_warned in [false, false, false, true, true] {
    expect text_of(tab, ".memo").contains("No reply is on show") == is_warned
    pass_week(tab)
  }
}
