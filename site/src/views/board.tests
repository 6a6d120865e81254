import test_tabs { css, open_tab }
import ../owner { mend_the_towels, newest_button, pass_week, reply, reply_to_newest }
import ../readings { text_of }
import ../rules/samples { said }

with test_tabs

test "the board has the six newest replies, and the form says which one will go" {
  tab = open_tab("/")
  expect tab.is_visible("The management has not yet commented.")
  reply(tab, "Deny it: Pauline Yardley")
  for _ in 0..2 { reply_to_newest(tab, :tradition) }
  pass_week(tab)
  for _ in 0..3 { reply_to_newest(tab, :apologize) }
  pass_week(tab)
  expect tab.texts(css(".slip small"))[5] == "Denial about the towels · contradicted"

  tab.click(newest_button(tab, :promise))
  expect text_of(tab, ".outlook").ends_with("which is the denial about the towels.")
  tab.click("Post reply")
  kinds = tab.texts(css(".slip small")).map(text => Text(text.cut(' ').0))
  expect kinds == ["Promise", "Apology", "Apology", "Apology", "Tradition", "Tradition"]
  expect text_of(tab, ".reply.buried em") == "there are no towels on our loungers"
}

test "a promise is marked overdue after a week" {
  tab = open_tab("/")
  reply(tab, "Promise a fix: Pauline Yardley")
  expect text_of(tab, ".slip small") == "Promise about the towels"
  pass_week(tab)
  expect text_of(tab, ".slip small") == "Promise about the towels · overdue"
}

test "the form's forecast is what the panel shows once the reply is posted" {
  tab = open_tab("/")
  risers = "#forecast [data-tribe=early_risers] .percent"
  expected = survey.percent_tempted(:early_risers, [said(:tradition, :towels)])
  expect text_of(tab, risers) == "0%"
  tab.click("Call it a tradition: Pauline Yardley")
  expect tab.texts(css(".shifts li"))[0] == "Early risers 0% → {expected}%"
  expect tab.texts(css(".shifts li:not(.gain)"))
    == ["Sunseekers 21% → 5%", "Bargain hunters 15% → 9%"]
  tab.click("Cancel")
  expect text_of(tab, risers) == "0%"
  reply(tab, "Call it a tradition: Pauline Yardley")
  expect text_of(tab, risers) == "{expected}%"
  expect tab.count(css("[data-tribe=early_risers] .meter > [style*='{expected}%']")) == 1
}

test "a repair settles a promise, and makes a tradition untrue" {
  tab = open_tab("/")
  for name in ["Pauline Yardley", "Gareth Zielinski"] { reply(tab, "Promise a fix: {name}") }
  pass_week(tab)
  reply(tab, "Call it a tradition: Len Okafor")
  mend_the_towels(tab)
  expect tab.texts(css(".slip small")) == [
    "Tradition about the towels · no longer true",
    "Promise about the towels",
    "Promise about the towels",
  ]
}

test "each reply on show gives its last Saturday, and has gone by the next" {
  tab = open_tab("/")
  reply(tab, "Deny it: Pauline Yardley")
  pass_week(tab)
  reply(tab, "Deny it: Len Okafor")
  for dates in ["24 July | 17 July", "24 July | 17 July", "24 July"] {
    expect text_of(tab, ".slip time") == dates
    pass_week(tab)
  }

  expect tab.count(css(".slip, .sign")) == 0 and tab.is_visible("The management has gone quiet.")
  expect tab.texts(css(".reply small"))
    == ["3 July · no longer on show", "10 July · no longer on show"]
}

test "the list has who will look again, when, and what they were told, until they have" {
  tab = open_tab("/")
  expect text_of(tab, "#second-looks p") == "Nobody is due to."
  tab.click("Deny it: Len Okafor")
  expect text_of(tab, ".second-look")
    == "Len will look again on 17 July, and remember what you said."
  tab.click("Post reply")
  pass_week(tab)
  for name in ["Gareth Zielinski", "Pauline Yardley"] { reply(tab, "Call it a tradition: {name}") }
  expect tab.texts(css(".caller :is(b, time)"))
    == ["Len Okafor", "17 July", "Gareth Zielinski", "24 July", "Pauline Yardley", "24 July"]
  expect tab.texts(css(".caller small"))[..2] == [
    "Denial about the towels: there are no towels on our loungers",
    "Tradition about the towels: The Dawn Towel Dash",
  ]
  for count in [3, 2, 0] {
    pass_week(tab)
    expect tab.count(css(".caller")) == count
  }
}
