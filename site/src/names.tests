// The rules for a tradition's name, which are the same in Rename and in the reply form.
import test_tabs { BrowserTab, css, open_tab }
import ./owner { pass_week, rename, rename_button, reply, store_save }
import ./readings { save_of, text_of }
import ./rules/samples { Letter, Space }

with test_tabs

table Form | field: Str | submit: Str  | selector: Str {
  rename   | "New name" | "Save"       | "#rename"
  reply    | "Name it"  | "Post reply" | "#composer"
}

// The towels are already a tradition, under their usual name.
fn open_and_paste(form: Form, text: Str) -> BrowserTab {
  tab = open_tab("/")
  reply(tab, "Call it a tradition: Len Okafor")
  tab.click(match form {
    :rename => rename_button("Len Okafor")
    :reply => "Call it a tradition: Gareth Zielinski"
  })

  tab.type(form.field, "")
  tab.paste(form.field, text)
  tab
}

fn expect_saved_as(form: Form, pasted: Str, name: Str) {
  tab = open_and_paste(form, pasted)
  tab.click(form.submit)
  expect save_of(tab).contains("\"{name}\"")
  tab.reload()
  expect text_of(tab, ".sign") == name
}

fn expect_too_long(form: Form, pasted: Str, letters: Int) {
  tab = open_and_paste(form, pasted)
  before = save_of(tab)
  expect tab.value(form.field) == pasted and tab.is_disabled(form.submit)
  expect tab.has_text(css(form.selector), "too long. It has {letters} letters, and 32 is the most.")
  tab.press_in(form.field, "enter")
  expect save_of(tab) == before and text_of(tab, ".sign") == "The Dawn Towel Dash"
}

const longest = "The Great Sandling Towel Tourney"

test "a space in front doesn't cost a name its last letter" {
  expect_saved_as(each(Form.all), " {longest}", longest)
}

test "twenty beach umbrellas are saved as twenty" {
  expect_saved_as(each(Form.all), "🏖".repeat(20), "🏖".repeat(20))
}

test "a name of 33 letters can't be saved, and the page says why" {
  expect_too_long(each(Form.all), "{longest}s", 33)
}

test "both forms take 32 letters of any kind whole, and refuse 33" {
  set_time_limit(120s)
  (form, letter) = (each(Form.all), each(Letter.all))
  spaces = Space.all.map(space => Text(space.text)).join("")
  name = letter.text.repeat(32)
  if each(true, false) {
    expect_saved_as(form, spaces + name + spaces, name)
  } else {
    expect_too_long(form, spaces + name + letter.text, 33)
  }
}

test "both forms say that a blank name won't do" {
  advice = "A tradition needs a name, of up to 32 letters."
  tab = open_tab("/")
  reply(tab, "Call it a tradition: Len Okafor")
  tab.click("Call it a tradition: Gareth Zielinski")
  tab.type("Name it", "   ")
  expect text_of(tab, "#composer .paper") == advice
  tab.click("Cancel")
  tab.click(rename_button("Len Okafor"))
  tab.type("New name", "")
  expect text_of(tab, "#rename .muted") == advice and tab.is_disabled("Save")
}

test "a tradition needs a name, and keeps it for the next reply" {
  tab = open_tab("/")
  tab.click("Call it a tradition: Pauline Yardley")
  tab.type("Name it", "   ")
  expect tab.is_disabled("Post reply")
  tab.press("enter")
  expect tab.count(css(".reply")) == 0
  tab.type("Name it", " The Scramble ")
  tab.click("Deny it")
  tab.click("Call it a tradition")
  tab.click("Post reply")
  expect text_of(tab, ".reply em") == "The Scramble"
  tab.click("Call it a tradition: Gareth Zielinski")
  expect text_of(tab, "#composer .letter")
    .starts_with("Dear Gareth, The Scramble is not for everyone.")
}

fn expect_name(tab: BrowserTab, name: Str) {
  expect text_of(tab, ".sign, .reply em, .slip q") == "{name} | {name} | {name}"
}

test "Rename trims a name, refuses a blank or long one, and shows markup as it was typed" {
  tab = open_tab("/")
  reply(tab, "Call it a tradition: Len Okafor")
  rename(tab, "Len Okafor", " Towelgate ")
  expect_name(tab, "Towelgate")

  tab.click(rename_button("Len Okafor"))
  expect tab.value("New name") == "Towelgate"
  tab.type("New name", "   ")
  expect tab.is_disabled("Save")
  tab.press("enter")
  tab.click("Cancel")
  expect_name(tab, "Towelgate")

  rename(tab, "Len Okafor", longest)
  expect_name(tab, longest)
  tab.click(rename_button("Len Okafor"))
  tab.type("New name", "{longest}s")
  expect tab.value("New name") == "{longest}s" and tab.is_disabled("Save")
  tab.click("Cancel")

  rename(tab, "Len Okafor", "<b>*Dash*</b>")
  expect_name(tab, "<b>*Dash*</b>")
  tab.click(rename_button("Len Okafor"))
  tab.type("New name", "Oops")
  tab.click("Cancel")
  expect_name(tab, "<b>*Dash*</b>")
}

test "a name that an earlier version saved with wide spaces at its ends keeps them" {
  name = "\u{3000}Towelgate\u{a0}"
  tab = open_and_paste(:rename, "Towelgate")
  tab.click("Save")
  store_save(tab, save_of(tab).replace("Towelgate", name))
  pass_week(tab)
  expect text_of(tab, "#date") == "10 July" and save_of(tab).contains("\"{name}\"")
}
