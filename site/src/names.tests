// What becomes of a name that's pasted, into Rename or into the reply form.
import test_tabs { BrowserTab, css, open_tab }
import ./owner { rename_button, reply, save_of, text_of }

with test_tabs

table Form | field: Str | submit: Str  | selector: Str {
  rename   | "New name" | "Save"       | "#rename"
  reply    | "Name it"  | "Post reply" | "#composer"
}

// The towels are already a tradition, under their usual name.
fn open_and_paste(form: Form, text: Str) -> BrowserTab {
  tab = open_tab("/")
  reply(tab, "Call it a tradition: Len Okafor")
  tab.click(match form {
    :rename => rename_button("Len Okafor")
    :reply => "Call it a tradition: Gareth Zielinski"
  })

  tab.type(form.field, "")
  tab.paste(form.field, text)
  tab
}

fn expect_saved_as(form: Form, pasted: Str, name: Str) {
  tab = open_and_paste(form, pasted)
  tab.click(form.submit)
  expect save_of(tab).contains("\"{name}\"")
  tab.reload()
  expect text_of(tab, ".sign") == name
}

fn expect_too_long(form: Form, pasted: Str, letters: Int) {
  tab = open_and_paste(form, pasted)
  before = save_of(tab)
  expect tab.value(form.field) == pasted and tab.is_disabled(form.submit)
  expect tab.has_text(css(form.selector), "too long. It has {letters} letters, and 32 is the most.")
  tab.press_in(form.field, "enter")
  expect save_of(tab) == before and text_of(tab, ".sign") == "The Dawn Towel Dash"
}

const longest = "The Great Sandling Towel Tourney"

test "a space in front doesn't cost a name its last letter" {
  expect_saved_as(each(Form.all), " {longest}", longest)
}

test "twenty beach umbrellas are saved as twenty" {
  expect_saved_as(each(Form.all), "🏖".repeat(20), "🏖".repeat(20))
}

test "a name of 33 letters can't be saved, and the page says why" {
  expect_too_long(each(Form.all), "{longest}s", 33)
}

// Each is one letter to the eye, however many code points it takes.
table Letter            | text: Str {
  plain                 | "W"
  accented              | "é"
  combined              | "e\u{301}"
  umbrella              | "🏖"
  umbrella_from_a_phone | "🏖\u{fe0f}"
  flag                  | "🇬🇧"
  family                | "👨\u{200d}👩\u{200d}👧"
}

table Space  | text: Str {
  plain      | " "
  no_break   | "\u{a0}"
  full_width | "\u{3000}"
}

type Length = Int where 29 <= it <= 35

test "a name is saved whole, without the spaces at its ends, unless it has over 32 letters" (
  form: Form,
  letters: [Letter; 35],
  length: Length,
  ends: [Space?; 4],
) {
  var parts = letters[..length].map(letter => Text(letter.text))
  parts[10] = " "
  name = parts.join("")
  spaces = ends.map(space => Text(space?.text else ""))
  pasted = spaces[..2].join("") + name + spaces[2..].join("")
  if length <= 32 {
    expect_saved_as(form, pasted, name)
  } else {
    expect_too_long(form, pasted, length)
  }
}

test "a name that an earlier version saved with wide spaces at its ends keeps them" {
  name = "\u{3000}Towelgate\u{a0}"
  tab = open_and_paste(:rename, "Towelgate")
  tab.click("Save")
  tab.store(:local, "diary", save_of(tab).replace("Towelgate", name))
  owner.pass_week(tab)
  expect text_of(tab, "#date") == "10 July" and save_of(tab).contains("\"{name}\"")
}
