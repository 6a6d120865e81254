// What the page does with a save that it can't read.
import test_tabs { BrowserTab, css, open_tab }
import ./owner { open_save, pass_week, rename_button, reply, save_of, text_of }

with test_tabs

const later_edition =
  `{"seed":77,"edition":"fourth","past":[[],[]],"today":[],"won":["honest","notorious"]}`

const later_move = `{"seed":77,"edition":"third","past":[[{"paint":"pink"}],[]],"today":[],`
  + `"won":["honest","notorious"]}`

const readable = `{"seed":1959,"edition":"third","past":[[],[]],"today":[],"won":["honest"]}`

fn has_notice(tab: BrowserTab) -> Bool {
  notice = text_of(tab, "main [role=alert]")
  notice.contains("can't read your saved game") and notice.contains("reload")
}

test "a page that's opened on a later version's save says so, and leaves it alone" {
  save = each(later_edition, later_move)
  tab = open_save(save)
  tab.click("Take bookings")
  expect save_of(tab) == save
  reply(tab, "Deny it: Len Okafor")
  for press in ["Cancel", "Start a new summer", "Repairs"] { tab.click(press) }
  expect has_notice(tab) and save_of(tab) == save
  tab.reload()
  expect has_notice(tab) and save_of(tab) == save
}

test "an open tab makes no move until another tab's save can be read" {
  tab = open_tab("/")
  reply(tab, "Call it a tradition: Len Okafor")
  pass_week(tab)
  tab.click(rename_button("Len Okafor"))
  tab.type("New name", "Towelgate")
  tab.store(:local, "diary", later_edition)
  for press in ["Save", "Take bookings"] {
    tab.click(press)
    expect save_of(tab) == later_edition
  }

  expect has_notice(tab) and not text_of(tab, "body").contains("new game")
  tab.store(:local, "diary", readable)
  expect not has_notice(tab) and text_of(tab, "#date") == "17 July"
  pass_week(tab)
  expect text_of(tab, "#date") == "24 July" and save_of(tab).contains(`"won":["honest"]`)
}
