import json
import test_tabs { BrowserTab, css, open_tab }
import ../owner {
  answer_the_three, open_save, open_with_a_tradition, pass_week, reply, reply_about,
}
import ../readings { card, second_card, standing, stars_on, text_of }
import ../rules/diary { Diary }
import ../rules/replies { Answer, Stance }
import ../rules/reviews { Remark }
import ../rules/stays { Stay }
import ../words/guest_names
import ../words/posts

with test_tabs

test "a review's receipt has what its author read and found" {
  tab = open_tab("/")
  open_with_a_tradition(tab)
  pass_week(tab)
  tab.click("Verified stay: Ingrid Vance")
  expect text_of(tab, ".receipt p")
    == "Booked on 3 July, with 3 replies on show. Fell for “The Dawn Towel Dash”."
  expect tab.texts(css(".receipt li span"))[0]
    == "Towels: expected a tradition, and ran into the trouble. This guest loves that sort of thing."
  expect tab.texts(css(".receipt .points")) == ["+8", "+2", "−1"]
}

test "a guest goes by the newest reply that they read, though an older one made them book" {
  tab = open_tab("/")
  for name in ["Len Okafor", "Rosalind Pickering"] { reply(tab, "Promise a fix: {name}") }
  reply(tab, "Apologize: Gareth Zielinski")
  tab.click("Take bookings")
  expect tab.count(css(".report .faces > span")) == 10
  tab.click("Read the reviews")
  tab.click("Verified stay: Yvonne Nuttall")
  expect stars_on(tab, card("Yvonne Nuttall")) == 3
  expect text_of(tab, ".receipt p").ends_with("Fell for “a free lounger for every guest”.")
  expect tab.texts(css(".receipt li span")).any(line => line.starts_with("Towels: was warned,"))
}

test "a guest with nothing to mention says only that they came, and can't be answered" {
  tab = open_save(`{"seed":2,"edition":"third","past":[[],[]],"today":[],"won":[]}`)
  expect text_of(tab, "#date") == "17 July" and tab.count(css(".review")) == 10
  expect standing(tab) == ["1.8", "£0"]
  winifred = card("Winifred Okafor")
  expect stars_on(tab, winifred) == 3 and text_of(tab, "{winifred} h4") == "Fine"
  expect text_of(tab, "{winifred} p") == "I arrived, and some days later I left."
  tab.click("Verified stay: Winifred Okafor")
  expect text_of(tab, "{winifred} .receipt") == "Booked on 3 July, with 0 replies on show."
  expect text_of(tab, ".review:not(:has(.stances)) .author b") == "Winifred Okafor"
}

test "a filter leaves the reviews that mention its subject, until the next week" {
  tab = open_tab("/")
  open_with_a_tradition(tab)
  pass_week(tab)
  tab.click("Gulls (3)")
  expect tab.texts(css(".author b")) == ["Philippa Rahman", "Ingrid Vance", "Malcolm Zielinski"]
  pass_week(tab)
  expect tab.count(css(".review")) == 12
}

test "a filter doesn't hide a reply that's being written" {
  tab = open_tab("/")
  open_with_a_tradition(tab)
  pass_week(tab)
  tab.click("Deny it: Len Okafor")
  tab.click("Gulls (3)")
  expect tab.count(css(".review")) == 4 and tab.is_visible("Post reply")
}

// Six weeks in which the owner tries every stance, and mends the towels.
fn varied_summer() -> Diary {
  var diary = Diary()
  for stance in [Stance.deny, :promise, :promise, :tradition, :apologize, :promise] {
    _ = diary.apply(:make(:repair(:towels)), diary.saturday()) catch _ {}
    for review in diary.replay().reviews().reversed() {
      quirk = review.remarks.last()?.encounter.quirk else continue
      answer = Answer { review: review.id(), quirk, stance }
      _ = diary.apply(:make(:reply(answer)), diary.saturday()) catch _ {}
    }

    _ = diary.apply(:end_day, diary.saturday()) catch _ {}
  }

  diary
}

// What a receipt should say that the guest was told, going by the replies that they read.
fn told(remark: Remark, stay: Stay) -> Str {
  on_subject = stay.read.filter(reply => reply.answer.quirk == remark.encounter.quirk)
  is_stale = on_subject.any(reply => reply.answer.stance == :promise and reply.day < stay.day)
  if on_subject.is_empty() and stay.guest.memory is not none {
    return "read nothing about it for this stay"
  }

  match on_subject.last()?.answer.stance else return "was told nothing" {
    :apologize => "was warned"
    :deny => "was told that all was well"
    :promise => if is_stale { "read an old promise" } else { "was promised a fix" }
    :tradition => "expected a tradition"
  }
}

fn found(remark: Remark) -> Str {
  match remark.encounter.finding {
    :found => "ran into the trouble"
    :spared => "happened to miss the trouble"
    :mended => "found it mended"
  }
}

// This goes by the receipt's own words, as the rule does.
fn is_owed_refund(stay: Stay, lines: [Text]) -> Bool {
  quirk = stay.guest.memory?.reply.answer.quirk else return false
  ["was told that all was well", "read an old promise"].any(briefing => {
    grievance = "{labels.heading(quirk)}: {briefing}, and ran into the trouble."
    lines.any(
      line => line.starts_with(grievance)
        and not line.contains(" likes ")
        and not line.contains(" loves ")
    )
  })
}

test "every card has its own review's words and score, and a receipt for its own stay" {
  set_time_limit(120s)
  diary = varied_summer()
  tab = open_save(json.encode(diary))

  var phrases_seen = Set<Text>()
  for post in posts.write_all(diary.replay().reviews()) {
    (review, its_card) = (post.review, "#review-{post.review.id()}")
    name = guest_names.full_name(review.stay.guest)
    expect text_of(tab, "{its_card} .author b") == name
      and text_of(tab, "{its_card} h4") == post.title
    expect tab.texts(css("{its_card} .remark")) == post.paragraphs
    expect text_of(tab, "{its_card} .opening") == (post.opening else "")
    expect tab.count(css("{its_card} .second-stay"))
      == (if review.stay.guest.memory is none { 0 } else { 1 })
    expect stars_on(tab, its_card) == review.stars

    tab.click("Verified stay: {guest_names.reviewer(review.stay.guest)}")
    lines = tab.texts(css("{its_card} .receipt li span"))
    expect lines.size == review.remarks.size
    expect tab.count(css("{its_card} .remembered")) == tab.count(css("{its_card} .second-stay"))
    expect tab.count(css("{its_card} .refund"))
      == (if is_owed_refund(review.stay, lines) { 1 } else { 0 })
    for position, remark in review.remarks {
      subject = labels.heading(remark.encounter.quirk)
      expect lines[position].cut('.').0
        == "{subject}: {told(remark, review.stay)}, and {found(remark)}"
      phrases_seen.add(told(remark, review.stay))
      phrases_seen.add(found(remark))
    }
  }

  // The summer has all seven ways to say what a guest was told, and all three things to find.
  expect phrases_seen.size == 10
}

fn icon_in(tab: BrowserTab, selector: Str) -> Text {
  tab.attribute(css("{selector} svg > path:first-of-type"), "d") else panic("it has no icon")
}

test "the icon beside a remark is its subject's, and no other subject's" {
  var diary = varied_summer()
  for _ in 0..6 { diary.apply(:end_day, diary.saturday()) }
  tab = open_save(json.encode(diary))

  // The filter has a button for all reviews, and then one that names each quirk.
  expect tab.count(css(".subjects button")) == 1 + Quirk.all.size
  drawings = Quirk.all.map(quirk => icon_in(tab, ".subjects button:nth-child({Int(quirk) + 2})"))
  expect Set.of(drawings).size == Quirk.all.size
  for review in diary.replay().reviews() {
    // A second review has two paragraphs before its remarks.
    first = if review.stay.guest.is_returning() { 3 } else { 1 }
    for position, remark in review.remarks {
      expect icon_in(tab, "#review-{review.id()} .remark:nth-of-type({first + position})")
        == drawings[Int(remark.encounter.quirk)]
    }
  }
}

test "a second review leads to the first, even if a filter was hiding that" {
  tab = open_tab("/")
  reply(tab, "Deny it: Len Okafor")
  reply_about(tab, "Deny it: Rosalind Pickering", "the pipes")
  for _ in 0..3 { pass_week(tab) }
  expect text_of(tab, "{second_card("Len Okafor")} .badge") == "Second stay"

  // Len mentions the pipes only the second time, having read about them.
  first = css(card("Len Okafor"))
  if each(false, true) {
    tab.click(css(".subjects button:nth-child(3)"))
    expect tab.count(first) == 0
  }

  tab.click("Read the first review by Len Okafor")
  expect tab.is_focused(first)
}

test "a second stay's receipt has the reply that brought its guest back, and their refund" {
  tab = open_tab("/")
  answer_the_three(tab, :deny)
  for _ in 0..3 { pass_week(tab) }
  tab.click("Verified stay: Len Okafor")
  expect tab.count(css(".receipt p")) == 1
  tab.click("Verified stay: Len Okafor, second stay")
  expect text_of(tab, ".remembered")
    == "Remembered your reply of 3 July, about the towels: “Dear Len, there are no towels on our loungers. You may have seen a low, striped mist.”"
  expect text_of(tab, ".refund") == "Refunded £100."
}
