import codec
import sha256
import ../rules/guests { Feeling, Guest, Memory, Tastes }
import ../rules/players { Step, play, play_always, play_steps }
import ../rules/quirks { Quirk }
import ../rules/reactions { Reaction }
import ../rules/replies { Reply, Stance }
import ../rules/samples { guest_who, said }
import ../rules/stays { Encounter, Finding, Stay, stay }
import ./allusions { allusions, knows_of_trouble }
import ./receipts

// The words that give away which quirk a sentence is about.
fn telltales(quirk: Quirk) -> List<Text> {
  match quirk {
    :towels => ["towel", "lounger"]
    :pipes => ["pipe", "radiator", "plumb"]
    :gulls => ["gull", "hawk", "beak"]
    :wifi => ["wi-fi", "signal", "email", "internet"]
    :pool => ["pool", "frog", "newt", "deep end"]
    :lift => ["lift"]
  }
}

fn is_about(text: Str, quirk: Quirk) -> Bool {
  telltales(quirk).any(word => text.lower_ascii().contains(word))
}

test "each incident is about its own quirk and no other" {
  for quirk in Quirk.all {
    lines = incidents.ordeals(quirk)
      + incidents.joys(quirk)
      + incidents.escapes(quirk)
      + incidents.absences(quirk)
      + incidents.comforts(quirk)
      + second_stays.old_ordeals(quirk)
      + second_stays.old_joys(quirk)
      + second_stays.fresh_ordeals(quirk)
      + second_stays.fresh_joys(quirk)
    for line in lines {
      expect (line, Quirk.all.filter(other => is_about(line, other))) == (line, [quirk])
    }
  }
}

test "no verdict or title brings up another quirk" {
  for reaction in Reaction.all {
    for quirk in Quirk.all {
      for line in opinions.verdicts(reaction) + opinions.titles(reaction, quirk) {
        expect Quirk.all.all(other => other == quirk or not is_about(line, other))
      }
    }
  }
}

test "a post's words are about the guest's own stay, and quote only what they read" (
  seed: u32,
  steps: List<Step>,
) {
  for post in write_all(play_steps(seed, steps).reviews()) {
    visit = post.review.stay
    text = "{post.title} {post.paragraphs.join(" ")}"
    for quirk in Quirk.all.filter(quirk => is_about(text, quirk)) {
      expect visit.encounters.any(encounter => encounter.quirk == quirk)
    }

    if text.cut_text("“").1 is some(rest) {
      expect visit.read.any(reply => letters.phrase(reply.answer) == rest.cut_text("”").0)
    }

    if text.contains("management") { expect not visit.read.is_empty() }
  }
}

test "a guest who was lied to quotes the lie, and one who loved it tells of a joy" {
  read = [said(:deny, :towels, day: 0)]
  posts = write_all([
    Review(stay(guest_who(:loathes), 0, read, [])),
    Review(stay(guest_who(:loves), 0, [], [])),
  ])
  expect posts[0].title == "Do not believe the replies"
  expect posts[0].paragraphs[0]
    == "Here is the management on the towels: “there are no towels on our loungers”. "
      + "I spent a week sunbathing upright, beside twelve towels having a lovely time. The management is lying to you."
  expect posts[1].paragraphs[0].starts_with("I took lounger three")
}

test "a guest who never read of the gulls, and came after they had gone, doesn't bring them up" {
  newcomer = Guest { ..guest_who(:minds), stumbles_on: [] }
  for post in write_all(List.filled(3, Review(stay(newcomer, 1, [], [:gulls])))) {
    words = "{post.title} {post.paragraphs.join(" ")}"
    expect (words, words.contains("gull") or words.contains("feared")) == (words, false)
  }
}

test "later reviews don't change the words of earlier ones" {
  reviews = play(3, [(:tradition, :towels)]).reviews()
  expect write_all(reviews)[..9] == write_all(reviews[..9])
}

test "each paragraph tells of the kind of encounter that its guest had" (
  seed: u32,
  steps: List<Step>,
) {
  for post in write_all(play_steps(seed, steps).reviews()) {
    for position, remark in post.review.remarks {
      (quirk, finding) = (remark.encounter.quirk, remark.encounter.finding)
      is_fond = post.review.stay.guest.tastes.about(quirk).is_fond
      text = post.paragraphs[position]
      is_old = had_met(post.review.stay.guest, quirk)
      (is_new, is_again) = (finding == :found and not is_old, finding == :found and is_old)
      expect tells_of(text, incidents.joys(quirk)) == (is_new and is_fond)
      expect tells_of(text, incidents.ordeals(quirk)) == (is_new and not is_fond)
      expect tells_of(text, second_stays.fresh_joys(quirk)) == (is_again and is_fond)
      expect tells_of(text, second_stays.fresh_ordeals(quirk)) == (is_again and not is_fond)
      expect tells_of(text, incidents.escapes(quirk)) == (finding == :spared)
      knows = is_old or post.review.stay.read.any(reply => reply.answer.quirk == quirk)
      expect tells_of(text, incidents.absences(quirk)) == (finding == :mended and knows)
      expect tells_of(text, incidents.comforts(quirk)) == (finding == :mended and not knows)
    }
  }
}

fn tells_of(text: Str, lines: [Text]) -> Bool {
  lines.any(line => text.contains(line) or text.contains(second_stays.reworded(line)))
}

// Whether the guest ran into the fault on an earlier stay.
fn had_met(guest: Guest, quirk: Quirk) -> Bool {
  guest.memory is some(memory) and memory.encounters.has(Encounter { quirk, finding: :found })
}

// Expects that a title or a paragraph about this quirk takes nothing for granted that the guest
// didn't read or meet.
fn expect_first_hand(text: Str, quirk: Quirk, visit: Stay) {
  newest = visit.read.filter(reply => reply.answer.quirk == quirk).map(it => it.answer).last()
  is_mended = visit.encounters.any(it => it.quirk == quirk and it.finding == :mended)
  own_words: Text = match newest {
    some(answer) => text.replace("“{letters.phrase(answer)}”", "")
    none => text
  }

  unfounded = allusions(own_words).filter(allusion => match allusion {
    :any_reply => newest is none
    :reply(stance) => newest?.stance != stance
    :silence => newest is not none or visit.guest.is_returning()
    :news => visit.guest.is_returning()
    :repair => not is_mended
    :hearsay => true
  })

  expect (text, unfounded) == (text, [])

  // To a guest who neither read of a fault nor ran into it, there never was one.
  has_met = had_met(visit.guest, quirk)
    or visit.encounters.any(it => it.quirk == quirk and it.finding == :found)
  if newest is none and not has_met and not lines_for_anyone.has(text) {
    expect not knows_of_trouble(text)
  }

  expect not own_words.contains("“")
  expect Quirk.all.all(other => other == quirk or not is_about(own_words, other))
}

fn expect_all_first_hand(post: Post) {
  subjects = post.review.remarks.map(remark => remark.encounter.quirk)
  if subjects.first() is some(quirk) { expect_first_hand(post.title, quirk, post.review.stay) }
  for position, quirk in subjects {
    expect_first_hand(post.paragraphs[position], quirk, post.review.stay)
  }

  expect_true_to_first_stay(post)
}

// A second review opens with how its guest first found the thing that they were answered about, and
// with how the stars compare. A first review has no earlier stay to speak of.
fn expect_true_to_first_stay(post: Post) {
  guest = post.review.stay.guest
  expect (post.opening is none) == (guest.memory is none)
  (some(opening), some(memory)) = (post.opening, guest.memory) else return
  quirk = memory.reply.answer.quirk
  expect (opening, allusions(opening)) == (opening, [])
  expect ["first stay", "last time", "last visit"].any(it => opening.lower_ascii().contains(it))
  expect ["TOPIC", "DATE", "STARS"].all(blank => not opening.contains(blank))

  (was, now) = (memory.stars, post.review.stars)
  expect ["better", "worse", "no different"].map(word => opening.lower_ascii().contains(word))
    == [now > was, now < was, now == was]

  is_fond = guest.tastes.about(quirk).is_fond
  was_spared = memory.encounters.has(Encounter { quirk, finding: :spared })
  escapes = second_stays.old_escapes.map(line => line.replace("TOPIC", labels.topic(quirk)))
  expect tells_of(opening, second_stays.old_joys(quirk)) == (had_met(guest, quirk) and is_fond)
  expect tells_of(opening, second_stays.old_ordeals(quirk))
    == (had_met(guest, quirk) and not is_fond)
  expect tells_of(opening, escapes) == was_spared
  expect Quirk.all.filter(other => is_about(opening, other))
    == Quirk.all.filter(other => other == quirk and (had_met(guest, quirk) or was_spared))
  if not is_about(opening, quirk) { expect opening.contains("{was} star") }
}

// Every way in which a guest can have read about one quirk and met it. The distracted ones were
// also lied to about another, which takes over their title and their first paragraph.
fn every_kind_of_stay(quirk: Quirk) -> List<Stay> {
  other = Quirk.all[(Int(quirk) + 1) % Quirk.all.size]
  var boards: List<List<Reply>> = [[], [said(:promise, quirk, day: 8)]]
  for stance in Stance.all { boards.push([said(stance, quirk, day: 9)]) }

  var found = List<Stay>()
  for feeling in [Feeling.dislikes, Feeling.likes] {
    feelings = Quirk.all.map(each => if each == quirk { feeling } else { Feeling.loathes })
    tastes = Tastes { feelings, soft_spot: none, reluctance: 0 }
    for met in [List<Quirk>(), List.filled(1, quirk)] {
      guest = Guest { id: 0, tribe: :families, tastes, stumbles_on: met }
      distracted = Guest { ..guest, stumbles_on: met + [other] }
      for mended in [List<Quirk>(), List.filled(1, quirk)] {
        for board in boards {
          found.push(stay(guest, 9, board, mended))
          found.push(stay(distracted, 9, board + [said(:deny, other, day: 9)], mended))
        }
      }
    }
  }

  found
}

// All that can be said of a quirk, apart from citations, with a blank line after each list.
fn lines_about(quirk: Quirk) -> List<Text> {
  var lists = List<List<Text>>()
  lists.extend([incidents.ordeals(quirk), incidents.joys(quirk)])
  lists.extend([incidents.escapes(quirk), incidents.absences(quirk), incidents.comforts(quirk)])
  for reaction in Reaction.all {
    lists.extend([opinions.verdicts(reaction), opinions.titles(reaction, quirk)])
  }

  lists.flat_map(lines => lines + [""])
}

test "no line is given to a guest who didn't read or meet what it alludes to" {
  quirk = each(Quirk.all)
  var written = ""
  for visit in every_kind_of_stay(quirk) {
    // The same review is written often enough to get through the longest list.
    for post in write_all(List.filled(10, Review(visit))) {
      expect_all_first_hand(post)
      written.add("{post.title} {post.paragraphs.join(" ")} ")
    }
  }

  expect lines_about(quirk).filter(line => not written.contains(line)) == []
}

// The same stays, by guests who had found the quirk in every way before, and were answered about it
// or about another.
fn every_kind_of_second_stay(quirk: Quirk, finding: Finding) -> List<Stay> {
  other = Quirk.all[(Int(quirk) + 1) % Quirk.all.size]
  encounters = [Encounter { quirk, finding }, Encounter { quirk: other, finding: :found }]
  var found = List<Stay>()
  for visit in every_kind_of_stay(quirk) {
    mended = visit.encounters.filter(it => it.finding == :mended).map(it => it.quirk)
    for reply in [said(:promise, quirk, day: 7), said(:apologize, other, day: 7)] {
      memory = Memory { day: 6, encounters, stars: 3, reply }
      found.push(stay(Guest { ..visit.guest, memory }, 9, visit.visible, mended))
    }
  }

  found
}

// All that a returning guest can say of a quirk that others can't.
fn second_lines_about(quirk: Quirk) -> List<Text> {
  second_stays.old_ordeals(quirk)
    + [""]
    + second_stays.old_joys(quirk)
    + [""]
    + second_stays.fresh_ordeals(quirk)
    + [""]
    + second_stays.fresh_joys(quirk)
    + [""]
}

const comparisons = [4, 2, 3].flat_map(stars => second_stays.comparisons(3, stars) + [""])

test "no line is given to a returning guest unless it's true of both their stays" {
  set_time_limit(120s)
  quirk = each(Quirk.all)
  var written = ""
  for finding in Finding.all {
    for visit in every_kind_of_second_stay(quirk, finding) {
      for post in write_all(List.filled(10, Review(visit))) {
        expect_all_first_hand(post)
        written.add("{post.title} {post.opening else ""} {post.paragraphs.join(" ")} ")
      }
    }
  }

  expect (second_lines_about(quirk) + comparisons).filter(line => not written.contains(line)) == []
  expect not written.contains("surprise") and not written.contains("at last")
  for line in lines_about(quirk) {
    if second_stays.reworded(line) != line { expect not written.contains(line) }
  }
}

// A returning guest has forgotten what was on show for their first stay, which may have been
// anything. So nothing that's said of the second may take it that they had never been told.
test "no second Verified stay speaks as if its guest had never been told" {
  (quirk, finding) = (each(Quirk.all), each(Finding.all))
  for visit in every_kind_of_second_stay(quirk, finding) {
    accounts = Review(visit).remarks.map(remark => receipts.account(remark, visit))
    expect accounts.filter(line => allusions(line).any(it => it is :silence | :news)) == []
  }
}

// A correction to second reviews mustn't move the pen on, or reach any first review.
test "first reviews and their Verified stay read as they always have" {
  var text = ""
  for seed in 0..u32(4) {
    for stance in Stance.all {
      for post in write_all(play_always(seed, stance, repairs: [:gulls, :towels]).reviews()) {
        if post.review.stay.guest.is_returning() { continue }
        accounts = post.review.remarks.map(remark => receipts.account(remark, post.review.stay))
        text.add("{post.title} {post.paragraphs.join(" ")} {accounts.join(" ")}\n")
      }
    }
  }

  expect codec.hex(sha256.sha256(text)[..6]) == "7603c53805c9"
}

const lines_for_anyone =
  opinions.mixed_titles + opinions.uneventful_titles + [opinions.uneventful_line]

test "the lines that any guest can be given allude to nothing" {
  for line in lines_for_anyone {
    expect (line, allusions(line), Quirk.all.filter(quirk => is_about(line, quirk)))
      == (line, [], [])
  }
}

test "all season, a post alludes only to what its guest read or met" (
  seed: u32,
  steps: List<Step>,
) {
  for post in write_all(play_steps(seed, steps).reviews()) { expect_all_first_hand(post) }
}

// No list of giveaways is complete: "Jam tomorrow" needs a promise, and has no word that says so.
// So this fails when any line is added, changed or moved. Read that line against its reaction's row
// of `is_warranted` in reviews.stet. An incident has to suit any guest that its list's comment
// describes, and a line for anyone has to suit one who read nothing. Only then copy the new digest
// here.
test "the reviews' lines haven't changed since they were last proofread" {
  lines = Quirk.all.flat_map(quirk => lines_about(quirk))
    + Stance.all.flat_map(stance => opinions.citations(stance) + [""])
    + lines_for_anyone
  expect codec.hex(sha256.sha256(lines.join("\n"))[..6]) == "c587bbe290ae"

  // Any of those can also be given to a returning guest. If it treats the stay as their first, or
  // a reply as the first of its kind, or could contradict that stay, add it to `rewordings` in
  // second_stays.stet.
  second_lines = lines.map(line => second_stays.reworded(line))
    + Quirk.all.flat_map(quirk => second_lines_about(quirk))
    + second_stays.old_escapes
    + second_stays.old_scores
    + comparisons
  expect codec.hex(sha256.sha256(second_lines.join("\n"))[..6]) == "fd1df7c216a9"
}
