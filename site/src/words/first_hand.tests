// Checks, by the word search of allusions.tests, that no line says more than its guest could know.
import ../rules/guests { Guest }
import ../rules/players { Step, play_steps }
import ../rules/quirks { Quirk }
import ../rules/reactions { Reaction }
import ../rules/reviews { Review }
import ../rules/stays { Encounter, Finding, Stay }
import ./allusions { allusions, is_about, knows_of_trouble }
import ./incidents
import ./labels
import ./letters
import ./lines { Line }
import ./opinions
import ./posts { Post, write_all }
import ./proofreading { comparisons, lines_about, lines_for_anyone, second_lines_about }
import ./sample_stays { every_kind_of_second_stay, every_kind_of_stay }
import ./second_stays

test "each incident is about its own quirk and no other" {
  for quirk in Quirk.all {
    for_any_stay = incidents.ordeals(quirk)
      + incidents.joys(quirk)
      + incidents.escapes(quirk)
      + incidents.absences(quirk)
      + incidents.comforts(quirk)
    lines = wordings(for_any_stay)
      + second_stays.old_ordeals(quirk)
      + second_stays.old_joys(quirk)
      + second_stays.fresh_ordeals(quirk)
      + second_stays.fresh_joys(quirk)
    for line in lines {
      expect (line, Quirk.all.filter(other => is_about(line, other))) == (line, [quirk])
    }
  }
}

test "no verdict or title brings up another quirk" {
  for reaction in Reaction.all {
    for quirk in Quirk.all {
      for line in wordings(opinions.verdicts(reaction) + opinions.titles(reaction, quirk)) {
        expect Quirk.all.all(other => other == quirk or not is_about(line, other))
      }
    }
  }
}

test "the lines that any guest can be given allude to nothing" {
  for line in wordings(lines_for_anyone) {
    expect (line, allusions(line), Quirk.all.filter(quirk => is_about(line, quirk)))
      == (line, [], [])
  }
}

test "no line is given to a guest who didn't read or meet what it alludes to" {
  quirk = each(Quirk.all)
  written = write_and_check(every_kind_of_stay(quirk))
  expect lines_about(quirk).filter(line => not written.contains(line.usual)) == []
}

test "no line is given to a returning guest unless it's true of both their stays" {
  set_time_limit(120s)
  quirk = each(Quirk.all)
  written = write_and_check(Finding.all.flat_map(was => every_kind_of_second_stay(quirk, was)))
  expect (second_lines_about(quirk) + comparisons).filter(line => not written.contains(line)) == []
  for line in lines_about(quirk) {
    if line.second_stay is not none { expect not written.contains(line.usual) }
  }
}

test "all season, a post alludes only to what its guest read or met" (
  seed: u32,
  steps: List<Step>,
) {
  for post in write_all(play_steps(seed, steps).reviews()) { expect_all_first_hand(post) }
}

test "a post's words are about the guest's own stay, and quote only what they read" (
  seed: u32,
  steps: List<Step>,
) {
  for post in write_all(play_steps(seed, steps).reviews()) {
    visit = post.review.stay
    text = "{post.title} {post.paragraphs.join(" ")}"
    for quirk in Quirk.all.filter(quirk => is_about(text, quirk)) {
      expect visit.encounters.any(encounter => encounter.quirk == quirk)
    }

    if text.cut_text("“").1 is some(rest) {
      expect visit.read.any(reply => letters.phrase(reply.answer) == rest.cut_text("”").0)
    }

    if text.contains("management") { expect not visit.read.is_empty() }
  }
}

test "each paragraph tells of the kind of encounter that its guest had" (
  seed: u32,
  steps: List<Step>,
) {
  for post in write_all(play_steps(seed, steps).reviews()) {
    for position, remark in post.review.remarks {
      (quirk, finding) = (remark.encounter.quirk, remark.encounter.finding)
      is_fond = post.review.stay.guest.tastes.about(quirk).is_fond
      text = post.paragraphs[position]
      is_old = had_met(post.review.stay.guest, quirk)
      (is_new, is_again) = (finding == :found and not is_old, finding == :found and is_old)
      expect tells_of(text, wordings(incidents.joys(quirk))) == (is_new and is_fond)
      expect tells_of(text, wordings(incidents.ordeals(quirk))) == (is_new and not is_fond)
      expect tells_of(text, second_stays.fresh_joys(quirk)) == (is_again and is_fond)
      expect tells_of(text, second_stays.fresh_ordeals(quirk)) == (is_again and not is_fond)
      expect tells_of(text, wordings(incidents.escapes(quirk))) == (finding == :spared)
      knows = is_old or post.review.stay.read.any(reply => reply.answer.quirk == quirk)
      expect tells_of(text, wordings(incidents.absences(quirk))) == (finding == :mended and knows)
      expect tells_of(text, wordings(incidents.comforts(quirk)))
        == (finding == :mended and not knows)
    }
  }
}

// Checks the review of each stay, and returns all of their words. Each is written often enough to
// get through the longest list.
fn write_and_check(visits: [Stay]) -> Text {
  var written = ""
  for visit in visits {
    for post in write_all(List.filled(10, Review(visit))) {
      expect_all_first_hand(post)
      written.add("{post.title} {post.opening else ""} {post.paragraphs.join(" ")} ")
    }
  }

  written
}

fn expect_all_first_hand(post: Post) {
  subjects = post.review.remarks.map(remark => remark.encounter.quirk)
  if subjects.first() is some(quirk) { expect_first_hand(post.title, quirk, post.review.stay) }
  for position, quirk in subjects {
    expect_first_hand(post.paragraphs[position], quirk, post.review.stay)
  }

  expect_true_to_first_stay(post)
}

// Expects that a title or a paragraph about this quirk takes nothing for granted that the guest
// didn't read or meet.
fn expect_first_hand(text: Str, quirk: Quirk, visit: Stay) {
  newest = visit.read.filter(reply => reply.answer.quirk == quirk).map(it => it.answer).last()
  is_mended = visit.encounters.any(it => it.quirk == quirk and it.finding == :mended)
  own_words: Text = match newest {
    some(answer) => text.replace("“{letters.phrase(answer)}”", "")
    none => text
  }

  unfounded = allusions(own_words).filter(allusion => match allusion {
    :any_reply => newest is none
    :reply(stance) => newest?.stance != stance
    :silence => newest is not none or visit.guest.is_returning()
    :news => visit.guest.is_returning()
    :repair => not is_mended
    :hearsay => true
  })

  expect (text, unfounded) == (text, [])

  // To a guest who neither read of a fault nor ran into it, there never was one.
  has_met = had_met(visit.guest, quirk)
    or visit.encounters.any(it => it.quirk == quirk and it.finding == :found)
  if newest is none and not has_met and not wordings(lines_for_anyone).has(text) {
    expect not knows_of_trouble(text)
  }

  expect not own_words.contains("“")
  expect Quirk.all.all(other => other == quirk or not is_about(own_words, other))
}

// A second review opens with how its guest first found the thing that they were answered about, and
// with how the stars compare. A first review has no earlier stay to speak of.
fn expect_true_to_first_stay(post: Post) {
  guest = post.review.stay.guest
  expect (post.opening is none) == (guest.memory is none)
  (some(opening), some(memory)) = (post.opening, guest.memory) else return
  quirk = memory.reply.answer.quirk
  expect (opening, allusions(opening)) == (opening, [])
  expect ["first stay", "last time", "last visit"].any(it => opening.lower_ascii().contains(it))
  expect ["TOPIC", "DATE", "STARS"].all(blank => not opening.contains(blank))

  (was, now) = (memory.stars, post.review.stars)
  expect ["better", "worse", "no different"].map(word => opening.lower_ascii().contains(word))
    == [now > was, now < was, now == was]

  is_fond = guest.tastes.about(quirk).is_fond
  was_spared = memory.encounters.has(Encounter { quirk, finding: :spared })
  escapes = second_stays.old_escapes.map(line => line.replace("TOPIC", labels.topic(quirk)))
  expect tells_of(opening, second_stays.old_joys(quirk)) == (had_met(guest, quirk) and is_fond)
  expect tells_of(opening, second_stays.old_ordeals(quirk))
    == (had_met(guest, quirk) and not is_fond)
  expect tells_of(opening, escapes) == was_spared
  expect Quirk.all.filter(other => is_about(opening, other))
    == Quirk.all.filter(other => other == quirk and (had_met(guest, quirk) or was_spared))
  if not is_about(opening, quirk) { expect opening.contains("{was} star") }
}

fn tells_of(text: Str, lines: [Text]) -> Bool { lines.any(line => text.contains(line)) }

// Each line's usual wording, and any that it has for a second stay.
fn wordings(lines: [Line]) -> List<Text> {
  lines.map(line => line.usual) + lines.filter_map(line => line.second_stay)
}

// Whether the guest ran into the fault on an earlier stay.
fn had_met(guest: Guest, quirk: Quirk) -> Bool {
  guest.memory is some(memory) and memory.encounters.has(Encounter { quirk, finding: :found })
}
