// Start here to add or change a line of a review.
//
// 1. Reread it. A verdict or a title has to fit its reaction's row of `is_warranted`, in
//    rules/reviews.stet. Any other line has to suit every guest that its list's comment describes,
//    and one of `lines_for_anyone` has to suit a guest who read nothing.
// 2. If it's in incidents.stet or opinions.stet, reread it as a returning guest's. If it treats the
//    stay as their first, or a reply as the first of its kind, or could contradict that stay, give
//    it a `second_stay` wording, and reread that.
// 3. Run `stet test site/src/words`. If first_hand.tests fails, the line gives away something that
//    its guest couldn't know. The words that it looks for are in allusions.tests.
// 4. Only then copy the new digests here. They fail whenever a line is added, changed or moved,
//    since no word search is complete: "Jam tomorrow" needs a promise, and no word of it says so.
// 5. Run `stet test`, since some of the page's tests quote a line. A list that grows or shrinks
//    deals its lines out differently, and does so in saved summers too.
import codec
import sha256
import ../rules/players { play_always }
import ../rules/quirks { Quirk }
import ../rules/reactions { Reaction }
import ../rules/replies { Stance }
import ./incidents
import ./lines { Line }
import ./opinions
import ./posts { write_all }
import ./receipts
import ./second_stays

test "the reviews' lines haven't changed since they were last proofread" {
  lines = Quirk.all.flat_map(quirk => lines_about(quirk))
    + Stance.all.flat_map(stance => opinions.citations(stance) + [""]).map(text => Line(text))
    + lines_for_anyone
  expect digest(lines.map(line => line.usual).join("\n")) == "c587bbe290ae"

  second_lines = lines.map(line => line.second_stay else line.usual)
    + Quirk.all.flat_map(quirk => second_lines_about(quirk))
    + second_stays.old_escapes
    + second_stays.old_scores
    + comparisons
  expect digest(second_lines.join("\n")) == "fd1df7c216a9"
}

// This digest mustn't change if you changed only what second reviews say. That would mean that the
// change had moved the pen on, or reached a first review.
test "first reviews and their Verified stay keep their words" {
  var text = ""
  for seed in 0..u32(4) {
    for stance in Stance.all {
      for post in write_all(play_always(seed, stance, repairs: [:gulls, :towels]).reviews()) {
        if post.review.stay.guest.is_returning() { continue }
        accounts = post.review.remarks.map(remark => receipts.account(remark, post.review.stay))
        text.add("{post.title} {post.paragraphs.join(" ")} {accounts.join(" ")}\n")
      }
    }
  }

  expect digest(text) == "7603c53805c9"
}

fn digest(text: Str) -> Text { codec.hex(sha256.sha256(text)[..6]) }

// All that can be said of a quirk, apart from citations, with a blank line after each list.
pub fn lines_about(quirk: Quirk) -> List<Line> {
  var lists = List<List<Line>>()
  lists.extend([incidents.ordeals(quirk), incidents.joys(quirk)])
  lists.extend([incidents.escapes(quirk), incidents.absences(quirk), incidents.comforts(quirk)])
  for reaction in Reaction.all {
    lists.extend([opinions.verdicts(reaction), opinions.titles(reaction, quirk)])
  }

  lists.flat_map(lines => lines + [Line("")])
}

pub const lines_for_anyone =
  opinions.mixed_titles + opinions.uneventful_titles + [Line(opinions.uneventful_line)]

// All that a returning guest can say of a quirk that others can't.
pub fn second_lines_about(quirk: Quirk) -> List<Text> {
  second_stays.old_ordeals(quirk)
    + [""]
    + second_stays.old_joys(quirk)
    + [""]
    + second_stays.fresh_ordeals(quirk)
    + [""]
    + second_stays.fresh_joys(quirk)
    + [""]
}

pub const comparisons = [4, 2, 3].flat_map(stars => second_stays.comparisons(3, stars) + [""])
