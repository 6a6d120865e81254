import ../rules/players { Step, play, play_steps }
import ../rules/quirks { Quirk }
import ../rules/reactions { Reaction }
import ../rules/samples { guest_who, said }
import ../rules/stays { stay }

// The words that give away which quirk a sentence is about.
fn telltales(quirk: Quirk) -> List<Text> {
  match quirk {
    :towels => ["towel", "lounger"]
    :pipes => ["pipe", "radiator", "plumb"]
    :gulls => ["gull", "hawk", "beak"]
    :wifi => ["wi-fi", "signal", "email", "internet"]
    :pool => ["pool", "frog", "newt", "deep end"]
    :lift => ["lift"]
  }
}

fn is_about(text: Str, quirk: Quirk) -> Bool {
  telltales(quirk).any(word => text.lower_ascii().contains(word))
}

test "each incident is about its own quirk and no other" {
  for quirk in Quirk.all {
    lines = incidents.ordeals(quirk)
      + incidents.joys(quirk)
      + incidents.escapes(quirk)
      + incidents.absences(quirk)
    for line in lines {
      expect (line, Quirk.all.filter(other => is_about(line, other))) == (line, [quirk])
    }
  }
}

test "no verdict or title brings up another quirk" {
  for reaction in Reaction.all {
    for quirk in Quirk.all {
      for line in opinions.verdicts(reaction) + opinions.titles(reaction, quirk) {
        expect Quirk.all.all(other => other == quirk or not is_about(line, other))
      }
    }
  }
}

test "a post's words are about the guest's own stay, and quote only what they read" (
  seed: u32,
  steps: List<Step>,
) {
  for post in write_all(play_steps(seed, steps).reviews()) {
    visit = post.review.stay
    text = "{post.title} {post.paragraphs.join(" ")}"
    for quirk in Quirk.all.filter(quirk => is_about(text, quirk)) {
      expect visit.encounters.any(encounter => encounter.quirk == quirk)
    }

    if text.cut_text("“").1 is some(rest) {
      expect visit.read.any(reply => letters.phrase(reply.answer) == rest.cut_text("”").0)
    }

    if text.contains("management") { expect not visit.read.is_empty() }
  }
}

test "a guest who was lied to quotes the lie, and one who loved it tells of a joy" {
  read = [said(:deny, :towels, day: 0)]
  posts = write_all([
    Review(stay(guest_who(:loathes), 0, read, [])),
    Review(stay(guest_who(:loves), 0, [], [])),
  ])
  expect posts[0].title == "Do not believe the replies"
  expect posts[0].paragraphs[0]
    == "Here is the management on the towels: “there are no towels on our loungers”. "
      + "I spent a week sunbathing upright, beside twelve towels having a lovely time. The management is lying to you."
  expect posts[1].paragraphs[0].starts_with("I took lounger three")
}

test "later reviews don't change the words of earlier ones" {
  reviews = play(3, [(:tradition, :towels)]).reviews()
  expect write_all(reviews)[..9] == write_all(reviews[..9])
}

test "each paragraph tells of the kind of encounter that its guest had" (
  seed: u32,
  steps: List<Step>,
) {
  for post in write_all(play_steps(seed, steps).reviews()) {
    for position, remark in post.review.remarks {
      (quirk, finding) = (remark.encounter.quirk, remark.encounter.finding)
      is_fond = post.review.stay.guest.tastes.about(quirk).is_fond
      text = post.paragraphs[position]
      expect tells_of(text, incidents.joys(quirk)) == (finding == :found and is_fond)
      expect tells_of(text, incidents.ordeals(quirk)) == (finding == :found and not is_fond)
      expect tells_of(text, incidents.escapes(quirk)) == (finding == :spared)
      expect tells_of(text, incidents.absences(quirk)) == (finding == :mended)
    }
  }
}

fn tells_of(text: Str, lines: [Text]) -> Bool { lines.any(line => text.contains(line)) }
