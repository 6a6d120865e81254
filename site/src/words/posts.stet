// Puts reviews into words. A paragraph is written from one remark, and is told nothing else about
// the hotel but what its guest remembers, so it can only mention what that remark does.
import ../rules/guests { Guest, Memory }
import ../rules/quirks { Quirk }
import ../rules/reactions { Reaction }
import ../rules/reviews { Remark, Review }
import ./calendar
import ./incidents
import ./labels
import ./letters
import ./lines { Line }
import ./opinions
import ./second_stays

// There's a paragraph for each of the review's remarks, in the same order. Only a second review has
// an `opening`, which goes before them.
pub data Post { review: Review, opening: Text?, title: Text, paragraphs: List<Text> }

// A review's words depend only on the reviews before it, so they never change once it's posted.
pub fn write_all(reviews: [Review]) -> List<Post> {
  // The page's cards are these posts, so it shows each review once, with the score that it gave.
  claim result.map(post => post.review) == reviews
  claim every post in result { post.paragraphs.size == post.review.remarks.size }

  var pen = Pen { start: reviews.first()?.id() else 0 }, posts = List<Post>()
  for review in reviews { posts.push(pen.write(review)) }
  posts
}

// Most sentences come from these lists, so they're built once, and not for each pick.
const ordeals = Quirk.all.map(quirk => incidents.ordeals(quirk))
const joys = Quirk.all.map(quirk => incidents.joys(quirk))
const escapes = Quirk.all.map(quirk => incidents.escapes(quirk))
const absences = Quirk.all.map(quirk => incidents.absences(quirk))
const comforts = Quirk.all.map(quirk => incidents.comforts(quirk))
const verdicts = Reaction.all.map(reaction => opinions.verdicts(reaction))

// A pen goes through every line of a list before it repeats one. It knows a list by its first line.
type Pen { start: Int, uses: Map<Text, Int> = Map() }

fn Pen.next_place(edit self, first_line: Str, list_size: Size) -> Int {
  edit used = @uses.get_or_insert(first_line, 0)
  used += 1
  (@start + used).floor_mod(list_size)
}

fn Pen.pick(edit self, lines: [Text]) -> Text { lines[@next_place(lines[0], lines.size)] }

// Either wording uses up the line, so one for a second stay changes no other review.
fn Pen.pick_for(edit self, guest: Guest, lines: [Line]) -> Text {
  line = lines[@next_place(lines[0].usual, lines.size)]
  if guest.is_returning() { line.second_stay else line.usual } else { line.usual }
}

fn Pen.write(edit self, review: Review) -> Post {
  guest = review.stay.guest
  var paragraphs = List<Text>()
  for position, remark in review.remarks {
    paragraphs.push(@paragraph(remark, guest, is_first: position == 0))
  }

  opening: Text? = if guest.memory is some(memory) { @opening(review, memory) } else { none }
  Post { review, opening, title: @pick_for(guest, titles_for(review)), paragraphs }
}

// Recalls how the guest found the subject of their reply, and compares the two stays.
fn Pen.opening(edit self, review: Review, memory: Memory) -> Text {
  quirk = memory.reply.answer.quirk
  is_fond = review.stay.guest.tastes.about(quirk).is_fond
  recollections = match memory.finding(quirk) {
    some(:found) if is_fond => second_stays.old_joys(quirk)
    some(:found) => second_stays.old_ordeals(quirk)
    some(:spared) => second_stays.old_escapes
    some(:mended) | none => second_stays.old_scores
  }

  recollection = @pick(recollections)
    .replace("TOPIC", labels.topic(quirk))
    .replace("DATE", calendar.date(memory.day))
    .replace("STARS", memory.stars.with_noun("star", "stars"))
  "{recollection} {@pick(second_stays.comparisons(memory.stars, review.stars))}"
}

// Only the first paragraph quotes a reply. A later one gives a verdict only if it had a reply to go
// by.
fn Pen.paragraph(edit self, remark: Remark, guest: Guest, is_first: Bool = false) -> Text {
  var sentences = List<Text>()
  if is_first and remark.heard is some(reply) {
    citation = @pick(opinions.citations(reply.answer.stance))
      .replace("TOPIC", labels.topic(reply.answer.quirk))
    sentences.push(citation.replace("PHRASE", letters.phrase(reply.answer)))
  }

  sentences.push(@incident(remark, guest))
  if is_first or remark.heard is not none {
    sentences.push(@pick_for(guest, verdicts[Int(remark.reaction)]))
  }

  sentences.join(" ")
}

fn Pen.incident(edit self, remark: Remark, guest: Guest) -> Text {
  quirk = remark.encounter.quirk
  has_met_before = guest.memory?.finding(quirk) == :found
  is_glad = remark.reaction.is_enjoyment()
  lines = match remark.encounter.finding {
    :found if has_met_before and is_glad => return @pick(second_stays.fresh_joys(quirk))
    :found if has_met_before => return @pick(second_stays.fresh_ordeals(quirk))
    :found if is_glad => joys[Int(quirk)]
    :found => ordeals[Int(quirk)]
    :spared => escapes[Int(quirk)]
    :mended if remark.heard is none and not has_met_before => comforts[Int(quirk)]
    :mended => absences[Int(quirk)]
  }

  @pick_for(guest, lines)
}

fn titles_for(review: Review) -> List<Line> {
  first = review.remarks.first() else return opinions.uneventful_titles
  is_outweighed = if first.points > 0 { review.stars <= 3 } else { review.stars >= 4 }
  if is_outweighed {
    opinions.mixed_titles
  } else {
    opinions.titles(first.reaction, first.encounter.quirk)
  }
}
