// Puts reviews into words. A paragraph is written from one remark, and is told nothing else about
// the hotel, so it can only mention what that remark does.
import ../rules/reviews { Remark, Review }
import ./incidents
import ./labels
import ./letters
import ./opinions

// There's a paragraph for each of the review's remarks, in the same order.
pub data Post { review: Review, title: Text, paragraphs: List<Text> }

// A review's words depend only on the reviews before it, so they never change once it's posted.
pub fn write_all(reviews: [Review]) -> List<Post> {
  // The page's cards are these posts, so it shows each review once, with the score that it gave.
  claim result.map(post => post.review) == reviews
  claim every post in result { post.paragraphs.size == post.review.remarks.size }

  var pen = Pen { start: reviews.first()?.id() else 0 }, posts = List<Post>()
  for review in reviews { posts.push(pen.write(review)) }
  posts
}

// A pen goes through every line of a list before it repeats one. It knows a list by its first line.
type Pen { start: Int, uses: Map<Text, Int> = Map() }

fn Pen.pick(edit self, lines: [Text]) -> Text {
  edit used = @uses.get_or_insert(lines[0], 0)
  used += 1
  lines[(@start + used).floor_mod(lines.size)]
}

fn Pen.write(edit self, review: Review) -> Post {
  var paragraphs = List<Text>()
  for position, remark in review.remarks {
    paragraphs.push(@paragraph(remark, is_first: position == 0))
  }

  Post { review, title: @pick(titles_for(review)), paragraphs }
}

// Only the first paragraph quotes a reply. A later one gives a verdict only if it had a reply to go
// by.
fn Pen.paragraph(edit self, remark: Remark, is_first: Bool = false) -> Text {
  var sentences = List<Text>()
  if is_first and remark.heard is some(reply) {
    citation = @pick(opinions.citations(reply.answer.stance))
      .replace("TOPIC", labels.topic(reply.answer.quirk))
    sentences.push(citation.replace("PHRASE", letters.phrase(reply.answer)))
  }

  sentences.push(@pick(incidents_for(remark)))
  if is_first or remark.heard is not none {
    sentences.push(@pick(opinions.verdicts(remark.reaction)))
  }

  sentences.join(" ")
}

fn incidents_for(remark: Remark) -> List<Text> {
  quirk = remark.encounter.quirk
  match remark.encounter.finding {
    :found if remark.reaction.is_enjoyment() => incidents.joys(quirk)
    :found => incidents.ordeals(quirk)
    :spared => incidents.escapes(quirk)
    :mended if remark.heard is none => incidents.comforts(quirk)
    :mended => incidents.absences(quirk)
  }
}

fn titles_for(review: Review) -> List<Text> {
  first = review.remarks.first() else return opinions.uneventful_titles
  is_outweighed = if first.points > 0 { review.stars <= 3 } else { review.stars >= 4 }
  if is_outweighed {
    opinions.mixed_titles
  } else {
    opinions.titles(first.reaction, first.encounter.quirk)
  }
}
