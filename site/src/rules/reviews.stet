// What a guest says afterward.
import ./quirks { Quirk }
import ./rating { Stars }
import ./reactions { Reaction }
import ./replies { Reply, expectation, last_word }
import ./stays { Encounter, Stay }

const max_remarks = 3

// One thing that a review mentions. `heard` is the reply about it that the guest quotes.
pub data Remark { encounter: Encounter, heard: Reply?, reaction: Reaction, points: Int }

// Whether the guest experienced what the remark describes, and read what it quotes.
pub spec fn is_first_hand(remark: Remark, stay: Stay) -> Bool {
  stay.encounters.has(remark.encounter) and match remark.heard {
    some(reply) => stay.read.has(reply) and reply.answer.quirk == remark.encounter.quirk
    none => every reply in stay.read { reply.answer.quirk != remark.encounter.quirk }
  }
}

// Whether all that a reaction's lines take for granted is true of this guest. "And they DENY it."
// needs a denial and a fault, and "A promise kept." needs a promise and a repair. This is written
// from those lines, and mustn't call the code that chooses a reaction.
pub spec fn is_warranted(remark: Remark, stay: Stay) -> Bool {
  (quirk, finding) = (remark.encounter.quirk, remark.encounter.finding)
  told = remark.heard.map(reply => reply.answer.stance)
  is_fond = stay.guest.tastes.about(quirk).is_fond
  suffered = finding == :found and not is_fond
  enjoyed = finding == :found and is_fond
  read_old_promise = any reply in stay.read {
    reply.answer.quirk == quirk and reply.answer.stance == :promise and reply.day < stay.day
  }

  match remark.reaction {
    :appalled => suffered and told is none
    :forewarned => suffered and told == :apologize
    :lied_to => suffered and told == :deny
    :patient => suffered and told == :promise and not read_old_promise
    :strung_along => suffered and told == :promise and read_old_promise
    :unamused => suffered and told == :tradition
    :charmed => enjoyed and told is none
    :protective => enjoyed and told is some(:apologize | :deny | :promise)
    :fulfilled => enjoyed and told == :tradition
    :pleased => finding == :mended and not is_fond and told is none
    :relieved => finding != :found and not is_fond and told is not none
    :reassured => finding != :found and not is_fond and told == :deny
    :impressed => finding == :mended and not is_fond and told == :promise
    :cheated => finding == :mended and is_fond and told is some(:apologize | :tradition)
  }
}

// Only this file can make a review, and it can't make one without a stay.
pub type Review {
  pub readonly stay: Stay,
  pub readonly remarks: List<Remark>,
  pub readonly stars: Stars,
}
  claim every remark in @remarks { is_first_hand(remark, @stay) and is_warranted(remark, @stay) }

  // Of the replies that a guest read on a subject, they go by the newest.
  claim every remark in @remarks {
    remark.heard == @stay.read.filter(reply => reply.answer.quirk == remark.encounter.quirk).last()
  }

  // Nothing counts twice toward the score, or toward filling the review.
  claim @remarks.all_distinct(remark => remark.encounter.quirk)
  claim @remarks.size <= max_remarks

  // The score comes from those reactions, so nothing that the guest didn't read or meet moves it.
  claim every remark in @remarks {
    remark.points
      == remark.reaction.base
        + remark.reaction.weight * @stay.guest.tastes.about(remark.encounter.quirk).strength
  }
  claim @stars == stars_for(@remarks.sum(remark => remark.points))
  claim (@stars >= 4) == (@remarks.sum(remark => remark.points) > 0)

  // Saying nothing would keep all of the above. A guest leaves out something that they ran into
  // only if their review is full.
  claim every encounter in @stay.encounters {
    encounter.finding != :found
      or @remarks.size == max_remarks
      or @remarks.any(remark => remark.encounter == encounter)
  }

  // A returning guest leads with what they were answered about, if they mention it. They always do
  // if they ran into it.
  claim every position, remark in @remarks {
    position == 0 or not @stay.guest.was_answered_about(remark.encounter.quirk)
  }
  claim every encounter in @stay.encounters {
    encounter.finding != :found
      or not @stay.guest.was_answered_about(encounter.quirk)
      or @remarks.first()?.encounter == encounter
  }

// A guest mentions the few things that they felt most strongly about, with the strongest first.
// What they were answered about always counts as the strongest.
pub fn Review.new(stay: Stay) -> Review {
  claim result.stay == stay

  var remarks = stay.encounters.filter_map(encounter => remark_on(encounter, stay))
  prove remarks.all_distinct(remark => remark.encounter.quirk)
  remarks.sort_by(
    remark => (not stay.guest.was_answered_about(remark.encounter.quirk), -remark.points.abs())
  )
  prove every remark in remarks {
    not stay.guest.was_answered_about(remark.encounter.quirk)
      or stay.guest.was_answered_about(remarks[0].encounter.quirk)
  }

  prove every position, remark in remarks {
    position == 0 or not stay.guest.was_answered_about(remark.encounter.quirk)
  }

  remarks.truncate(max_remarks)
  stars = stars_for(remarks.sum(remark => remark.points))
  Review { stay, remarks, stars }
}

fn remark_on(encounter: Encounter, stay: Stay) -> Remark? {
  feeling = stay.guest.tastes.about(encounter.quirk)
  expected = expectation(encounter.quirk, stay.day, stay.read)
  Remark {
    encounter,
    heard: last_word(encounter.quirk, stay.read),
    reaction: try reactions.reaction(encounter.finding, expected, feeling.is_fond),
    points: reactions.points(encounter.finding, expected, feeling),
  }
}

// A first review goes by its author's id. A second's is negative, so that each has its own reply.
pub fn Review.id(self) -> Int {
  if @stay.guest.is_returning() { -1 - @stay.guest.id } else { @stay.guest.id }
}

pub fn Review.mentions(self, quirk: Quirk) -> Bool {
  @remarks.any(remark => remark.encounter.quirk == quirk)
}

// A guest is refunded just when their own review says that they were lied to or strung along, about
// the thing that they were answered about.
pub proof fn refunds_match_reviews(stay: Stay) {
  claim stay.is_refunded() == Review(stay).remarks.any(
    remark => stay.guest.was_answered_about(remark.encounter.quirk)
      and remark.reaction is :lied_to | :strung_along
  )
}

fn stars_for(points: Int) -> Stars { ((points + 15).floor_div(4)).clamp(1, 5) }
