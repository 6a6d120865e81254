// What a guest says afterward.
import ./quirks { Quirk }
import ./rating { Stars }
import ./reactions { Reaction }
import ./replies { Reply, expectation, last_word }
import ./stays { Encounter, Stay }

const max_remarks = 3

// One thing that a review mentions. `heard` is the reply about it that the guest quotes.
pub data Remark { encounter: Encounter, heard: Reply?, reaction: Reaction, points: Int }

// Whether the guest experienced what the remark describes, and read what it quotes.
pub spec fn is_first_hand(remark: Remark, stay: Stay) -> Bool {
  stay.encounters.has(remark.encounter) and match remark.heard {
    some(reply) => stay.read.has(reply) and reply.answer.quirk == remark.encounter.quirk
    none => every reply in stay.read { reply.answer.quirk != remark.encounter.quirk }
  }
}

// Only this file can make a review, and it can't make one without a stay.
pub type Review {
  pub readonly stay: Stay,
  pub readonly remarks: List<Remark>,
  pub readonly stars: Stars,
}
  claim every remark in @remarks { is_first_hand(remark, @stay) }

// A guest mentions the few things that they felt most strongly about, with the strongest first.
pub fn Review.new(stay: Stay) -> Review {
  claim result.stay == stay

  var remarks = stay.encounters.filter_map(encounter => remark_on(encounter, stay))
  remarks.sort_by(remark => -remark.points.abs())
  remarks.truncate(max_remarks)
  stars = stars_for(remarks.sum(remark => remark.points))
  Review { stay, remarks, stars }
}

fn remark_on(encounter: Encounter, stay: Stay) -> Remark? {
  feeling = stay.guest.tastes.about(encounter.quirk)
  expected = expectation(encounter.quirk, stay.day, stay.read)
  Remark {
    encounter,
    heard: last_word(encounter.quirk, stay.read),
    reaction: try reactions.reaction(encounter.finding, expected, feeling.is_fond),
    points: reactions.points(encounter.finding, expected, feeling),
  }
}

// A review goes by its author's id.
pub fn Review.id(self) -> Int { @stay.guest.id }

pub fn Review.mentions(self, quirk: Quirk) -> Bool {
  @remarks.any(remark => remark.encounter.quirk == quirk)
}

fn stars_for(points: Int) -> Stars { ((points + 15).floor_div(4)).clamp(1, 5) }
