// What the hotel has become known for. The latest reviews decide it, by a vote.
import json { Json }
import ./editions { Edition }
import ./guests { Tribe }
import ./reviews { Remark, Review }
import ./season { Season }

pub type Reputation =
  | for_early_risers
  | for_ghost_hunters
  | for_birdwatchers
  | for_unpluggers
  | for_wild_swimmers
  | for_romantics
  | honest
  | notorious
  | imminent
  | reformed
  | shabby
  | repossessed

pub Reputation is Json

const reviews_that_count = 16
const support_needed = 5

// Whether the guest found the thing mended, after reading a promise or a denial about it.
spec fn is_word_kept(remark: Remark) -> Bool {
  remark.encounter.finding == :mended
    and remark.heard.map(reply => reply.answer.stance) is some(:promise | :deny)
}

spec fn found_word_kept(review: Review) -> Bool {
  any remark in review.remarks { is_word_kept(remark) }
}

pub fn reputation_of(season: Season) -> Reputation {
  spec latest = season.reviews()[max(0, season.reviews().size - reviews_that_count)..]
  spec is_said_to_work = result == :reformed and season.edition != :first

  // Guests who found something mended have to win that vote with no help from anyone else.
  claim if is_said_to_work {
    latest.count(review => found_word_kept(review)) >= support_needed
  }

  // Things are never said to work in a hotel where nothing has been mended.
  claim if is_said_to_work { not season.mended.is_empty() }

  if season.is_over() and season.till() < 0 { return :repossessed }
  reviews = season.reviews()
  voters = reviews[max(0, reviews.size - reviews_that_count)..]
  votes = voters.filter_map(review => vote(review, season.edition))
  proof votes_are_earned(voters, season.edition)
  proof repairs_are_real(season)
  winner = votes.max_by(choice => support(choice, votes)) else return :shabby
  if support(winner, votes) >= support_needed { winner } else { :shabby }
}

// Enthusiasts tell all their friends, so their votes count twice.
fn support(choice: Reputation, votes: [Reputation]) -> Int {
  weight = if Tribe.all.any(tribe => following(tribe) == choice) { 2 } else { 1 }
  weight * votes.count(other => other == choice)
}

// A review votes by the strongest of its remarks that suggests a reputation.
fn vote(review: Review, edition: Edition) -> Reputation? {
  claim if result == :reformed and edition != :first { found_word_kept(review) }

  review.remarks.filter_map(remark => suggested_by(remark, review, edition)).first()
}

fn suggested_by(remark: Remark, review: Review, edition: Edition) -> Reputation? {
  claim if result == :reformed and edition != :first and review.remarks.has(remark) {
    is_word_kept(remark)
  }

  tribe = review.stay.guest.tribe
  match remark.reaction {
    :fulfilled if review.stars >= 4 and tribe.passion == remark.encounter.quirk => following(tribe)
    :forewarned => Reputation.honest
    :lied_to => Reputation.notorious
    :patient | :strung_along => Reputation.imminent
    :impressed => Reputation.reformed
    :reassured if remark.encounter.finding == :mended => Reputation.reformed
    :reassured if edition.counts_missed_faults() => Reputation.reformed
    else => none
  }
}

table following(tribe: Tribe) -> Reputation? {
  :early_risers  => :for_early_risers
  :ghost_hunters => :for_ghost_hunters
  :birdwatchers  => :for_birdwatchers
  :unpluggers    => :for_unpluggers
  :wild_swimmers => :for_wild_swimmers
  :romantics     => :for_romantics
  else           => none
}

// The lemmas below are for the claims of `reputation_of`.

proof fn votes_are_earned(voters: [Review], edition: Edition) {
  claim edition == :first
    or voters.filter_map(review => vote(review, edition)).count(other => other == :reformed)
      <= voters.count(review => found_word_kept(review))

  if not voters.is_empty() { votes_are_earned(voters[..voters.size - 1], edition) }
}

proof fn repairs_are_real(season: Season) {
  claim every review in season.reviews() {
    not found_word_kept(review) or not season.mended.is_empty()
  }

  prove every week in season.weeks {
    every review in week.reviews { not found_word_kept(review) or not week.mended.is_empty() }
  }

  prove every week in season.weeks { week.mended.size <= season.mended.size }
}
