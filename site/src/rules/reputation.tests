import ./guests { Guest }
import ./players { Step, play, play_always, play_steps, say }
import ./quirks { Quirk }
import ./replies { Stance }
import ./samples { guest_who, said }
import ./stays { stay }

// These play the first summer, so everyone can win every plaque with the guests that they start
// with.
const seed: u32 = 1959

expect reputation_of(Season(seed)) == :shabby

test "each tradition can make the hotel beloved by its own tribe" {
  for tribe in Tribe.all {
    quirk = tribe.passion else continue
    season = play(seed, [(:tradition, quirk), (:tradition, quirk), (:apologize, tribe.horror)])
    expect reputation_of(season) == following(tribe)
  }
}

test "each other way of playing has its own ending" {
  expect reputation_of(play_always(seed, :apologize)) == :honest
  expect reputation_of(play_always(seed, :deny)) == :notorious
  expect reputation_of(play_always(seed, :promise)) == :imminent
  expect reputation_of(play_always(seed, :promise, repairs: Quirk.all)) == :reformed
  expect reputation_of(play(seed, [])) == :repossessed
}

test "a hotel that mends its own tradition is known for nothing" {
  weekly = [(Stance.tradition, Quirk.towels), (Stance.tradition, Quirk.towels)]
  expect reputation_of(play(seed, weekly, repairs: [:towels])) == :shabby
}

test "a guest who merely missed a denied fault votes by their next remark, if they have one" {
  guest = Guest { ..guest_who(:loathes), stumbles_on: [:pipes] }
  read = [said(:deny, :towels), said(:apologize, :pipes)]
  lucky = Review(stay(guest, 1, read, []))
  expect lucky.remarks.map(remark => remark.reaction) == [:reassured, :forewarned]
  expect vote(lucky, :first) == :reformed and vote(lucky, :second) == :honest
  expect vote(Review(stay(guest, 1, read[..1], [])), :second) is none

  // It counts if the towels were mended, and not if something else was.
  expect vote(Review(stay(guest, 1, read, [:towels])), :second) == :reformed
  expect vote(Review(stay(guest, 1, read, [:gulls])), :second) == :honest
}

test "however it's played, every other remark suggests what it did in the first edition" (
  any_seed: u32,
  steps: List<Step>,
) {
  for review in play_steps(any_seed, steps).reviews() {
    for remark in review.remarks {
      is_luck = remark.encounter.finding == :spared and remark.heard?.answer.stance == :deny
      expected = if is_luck { none } else { suggested_by(remark, review, :first) }
      expect suggested_by(remark, review, :second) == expected
    }
  }
}

// The owners above never change their ways, so they'd win the same plaque whichever reviews voted.
test "a hotel that turns from boasting to lying keeps its name for two more weeks" {
  var season = Season(seed, edition: each(Edition.all)), known_for = List<Reputation>()
  while not season.is_over() {
    stance: Stance = if season.today() <= 4 { :tradition } else { :deny }
    for _ in 0..3 { say(edit season, stance, :towels) }
    season.run_week()
    known_for.push(reputation_of(season))
  }

  expect known_for
    == List.filled(6, Reputation.for_early_risers) + List.filled(6, Reputation.notorious)
}
