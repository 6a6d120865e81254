import ./players { play, play_always, say }
import ./quirks { Quirk }
import ./replies { Stance }

// These play the first summer, so everyone can win every plaque with the guests that they start
// with.
const seed: u32 = 1959

expect reputation_of(Season(seed)) == :shabby

test "each tradition can make the hotel beloved by its own tribe" {
  for tribe in Tribe.all {
    quirk = tribe.passion else continue
    season = play(seed, [(:tradition, quirk), (:tradition, quirk), (:apologize, tribe.horror)])
    expect reputation_of(season) == following(tribe)
  }
}

test "each other way of playing has its own ending" {
  expect reputation_of(play_always(seed, :apologize)) == :honest
  expect reputation_of(play_always(seed, :deny)) == :notorious
  expect reputation_of(play_always(seed, :promise)) == :imminent
  expect reputation_of(play_always(seed, :promise, repairs: Quirk.all)) == :reformed
  expect reputation_of(play(seed, [])) == :repossessed
}

test "a hotel that mends its own tradition is known for nothing" {
  weekly = [(Stance.tradition, Quirk.towels), (Stance.tradition, Quirk.towels)]
  expect reputation_of(play(seed, weekly, repairs: [:towels])) == :shabby
}

// The owners above never change their ways, so they'd win the same plaque whichever reviews voted.
test "a hotel that turns from boasting to lying keeps its name for two more weeks" {
  var season = Season(seed), known_for = List<Reputation>()
  while not season.is_over() {
    stance: Stance = if season.today() <= 4 { :tradition } else { :deny }
    for _ in 0..3 { say(edit season, stance, :towels) }
    season.run_week()
    known_for.push(reputation_of(season))
  }

  expect known_for
    == List.filled(6, Reputation.for_early_risers) + List.filled(6, Reputation.notorious)
}
