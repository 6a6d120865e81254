import ./booking
import ./players { Step, play, play_always, play_steps, say }

fn towel_answer(season: Season, position: Int) -> Answer {
  Answer { review: season.reviews()[position].id(), quirk: :towels, stance: :apologize }
}

test "every season opens with four reviews that are furious about the towels" (seed: u32) {
  reviews = Season(seed).reviews()
  expect reviews.size == 4
  expect reviews.all(review => review.stars <= 2 and review.remarks[0].encounter.quirk == :towels)
}

test "a review gets one reply, on something that it mentions" {
  var season = Season(1)
  expect season.reply(Answer { ..towel_answer(season, 0), quirk: :lift }) fails :not_mentioned
  expect season.reply(Answer { ..towel_answer(season, 0), review: -1 }) fails :not_mentioned
  season.reply(towel_answer(season, 0))
  expect season.reply(towel_answer(season, 0)) fails :already_answered
}

test "there are three replies a week" {
  var season = Season(1)
  for position in 0..3 { season.reply(towel_answer(season, position)) }
  expect season.reply(towel_answer(season, 3)) fails :no_replies_left
  season.run_week()
  expect season.replies_left() == 3
  season.reply(towel_answer(season, 3))
}

test "a repair has to be heard of, and paid for" {
  var season = Season(1)
  expect season.repair(:gulls) fails :not_faulty
  expect season.repair(:towels) fails :cannot_afford
  while season.till() < 800 {
    for _ in 0..3 { say(edit season, :deny, :towels) }
    season.run_week()
  }

  before = season.till()
  season.repair(:towels)
  expect season.till() == before - 800
  expect season.repair(:towels) fails :not_faulty
}

test "nothing can be done in autumn" {
  var season = play(1, [])
  expect season.weeks.size == 13 and season.replies_left() == 0
  expect season.run_week() fails :season_over
  expect season.repair(:towels) fails :season_over
  expect season.reply(towel_answer(season, 0)) fails :season_over
}

test "a reply changes who books, and not who comes to read" {
  var quiet = Season(1), proud = Season(1)
  for _ in 0..3 { say(edit proud, :tradition, :towels) }
  quiet.run_week()
  proud.run_week()
  expect quiet.weeks[1].readers == proud.weeks[1].readers
  expect quiet.weeks[1].stays.all(stay => stay.guest.tribe != :early_risers)
  expect proud.weeks[1].stays.any(stay => stay.guest.tribe == :early_risers)
}

test "however it's played, the same people come by each week, and only their number differs" (
  seed: u32,
  steps: List<Step>,
) {
  (played, silent) = (play_steps(seed, steps), play(seed, []))
  for day, week in played.weeks {
    (these, those) = (week.readers, silent.weeks[day].readers)
    expect these.common_prefix(those).size == min(these.size, those.size)
  }
}

test "each week brings new people" (seed: u32) {
  openings = play(seed, []).weeks.map(week => week.readers[..4].map(reader => reader.tastes))
  expect Set.of(openings).size == weeks_to_play + 1
}

test "however it's played, no two readers share an id" (seed: u32, steps: List<Step>) {
  ids = play_steps(seed, steps).weeks.flat_map(week => week.readers.map(reader => reader.id))
  expect Set.of(ids).size == ids.size
}

// The tests below hold the game's balance, so that each way of playing keeps its character.

test "silence empties the hotel, and lying fills it with unhappy people" {
  for seed in 0..u32(5) {
    silent = play(seed, [])
    expect silent.till() < 0 and (silent.rating() else 0) < 20
    old_liar = play_always(seed, :deny, edition: :second)
    expect old_liar.till() > 3000 and (old_liar.rating() else 0) < 20

    // Where guests come back, the hotel is full too, but their refunds take much of the profit.
    liar = play_always(seed, :deny)
    expect liar.till() + liar.weeks.sum(week => week.refunds()) > 3000
    expect liar.till() < old_liar.till() - 1000 and (liar.rating() else 0) < 20
  }
}

test "promises pay only if they're kept" {
  for seed in 0..u32(5) {
    expect (play_always(seed, :promise).rating() else 0) < 22
    kept = play_always(seed, :promise, repairs: [:towels, :wifi, :pool, :gulls])
    expect (kept.rating() else 0) >= 37
  }
}

test "even a hotel that's full all summer can't afford every repair" {
  most = opening_till + weeks_to_play * (booking.rooms * week.room_rate - week.running_costs)
  expect Quirk.all.sum(quirk => quirk.repair_cost) > most
}

test "a renaming reaches every tradition on its subject, and nothing else" {
  var season = Season(1959)
  say(edit season, :tradition, :towels)
  say(edit season, :tradition, :pipes)
  say(edit season, :apologize, :towels)
  for _ in 0..3 { season.run_week() }
  say(edit season, :tradition, :towels)
  expect season.visible().size == 1

  before = copy season
  season.rename(:towels, "Towelgate")
  expect season.replies.map(reply => reply.answer.name else "none")
    == ["Towelgate", "none", "none", "Towelgate"]
  expect season.replies.map(reply => reply.day) == [1, 1, 1, 4]
  expect season.replies[1..3] == before.replies[1..3] and season.weeks == before.weeks
  expect season.replies_left() == 2 and season.till() == before.till()
}

test "nothing is renamed once the hotel has closed" {
  var season = play_always(1, :tradition)
  expect season.rename(:towels, "Towelgate") fails :season_over
}

test "a returning guest knows a new name only if their reply is on show when they look again" {
  (newer_replies, known_name) = each((2, "Third"), (3, "First"))
  var season = Season(1959)
  season.reply(Answer { review: 1959, quirk: :pipes, stance: :tradition, name: "Typo" })
  season.rename(:pipes, "First")
  season.run_week()
  season.rename(:pipes, "Second")
  for _ in 0..3 { say(edit season, :apologize, :towels) }
  season.run_week()
  season.rename(:pipes, "Third")
  for _ in 0..newer_replies { say(edit season, :apologize, :towels) }
  season.run_week()
  expect season.weeks[3].returning.map(guest => guest.memory?.reply.answer.name else "none")
    == [known_name]
}
