fn denial(diary: Diary, position: Int) -> Move {
  :reply(Answer { review: diary.replay().reviews()[position].id(), quirk: :towels, stance: :deny })
}

test "a replay has each reply on the day that it was posted" {
  var diary = Diary {}
  diary.record(denial(diary, 0))
  diary.end_day()
  diary.end_day()
  diary.record(denial(diary, 1))
  saved = json.decode<Diary>(json.encode(diary))
  expect saved.replay().today() == 3
  expect saved.replay().replies.map(reply => reply.day) == [1, 3]
}

test "a refused move isn't recorded" {
  var diary = Diary {}
  expect diary.record(:repair(:lift)) fails :not_faulty
  expect diary == Diary {}
}

test "today's reply can be taken back, and last week's can't" {
  var diary = Diary {}
  (first, second) = (denial(diary, 0), denial(diary, 1))
  diary.record(first)
  diary.end_day()
  diary.record(second)
  diary.take_back(first)
  diary.take_back(second)
  expect diary.replay().replies.map(reply => Move.reply(reply.answer)) == [first]
}

test "any save at all replays to a season within the rules" (diary: Diary) {
  played = diary.replay()
  expect played.today() == min(diary.past.size, 12) + 1 and played.replies_left() >= 0
}

// The claims compare replays within one version of the rules. This save and its figures came from
// the first version, so if they differ, a change has rewritten the summers that are under way.
test "a summer that an earlier version saved still has the same guests and scores" {
  saved = json.decode<Diary>(
    `{"seed":77,"won":["honest"],"past":[`
      + `[{"reply":{"review":80,"quirk":"towels","stance":"deny","wording":0}},`
      + `{"reply":{"review":79,"quirk":"towels","stance":"deny","wording":0}}],[],`
      + `[{"repair":"towels"},{"reply":{"review":308,"quirk":"towels","stance":"promise"}}],[],`
      + `[{"reply":{"review":522,"quirk":"towels","stance":"tradition","name":"The Rush"}},`
      + `{"reply":{"review":489,"quirk":"towels","stance":"tradition","name":"The Rush"}}],[],[],[]`
      + `],"today":[{"reply":{"review":928,"quirk":"pipes","stance":"apologize","wording":0}}]}`
  )
  played = saved.replay()
  expect played.weeks.map(week => week.stays.size) == [4, 10, 7, 2, 3, 1, 3, 1, 4]
  expect played.weeks.sum(week => week.stays.sum(stay => stay.guest.id)) == 14_050
  expect played.weeks.map(week => week.reviews.map(review => "{review.stars}").join("")).join(" ")
    == "1212 3411 1114 52 255 2 111 1 1123"
  expect played.replies.map(reply => reply.day) == [1, 1, 3, 5, 5, 9]
  expect played.mended == [:towels] and played.till() == -2700 and saved.plaques() == [:honest]
}
