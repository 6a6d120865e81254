fn denial(diary: Diary, position: Int) -> Move {
  :reply(Answer { review: diary.replay().reviews()[position].id(), quirk: :towels, stance: :deny })
}

test "a replay has each reply on the day that it was posted" {
  var diary = Diary {}
  diary.record(denial(diary, 0))
  diary.end_day()
  diary.end_day()
  diary.record(denial(diary, 1))
  saved = json.decode<Diary>(json.encode(diary))
  expect saved.replay().today() == 3
  expect saved.replay().replies.map(reply => reply.day) == [1, 3]
}

test "a refused move isn't recorded" {
  var diary = Diary {}
  expect diary.record(:repair(:lift)) fails :not_faulty
  expect diary == Diary {}
}

test "today's reply can be taken back, and last week's can't" {
  var diary = Diary {}
  (first, second) = (denial(diary, 0), denial(diary, 1))
  diary.record(first)
  diary.end_day()
  diary.record(second)
  diary.take_back(first)
  diary.take_back(second)
  expect diary.replay().replies.map(reply => Move.reply(reply.answer)) == [first]
}

test "any save at all replays to a season within the rules" (diary: Diary) {
  played = diary.replay()
  expect played.today() == min(diary.past.size, 12) + 1 and played.replies_left() >= 0
}
