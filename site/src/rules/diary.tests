import codec
import sha256
import ../words/guest_names
import ./players { play, play_always }
import ./replies { Stance }

fn denial(diary: Diary, position: Int) -> Move {
  :reply(Answer { review: diary.replay().reviews()[position].id(), quirk: :towels, stance: :deny })
}

test "a replay has each reply on the day that it was posted" {
  var diary = Diary()
  diary.record(denial(diary, 0))
  diary.end_day()
  diary.end_day()
  diary.record(denial(diary, 1))
  saved = json.decode<Diary>(json.encode(diary))
  expect saved.replay().today() == 3
  expect saved.replay().replies.map(reply => reply.day) == [1, 3]
}

test "a refused move isn't recorded" {
  var diary = Diary()
  expect diary.record(:repair(:lift)) fails :not_faulty
  expect diary == Diary()
}

test "today's reply can be taken back, and last week's can't" {
  var diary = Diary()
  (first, second) = (denial(diary, 0), denial(diary, 1))
  diary.record(first)
  diary.end_day()
  diary.record(second)
  diary.take_back(first)
  diary.take_back(second)
  expect diary.replay().replies.map(reply => Move.reply(reply.answer)) == [first]
}

test "a renaming is saved, and each week keeps the name that its guests read" {
  var diary = Diary { edition: each(Edition.all) }
  diary.record(:reply(Answer { review: 1962, quirk: :towels, stance: :tradition, name: "Dash" }))
  diary.record(:rename(:towels, "Derby"))
  diary.end_day()
  diary.record(:rename(:towels, "Scramble"))
  diary.end_day()
  diary.record(:rename(:towels, "Towelgate"))
  played = json.decode<Diary>(json.encode(diary)).replay()
  expect played.weeks[1].visible[0].answer.name == "Derby"
  expect played.weeks[2].visible[0].answer.name == "Scramble"
  expect played.visible()[0].answer.name == "Towelgate"
}

test "any save at all replays to a season within the rules" (diary: Diary) {
  played = diary.replay()
  expect played.today() == min(diary.past.size, 12) + 1 and played.replies_left() >= 0
}

test "any save reads back with its edition, and its next summer has the newest" (diary: Diary) {
  var reloaded = json.decode<Diary>(json.encode(diary))
  expect reloaded == diary and reloaded.replay().edition == diary.edition
  reloaded.start_over(7)
  expect reloaded.replay().edition == newest_edition
}

// The claims compare replays within one version of the rules. This save and its figures came from
// the first version, so if they differ, a change has rewritten the summers that are under way.
test "a summer that an earlier version saved still has the same guests and scores" {
  saved = json.decode<Diary>(
    `{"seed":77,"won":["honest"],"past":[`
      + `[{"reply":{"review":80,"quirk":"towels","stance":"deny","wording":0}},`
      + `{"reply":{"review":79,"quirk":"towels","stance":"deny","wording":0}}],[],`
      + `[{"repair":"towels"},{"reply":{"review":308,"quirk":"towels","stance":"promise"}}],[],`
      + `[{"reply":{"review":522,"quirk":"towels","stance":"tradition","name":"The Rush"}},`
      + `{"reply":{"review":489,"quirk":"towels","stance":"tradition","name":"The Rush"}}],[],[],[]`
      + `],"today":[{"reply":{"review":928,"quirk":"pipes","stance":"apologize","wording":0}}]}`
  )
  played = saved.replay()
  expect played.weeks.map(week => week.stays.size) == [4, 10, 7, 2, 3, 1, 3, 1, 4]
  expect played.weeks.sum(week => week.stays.sum(stay => stay.guest.id)) == 14_050
  expect played.weeks.map(week => week.reviews.map(review => "{review.stars}").join("")).join(" ")
    == "1212 3411 1114 52 255 2 111 1 1123"
  expect played.replies.map(reply => reply.day) == [1, 1, 3, 5, 5, 9]
  expect played.mended == [:towels] and played.till() == -2700 and saved.plaques() == [:honest]
}

// All that a player has seen of a summer, apart from its words.
fn outline(season: Season) -> Text {
  var text = "{reputation_of(season).name} {season.till()} {season.replies.size}"
  for week in season.weeks {
    text.add("\n{week.readers.size} {week.mended.size}")
    for stay in week.stays {
      text.add(" {guest_names.full_name(stay.guest)} {stay.guest.tribe.name}")
    }

    for review in week.reviews {
      text.add(" {review.stars}")
      for remark in review.remarks { text.add(" {remark.encounter.quirk.name} {remark.points}") }
    }
  }

  text
}

// What each edition gave in the next two tests when it was new. Never change a row. Another digest
// means that saved summers would replay differently, so that change belongs in a new edition.
data Digests { whole: Text, weekly: Text }

table digests(edition: Edition) -> Digests {
  :first  => Digests { whole: "c9b4aab49302", weekly: "e92305441529" }
  :second => Digests { whole: "c9b4aab49302", weekly: "413b152bf83f" }
  :third  => Digests { whole: "d3193c7670da", weekly: "1d3e8c5dfd92" }
}

// One save misses most of the rules' numbers, so this plays whole summers with every stance, every
// tradition and every repair.
test "whole summers come out as they did when their edition was new" {
  edition = each(Edition.all)
  var summers = List<Season>()
  for seed in 0..u32(4) {
    for stance in Stance.all { summers.push(play_always(seed, stance, edition: edition)) }
    for quirk in Quirk.all {
      boasts = [(Stance.tradition, quirk), (Stance.tradition, quirk), (Stance.deny, Quirk.towels)]
      summers.push(play(seed, boasts, edition: edition))
      summers.push(play(seed, boasts, repairs: [quirk], edition: edition))
      summers.push(play_always(seed, :promise, repairs: [quirk, :towels], edition: edition))
    }
  }

  expect Quirk.all.all(quirk => summers.any(summer => summer.mended.has(quirk)))
  text = summers.map(summer => outline(summer)).join("\n\n")
  expect codec.hex(sha256.sha256(text)[..6]) == digests(edition).whole
}

// What an owner might do on one Saturday.
data Plan { replies: [(Stance, u8); 3], repair: Quirk?, renamed: [Quirk?; 2], name: Name }

// The renamings go before and after the day's replies, which are to the newest reviews.
fn follow(seed: u32, edition: Edition, plans: [Plan], should_rename: Bool) -> Season {
  var season = Season(seed, edition: edition)
  for plan in plans {
    renamings = plan.renamed.filter_map(quirk => Move.rename(try quirk, plan.name))
    var moves = List<Move>()
    for position, (stance, pick) in plan.replies {
      review = season.reviews().reversed()[position]
      remark = review.remarks.get(pick % max(1, review.remarks.size)) else continue
      moves.push(:reply(Answer { review: review.id(), quirk: remark.encounter.quirk, stance }))
    }

    if plan.repair is some(quirk) { moves.push(:repair(quirk)) }
    if should_rename {
      moves = renamings[..renamings.size / 2] + moves + renamings[renamings.size / 2..]
    }

    season = after_week(after_moves(season, moves))
  }

  season
}

test "a summer has the same guests, scores, till and plaque, however it's renamed" (
  seed: u32,
  edition: Edition,
  plans: [Plan; 12],
) {
  renamed = follow(seed, edition, plans, true)
  expect renamed.is_over() and outline(renamed) == outline(follow(seed, edition, plans, false))
}

// An owner denies one fault all summer, perhaps mends it, and reloads every week. This gives each
// week's "Guestimate says" line, and then the outline.
fn summer_of_denials(save: Str, quirk: Quirk, should_mend: Bool) -> Text {
  var diary = json.decode<Diary>(save), text = ""
  for _ in 0..weeks_to_play {
    if should_mend {
      _ = diary.record(:repair(quirk)) catch _ {}
    }

    if diary.replay().reviews().last_where(review => review.mentions(quirk)) is some(review) {
      _ = diary.record(:reply(Answer { review: review.id(), quirk, stance: :deny })) catch _ {}
    }

    diary.end_day()
    diary = json.decode<Diary>(json.encode(diary))
    text.add("{reputation_of(diary.replay()).name} ")
  }

  text + outline(diary.replay())
}

// The test above has only each summer's last reputation, and its owners never open a save.
test "a saved summer goes on, week by week, as it did when its edition was new" {
  edition = each(Edition.all)
  var text = ""
  for seed in 0..u32(2) {
    // The first edition's saves don't name it.
    save = json.encode(Diary { seed, edition }).replace(`"edition":"first",`, "")
    for quirk in Quirk.all {
      for should_mend in [false, true] { text.add(summer_of_denials(save, quirk, should_mend)) }
    }
  }

  expect codec.hex(sha256.sha256(text)[..6]) == digests(edition).weekly
}
