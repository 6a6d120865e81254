// The facts that the prover needs for the claims in diary.stet. Nothing here runs. Most of them
// follow the replay's two loops, where `f.given(…).after(n)` is f's state after n rounds.
part of diary

// For `record`. Replaying one more move is the same as making it on the last replay.
proof fn one_more_move(season: Season, moves: [Move], longer: [Move]) {
  require longer.size == moves.size + 1 and moves.is_prefix_of(longer)
  claim after_moves(season, longer) == after_move(after_moves(season, moves), longer[moves.size])
}

// For `take_back`. A day's moves change no week, and no more of an earlier reply than its name.
proof fn moves_only_change_today(season: Season, moves: [Move]) {
  claim if after_moves(season, moves) returns after {
    after.weeks == season.weeks
      and are_alike(posted_before(season.today(), after), posted_before(season.today(), season))
  } by {
    prove every n in 0..=moves.size {
      if after_moves.given(season, moves).reaches(n) {
        after_moves.given(season, moves).after(n).next.weeks == season.weeks
          and are_alike(
            posted_before(season.today(), after_moves.given(season, moves).after(n).next),
            posted_before(season.today(), season),
          )
      }
    }
  }
}

// For `take_back`. Unless the move that's taken back is a renaming, earlier replies keep their
// names.
proof fn names_outlast_take_back(season: Season, moves: [Move], taken: Move) {
  claim if after_moves(season, moves) returns before {
    if after_moves(season, moves.filter(move => move != taken)) returns after {
      taken is :rename(_, _)
        or posted_before(season.today(), after) == posted_before(season.today(), before)
    }
  }

  // Both lists of moves act on earlier replies by their renamings alone, and have the same ones.
  only_renamings_reach_back(season, moves)
  only_renamings_reach_back(season, moves.filter(move => move != taken))
  renamings_are_kept(posted_before(season.today(), season), moves, taken, season.is_over())
}

// What these moves' renamings do to the replies of earlier days, one after another.
spec fn after_renamings(replies: [Reply], moves: [Move], is_over: Bool) -> [Reply] {
  last = moves.last() else return replies
  after_renaming(after_renamings(replies, moves[..moves.size - 1], is_over), last, is_over)
}

// Those renamings are all that a day's moves do to earlier replies.
proof fn only_renamings_reach_back(season: Season, moves: [Move]) {
  spec earlier = posted_before(season.today(), season)
  claim if after_moves(season, moves) returns after {
    posted_before(season.today(), after) == after_renamings(earlier, moves, season.is_over())
  } by {
    prove every n in 0..=moves.size {
      if after_moves.given(season, moves).reaches(n) {
        after_moves.given(season, moves).after(n).next.weeks == season.weeks
          and posted_before(season.today(), after_moves.given(season, moves).after(n).next)
            == after_renamings(earlier, moves[..n], season.is_over())
      }
    }
  }
}

// Leaving out any other kind of move leaves the same renamings, in the same order.
proof fn renamings_are_kept(replies: [Reply], moves: [Move], taken: Move, is_over: Bool) {
  claim taken is :rename(_, _)
    or after_renamings(replies, moves.filter(move => move != taken), is_over)
      == after_renamings(replies, moves, is_over)

  if not moves.is_empty() {
    renamings_are_kept(replies, moves[..moves.size - 1], taken, is_over)
  }
}

// For `end_day`, which counts the past days to tell that it's autumn. The replay agrees.
proof fn days_tell_the_date(diary: Diary) {
  claim diary.replay().today() == min(diary.past.size, weeks_to_play) + 1

  each_day_is_a_week(diary.seed, diary.edition, diary.past)
  moves_only_change_today(morning(diary.seed, diary.edition, diary.past), diary.today)
}

// Each past day adds one week to the replay, until autumn.
proof fn each_day_is_a_week(seed: u32, edition: Edition, past: [List<Move>]) {
  claim if morning(seed, edition, past) returns season {
    season.today() == min(past.size, weeks_to_play) + 1
  }

  prove every n in 0..=past.size {
    if morning.given(seed, edition, past).reaches(n) {
      morning.given(seed, edition, past).after(n).season.today() == min(n, weeks_to_play) + 1
    }
  } by {
    if n > 0 and morning.given(seed, edition, past).reaches(n - 1) {
      moves_only_change_today(morning.given(seed, edition, past).after(n - 1).season, past[n - 1])
    }
  }

  prove if morning(seed, edition, past) returns last {
    last == morning.given(seed, edition, past).after(past.size).season
  }
}

// For `end_day`. Once today's moves have joined the past, the replay is the last one with a week
// run. So it has all that `after_week` claims, which is what `end_day` and `Diary` claim too.
proof fn ending_a_day_runs_its_week(before: Diary, after: Diary) {
  require after.seed == before.seed and after.edition == before.edition
  require after.past == before.past + [before.today] and after.today.is_empty()
  claim has_ended_day(before.replay(), after.replay())
  claim keeps_names(before.replay(), after.replay())
  claim keeps_history(before.replay(), after.replay())

  one_more_day(before.seed, before.edition, before.past, after.past)
  prove after.replay() == after_week(before.replay())

  // Running a week adds to the weeks, and leaves the replies alone.
  prove before.replay().weeks.is_prefix_of(after_week(before.replay()).weeks)
  prove before.replay().weeks.is_prefix_of(after.replay().weeks)
  prove after.replay().replies == before.replay().replies
}

// Replaying one more day is the same as making its moves on the last morning, and running its week.
proof fn one_more_day(seed: u32, edition: Edition, past: [List<Move>], longer: [List<Move>]) {
  require longer.size == past.size + 1 and past.is_prefix_of(longer)
  claim morning(seed, edition, longer)
    == after_week(after_moves(morning(seed, edition, past), longer[past.size]))
}
