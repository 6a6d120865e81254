// The saved game. It holds only what the owner did, and the season is replayed from that, so no
// save can hold a review without a guest, or a rating that doesn't match its scores. Each
// `proof` line names a lemma in lemmas/diary.stet, and never runs.
import json { Json }
import ./editions { Edition, newest_edition }
import ./quirks { Quirk }
import ./replies { Answer, Name, Reply, are_alike }
import ./reputation { Reputation, reputation_of }
import ./season { Season, weeks_to_play }

part lemmas/diary

pub type Move = reply(Answer) | repair(Quirk) | rename(quirk: Quirk, name: Name)

// All that can be done to a diary.
pub type Change = make(Move) | take_back(Move) | end_day | start_over(seed: u32)

// One day of one summer. Each summer has its own seed.
pub data Saturday { seed: u32, day: Int }

// The save is no longer at the Saturday for which a change was asked.
pub data MovedOn {}

// Everyone's first summer has the same readers.
const first_seed: u32 = 1959

// `past` has the moves of each Saturday that has gone by, and `won` has earlier summers' plaques.
// The first edition's saves don't name one, so `edition` has to default to that.
pub type Diary {
  pub readonly seed: u32 = first_seed,
  pub readonly edition: Edition = :first,
  pub readonly past: List<List<Move>> = [],
  pub readonly today: List<Move> = [],
  pub readonly won: List<Reputation> = [],
}
  // Only a new summer rewrites what the page has shown, or has other rules. `apply` can start one,
  // so it has its own claims for every other change.
  claim every method except [apply, start_over] { keeps_history((old self).replay(), @replay()) }
  claim every method except [apply, start_over] { @edition == old @edition }

  // Only a renaming changes so much as a name. These others can make one or undo one, and claim
  // the same for every other move.
  claim every method except [apply, start_over, record, take_back] {
    keeps_names((old self).replay(), @replay())
  }

pub Move is Json
pub Diary is Json

pub fn Diary.new(seed: u32 = first_seed) -> Diary {
  claim result.edition == newest_edition

  Diary { seed, edition: newest_edition }
}

pub fn Diary.saturday(self) -> Saturday { Saturday { seed: @seed, day: @past.size + 1 } }

// A replay makes each past day's moves and runs its week, and then makes today's moves.

pub fn Diary.replay(self) -> Season {
  // Every save replays to some season, even one that was edited by hand.
  claim never panics
  claim terminates

  claim result.edition == @edition

  after_moves(morning(@seed, @edition, @past), @today)
}

// The season as the owner finds it once these days have gone by, and before any move.
fn morning(seed: u32, edition: Edition, past: [List<Move>]) -> Season {
  var season = Season(seed, edition: edition)
  for moves in past { season = after_week(after_moves(season, moves)) }
  season
}

fn after_moves(take season: Season, moves: [Move]) -> Season {
  claim result.edition == season.edition

  var next = season
  for move in moves { next = after_move(next, move) }
  next
}

// Only a save that was edited by hand has a move that the rules refuse, and that move is skipped.
fn after_move(take season: Season, move: Move) -> Season {
  claim result.weeks == season.weeks and result.edition == season.edition
  claim posted_before(season.today(), result)
    == after_renaming(posted_before(season.today(), season), move, season.is_over())
  claim are_alike(posted_before(season.today(), result), posted_before(season.today(), season))

  var next = season
  _ = make(edit next, move) catch _ {}
  next
}

fn make(edit season: Season, move: Move) {
  claim succeeds == allows(old season, move)

  match move {
    :reply(answer) => season.reply(answer)
    :repair(quirk) => season.repair(quirk)
    :rename(quirk, name) => season.rename(quirk, name)
  }
}

// Once the season is over, a day changes nothing.
fn after_week(take season: Season) -> Season {
  claim has_ended_day(season, result)
    and keeps_history(season, result)
    and keeps_names(season, result)

  var next = season
  _ = next.run_week() catch _ {}
  next
}

// Every change to the diary comes through `apply`.

// `seen` is the Saturday that the page showed when the owner asked for the change. Another tab may
// have moved on since, and then the change is refused.
pub fn Diary.apply(edit self, change: Change, seen: Saturday) {
  spec is_same_saturday = seen.seed == old @seed and seen.day == old @past.size + 1
  spec is_allowed = if change is :make(move) { allows((old self).replay(), move) } else { true }

  claim succeeds == (is_same_saturday and is_allowed)
  claim if fails { identical(self, old self) }
  claim change is :start_over(_) or keeps_history((old self).replay(), @replay())
  claim change is :start_over(_) | :make(:rename(_, _)) | :take_back(:rename(_, _))
    or keeps_names((old self).replay(), @replay())
  claim change is :start_over(_) or @edition == old @edition

  // A change that's accepted is made.
  claim if succeeds {
    match change {
      :make(move) => has_just_made(move, (old self).replay(), @replay())
      :take_back(move) => @today == (old @today).filter(other => other != move)
      :end_day => has_ended_day((old self).replay(), @replay())
      :start_over(seed) => self
        == Diary { seed, edition: newest_edition, won: (old self).plaques() }
    }
  }

  // No change takes a plaque off the shelf.
  claim every plaque in old @won { @won.has(plaque) }

  if seen != @saturday() { fail MovedOn {} }
  match change {
    :make(move) => @record(move)
    :take_back(move) => @take_back(move)
    :end_day => @end_day()
    :start_over(seed) => @start_over(seed)
  }
}

// Fails if the rules refuse the move.
fn Diary.record(edit self, move: Move) {
  claim succeeds == allows((old self).replay(), move)
  claim if fails { identical(self, old self) }

  // A move that's recorded shows in the replay, and has no effect on any guest until the day ends.
  claim @replay().weeks == (old self).replay().weeks
  claim if succeeds { has_just_made(move, (old self).replay(), @replay()) }
  claim move is :rename(_, _) or keeps_names((old self).replay(), @replay())

  var season = @replay()
  make(edit season, move)
  @today.push(move)
  proof one_more_move(morning(@seed, @edition, @past), old @today, @today)
}

// No guest has seen today's moves yet, so those can be taken back. Earlier ones can't.
fn Diary.take_back(edit self, move: Move) {
  // The other moves keep their order, since the newest reply on a subject is the one that counts.
  claim @today == (old @today).filter(other => other != move)
  claim @seed == old @seed and @past == old @past
  claim @replay().weeks == (old self).replay().weeks
  claim move is :rename(_, _) or keeps_names((old self).replay(), @replay())

  @today.retain(other => other != move)

  // Both replays start from the same morning, and neither list of moves reaches behind it.
  proof moves_only_change_today(morning(@seed, @edition, @past), old @today)
  proof moves_only_change_today(morning(@seed, @edition, @past), @today)

  // The names of earlier replies come from the renamings alone, which are still there.
  proof names_outlast_take_back(morning(@seed, @edition, @past), old @today, move)
}

// Today's moves join the past, so the next replay runs their week. In autumn, this does nothing.
fn Diary.end_day(edit self) {
  claim has_ended_day((old self).replay(), @replay())

  proof days_tell_the_date(self)
  if @past.size >= weeks_to_play { return }
  @past.push(replace(edit @today, []))
  proof ending_a_day_runs_its_week(old self, self)
}

fn Diary.start_over(edit self, seed: u32) {
  claim every plaque in old @won { @won.has(plaque) }
  claim @won == (old self).plaques() and @past.is_empty() and @today.is_empty()

  self = Diary { seed, edition: newest_edition, won: @plaques() }
}

// The page also reads these from the diary.

// Every plaque that has been won, including this summer's once it's over.
pub fn Diary.plaques(self) -> List<Reputation> {
  claim every plaque in @won { result.has(plaque) }
  claim not @replay().is_over() or result.has(reputation_of(@replay()))

  played = @replay()
  latest = reputation_of(played)
  Reputation.all.filter(plaque => @won.has(plaque) or (played.is_over() and plaque == latest))
}

// The last name that this summer's replies and renamings have given to a quirk.
pub fn Diary.latest_name(self, quirk: Quirk) -> Name? {
  (@past + [@today]).flat_map(moves => moves.filter_map(move => name_given(move, quirk))).last()
}

fn name_given(move: Move, subject: Quirk) -> Name? {
  match move {
    :reply(answer) if answer.quirk == subject => answer.name
    :rename(quirk, name) if quirk == subject => name
    else => none
  }
}

// The rest defines the words that the claims use. The code above never calls it.

// Whether every week that had gone by still has the same readers, guests, reviews and scores, and
// every earlier day has the same replies. A tradition may have a new name, but the weeks keep the
// one that their guests read.
spec fn keeps_history(before: Season, after: Season) -> Bool {
  before.weeks.is_prefix_of(after.weeks)
    and are_alike(posted_before(before.today(), after), posted_before(before.today(), before))
}

spec fn keeps_names(before: Season, after: Season) -> Bool {
  posted_before(before.today(), after) == posted_before(before.today(), before)
}

spec fn posted_before(day: Int, season: Season) -> [Reply] {
  season.replies.filter(reply => reply.day < day)
}

// What a move does to the replies of earlier days.
spec fn after_renaming(replies: [Reply], move: Move, is_over: Bool) -> [Reply] {
  match move {
    :rename(quirk, name) if not is_over => replies.map(reply => reply.renamed(quirk, name))
    else => replies
  }
}

spec fn allows(season: Season, move: Move) -> Bool {
  match move {
    :reply(answer) => season.allows_reply(answer)
    :repair(quirk) => season.allows_repair(quirk)
    :rename(_, _) => not season.is_over()
  }
}

spec fn has_just_made(move: Move, before: Season, after: Season) -> Bool {
  match move {
    :reply(answer) => after.replies == before.replies + [Reply { day: before.today(), answer }]
      and after.mended == before.mended
    :repair(quirk) => after.mended == before.mended + [quirk] and after.replies == before.replies
    :rename(quirk, name) => after.replies == before.replies.map(it => it.renamed(quirk, name))
      and after.mended == before.mended
  }
}

// The new week's readers see the replies that the page had on show.
spec fn has_ended_day(before: Season, after: Season) -> Bool {
  after.replies == before.replies
    and after.mended == before.mended
    and if before.is_over() {
      after.today() == before.today()
    } else {
      after.today() == before.today() + 1
        and after.weeks[before.today()].visible == before.visible()
    }
}
