// The saved game. It holds only what the owner did, and the season is replayed from that, so no
// save can hold a review without a guest, or a rating that doesn't match its scores.
import json { Json }
import ./quirks { Quirk }
import ./replies { Answer }
import ./reputation { Reputation, reputation_of }
import ./season { Season }

pub type Move = reply(Answer) | repair(Quirk)

// Everyone's first summer has the same readers.
const first_seed: u32 = 1959

// `past` has the moves of each Saturday that has gone by, and `won` has earlier summers' plaques.
pub data Diary {
  seed: u32 = first_seed,
  past: List<List<Move>> = [],
  today: List<Move> = [],
  won: List<Reputation> = [],
}

pub Move is Json
pub Diary is Json

pub fn Diary.replay(self) -> Season {
  var season = Season(@seed)
  for moves in @past {
    make_all(edit season, moves)
    season.run_week() catch _ { return season }
  }

  make_all(edit season, @today)
  season
}

// Only a save that was edited by hand has a move that the rules refuse, and that move is skipped.
fn make_all(edit season: Season, moves: [Move]) {
  for move in moves {
    _ = make(edit season, move) catch _ {}
  }
}

fn make(edit season: Season, move: Move) {
  match move {
    :reply(answer) => season.reply(answer)
    :repair(quirk) => season.repair(quirk)
  }
}

// Fails if the rules refuse the move.
pub fn Diary.record(edit self, move: Move) {
  claim if fails { identical(self, old self) }

  var season = @replay()
  make(edit season, move)
  @today.push(move)
}

// No guest has seen today's moves yet, so those can be taken back. Earlier ones can't.
pub fn Diary.take_back(edit self, move: Move) {
  claim @seed == old @seed and @past == old @past and not @today.has(move)

  @today.retain(other => other != move)
}

pub fn Diary.end_day(edit self) {
  if @past.size >= season.weeks_to_play { return }
  @past.push(replace(edit @today, []))
}

// Every plaque that has been won, including this summer's once it's over.
pub fn Diary.plaques(self) -> List<Reputation> {
  claim every plaque in @won { result.has(plaque) }

  played = @replay()
  latest = reputation_of(played)
  Reputation.all.filter(plaque => @won.has(plaque) or (played.is_over() and plaque == latest))
}

pub fn Diary.start_over(edit self, seed: u32) {
  claim every plaque in old @won { @won.has(plaque) }

  self = Diary { seed, won: @plaques() }
}
