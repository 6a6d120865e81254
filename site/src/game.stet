// The game in progress. Only the diary is saved, and everything else follows from it.
import storage
import widgets/toasts
import ./rules/diary { Diary, Move }
import ./rules/reputation { reputation_of }
import ./rules/season { Refusal }
import ./words/posts

live saved = storage.slot("diary", Diary())

pub live season = @saved.value.replay()
pub live known_for = reputation_of(@season)
pub live plaques = @saved.value.plaques()
pub live all_posts = posts.write_all(@season.reviews())

// Another tab may have got there first, so a move can be refused even though its button was
// offered.
pub fn make(move: Move) -> Bool {
  @saved.change(it => it.record(move)) catch refusal {
    toasts.show(excuse(refusal), kind: :warning)
    return false
  }

  true
}

table excuse(refusal: Refusal) -> Str {
  :season_over      => "The hotel has closed for the winter."
  :no_replies_left  => "You have used this week's replies."
  :already_answered => "That review already has a reply."
  :not_mentioned    => "That review doesn't mention it."
  :not_faulty       => "There is nothing there to mend."
  :cannot_afford    => "There isn't enough in the till."
}

pub fn can_take_back(move: Move) -> Bool { @saved.value.today.has(move) }

pub fn take_back(move: Move) { @saved.change(it => it.take_back(move)) }

// This does nothing if another tab has ended that day already.
pub fn run_week(day: Int) {
  @saved.change(it => if it.past.size + 1 == day { it.end_day() })
}

pub fn start_over() {
  seed = u32(Random.below(1_000_000_000))
  @saved.change(it => it.start_over(seed))
}
