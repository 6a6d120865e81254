// The game in progress. Only the diary is saved, and everything else follows from it.
import storage
import widgets/toasts
import ./rules/diary { Change, Diary, Move, MovedOn, Saturday }
import ./rules/quirks { Quirk }
import ./rules/replies { Name }
import ./rules/reputation { reputation_of }
import ./rules/season { Refusal }
import ./words/posts

const save_key = "diary"

live saved = storage.slot(save_key, Diary())

pub live is_unreadable = @saved.is_unreadable
pub live saturday = @saved.value.saturday()
pub live season = @saved.value.replay()
pub live rating = @season.rating() else panic("every season opens with reviews")
pub live known_for = reputation_of(@season)
pub live plaques = @saved.value.plaques()
pub live all_posts = posts.write_all(@season.reviews())

// This is none if the save can be read, or if there isn't one. It looks again, since a tab that was
// frozen may have missed the newest.
pub fn unreadable_text() -> Text? {
  @saved.read_again()
  if @saved.is_unreadable { Storage.get(:local, save_key) } else { none }
}

// Returns whether the save can be read. If it can't, a toast says that the press did nothing.
pub fn check_save_or_warn() -> Bool {
  if unreadable_text() is none { return true }
  toasts.show(
    "This page can't read your saved game, so that wasn't done. Try reloading.",
    kind: :warning,
  )
  false
}

// Another tab may have got there first, so a change can be refused even though its button was
// offered. Code that asks a question first has to note the Saturday before it waits.
pub fn apply(change: Change, seen: Saturday) -> Bool {
  check_save_or_warn() and record(change, seen)
}

// By itself, this would go on from the last save that could be read, and write over one that can't.
fn record(change: Change, seen: Saturday) -> Bool {
  @saved.change(it => it.apply(change, seen)) catch failure {
    message = match failure {
      Refusal(refusal) => excuse(refusal)
      MovedOn(_) => moved_on_excuse
    }

    toasts.show(message, kind: :warning)
    return false
  }

  true
}

// Begins a new summer with no plaques. `given_up` is the unreadable text that the owner agreed to
// lose. Another tab may have replaced it while they were being asked. The slot keeps a copy of it
// under "diary.unread".
pub fn replace_unreadable_save(given_up: Str, seed: u32) -> Bool {
  if unreadable_text() != given_up {
    toasts.show(moved_on_excuse, kind: :warning)
    return false
  }

  @saved.set(Diary(seed: seed))
  true
}

const moved_on_excuse = "The game has moved on in another tab, so that wasn't done."

table excuse(refusal: Refusal) -> Str {
  :season_over      => "The hotel has closed for the winter."
  :no_replies_left  => "You have used this week's replies."
  :already_answered => "That review already has a reply."
  :not_mentioned    => "That review doesn't mention it."
  :not_faulty       => "There is nothing there to mend."
  :cannot_afford    => "There isn't enough in the till."
}

pub fn make(move: Move) -> Bool { apply(:make(move), @saturday) }

pub fn latest_name(quirk: Quirk) -> Name? { @saved.value.latest_name(quirk) }

pub fn can_take_back(move: Move) -> Bool { @saved.value.today.has(move) }

// The move that posted today's reply to a review. It has the name that the reply had then.
pub fn todays_reply_to(review: Int) -> Move? {
  @saved.value.today.first_where(move => move is :reply(answer) and answer.review == review)
}

pub fn take_back(move: Move) { _ = apply(:take_back(move), @saturday) }
