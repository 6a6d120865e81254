// A note above the reviews, which explains the game on its first day and then points out trouble.
import ../game
import ../rules/quirks { Quirk }
import ../rules/season { Season, weeks_to_play }
import ../rules/week { room_rate }
import ../words/amounts
import ../words/labels

pub view Memo() {
  live notes = notes_for(game.season)

  if game.season.today() == 1 {
    <div class="memo">
      <p class="lead">"You own this hotel. You can barely afford repairs, but you can reply."</p>
      <p>
        "Answer up to three reviews, and then " <b>"take bookings"</b>
        ". Your replies decide who comes next, and what they expect to find. You have {weeks_to_play} weeks to be loved by somebody."
      </p>
      if game.season.edition.wears_out_replies() {
        <p class="rule">
          <b>"Replies wear out."</b>
          " Each is on show for three Saturdays at most, counting the one when you post it."
        </p>
      }
      if game.season.edition.brings_guests_back() {
        <p class="rule">
          <b>"Whoever you answer looks again,"</b>
          " two Saturdays later. If they book, they go looking for what you wrote about, and review you a second time. A lie or a broken promise can cost you their {amounts.pounds(room_rate)}."
        </p>
      }
    </div>
  } else if not @notes.is_empty() {
    <div class="memo">
      for note in @notes { <p>{note}</p> }
    </div>
  }
}

fn notes_for(season: Season) -> List<Text> {
  if season.is_over() { return [] }
  var notes = List<Text>()
  for quirk in Quirk.all {
    if is_news(quirk, season) {
      notes.push("Guests have started to mention {labels.topic(quirk)}.")
    }
  }

  if season.edition.wears_out_replies() and season.visible().is_empty() {
    notes.push("No reply is on show, so readers have little reason to book.")
  }

  if season.till() < 0 {
    notes.push("You're overdrawn. If you still are in autumn, the bank takes the hotel.")
  }

  if season.today() == weeks_to_play { notes.push("This is the last week of the season.") }
  notes
}

fn is_news(quirk: Quirk, season: Season) -> Bool {
  first_week = season.weeks.find_where(week => week.reviews.any(review => review.mentions(quirk)))
  first_week == season.today() - 1
}
