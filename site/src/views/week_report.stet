// The report that comes up when a week has gone by: who booked, why, and what came of it.
import widgets/dialog
import ../drafting
import ../game
import ../rules/booking { rooms }
import ../rules/crowds { Crowd }
import ../rules/diary { Saturday }
import ../rules/rating
import ../rules/season { rating_of }
import ../rules/stays { Stay }
import ../rules/week { Week, room_rate, running_costs }
import ../words/amounts
import ../words/calendar
import ../words/guest_names
import ../words/labels
import ../words/letters
import ./desk
import ./faces { Portrait }

var reported: Saturday? = none

// The page shows through behind a report, so it keeps the plaque back until the last one is closed.
pub live is_plaque_veiled = game.season.is_over() and @reported?.seed == game.season.seed

pub action take_bookings() {
  skip if running

  seen = game.saturday
  if not game.check_save_or_warn() { return }
  if drafting.draft is not none {
    if not await may_discard_draft() { return desk.show_draft() }
    drafting.discard()
  }

  if not game.apply(:end_day, seen) { return }
  @reported = seen

  // The button at the report's end takes the focus, for Enter, and the browser scrolls down to it.
  Window.scroll("report", 0, 0)
}

fn may_discard_draft() -> Bool {
  detail = "Nobody will read it unless you post it first."
  await dialog.confirm(
    "You haven't posted your reply",
    detail: detail,
    accept: "Throw it away",
    decline: "Go back",
  )
}

fn close() {
  @reported = none
  desk.return_to_reviews()
}

pub view WeekReport() {
  saturday = @reported else return

  if saturday.seed != game.season.seed { return }

  week = game.season.weeks.get(saturday.day) else return

  <dialog.Dialog
    id="report"
    class="report"
    aria-label="The week of {calendar.date(week.day)}"
    on.close={close()}
  >
    <hgroup>
      <p>"The week of {calendar.date(week.day)}"</p>
      <h2>"{week.queue().size} people read your page, and {how_many_booked(week)}"</h2>
    </hgroup>
    <ul class="drawn">
      for position, crowd in crowds.drawn(week) key position {
        <Drawn crowd={crowd} position={position}/>
      }
    </ul>
    if crowds.repelled(week).first() is some(crowd) and crowd.reason is some(reply) {
      <p class="repelled" data-stance={reply.answer.stance.name}>
        "Of those who stayed away, {crowd.guests.size} winced at "
        <q>{letters.phrase(reply.answer)}</q> "."
      </p>
    }
    if not week.returning.is_empty() { <Returns week={week}/> }
    <Figures week={week}/>
    <button class="primary" autofocus on.click={close()}>
      if game.season.is_over() { "Close for the winter" } else { "Read the reviews" }
    </button>
  </dialog.Dialog>
}

fn how_many_booked(week: Week) -> Text {
  if week.stays.is_empty() { return "nobody booked" }
  if week.turned_away() > 0 {
    return "{rooms + week.turned_away()} wanted your {rooms} rooms"
  }

  "{week.stays.size} booked"
}

view Drawn(crowd: Crowd, position: Int) {
  <li data-stance={crowd.reason?.answer.stance.name}>
    <div class="faces">
      for place, guest in crowd.guests {
        who = "{guest_names.full_name(guest)}, from {guest_names.home_town(guest)}"
        <span
          role="img"
          tabindex="0"
          aria-label={who}
          data-tip={who}
          style.animation-delay="{250 * position + 70 * place}ms"
        >
          <Portrait guest={guest} mood={4}/>
        </span>
      }
    </div>
    <p>
      {labels.head_count(crowd.guests)}
      if crowd.reason is some(reply) {
        " fell for " <q>{letters.phrase(reply.answer)}</q>
      } else {
        " needed no persuading"
      }
    </p>
  </li>
}

view Returns(week: Week) {
  <ul class="returns" aria-label="Who looked again">
    for guest in week.returning {
      stay: read Stay? = week.stays.first_where(it => it.guest == guest)
      <li>
        <b>{guest_names.full_name(guest)}</b>
        match stay {
          some(it)
            if it.is_refunded() => " came back, and was refunded {amounts.pounds(room_rate)}."
          some(_) => " came back."
          none => " looked again, and stayed away."
        }
      </li>
    }
  </ul>
}

view Figures(week: Week) {
  before = rating_of(game.season.weeks[..week.day]) else return
  after = rating_of(game.season.weeks[..week.day + 1]) else return

  <dl>
    <div><dt>"Takings"</dt><dd>{amounts.pounds(week.takings())}</dd></div>
    if week.refunds() > 0 {
      <div><dt>"Refunds"</dt><dd>{amounts.pounds(week.refunds())}</dd></div>
    }
    <div><dt>"Bills"</dt><dd>{amounts.pounds(running_costs)}</dd></div>
    <div>
      <dt>
        if week.profit() < 0 { "Loss" } else { "Profit" }
      </dt>
      <dd class.danger={week.profit() < 0}>{amounts.pounds(week.profit().abs())}</dd>
    </div>
    <div>
      <dt>"Rating"</dt>
      <dd class.success={after > before} class.danger={after < before}>
        "{rating.as_text(before)} → {rating.as_text(after)}"
      </dd>
    </div>
  </dl>
}
