// The bar that stays at the top of the page, with the date, the till and the way on to next week.
import icons { Icon }
import ../game
import ../rules/season { replies_a_day, weeks_to_play }
import ../words/amounts
import ../words/calendar
import ./week_report

pub view TopBar() {
  live today = game.season.today()

  <header>
    <div class="inner">
      <div class="logo">
        <Icon name={icons.concierge_bell}/>
        <b>"Guestimate"</b>
        <h1>"The Management Replies"</h1>
      </div>
      <dl>
        <div>
          <dt id="week">
            if game.season.is_over() { "Autumn" } else { "Week {@today} of {weeks_to_play}" }
          </dt>
          <dd id="date" class="wide-only">{calendar.date(@today)}</dd>
          <dd class="narrow-only">{calendar.short_date(@today)}</dd>
        </div>
        <div>
          <dt>"In the till"</dt>
          <dd id="till" class.danger={game.season.till() < 0}>
            {amounts.pounds(game.season.till())}
          </dd>
        </div>
        if not game.season.is_over() {
          <div>
            <dt>"Replies left"</dt>
            <dd id="replies-left">"{game.season.replies_left()} of {replies_a_day}"</dd>
          </div>
        }
      </dl>
      if not game.season.is_over() {
        <button
          class="go"
          class.ready={game.season.replies_left() == 0}
          on.click={week_report.take_bookings()}
        >
          "Take bookings" <Icon name={icons.arrow_right}/>
        </button>
      }
    </div>
  </header>
}
