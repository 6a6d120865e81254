// The end of the season: the hotel's plaque, and those that are still to be won.
import icons { Icon }
import widgets/toasts
import ../game
import ../rules/rating
import ../rules/reputation { Reputation }
import ../rules/town
import ../words/labels
import ../words/write_ups { culprit, write_up }
import ./restart
import ./stars { StarRow }

action copy_result() {
  skip if running

  score = rating.as_text(game.rating)
  text = "I answered the reviews of the {labels.hotel}, and by autumn it had {score} stars: “{write_up(game.known_for).headline}”."
  if await Clipboard.write(text) {
    toasts.show("Copied.", kind: :success)
  } else {
    toasts.show("This browser wouldn't copy it.", kind: :error)
  }
}

pub view Autumn() {
  live verdict = write_up(game.known_for)

  <section class="ending panel" aria-label="The end of the season">
    <div class="plaque">
      <small>"Guestimate"</small>
      <b>{labels.hotel}</b>
      <h2>{@verdict.headline}</h2>
      <StarRow tenths={game.rating}/>
    </div>
    <div class="story">
      <p class="account">{@verdict.account}</p>
      <Totals/>
      <details>
        <summary>"So who was putting out the towels?"</summary>
        <p>{culprit(game.season.seed)}</p>
      </details>
      <div class="row">
        <button class="primary" on.click={restart.new_summer()}>"Play another summer"</button>
        <button on.click={copy_result()}><Icon name={icons.copy_icon}/> "Copy your result"</button>
      </div>
    </div>
    <Shelf/>
  </section>
}

view Totals() {
  live guests =
    game.season.weeks.sum(week => week.stays.count(stay => not stay.guest.is_returning()))

  <dl class="totals">
    <div><dt>"In the town"</dt><dd>"No. {game.season.rank()} of {town.places}"</dd></div>
    <div><dt>"Guests"</dt><dd>{@guests}</dd></div>
    <div><dt>"Replies"</dt><dd>{game.season.replies.size}</dd></div>
    <div><dt>"Repairs"</dt><dd>{game.season.mended.size}</dd></div>
  </dl>
}

view Shelf() {
  <div class="shelf">
    <h3>"Your plaques: {game.plaques.size} of {Reputation.all.size}"</h3>
    <ul>
      for plaque in Reputation.all {
        is_won = game.plaques.has(plaque)
        <li class.won={is_won}>
          <Icon name={if is_won { icons.award } else { icons.lock }}/>
          if is_won { "{write_up(plaque).headline}" } else { "{write_up(plaque).hint}" }
        </li>
      }
    </ul>
  </div>
}
