// The top of the hotel's page: its name, its rating and how that was earned.
import ../game
import ../picture/postcard { Postcard }
import ../rules/rating
import ../rules/town
import ../words/labels
import ../words/write_ups { write_up }
import ./stars { StarRow }
import ./week_report

pub view Listing() {
  // In autumn this line has the plaque's words.
  live verdict: Text = if week_report.is_plaque_veiled {
    "Our inspector is at the engraver's"
  } else {
    write_up(game.known_for).headline
  }

  <section class="listing panel" aria-label="The listing">
    <div class="photo"><Postcard season={game.season} rating={game.rating}/></div>
    <div class="summary">
      <hgroup>
        <h2>{labels.hotel}</h2>
        <p id="rank">"No. {game.season.rank()} of {town.places} places to stay in {labels.town}"</p>
      </hgroup>
      <p class="known-for">
        <small>"Guestimate says"</small>
        <span id="known-for" key={@verdict}>{@verdict}</span>
      </p>
      <Scores/>
    </div>
  </section>
}

view Scores() {
  live scores = game.all_posts.map(post => post.review.stars)

  <div class="scores">
    <div class="overall">
      <strong id="rating">{rating.as_text(game.rating)}</strong>
      <StarRow tenths={game.rating}/>
      <small id="review-count">{@scores.size.with_noun("review", "reviews")}</small>
    </div>
    <ol class="tally" aria-label="Reviews by score">
      for stars in reverse 1..=5 {
        count = @scores.count(score => score == stars)
        <li>
          <span>"{stars} ★"</span>
          <span class="meter"><span style.width="{100 * count / @scores.size}%"></span></span>
          <span class="count">{count}</span>
        </li>
      }
    </ol>
  </div>
}
