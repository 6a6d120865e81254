// The reviews, with the newest week's first.
import ../game
import ../words/labels
import ./review_card { ReviewCard }

pub view Feed() {
  <div class="feed">
    for day in reverse 0..game.season.today() {
      posts = game.all_posts.filter(post => post.review.stay.day == day)
      <section>
        <h3>"Posted {labels.date(day + 1)}"</h3>
        if posts.is_empty() { <p class="muted">"Nobody stayed, so nobody complained."</p> }
        for post in posts key post.review.id() { <ReviewCard post={post}/> }
      </section>
    }
  </div>
}
