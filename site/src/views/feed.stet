// The reviews, with the newest week's first.
import ../drafting
import ../game
import ../rules/quirks { Quirk }
import ../rules/reviews { Review }
import ../words/calendar
import ../words/labels
import ./marks { QuirkIcon }
import ./review_card { ReviewCard }

pub view Feed() {
  var subject: Quirk? = none
  live shown = game.all_posts.filter(post => is_shown(post.review, @subject))

  // The filter may be hiding it.
  action show_review(id: Int) {
    restart if running

    if not @shown.any(post => post.review.id() == id) { @subject = none }
    await next_draw()
    Window.focus("review-{id}")
    Window.scroll_into_view("review-{id}")
  }

  <div class="feed">
    // The first day has only four reviews, which need no filter.
    if game.season.today() > 1 { <Subjects chosen={edit @subject}/> }
    for day in reverse 0..game.season.today() {
      posts = @shown.filter(post => post.review.stay.day == day)
      if posts.is_empty() and @subject is not none { continue }
      <section>
        <h3>"Posted {calendar.date(day + 1)}"</h3>
        if posts.is_empty() { <p class="muted">"Nobody stayed, so nobody complained."</p> }
        for post in posts key post.review.id() {
          <ReviewCard post={post} on.show_first={show_review(post.review.stay.guest.id)}/>
        }
      </section>
    }
  </div>
}

// A filter never hides the review that's being answered.
fn is_shown(review: Review, subject: Quirk?) -> Bool {
  review.mentions(subject else return true) or drafting.draft?.review == review.id()
}

view Subjects(edit chosen: Quirk?) {
  <div class="subjects" role="group" aria-label="Show reviews that mention">
    <button class="small" aria-pressed={@chosen is none} on.click={@chosen = none}>
      "All ({game.all_posts.size})"
    </button>
    for quirk in Quirk.all {
      count = game.all_posts.count(post => post.review.mentions(quirk))
      if count == 0 { continue }
      <button class="small" aria-pressed={@chosen == quirk} on.click={@chosen = quirk}>
        <QuirkIcon quirk={quirk}/>
        "{labels.heading(quirk)} ({count})"
      </button>
    }
  </div>
}
