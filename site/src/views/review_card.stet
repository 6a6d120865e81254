// One review.
import ../words/calendar
import ../words/guest_names
import ../words/labels
import ../words/opinions
import ../words/posts { Post }
import ./faces { Portrait }
import ./marks { QuirkIcon }
import ./receipt { Receipt }
import ./response { Response }
import ./stars { StarRow }

pub view ReviewCard(post: Post, on.show_first) {
  live guest = post.review.stay.guest

  <article
    id="review-{post.review.id()}"
    tabindex="-1"
    class="review panel"
    aria-label="Review by {guest_names.reviewer(@guest)}"
  >
    <div class="author">
      <Portrait guest={@guest} mood={post.review.stars}/>
      <b>{guest_names.full_name(@guest)}</b>
      <small>{labels.person(@guest.tribe)}</small>
      <small>"from {guest_names.home_town(@guest)}"</small>
    </div>
    <div class="content">
      <header>
        <StarRow tenths={10 * post.review.stars}/>
        <h4>{post.title}</h4>
      </header>
      if @guest.memory is some(memory) {
        <p class="second-stay">
          <span class="badge primary">"Second stay"</span>
          <button
            class="link"
            aria-label="Read the first review by {guest_names.full_name(@guest)}"
            on.click={on.show_first()}
          >
            "Read the first review, posted {calendar.date(memory.day + 1)}"
          </button>
        </p>
      }
      if post.opening is some(opening) { <p class="opening">{opening}</p> }
      for position, remark in post.review.remarks key position {
        <p class="remark" class.glad={remark.points > 0}>
          <QuirkIcon quirk={remark.encounter.quirk}/>
          <span>{post.paragraphs[position]}</span>
        </p>
      }
      if post.paragraphs.is_empty() { <p>{opinions.uneventful_line}</p> }
      <Receipt review={post.review}/>
      <Response review={post.review}/>
    </div>
  </article>
}
