// A row of five stars, filled as far as a rating goes.
import ../rules/rating { Tenths }

const star = "l2.7 5.9 6.3.7-4.7 4.4 1.3 6.3-5.6-3.2-5.6 3.2 1.3-6.3-4.7-4.4 6.3-.7z"
const outline = [10, 30, 50, 70, 90].map(x => "M{x} 1.3{star}").join("")

pub view StarRow(tenths: Tenths) {
  live amount = if tenths % 10 == 0 { "{tenths / 10}" } else { rating.as_text(tenths) }

  <svg class="stars" viewBox="0 0 100 20" role="img" aria-label="{@amount} out of 5 stars">
    <path class="unlit" d={outline}/>
    // An inner svg cuts off whatever is past its width.
    <svg width={2 * tenths} height="20"><path class="lit" d={outline}/></svg>
  </svg>
}
