// The picture at the top of the listing. It shows last week's guests at their windows, each quirk
// as it is now, and the management's last word on it.
import ../rules/quirks { Quirk }
import ../rules/rating { Tenths }
import ../rules/season { Season }
import ./building { Building }
import ./grounds { Breakfast, Loungers, Pool }
import ./fittings { Lift, Mast, Pipes }
import ./signs { Sign }
import ../rules/replies

pub view Postcard(season: Season, rating: Tenths) {
  live last_week = season.weeks[season.today() - 1]
  live rooms_taken = @last_week.stays.size.with_noun("room", "rooms")

  <svg
    id="postcard"
    viewBox="0 0 860 340"
    preserveAspectRatio="xMidYMax meet"
    role="img"
    aria-label="The hotel last week, with {@rooms_taken} taken"
  >
    <Seaside is_autumn={season.today() >= 11}/>
    <Building week={@last_week} rating={rating}/>
    for quirk in Quirk.all {
      condition = quirk.condition(@last_week.day, season.mended)
      <g data-quirk={quirk.name} data-condition={condition.name}>
        match quirk {
          :towels => <Loungers condition={condition}/>
          :pipes => <Pipes condition={condition}/>
          :gulls => <Breakfast condition={condition}/>
          :wifi => <Mast condition={condition}/>
          :pool => <Pool condition={condition}/>
          :lift => <Lift condition={condition}/>
        }
      </g>
    }
    for quirk in Quirk.all {
      if replies.last_word(quirk, season.visible()) is some(reply) { <Sign answer={reply.answer}/> }
    }
  </svg>
}

// The sky runs on above the picture, in case the picture's box is taller than it is.
view Seaside(is_autumn: Bool) {
  <g class="seaside" class.autumn={is_autumn}>
    <linearGradient id="sky" gradientUnits="userSpaceOnUse" x1="0" y1="0" x2="0" y2="195">
      <stop class="zenith" offset="0"/>
      <stop class="horizon" offset="1"/>
    </linearGradient>
    <rect y="-300" width="860" height="500" fill="url(#sky)"/>
    <circle class="sun" cx="790" cy="95" r="30"/>
    <g class="clouds">
      <path d="M30 58a14 14 0 0 1 20-14a20 20 0 0 1 38-2a15 15 0 0 1 22 16z"/>
      <path d="M690 112a10 10 0 0 1 15-10a15 15 0 0 1 29-1a11 11 0 0 1 16 11z"/>
    </g>
    <rect class="sea" y="190" width="860" height="50"/>
    <path
      class="waves"
      d="M10 204q6-5 12 0t12 0M180 214q6-5 12 0t12 0M680 218q6-5 12 0t12 0M800 212q6-5 12 0t12 0"
    />
    <path
      class="pier"
      d="M860 186H745v3h115zM752 189v10h2v-10zM776 189v10h2v-10zM800 189v10h2v-10zM824 189v10h2v-10zM848 189v10h2v-10zM750 186v-9q12-14 24 0v9z"
    />
    <rect class="terrace" y="236" width="860" height="104"/>
    <path class="paving" d="M0 258h860M0 290h860M0 328h860"/>
    <path class="railing" d="M0 220h860M0 228h860"/>
    <path class="railing posts" d="M8 228h860"/>
    if is_autumn {
      for leaf in 0..9 {
        <g transform="translate({40 + leaf * 97} {leaf * 53 % 130})">
          <path
            class="leaf"
            style.animation-delay="{-leaf * 1300}ms"
            d="M0 0q9-2 11 8q-10 2-11-8z"
          />
        </g>
      }
    }
  </g>
}
