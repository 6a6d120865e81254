// The story of the season so far: a chart of each week, and the hotel's place in the town.
import ../game
import ../rules/booking
import ../rules/guests { Tribe }
import ../rules/rating { Tenths }
import ../rules/season { rating_of, weeks_to_play }
import ../rules/town { Rival }
import ../rules/week { Week }
import ../words/calendar
import ../words/labels
import ./stars { StarRow }

pub view Summer() {
  <div class="summer">
    <Chart weeks={game.season.weeks}/>
    <Ranking/>
  </div>
}

fn column_x(day: Int) -> Int { 62 + 55 * day }

fn rating_y(tenths: Int) -> Int { 30 + 3 * (50 - tenths) }

view Chart(weeks: [Week]) {
  live ratings =
    weeks.filter_map(week => rating_of(weeks[..week.day + 1]).map(tenths => (week.day, tenths)))
  live tribes =
    Tribe.all.filter(tribe => weeks.any(week => week.stays.any(stay => stay.guest.tribe == tribe)))
  live in_words = @ratings.map(((_, tenths)) => rating.as_text(tenths)).join(", ")

  <section class="panel">
    <h3>"The rating after each week, and who stayed"</h3>
    <div class="scroller">
      <svg viewBox="0 0 760 345" role="img" aria-label="The rating after each week: {@in_words}">
        for stars in 1..=5 {
          <path class="grid" d="M34 {rating_y(10 * stars)}H750"/>
          <text class="axis" x="14" y={rating_y(10 * stars) + 4}>"{stars} ★"</text>
        }
        <polyline
          points={@ratings.map(((day, tenths)) => "{column_x(day)},{rating_y(tenths)}").join(" ")}
        />
        for (day, tenths) in @ratings key day {
          <circle class="point" cx={column_x(day)} cy={rating_y(tenths)} r="4"/>
          <text class="figure" x={column_x(day)} y={rating_y(tenths) - 10}>
            {rating.as_text(tenths)}
          </text>
        }
        for day in 0..=weeks_to_play { <Column day={day} week={weeks.get(day)}/> }
      </svg>
    </div>
    <ul class="legend">
      for tribe in @tribes { <li data-tribe={tribe.name}>{labels.people(tribe)}</li> }
    </ul>
  </section>
}

// A block for each room, with each tribe's together.
view Column(day: Int, week: read Week?) {
  live tribes = if week is some(past) {
    past.stays.map(stay => stay.guest.tribe).sorted_by(tribe => -Int(tribe))
  } else {
    []
  }

  <g class="column" transform="translate({column_x(day)} 308)">
    for room in 0..booking.rooms {
      tribe = @tribes.get(room)
      <rect
        class="room"
        data-tribe={tribe?.name}
        x="-21"
        y={-15 * room}
        width="42"
        height="13"
        rx="3"
      />
    }
    <text class="axis" y="30">{calendar.short_date(day)}</text>
  </g>
}

view Ranking() {
  live ahead = game.season.rank() - 1

  <section class="panel">
    <h3>"Places to stay in {labels.town}"</h3>
    <p>"The higher you rank, the more people read your page."</p>
    <ol class="ranking">
      for rival in Rival.all[..@ahead] { <Place name={rival.label} tenths={rival.rating}/> }
      <Place name={labels.hotel} tenths={game.rating} is_ours={true}/>
      for rival in Rival.all[@ahead..] { <Place name={rival.label} tenths={rival.rating}/> }
    </ol>
  </section>
}

view Place(name: Str, tenths: Tenths, is_ours: Bool = false) {
  <li class.ours={is_ours}>
    <span>{name}</span>
    <StarRow tenths={tenths}/>
    <b>{rating.as_text(tenths)}</b>
  </li>
}
