// The guest register, which has everyone who has stayed.
import fields
import extra/data_table { DataTable }
import ../game
import ../rules/booking { best_reason }
import ../rules/rating { Stars }
import ../rules/reviews { Review }
import ../rules/stays { Stay }
import ../rules/week { Week }
import ../words/calendar
import ../words/guest_names
import ../words/labels
import ../words/letters

data Entry { guest: Text, kind: Text, day: Int, is_second: Bool, reason: Text, stars: Stars? }

Entry is fields.Fields

fn entry_for(stay: Stay, week: Week) -> Entry {
  reason =
    best_reason(stay.guest.tastes, stay.visible).map(reply => "“{letters.phrase(reply.answer)}”")
  review: read Review? = week.reviews.first_where(it => it.stay == stay)
  Entry {
    guest: guest_names.full_name(stay.guest),
    kind: labels.person(stay.guest.tribe),
    day: stay.day,
    is_second: stay.guest.is_returning(),
    reason: reason else "",
    stars: review?.stars,
  }
}

pub view Register() {
  live entries =
    game.season.weeks.reversed().flat_map(week => week.stays.map(stay => entry_for(stay, week)))
  live columns = [
    data_table.column("guest", "Guest"),
    data_table.column("kind", "Kind", filter: true),
    data_table.column("day", "Arrived", searchable: false),
    data_table.column("reason", "Fell for"),
    data_table.column("stars", "Stars", numeric: true, searchable: false),
  ]
  live table = data_table.table(@entries, entry => "{entry.guest} {entry.day}", @columns)

  <div class="register panel">
    <DataTable table={@table} label="Guest register">
      view cell(entry, field) {
        match field {
          "day" if entry.is_second => "{calendar.date(entry.day)} (second stay)"
          "day" => "{calendar.date(entry.day)}"
          else => "{@table.cell_text(entry, field)}"
        }
      }
    </DataTable>
  </div>
}
