// Sorts a week's readers by the reply that moved them most.
import ./booking { best_reason, worst_reason }
import ./guests { Guest }
import ./replies { Reply }
import ./week { Week }

pub data Crowd { reason: Reply?, guests: List<Guest> }

// Everyone who booked, with the largest crowd first. Those that no reply tempted have no reason.
pub fn drawn(week: Week) -> List<Crowd> {
  gather(week.stays.map(stay => stay.guest), guest => best_reason(guest.tastes, week.visible))
}

// Those who didn't want a room and disliked a reply, with the largest crowd first.
pub fn repelled(week: Week) -> List<Crowd> {
  gather(week.unwilling(), guest => worst_reason(guest.tastes, week.visible))
    .filter(crowd => crowd.reason is not none)
}

fn gather(guests: [Guest], reason_of: fn(Guest) -> Reply?) -> List<Crowd> {
  var crowds = List<Crowd>()
  for guest in guests {
    reason = reason_of(guest)
    match crowds.find_where(crowd => crowd.reason == reason) {
      some(at) => crowds[at].guests.push(guest)
      none => crowds.push(Crowd { reason, guests: [guest] })
    }
  }

  crowds.sorted_by(crowd => -crowd.guests.size)
}
