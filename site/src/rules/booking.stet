// Who books. These functions are given a reader's tastes and the visible replies, and nothing else.
import ./guests { Feeling, Guest, Tastes }
import ./replies { Reply, Stance, are_alike, is_contradicted }

pub const rooms = 10

const soft_spot_pull = 2
const contradiction_pull = -2

// How far one reply draws a reader toward booking. It's negative if it puts them off.
pub fn pull(reply: Reply, tastes: Tastes, visible: [Reply]) -> Int {
  spec stance = reply.answer.stance
  spec is_fond = tastes.about(reply.answer.quirk).is_fond

  // A tradition always tempts those who are fond of the thing, and a caught lie tempts nobody.
  claim if stance == :tradition and is_fond { result > 0 }
  claim if is_contradicted(reply, visible) { result < 0 }

  if is_contradicted(reply, visible) { return contradiction_pull }
  manner = if tastes.soft_spot == reply.answer.stance { soft_spot_pull } else { 0 }
  manner + substance(reply.answer.stance, tastes.about(reply.answer.quirk))
}

// An apology or a tradition says that the quirk will be there, and the others that it won't.
fn substance(stance: Stance, feeling: Feeling) -> Int {
  liking = if feeling.is_fond { feeling.strength } else { -feeling.strength }
  match stance {
    :apologize => if feeling == :minds { 0 } else { liking }
    :deny | :promise => -liking
    :tradition => if feeling.is_fond { 2 * liking } else { liking }
  }
}

pub fn would_book(tastes: Tastes, visible: [Reply]) -> Bool {
  visible.sum(reply => pull(reply, tastes, visible)) >= tastes.reluctance
}

// What a tradition is called has no say in who books.
pub proof fn names_tempt_nobody(tastes: Tastes, these: [Reply], those: [Reply]) {
  require are_alike(these, those)
  claim would_book(tastes, these) == would_book(tastes, those)

  prove these.size == those.size

  // Each reply pulls as hard as it did, so the sums agree.
  prove every at, reply in these { pull(reply, tastes, these) == pull(those[at], tastes, those) }
}

// The readers who get a room. It's first come, first served.
pub fn bookings(readers: [Guest], visible: [Reply]) -> List<Guest> {
  spec willing = readers.filter(reader => would_book(reader.tastes, visible))
  claim result == willing[..min(willing.size, rooms)]
  claim every guest in result { readers.has(guest) and would_book(guest.tastes, visible) }

  var booked = readers.filter(reader => would_book(reader.tastes, visible))
  booked.truncate(rooms)
  booked
}

// The reply that did most to persuade a reader, or none if no reply tempted them.
pub fn best_reason(tastes: Tastes, visible: [Reply]) -> Reply? {
  claim if result is some(reply) { visible.has(reply) and pull(reply, tastes, visible) > 0 }

  visible
    .filter(reply => pull(reply, tastes, visible) > 0)
    .max_by(reply => pull(reply, tastes, visible))
}

// The reply that did most to put a reader off, or none if no reply did.
pub fn worst_reason(tastes: Tastes, visible: [Reply]) -> Reply? {
  claim if result is some(reply) { visible.has(reply) and pull(reply, tastes, visible) < 0 }

  visible
    .filter(reply => pull(reply, tastes, visible) < 0)
    .min_by(reply => pull(reply, tastes, visible))
}
