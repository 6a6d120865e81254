// What happens to a guest during their week at the hotel.
import ./guests { Guest }
import ./quirks { Quirk }
import ./replies { Reply, last_word }

// A guest who is `spared` was there while the thing was faulty, and never ran into it.
pub type Finding = found | spared | mended

pub data Encounter { quirk: Quirk, finding: Finding }

// `day` is the Saturday on which the guest booked and arrived, and `read` has the replies that
// were visible then.
pub type Stay {
  pub readonly guest: Guest,
  pub readonly day: Int,
  pub readonly read: List<Reply>,
  pub readonly encounters: List<Encounter>,
}
  claim @encounters.all_distinct(encounter => encounter.quirk)

  // A guest meets a fault just if they stumble on it, or are fond of it and have read of it.
  claim every encounter in @encounters {
    encounter.finding == :mended
      or (encounter.finding == :found)
        == (@guest.stumbles_on.has(encounter.quirk)
          or (@guest.tastes.about(encounter.quirk).is_fond
            and @read.any(reply => reply.answer.quirk == encounter.quirk)))
  }

// Whether the hotel, as it was that week, could have given a guest this encounter.
pub spec fn is_possible(encounter: Encounter, day: Int, mended: [Quirk]) -> Bool {
  if encounter.finding == :mended {
    mended.has(encounter.quirk)
  } else {
    not mended.has(encounter.quirk) and day >= encounter.quirk.first_week
  }
}

pub fn stay(guest: Guest, day: Int, read: [Reply], mended: [Quirk]) -> Stay {
  claim result.guest == guest and result.day == day and result.read == read
  claim every encounter in result.encounters { is_possible(encounter, day, mended) }

  // No fault that has begun is left out, whether or not it has been mended.
  claim every quirk: Quirk {
    day < quirk.first_week or result.encounters.any(encounter => encounter.quirk == quirk)
  }

  var encounters = List<Encounter>()
  for quirk in Quirk.all {
    finding: Finding = match quirk.condition(day, mended) {
      :sound => continue
      :mended => :mended
      :faulty => if runs_into(guest, quirk, read) { :found } else { :spared }
    }

    encounters.push(Encounter { quirk, finding })
  }

  Stay { guest, day, read, encounters }
}

// Whoever is fond of a thing, and has read of it, goes looking for it.
fn runs_into(guest: Guest, quirk: Quirk, read: [Reply]) -> Bool {
  guest.stumbles_on.has(quirk)
    or (guest.tastes.about(quirk).is_fond and last_word(quirk, read) is not none)
}
