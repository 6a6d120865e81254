// What happens to a guest during their week at the hotel.
import ./guests { Guest }
import ./quirks { Quirk }
import ./replies { Reply, expectation, last_word }

// A guest who is `spared` was there while the thing was faulty, and never ran into it.
pub type Finding = found | spared | mended

pub data Encounter { quirk: Quirk, finding: Finding }

// `day` is the Saturday on which the guest booked and arrived, and `visible` has the replies that
// were on show then. `read` has all that they go by, oldest first.
pub type Stay {
  pub readonly guest: Guest,
  pub readonly day: Int,
  pub readonly visible: List<Reply>,
  pub readonly read: List<Reply>,
  pub readonly encounters: List<Encounter>,
}
  claim @encounters.all_distinct(encounter => encounter.quirk)

  // A guest has read what was on show, and the reply to their first review, and nothing else.
  claim match @guest.memory {
    some(memory) if not @visible.has(memory.reply) => @read == [memory.reply] + @visible
    else => @read == @visible
  }

  // A guest meets a fault just if they stumble on it, were answered about it, or are fond of it and
  // have read of it.
  claim every encounter in @encounters {
    encounter.finding == :mended
      or (encounter.finding == :found)
        == (@guest.stumbles_on.has(encounter.quirk)
          or @guest.memory?.reply.answer.quirk == encounter.quirk
          or (@guest.tastes.about(encounter.quirk).is_fond
            and @read.any(reply => reply.answer.quirk == encounter.quirk)))
  }

// Whether the hotel, as it was that week, could have given a guest this encounter.
pub spec fn is_possible(encounter: Encounter, day: Int, mended: [Quirk]) -> Bool {
  if encounter.finding == :mended {
    mended.has(encounter.quirk)
  } else {
    not mended.has(encounter.quirk) and day >= encounter.quirk.first_week
  }
}

pub fn stay(guest: Guest, day: Int, visible: [Reply], mended: [Quirk]) -> Stay {
  claim result.guest == guest and result.day == day and result.visible == visible
  claim every encounter in result.encounters { is_possible(encounter, day, mended) }

  // No fault that has begun is left out, whether or not it has been mended.
  claim every quirk: Quirk {
    day < quirk.first_week or result.encounters.any(encounter => encounter.quirk == quirk)
  }

  read = replies_read(guest, visible)
  var encounters = List<Encounter>()
  for quirk in Quirk.all {
    finding: Finding = match quirk.condition(day, mended) {
      :sound => continue
      :mended => :mended
      :faulty => if runs_into(guest, quirk, read) { :found } else { :spared }
    }

    encounters.push(Encounter { quirk, finding })
  }

  Stay { guest, day, visible, read, encounters }
}

// A reply that has gone off show is older than any that's still there, so it goes first.
fn replies_read(guest: Guest, visible: [Reply]) -> List<Reply> {
  memory = guest.memory else return visible
  if visible.has(memory.reply) { visible } else { [memory.reply] + visible }
}

// A guest goes looking for what they were answered about, and for anything that they're fond of and
// have read of.
fn runs_into(guest: Guest, quirk: Quirk, read: [Reply]) -> Bool {
  guest.stumbles_on.has(quirk)
    or guest.was_answered_about(quirk)
    or (guest.tastes.about(quirk).is_fond and last_word(quirk, read) is not none)
}

// Whether a returning guest gets their money back, because the management misled them.
pub fn Stay.is_refunded(self) -> Bool {
  // Nobody is refunded for a first stay, or for one in which they ran into nothing that they
  // minded.
  claim if result { @guest.is_returning() }
  claim if result {
    any encounter in @encounters {
      encounter.finding == :found and not @guest.tastes.about(encounter.quirk).is_fond
    }
  }

  quirk = @guest.memory?.reply.answer.quirk else return false
  @encounters.has(Encounter { quirk, finding: :found })
    and not @guest.tastes.about(quirk).is_fond
    and expectation(quirk, @day, @read) is :denied | :overdue
}
