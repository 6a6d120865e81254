// The people who read the hotel's page, and what they like.
import json { Json }
import random { Rng }
import ./quirks { Quirk }
import ./rating { Stars }
import ./replies { Reply, Stance }
import ./stays { Encounter, Finding }

// `share` is how common a tribe is among readers. The first three are ordinary holidaymakers, who
// each fall for one kind of reply. The rest have a passion for one quirk, and a fancy for another.
pub table Tribe | share: Int | soft_spot: Stance? | passion: Quirk? | fancy: Quirk?
    | horror: Quirk {
  families        | 3 | :promise   | none    | none    | :pool
  sunseekers      | 3 | :deny      | none    | none    | :towels
  bargain_hunters | 3 | :apologize | none    | none    | :wifi
  early_risers    | 2 | none       | :towels | :gulls  | :pipes
  ghost_hunters   | 2 | none       | :pipes  | :lift   | :wifi
  birdwatchers    | 2 | none       | :gulls  | :pool   | :lift
  unpluggers      | 2 | none       | :wifi   | :pipes  | :gulls
  wild_swimmers   | 2 | none       | :pool   | :wifi   | :towels
  romantics       | 2 | none       | :lift   | :towels | :pool
}

pub Tribe is Json

pub table Feeling | strength: Int | is_fond: Bool {
  loathes         | 3             | false
  dislikes        | 2             | false
  minds           | 1             | false
  likes           | 1             | true
  loves           | 3             | true
}

// `feelings` has one for each quirk, and `reluctance` is how much persuading it takes to book.
pub data Tastes { feelings: List<Feeling>, soft_spot: Stance?, reluctance: Int }
  where feelings.size == Quirk.all.size

pub fn Tastes.about(self, quirk: Quirk) -> Feeling { @feelings[Int(quirk)] }

// A guest's first stay, the score that they gave it, and the reply that they got.
pub data Memory { day: Int, encounters: List<Encounter>, stars: Stars, reply: Reply }

// This is none if the trouble hadn't begun.
pub fn Memory.finding(self, quirk: Quirk) -> Finding? {
  @encounters.first_where(encounter => encounter.quirk == quirk)?.finding
}

// `stumbles_on` has the quirks that the guest would run into without looking for them. Only someone
// who has stayed before has a `memory`.
pub data Guest {
  key id: Size,
  tribe: Tribe,
  tastes: Tastes,
  stumbles_on: List<Quirk>,
  memory: Memory? = none,
}

pub fn Guest.is_returning(self) -> Bool { @memory is not none }

// Whether this was the subject of the reply to their first review.
pub fn Guest.was_answered_about(self, quirk: Quirk) -> Bool {
  @memory is some(memory) and memory.reply.answer.quirk == quirk
}

pub fn random_tribe(edit rng: Rng) -> Tribe {
  tickets = Tribe.all.flat_map(tribe => List.filled(tribe.share, tribe))
  tickets[rng.below(tickets.size)]
}

pub fn random_guest(id: Size, tribe: Tribe, edit rng: Rng) -> Guest {
  var feelings = List<Feeling>(), stumbles_on = List<Quirk>()
  for quirk in Quirk.all {
    feelings.push(random_feeling(tribe, quirk, edit rng))
    if rng.below(100) < quirk.odds { stumbles_on.push(quirk) }
  }

  // A few ordinary people will book anything, but an enthusiast needs a reason.
  reluctance = if tribe.passion is none { rng.between(-4, 19) } else { rng.between(2, 15) }
  Guest {
    id,
    tribe,
    tastes: Tastes { feelings, soft_spot: tribe.soft_spot, reluctance },
    stumbles_on,
  }
}

fn random_feeling(tribe: Tribe, quirk: Quirk, edit rng: Rng) -> Feeling {
  if tribe.passion == quirk { return :loves }
  if tribe.fancy == quirk { return :likes }
  if tribe.horror == quirk { return :loathes }
  match rng.below(10) {
    0 => :likes
    1..=3 => :dislikes
    else => :minds
  }
}

test "every guest has their tribe's passion and horror, and no other" (tribe: Tribe, seed: u32) {
  var rng = random.new(seed)
  tastes = random_guest(0, tribe, edit rng).tastes
  for quirk in Quirk.all {
    expect (tastes.about(quirk) == :loves) == (tribe.passion == quirk)
    expect (tastes.about(quirk) == :loathes) == (tribe.horror == quirk)
  }
}
