// Draws the new people who read the page each week, from the summer's seed, and gives them ids.
import random
import ./guests { Guest, Tribe, random_guest, random_tribe }
import ./quirks { Quirk }

// Each week's readers are numbered from their own block of this many ids.
pub const ids_a_week = 101

// The same people come by on the same day, in the same order, whatever the owner has done.
pub fn readers_on(seed: u32, day: Size, count: Int) -> List<Guest> {
  claim result.size == max(0, count)
  claim every place, reader in result {
    reader.id == first_id(seed, day) + place and reader.memory is none
  }

  var rng = random.stream(seed, day), readers = List<Guest>()
  for position in 0..count {
    tribe = random_tribe(edit rng)
    readers.push(random_guest(first_id(seed, day) + position, tribe, edit rng))
  }

  readers
}

// The season opens with guests who would have booked anything, and who loathe the towels.
pub fn first_guests(seed: u32) -> List<Guest> {
  var rng = random.stream(seed, 0), guests = List<Guest>()
  for position, tribe in [
    Tribe.bargain_hunters,
    Tribe.families,
    Tribe.sunseekers,
    Tribe.sunseekers,
  ] {
    var guest = random_guest(first_id(seed, 0) + position, tribe, edit rng)
    guest.tastes.reluctance = 0
    guest.tastes.feelings[Int(Quirk.towels)] = :loathes
    guest.stumbles_on = if position % 2 == 0 { [:towels, :pipes] } else { [:towels] }
    guests.push(guest)
  }

  guests
}

// Guests are named after their ids, so each season starts them from a different number.
pub fn first_id(seed: u32, day: Size) -> Int { Int(seed) % 10_000 + day * ids_a_week }
