// The other places to stay in Sandling-on-Sea. The site sends more readers to those that rank
// higher.
import ./rating { Tenths }

// The best comes first.
pub table Rival | label: Str                     | rating: Tenths {
  imperial      | "The Imperial"                 | 43
  mrs_pruitt    | "Mrs Pruitt's (No Visitors)"   | 39
  sea_glimpse   | "Sea Glimpse Guest House"      | 36
  ring_road     | "Snoozelodge, Ring Road"       | 33
  dunroamin     | "Dunroamin Caravan Park"       | 30
  lobster_pot   | "Rooms Above the Lobster Pot"  | 26
  gasworks      | "Gasworks View"                | 22
  shelter       | "The Bus Shelter on the Front" | 18
}

pub const places = Rival.all.size + 1

// The hotel's place in the town, counting from 1. It wins a tie.
pub fn rank(rating: Tenths?) -> Int { 1 + Rival.all.count(rival => rival.rating > (rating else 0)) }

pub fn readers_at(rank: Int) -> Int { 48 + 4 * (places - rank) }

expect rank(none) == 9 and rank(17) == 9 and rank(18) == 8 and rank(42) == 2 and rank(50) == 1
expect readers_at(9) == 48 and readers_at(1) == 80
