// What the page calls things.
import ../rules/guests { Guest, Tribe }
import ../rules/quirks { Quirk }
import ../rules/replies { Stance, letters_in, max_name_length }

pub const hotel = "Hotel Splendide"
pub const town = "Sandling-on-Sea"

pub table topic(quirk: Quirk) -> Str {
  :towels => "the towels"
  :pipes  => "the pipes"
  :gulls  => "the gulls"
  :wifi   => "the Wi-Fi"
  :pool   => "the pool"
  :lift   => "the lift"
}

pub table heading(quirk: Quirk) -> Str {
  :towels => "Towels"
  :pipes  => "Pipes"
  :gulls  => "Gulls"
  :wifi   => "Wi-Fi"
  :pool   => "Pool"
  :lift   => "Lift"
}

pub table verb(stance: Stance) -> Str {
  :apologize => "Apologize"
  :deny      => "Deny it"
  :promise   => "Promise a fix"
  :tradition => "Call it a tradition"
}

pub table noun(stance: Stance) -> Str {
  :apologize => "Apology"
  :deny      => "Denial"
  :promise   => "Promise"
  :tradition => "Tradition"
}

// What a form says about the name that's been typed into it.
pub fn name_advice(typed: Str) -> Text {
  count = letters_in(typed)
  if count > max_name_length {
    "That name is too long. It has {count} letters, and {max_name_length} is the most."
  } else {
    "A tradition needs a name, of up to {max_name_length} letters."
  }
}

pub table people(tribe: Tribe) -> Str {
  :families        => "Families"
  :sunseekers      => "Sunseekers"
  :bargain_hunters => "Bargain hunters"
  :early_risers    => "Early risers"
  :ghost_hunters   => "Ghost hunters"
  :birdwatchers    => "Birdwatchers"
  :unpluggers      => "Burnt-out executives"
  :wild_swimmers   => "Wild swimmers"
  :romantics       => "Hopeless romantics"
}

pub table person(tribe: Tribe) -> Str {
  :families        => "Family"
  :sunseekers      => "Sunseeker"
  :bargain_hunters => "Bargain hunter"
  :early_risers    => "Early riser"
  :ghost_hunters   => "Ghost hunter"
  :birdwatchers    => "Birdwatcher"
  :unpluggers      => "Burnt-out executive"
  :wild_swimmers   => "Wild swimmer"
  :romantics       => "Hopeless romantic"
}

// Gives "3 early risers and 1 family", with the most numerous first.
pub fn head_count(guests: [Guest]) -> Text {
  counts = Tribe.all.map(tribe => (tribe, guests.count(guest => guest.tribe == tribe)))
  var parts = List<Text>()
  for (tribe, count) in counts.sorted_by(((_, count)) => -count) {
    if count > 0 {
      parts.push(count.with_noun(person(tribe), people(tribe)).lower_ascii())
    }
  }

  last = parts.pop() else return "nobody"
  if parts.is_empty() { last } else { "{parts.join(", ")} and {last}" }
}
