// What the page calls things.
import ../rules/guest_ids { ids_date_from_first_stays }
import ../rules/guests { Guest, Tribe }
import ../rules/quirks { Quirk }
import ../rules/replies { Stance, letters_in, max_name_length }
import ../rules/season { Season }

pub const hotel = "Hotel Splendide"
pub const town = "Sandling-on-Sea"

pub table topic(quirk: Quirk) -> Str {
  :towels => "the towels"
  :pipes  => "the pipes"
  :gulls  => "the gulls"
  :wifi   => "the Wi-Fi"
  :pool   => "the pool"
  :lift   => "the lift"
}

pub table heading(quirk: Quirk) -> Str {
  :towels => "Towels"
  :pipes  => "Pipes"
  :gulls  => "Gulls"
  :wifi   => "Wi-Fi"
  :pool   => "Pool"
  :lift   => "Lift"
}

pub table verb(stance: Stance) -> Str {
  :apologize => "Apologize"
  :deny      => "Deny it"
  :promise   => "Promise a fix"
  :tradition => "Call it a tradition"
}

pub table noun(stance: Stance) -> Str {
  :apologize => "Apology"
  :deny      => "Denial"
  :promise   => "Promise"
  :tradition => "Tradition"
}

// What a form says about the name that's been typed into it.
pub fn name_advice(typed: Str) -> Text {
  count = letters_in(typed)
  if count > max_name_length {
    "That name is too long. It has {count} letters, and {max_name_length} is the most."
  } else {
    "A tradition needs a name, of up to {max_name_length} letters."
  }
}

pub table people(tribe: Tribe) -> Str {
  :families        => "Families"
  :sunseekers      => "Sunseekers"
  :bargain_hunters => "Bargain hunters"
  :early_risers    => "Early risers"
  :ghost_hunters   => "Ghost hunters"
  :birdwatchers    => "Birdwatchers"
  :unpluggers      => "Burnt-out executives"
  :wild_swimmers   => "Wild swimmers"
  :romantics       => "Hopeless romantics"
}

pub table person(tribe: Tribe) -> Str {
  :families        => "Family"
  :sunseekers      => "Sunseeker"
  :bargain_hunters => "Bargain hunter"
  :early_risers    => "Early riser"
  :ghost_hunters   => "Ghost hunter"
  :birdwatchers    => "Birdwatcher"
  :unpluggers      => "Burnt-out executive"
  :wild_swimmers   => "Wild swimmer"
  :romantics       => "Hopeless romantic"
}

// Gives "3 early risers and 1 family", with the most numerous first.
pub fn head_count(guests: [Guest]) -> Text {
  counts = Tribe.all.map(tribe => (tribe, guests.count(guest => guest.tribe == tribe)))
  var parts = List<Text>()
  for (tribe, count) in counts.sorted_by(((_, count)) => -count) {
    if count > 0 {
      parts.push(count.with_noun(person(tribe), people(tribe)).lower_ascii())
    }
  }

  last = parts.pop() else return "nobody"
  if parts.is_empty() { last } else { "{parts.join(", ")} and {last}" }
}

const first_names = words_of("""
  Maureen Keith Priya Dennis Bernadette Tunde Glenys Nigel Siobhan Marek Yvonne Clive Mei Barry
  Philippa Rashid Doreen Graham Ingrid Trevor Comfort Malcolm Hilary Kwame Beryl Alastair Noor
  Colin Agnieszka Derek Winifred Sanjay Pauline Gareth Rosalind Len Fatima Hamish Carol Otto Jean
  """)

const surnames = words_of("""
  Pickering Okafor Thrupp Nair Blenkinsop Kowalski Mudge Chen Ollerenshaw Haddad Spratt Lindqvist
  Tibbs Mensah Crabtree Doyle Fenwick Patel Gosling Huxtable Ito Jellicoe Kettle Lumb Marchetti
  Nuttall Osei Prosser Quill Rahman Sowerby Tapp Umpleby Vance Whelk Yardley Zielinski
  """)

const home_towns = words_of("""
  Kettering Slough Wigan Dundee Stroud Luton Goole Bangor Redditch Penge Crewe Frome Thirsk Diss
  Larne Yeovil Dorking Buxton Hull
  """)

fn words_of(list: Str) -> List<Text> { list.words().list().map(word => Text(word)) }

fn word_for(id: Size, words: [Text]) -> Text { words[id % words.size] }

pub fn first_name(guest: Guest) -> Text { word_for(guest.id, first_names) }

pub fn full_name(guest: Guest) -> Text { "{first_name(guest)} {word_for(guest.id, surnames)}" }

// Tells a guest's two reviews apart, for those who can't see which card a control is on.
pub fn reviewer(guest: Guest) -> Text {
  if guest.is_returning() { "{full_name(guest)}, second stay" } else { full_name(guest) }
}

pub fn home_town(guest: Guest) -> Text { word_for(guest.id, home_towns) }

// The lengths of the two lists share no factor, so this many ids go by before a name comes again.
const name_count = first_names.size * surnames.size

proof fn near_ids_have_different_names(one: Guest, other: Guest) {
  claim if 0 < (one.id - other.id).abs() < name_count { full_name(one) != full_name(other) }

  prove first_names.all_distinct(name => name)
  prove surnames.all_distinct(name => name)
  prove every name in first_names { not name.has(' ') }

  // So two guests with one name would have the same place in both lists.
  prove if full_name(one) == full_name(other) {
    one.id % first_names.size == other.id % first_names.size
  }

  prove if full_name(one) == full_name(other) { one.id % surnames.size == other.id % surnames.size }
}

// The register and the reply buttons go by name, so no two of a season's guests can share one.
pub proof fn guests_have_their_own_names(season: Season) {
  claim every week in season.weeks {
    every other_week in season.weeks {
      every stay in week.stays {
        every other in other_week.stays {
          (full_name(stay.guest) == full_name(other.guest)) == (stay.guest.id == other.guest.id)
        }
      }
    }
  } by {
    near_ids_have_different_names(stay.guest, other.guest)
  }

  ids_date_from_first_stays(season)
}

// Day 1 is Saturday 3 July, so the season ends on 25 September. Its last replies wear out a week
// after that.
pub fn date(day: Int) -> Text {
  var of_month = 26 + 7 * day
  for (month, length) in [("June", 30), ("July", 31), ("August", 31), ("September", 30)] {
    if of_month <= length { return "{of_month} {month}" }
    of_month -= length
  }

  "{of_month} October"
}

pub fn short_date(day: Int) -> Text {
  long = date(day)
  (of_month, month) = long.cut(' ')
  "{of_month} {(month else "").first_bytes(3)}"
}

pub fn pounds(amount: Int) -> Text {
  sign = if amount < 0 { "−" } else { "" }
  "{sign}£{amount.abs().with_commas()}"
}

pub fn signed(number: Int) -> Text {
  if number < 0 { "−{-number}" } else if number > 0 { "+{number}" } else { "0" }
}
