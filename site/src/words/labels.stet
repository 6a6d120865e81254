// What the page calls things.
import ../rules/guests { Guest, Tribe }
import ../rules/quirks { Quirk }
import ../rules/replies { Stance }

pub const hotel = "Hotel Splendide"
pub const town = "Sandling-on-Sea"

pub table topic(quirk: Quirk) -> Str {
  :towels => "the towels"
  :pipes  => "the pipes"
  :gulls  => "the gulls"
  :wifi   => "the Wi-Fi"
  :pool   => "the pool"
  :lift   => "the lift"
}

pub table heading(quirk: Quirk) -> Str {
  :towels => "Towels"
  :pipes  => "Pipes"
  :gulls  => "Gulls"
  :wifi   => "Wi-Fi"
  :pool   => "Pool"
  :lift   => "Lift"
}

pub table verb(stance: Stance) -> Str {
  :apologize => "Apologize"
  :deny      => "Deny it"
  :promise   => "Promise a fix"
  :tradition => "Call it a tradition"
}

pub table noun(stance: Stance) -> Str {
  :apologize => "Apology"
  :deny      => "Denial"
  :promise   => "Promise"
  :tradition => "Tradition"
}

pub table people(tribe: Tribe) -> Str {
  :families        => "Families"
  :sunseekers      => "Sunseekers"
  :bargain_hunters => "Bargain hunters"
  :early_risers    => "Early risers"
  :ghost_hunters   => "Ghost hunters"
  :birdwatchers    => "Birdwatchers"
  :unpluggers      => "Burnt-out executives"
  :wild_swimmers   => "Wild swimmers"
  :romantics       => "Hopeless romantics"
}

pub table person(tribe: Tribe) -> Str {
  :families        => "Family"
  :sunseekers      => "Sunseeker"
  :bargain_hunters => "Bargain hunter"
  :early_risers    => "Early riser"
  :ghost_hunters   => "Ghost hunter"
  :birdwatchers    => "Birdwatcher"
  :unpluggers      => "Burnt-out executive"
  :wild_swimmers   => "Wild swimmer"
  :romantics       => "Hopeless romantic"
}

// Gives "3 early risers and 1 family", with the most numerous first.
pub fn head_count(guests: [Guest]) -> Text {
  counts = Tribe.all.map(tribe => (tribe, guests.count(guest => guest.tribe == tribe)))
  var parts = List<Text>()
  for (tribe, count) in counts.sorted_by(((_, count)) => -count) {
    if count > 0 {
      parts.push(count.with_noun(person(tribe), people(tribe)).lower_ascii())
    }
  }

  last = parts.pop() else return "nobody"
  if parts.is_empty() { last } else { "{parts.join(", ")} and {last}" }
}

// The two lists of names have 41 and 37 entries. Those share no factor, so 1,517 ids in a row all
// get different names, and that's more than a season has.
const first_names = """
  Maureen Keith Priya Dennis Bernadette Tunde Glenys Nigel Siobhan Marek Yvonne Clive Mei Barry
  Philippa Rashid Doreen Graham Ingrid Trevor Comfort Malcolm Hilary Kwame Beryl Alastair Noor
  Colin Agnieszka Derek Winifred Sanjay Pauline Gareth Rosalind Len Fatima Hamish Carol Otto Jean
  """

const surnames = """
  Pickering Okafor Thrupp Nair Blenkinsop Kowalski Mudge Chen Ollerenshaw Haddad Spratt Lindqvist
  Tibbs Mensah Crabtree Doyle Fenwick Patel Gosling Huxtable Ito Jellicoe Kettle Lumb Marchetti
  Nuttall Osei Prosser Quill Rahman Sowerby Tapp Umpleby Vance Whelk Yardley Zielinski
  """

const home_towns = """
  Kettering Slough Wigan Dundee Stroud Luton Goole Bangor Redditch Penge Crewe Frome Thirsk Diss
  Larne Yeovil Dorking Buxton Hull
  """

fn word_for(id: Size, list: Str) -> Text {
  words = list.words().list()
  words[id % words.size]
}

pub fn first_name(guest: Guest) -> Text { word_for(guest.id, first_names) }

pub fn full_name(guest: Guest) -> Text { "{first_name(guest)} {word_for(guest.id, surnames)}" }

pub fn home_town(guest: Guest) -> Text { word_for(guest.id, home_towns) }

// Day 1 is Saturday 3 July, so the season ends on 25 September.
pub fn date(day: Int) -> Text {
  var of_month = 26 + 7 * day
  for (month, length) in [("June", 30), ("July", 31), ("August", 31)] {
    if of_month <= length { return "{of_month} {month}" }
    of_month -= length
  }

  "{of_month} September"
}

pub fn short_date(day: Int) -> Text {
  long = date(day)
  (of_month, month) = long.cut(' ')
  "{of_month} {(month else "").first_bytes(3)}"
}

pub fn pounds(amount: Int) -> Text {
  sign = if amount < 0 { "−" } else { "" }
  "{sign}£{amount.abs().with_commas()}"
}

pub fn signed(number: Int) -> Text {
  if number < 0 { "−{-number}" } else if number > 0 { "+{number}" } else { "0" }
}
