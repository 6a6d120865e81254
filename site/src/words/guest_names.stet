// A guest's name and home town, which come from their id, and the proof that no two share a name.
import ../rules/guest_ids { ids_date_from_first_stays }
import ../rules/guests { Guest }
import ../rules/season { Season }

const first_names = words_of("""
  Maureen Keith Priya Dennis Bernadette Tunde Glenys Nigel Siobhan Marek Yvonne Clive Mei Barry
  Philippa Rashid Doreen Graham Ingrid Trevor Comfort Malcolm Hilary Kwame Beryl Alastair Noor
  Colin Agnieszka Derek Winifred Sanjay Pauline Gareth Rosalind Len Fatima Hamish Carol Otto Jean
  """)

const surnames = words_of("""
  Pickering Okafor Thrupp Nair Blenkinsop Kowalski Mudge Chen Ollerenshaw Haddad Spratt Lindqvist
  Tibbs Mensah Crabtree Doyle Fenwick Patel Gosling Huxtable Ito Jellicoe Kettle Lumb Marchetti
  Nuttall Osei Prosser Quill Rahman Sowerby Tapp Umpleby Vance Whelk Yardley Zielinski
  """)

const home_towns = words_of("""
  Kettering Slough Wigan Dundee Stroud Luton Goole Bangor Redditch Penge Crewe Frome Thirsk Diss
  Larne Yeovil Dorking Buxton Hull
  """)

fn words_of(list: Str) -> List<Text> { list.words().list().map(word => Text(word)) }

fn word_for(id: Size, words: [Text]) -> Text { words[id % words.size] }

pub fn first_name(guest: Guest) -> Text { word_for(guest.id, first_names) }

pub fn full_name(guest: Guest) -> Text { "{first_name(guest)} {word_for(guest.id, surnames)}" }

// Tells a guest's two reviews apart, for those who can't see which card a control is on.
pub fn reviewer(guest: Guest) -> Text {
  if guest.is_returning() { "{full_name(guest)}, second stay" } else { full_name(guest) }
}

pub fn home_town(guest: Guest) -> Text { word_for(guest.id, home_towns) }

// The lengths of the two lists share no factor, so this many ids go by before a name comes again.
const name_count = first_names.size * surnames.size

proof fn near_ids_have_different_names(one: Guest, other: Guest) {
  claim if 0 < (one.id - other.id).abs() < name_count { full_name(one) != full_name(other) }

  prove first_names.all_distinct(name => name)
  prove surnames.all_distinct(name => name)
  prove every name in first_names { not name.has(' ') }

  // So two guests with one name would have the same place in both lists.
  prove if full_name(one) == full_name(other) {
    one.id % first_names.size == other.id % first_names.size
  }

  prove if full_name(one) == full_name(other) { one.id % surnames.size == other.id % surnames.size }
}

// The register and the reply buttons go by name, so no two of a season's guests can share one.
pub proof fn guests_have_their_own_names(season: Season) {
  claim every week in season.weeks {
    every other_week in season.weeks {
      every stay in week.stays {
        every other in other_week.stays {
          (full_name(stay.guest) == full_name(other.guest)) == (stay.guest.id == other.guest.id)
        }
      }
    }
  } by {
    near_ids_have_different_names(stay.guest, other.guest)
  }

  ids_date_from_first_stays(season)
}
