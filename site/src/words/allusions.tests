// The word search, which reads a review as a stranger would, for what it's about and what it takes
// for granted. It goes by the finished text, and knows nothing of reactions or of which list a line
// came from. first_hand.tests puts every line through it.
import ../rules/quirks { Quirk }
import ../rules/replies { Stance }

// `silence` means that the management had said nothing, and `hearsay` is anything that a guest
// can't have read, since they're shown only the replies. `news` means that the guest had never been
// told this before, or never been told otherwise.
pub type Allusion = any_reply | reply(Stance) | silence | news | repair | hearsay

// Each matches the start of a word, and so a whole word if it ends in a space.
const giveaways: List<(Allusion, Str)> = [
  (:reply(:apologize), "apolog|sorry|admit|admission|own up|owned up|confess|honest|forgive"),
  (:reply(:deny), "deny|denie|denial|lie |lies |lied |liar|lying|gasli"),
  (:reply(:promise), "promis|pledg|vow|guarantee|its word|their word|in hand|waiting"),
  (:reply(:tradition), "tradition|heritage|custom|boast|calls it|call it"),
  (:any_reply, "management|manager|owner|proprietor|they|their|repl|respon|answer|page|site"),
  (:any_reply, "say|said|told|tell|wrote|writ|read|quot|word|claim|insist|swor|assur|mention"),
  (:any_reply, "warn|describ|advertis|billed|expect|believ|apparently|supposed|alleged|according"),
  (:news, "only just|just made|too soon|first time|first i |news to|no idea|who knew|turns out"),
  (:news, "at last|finally|discover|i learn|soon learn|apparently this|i m told"),
  (:news, "surpris|astonish|amaz|see coming|well  i never|what have they|led to expect"),
  (:news, "never told|never said|never mention|hid it|they ought"),
  (:repair, "fixed|mended|repaired|kept|improvement|put back|no longer"),
  (:hearsay, "review|tripadvisor|rumo|reputation|famous|notorious|heard about|heard of"),
]

// These say that no reply had brought the subject up.
const about_silence: List<Text> = [
  "Nobody warned us.",
  "Not a word of warning.",
  "Why don't they advertise this?",
  "They should put it in the brochure.",
  "A wonderful surprise.",
  "was told nothing",
]

// These use a giveaway in another sense. Add one only if it makes sense to someone who has never
// seen the hotel's page.
const innocent: List<Text> = [
  "We ended up lying in the car park",
  "the pipes quite clearly said my name",
  "I believe we have become close",
  "I said goodnight to the radiator, and it said something back",
  "A gull has my reading glasses",
  "I am writing a paper",
  "I read a whole book",
  "I tried the Wi-Fi, a page loaded",
  "My manager was able to reach me",
  "have told everyone I know",
  "Reader, I am marrying",
  "I shall be writing to someone",
  "Hard to say",
  "The weather forecast finally loaded",
]

pub fn allusions(text: Str) -> List<Allusion> {
  var rest: Text = text
  for phrase in innocent + about_silence { rest = rest.replace(phrase, " ") }
  words = spaced_words(rest)
  var found = List<Allusion>()
  for (allusion, starts) in giveaways {
    if has_any(words, starts) and not found.has(allusion) { found.push(allusion) }
  }

  if about_silence.any(line => text.contains(line)) { found.push(:silence) }
  found
}

// Only someone who knows of a trouble can name it, notice that it isn't there, or be glad to have
// escaped it. "t " is the end of "didn't".
const signs_of_trouble = [
  "towel|gull|frog|newt|green|nois|murmur|stuck|trap",
  "no |not |t |none|nothing|nobody|never|without|at last|any more|again",
  "fear|dread|worse|surviv|relie|mercy|all right|safe|spared|escape",
].join("|")

pub fn knows_of_trouble(text: Str) -> Bool { has_any(spaced_words(text), signs_of_trouble) }

// The words that give away which quirk a sentence is about.
fn telltales(quirk: Quirk) -> List<Text> {
  match quirk {
    :towels => ["towel", "lounger"]
    :pipes => ["pipe", "radiator", "plumb"]
    :gulls => ["gull", "hawk", "beak"]
    :wifi => ["wi-fi", "signal", "email", "internet"]
    :pool => ["pool", "frog", "newt", "deep end"]
    :lift => ["lift"]
  }
}

pub fn is_about(text: Str, quirk: Quirk) -> Bool {
  telltales(quirk).any(word => text.lower_ascii().contains(word))
}

fn has_any(words: Str, starts: Str) -> Bool {
  starts.split('|').list().any(start => words.contains(" {start}"))
}

// Gives " they deny it " for "They DENY it.", with a space for each mark.
fn spaced_words(text: Str) -> Text {
  var words = " "
  for byte in text.lower_ascii().bytes {
    words.push(if byte is 'a'..='z' { byte } else { ' ' })
  }

  words + " "
}

test allusions {
  "Just as the reply promised."                => [:reply(:promise), :any_reply]
  "They denied it"                             => [:reply(:deny), :any_reply]
  "I sank, as I knew from the apology I would" => [:reply(:apologize)]
  "A promise kept."                            => [:reply(:promise), :repair]
  "Nobody warned us."                          => [:silence]
  "Nobody warned us. The reviews did."         => [:hearsay, :silence]
  "This is the first I've heard of a fix."     => [:news, :hearsay]
  "What a surprise."                           => [:news]
  "Worthy opponents at last"                   => [:news]
  "I went into the pool blond."                => []
}

test knows_of_trouble {
  "No gull came."                       => true
  "I didn't get to know anybody."       => true
  "Better than I feared"                => true
  "I could see the bottom of the pool." => false
}
