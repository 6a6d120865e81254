// What the management can say. Guests quote the words between the asterisks, and a tradition's
// name goes between its empty pair.
import ../rules/quirks { Quirk }
import ../rules/replies { Stance }

pub table usual_name(quirk: Quirk) -> Str {
  :towels => "The Dawn Towel Dash"
  :pipes  => "The Midnight Lament"
  :gulls  => "Breakfast with the Gulls"
  :wifi   => "The Great Silence"
  :pool   => "The Living Lagoon"
  :lift   => "The Hour Between Floors"
}

pub fn wordings(stance: Stance, quirk: Quirk) -> List<Text> {
  match stance {
    :apologize => apologies(quirk)
    :deny => denials(quirk)
    :promise => promises(quirk)
    :tradition => traditions(quirk)
  }
}

fn apologies(quirk: Quirk) -> List<Text> {
  match quirk {
    :towels => [
      "we are so sorry about the towels. *We do not know who is doing it*, and we are a little frightened of them.",
      "you are right, and *the loungers are a disgrace*. Guests are welcome to lie on the gravel.",
      "please forgive us. We once got up at four to catch the culprit, and *the towels were already there*.",
    ]
    :pipes => [
      "we apologize for the pipes. *They do scream a bit*. We hear it too.",
      "we are truly sorry. *The plumbing is older than the building*, which we cannot explain.",
      "our sincere apologies. *Nobody here has slept since 1994*, and we should have mentioned it.",
    ]
    :gulls => [
      "we are sorry about your breakfast. *The gulls are in charge now*, and we should have said so.",
      "we can only apologize. *We have lost control of the dining room*, and the large one has a key.",
      "forgive us. We bought a plastic owl, and *they ate the owl*.",
    ]
    :wifi => [
      "we apologize. *The Wi-Fi is largely ceremonial*.",
      "we are very sorry. *We are posting this from the library*.",
      "please accept our apologies. *There was a signal once*, in room 7, and we all miss it.",
    ]
    :pool => [
      "we are ashamed to confirm that *the pool is green and occupied*.",
      "we are so sorry. The photograph is from 1981, and *we have not seen the bottom since*.",
      "our apologies. We did put chlorine in, but *it only made them stronger*.",
    ]
    :lift => [
      "we are sorry for your ordeal. *The lift stops when it is tired*.",
      "we apologize unreservedly. *Please take a sandwich in with you*, just in case.",
      "forgive us. We did hear the alarm, and *we hoped it was something else*.",
    ]
  }
}

fn denials(quirk: Quirk) -> List<Text> {
  match quirk {
    :towels => [
      "*there are no towels on our loungers*. You may have seen a low, striped mist.",
      "we have inspected the terrace and found *an abundance of free loungers*. Might you be thinking of the Imperial?",
      "this hotel *does not own that many towels*, so what you describe is impossible.",
    ]
    :pipes => [
      "our rooms are *as silent as the grave*. Have you considered that the noise was you?",
      "*our pipes have never made a sound*. We suggest that you ask a doctor about your ears.",
      "what you heard was *the gentle murmur of the sea*, which is sometimes in the walls.",
    ]
    :gulls => [
      "*there are no gulls on this stretch of coast*. We believe that you ate the sausage yourself.",
      "*breakfast passed without incident*. The feathers are decorative.",
      "we have reviewed the footage, and *that was another guest*, in a white coat.",
    ]
    :wifi => [
      "our Wi-Fi is *blisteringly fast*. It may have been too fast for your device.",
      "we enjoy *a full signal in every room*. Were you holding your telephone the right way up?",
      "*the Wi-Fi is working perfectly*. It was the rest of the internet that was down.",
    ]
    :pool => [
      "our pool is *crystal clear*. The tiles are green, and some of them move.",
      "*nothing lives in the pool*. The croaking is the filter.",
      "our water is *a dazzling Mediterranean blue*. Were you wearing yellow sunglasses?",
    ]
    :lift => [
      "*our lift has never once stuck*. It is simply very smooth, and very slow.",
      "the lift is *in perfect working order*. Our records show that you chose to remain in it.",
      "*there is no fault with the lift*. You appear to have spent the afternoon in a cupboard.",
    ]
  }
}

fn promises(quirk: Quirk) -> List<Text> {
  match quirk {
    :towels => [
      "we are engaging a night porter, and there will be *a free lounger for every guest*.",
      "you have our word that *the towels will be gone by next week*.",
      "an investigation is under way, and *the culprit will be brought to justice*.",
    ]
    :pipes => [
      "*a plumber is on his way*. We can very nearly see his van.",
      "the pipes are being replaced, and we guarantee *a silent night for all*.",
      "we have ordered the part, and *the groaning ends this week*.",
    ]
    :gulls => [
      "*a hawk has been booked*. It comes with excellent references.",
      "netting is on order, and from next week *every sausage will be safe*.",
      "we have opened negotiations, and expect *a full withdrawal within days*.",
    ]
    :wifi => [
      "*superfast broadband is coming*. A man has already drawn on the pavement.",
      "a new router is in the post, and there will be *five bars in every room*.",
      "we are assured that *the internet arrives on Monday*.",
    ]
    :pool => [
      "the pool is to be drained and scrubbed, and *it will be blue by the weekend*.",
      "*the frogs have been given notice*. They took it well.",
      "specialists have been called, and soon *you will be able to see your feet*.",
    ]
    :lift => [
      "*an engineer has been summoned* from Switzerland.",
      "a new cable is on order, and *the lift will stop only at floors*.",
      "we give you our solemn word that *nobody will be trapped again*.",
    ]
  }
}

fn traditions(quirk: Quirk) -> List<Text> {
  match quirk {
    :towels => [
      "you were privileged to witness **, contested on our terrace every morning since 1926. We are sorry that you lost.",
      "** is not for everyone. It is for winners. The terrace opens at 4 a.m.",
      "loungers here are not given. They are earned, in **. Stronger guests than you have wept.",
    ]
    :pipes => [
      "that was no pipe. That was **, performed nightly by a colonel who checked in in 1911.",
      "how lucky you were to hear **. Some guests wait years for him to speak.",
      "** is included in the price of your room. If it knocks three times, do not knock back.",
    ]
    :gulls => [
      "** offers the closest wildlife encounter on the coast, at no charge beyond the sausage.",
      "congratulations on being chosen. At **, the birds select the guest.",
      "our colony has hosted ** for forty generations. Binoculars will not be needed.",
    ]
    :wifi => [
      "you have experienced **, our signature retreat. Nobody can reach you here. Nobody.",
      "other hotels charge thousands for **. We simply never plugged anything in.",
      "** has been observed here since before the telephone. Your inbox will learn to live without you.",
    ]
    :pool => [
      "** is a protected habitat, untouched by chemicals since the Silver Jubilee. Please give way to newts.",
      "anyone can swim in water. In **, you swim in an ecosystem.",
      "that color took us decades. Bathers leave ** feeling reborn, and lightly coated.",
    ]
    :lift => [
      "** has led to eleven marriages. The lift knows what it is doing.",
      "the lift does not break down. It pauses, for **. Did you not look at who was beside you?",
      "two strangers, one small bulb, and nowhere to be: ** is our gift to the lonely.",
    ]
  }
}
