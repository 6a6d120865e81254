// What only a returning guest can say. Each line may take for granted just what its list's comment
// does, and none goes into how the first review put it, so it can't contradict that.
// To add or change a line, follow the steps in proofreading.tests.
import ../rules/quirks { Quirk }

// On their first stay, the guest ran into the thing, and minded.
pub fn old_ordeals(quirk: Quirk) -> List<Text> {
  match quirk {
    :towels => [
      "Last time I was here, the towels had a nicer holiday than I did.",
      "Since my first stay I have been unable to pass a towel without glaring at it.",
      "My first stay was spent losing to a towel, and I have had time to brood.",
      "After my last visit I came home and reserved my own sofa with a towel.",
    ]
    :pipes => [
      "After my first stay with these pipes, I flinched at the kettle for days.",
      "Last time, the plumbing and I were up all night, and only one of us enjoyed it.",
      "I can still hum the pipes from my first stay. I have tried to stop.",
    ]
    :gulls => [
      "Since my first stay, and the gulls, I have eaten with one arm round the plate.",
      "Last time I paid for bed and breakfast, and the gulls left me the bed.",
      "After my last visit I saw a gull on a postcard and handed it my sandwich.",
    ]
    :wifi => [
      "On my first stay I gave the Wi-Fi the best hours of my life.",
      "Last time I held my phone up for a signal so long that the arm set.",
      "I left my first stay with a grudge against the Wi-Fi, and I have looked after it.",
    ]
    :pool => [
      "My first stay introduced me to the pool, and my doctor to several new things.",
      "I still dream about the pool from last time. It dreams about me.",
      "The shoes that I wore near the pool on my last visit now live in the garden.",
    ]
    :lift => [
      "I saw a great deal of the lift on my first stay, and a little of the seaside.",
      "Since my last visit, and the lift, I have been pricing bungalows.",
      "Last time I was in the lift long enough to register to vote there.",
    ]
  }
}

// On their first stay, the guest ran into the thing, and was glad.
pub fn old_joys(quirk: Quirk) -> List<Text> {
  match quirk {
    :towels => [
      "Ever since my first stay I have been practicing with a towel in the garden.",
      "Last time, the race for the loungers gave my life a shape.",
      "I have shown the whole family my towel from last time. Some of them twice.",
    ]
    :pipes => [
      "Since my first stay, my own radiator has seemed so shallow.",
      "Last time, the pipes and I parted with a great deal still to discuss.",
      "I have missed the plumbing every night since my last visit, and slept disgustingly well.",
    ]
    :gulls => [
      "Since my first stay with the gulls, an unstolen breakfast has tasted of nothing.",
      "Last time a gull took my breakfast, and with it my heart.",
      "I keep a gull from my last visit as my screensaver, in place of the children.",
    ]
    :wifi => [
      "My first stay had no Wi-Fi, and I think of it fondly in every meeting.",
      "Last time there was no signal, and I briefly became a person.",
      "After my last visit I put my own Wi-Fi in the shed, but it wasn't the same.",
    ]
    :pool => [
      "I have had a jar of the pool by my bed since my first stay. It is thriving.",
      "Last time the pool got into my soul, and both ears.",
      "Since my last visit, every other pool has seemed so thin.",
    ]
    :lift => [
      "Since my first stay I have sighed whenever a lift arrives on time.",
      "Last time the lift stopped, and so, for a moment, did my heart.",
      "I have thought of little but the lift since my last visit. There are poems.",
    ]
  }
}

// On their first stay, the guest had read of the thing, and never ran into it. TOPIC is filled in.
pub const old_escapes: List<Text> = [
  "Last time I had no trouble with TOPIC, and I have been smug about it ever since.",
  "On my first stay I somehow missed TOPIC, and felt left out at parties.",
  "I got through my last visit untouched by TOPIC, which I put down to character.",
  "My first stay went by without a peep from TOPIC. I have since bought a lottery ticket.",
]

// These suit any first stay. DATE is when it began, and STARS is its score.
pub const old_scores: List<Text> = [
  "My first stay, from DATE, got STARS, and I stand by my arithmetic.",
  "Last time I gave this place STARS. I have come back to check my working.",
  "I first stayed on DATE, awarded STARS, and left behind a cardigan.",
  "Scholars of my work will recall my first stay (DATE, STARS).",
]

// How the second stay's stars compare with the first's. These suit any two scores that do.
pub fn comparisons(first: Int, second: Int) -> List<Text> {
  if second > first {
    [
      "This stay was better. I have had to throw away a whole speech.",
      "This time was better, and I don't know what to do with my face.",
      "It was better this time. I checked the sign outside twice.",
      "This visit was better, which I report through gritted teeth.",
      "Better this time. I keep a graph, and have had to buy an upward pen.",
      "I am bound to record that this stay was better. Nobody make a fuss.",
      "This one was better. At this rate I shall end up being buried here.",
      "The sequel was better, which almost never happens.",
    ]
  } else if second < first {
    [
      "This stay was worse, which took some organizing.",
      "This time was worse. I now think of the other as a golden age.",
      "It was worse this time, and I had packed specially.",
      "This visit was worse. I keep a graph, and it has gone under the table.",
      "Worse this time. Never go back, as I shall have embroidered on something.",
      "This one was worse. My sister advised against it, and is being unbearable.",
      "Like most sequels, this was worse, and had the same carpet.",
      "I gave it a second chance, and it used the chance to get worse.",
    ]
  } else {
    [
      "This stay was no different. I could have sent the same postcards.",
      "This time was no different, all things weighed, and I did weigh them.",
      "On balance it was no different. You could set a clock by this place.",
      "This visit was no different. I keep a graph, and it is a shelf.",
      "No different this time. I may simply never have left.",
      "This one was no different, so at least I needn't learn a new number.",
      "The sequel was no different, and I knew where to laugh.",
      "I have changed so much since then, and the score is no different.",
    ]
  }
}

// The guest ran into the thing on both stays, and minded.
pub fn fresh_ordeals(quirk: Quirk) -> List<Text> {
  match quirk {
    :towels => [
      "The towels are still on every lounger. I recognized several.",
      "Once again a towel had the best lounger. I think it nodded.",
      "I brought my own lounger this time. There was a towel on it when I opened the boot.",
      "Same loungers, same towels. Two of them have started a family.",
      "This time I came down at four. So, again, had the towels.",
      "The towels were out again, and one of them is now on the residents' committee.",
    ]
    :pipes => [
      "The pipes picked up exactly where we had left off.",
      "I asked for a different room this time. The pipes had been forwarded.",
      "The radiator screamed again, on a note that I can only call recognition.",
      "The plumbing is still at it, and has added a second verse.",
    ]
    :gulls => [
      "The gulls remembered my order.",
      "I came to breakfast in disguise this time. The gull took the mustache too.",
      "Robbed by the gulls again. One more and I get a free coffee.",
      "The gulls are still here, and have clearly been eating well.",
    ]
    :wifi => [
      "Still no Wi-Fi. The little circle was going round just where I had left it.",
      "My phone remembered the Wi-Fi, and went very quiet.",
      "No signal again. This time I had brought a pigeon, and it couldn't get out either.",
      "The Wi-Fi has not moved since I last saw it. Somebody should hold a mirror to it.",
    ]
    :pool => [
      "The pool is still green, and came to the edge to greet me.",
      "The pool again. The frogs that I knew are grandparents now.",
      "I threw the pool a stick this time. It brought it back.",
      "The pool is still with us, and has been given its own postcode.",
    ]
    :lift => [
      "The lift stuck again. My dent was still in the carpet.",
      "Trapped in the lift once more, but this time I had brought slippers.",
      "Stuck in the lift again, where some post was piled up for me.",
      "The lift stopped again. The fireman and I are now on first names.",
    ]
  }
}

// The guest ran into the thing on both stays, and was glad.
pub fn fresh_joys(quirk: Quirk) -> List<Text> {
  match quirk {
    :towels => [
      "Back on the terrace at four, towel cocked, and seeded this time.",
      "My old rival was at the loungers again. We wept, and then I tripped her.",
      "Another dawn, another towel. I have taken a tenth off my dismount from the stairs.",
      "I know the course now, and had my towel down before the cat was in.",
    ]
    :pipes => [
      "The pipes knew me at once, and wailed until three. We had a lot to catch up on.",
      "The radiator moaned again, and this time I had brought a medium and a flask.",
      "The plumbing still walks. I was given my usual cold spot.",
      "Another week of knocking from the pipes. We have moved on to long division.",
    ]
    :gulls => [
      "The gulls remembered me, and went straight for the good pocket.",
      "Robbed by a gull again, and I am almost sure it was the same one. I felt chosen.",
      "The gulls are still in superb form. This time I brought a spare breakfast and a visor.",
      "Back among the gulls. The young ones have learned to do zips.",
    ]
    :wifi => [
      "Still no signal. I could have kissed the little cross.",
      "No Wi-Fi again. I went back to my cloud, and it had hardly changed.",
      "Once more the Wi-Fi failed me, like a true friend.",
      "Another week without email. The office has now held a small service.",
    ]
    :pool => [
      "Back in the pool, which closed over me like an old cardigan.",
      "The newts remembered me, and had saved my place in the silt.",
      "The pool is still gloriously thick. I found my own groove from before.",
      "Into the pool again. The frogs now treat me as a sort of aunt.",
    ]
    :lift => [
      "The lift stuck again, and this time I had brought candles.",
      "Stuck in the lift once more. It was playing our alarm.",
      "The lift stopped again, the old matchmaker. I had dressed for it.",
      "Another afternoon in the lift. I booked the corner by the buttons.",
    ]
  }
}
