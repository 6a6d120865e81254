// The notice beside each quirk, which gives the management's last word on it.
import ../rules/quirks { Quirk }
import ../rules/replies { Answer }
import ../words/letters

// These are far enough apart for the longest name.
table spot(quirk: Quirk) -> (Int, Int) {
  :towels => (330, 274)
  :pipes  => (122, 88)
  :gulls  => (122, 158)
  :wifi   => (744, 22)
  :pool   => (738, 252)
  :lift   => (748, 156)
}

table protest(quirk: Quirk) -> Str {
  :towels => "What towels?"
  :pipes  => "What noise?"
  :gulls  => "What gulls?"
  :wifi   => "Excellent Wi-Fi"
  :pool   => "This pool is blue"
  :lift   => "Lift is moving"
}

fn notice(answer: Answer) -> Text {
  match answer.stance {
    :apologize => "So sorry"
    :deny => protest(answer.quirk)
    :promise => "Works imminent"
    :tradition => letters.phrase(answer)
  }
}

pub view Sign(answer: Answer) {
  live words = notice(answer)
  live width = min(7 * @words.char_count(), 196)
  live at = spot(answer.quirk)

  <g
    class="sign"
    data-stance={answer.stance.name}
    transform="translate({@at.0} {@at.1}) rotate(-2)"
  >
    <rect x={-@width / 2 - 9} y="-12" width={@width + 18} height="23" rx="4"/>
    <text y="4" textLength={@width} lengthAdjust="spacingAndGlyphs">{@words}</text>
  </g>
}
