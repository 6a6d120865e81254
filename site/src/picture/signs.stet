// The notice beside each quirk, which gives the management's last word on it.
import ../rules/quirks { Quirk }
import ../rules/replies { Answer }
import ../words/letters

// A sign hangs at x and y, with a thread to its quirk. They're far enough apart for the longest
// name.
data Spot { x: Int, y: Int, quirk_x: Int, quirk_y: Int }

table spot(quirk: Quirk) -> Spot {
  :towels => Spot { x: 300, y: 272, quirk_x: 290, quirk_y: 308 }
  :pipes  => Spot { x: 122, y: 84, quirk_x: 234, quirk_y: 108 }
  :gulls  => Spot { x: 112, y: 156, quirk_x: 100, quirk_y: 234 }
  :wifi   => Spot { x: 748, y: 56, quirk_x: 646, quirk_y: 32 }
  :pool   => Spot { x: 742, y: 250, quirk_x: 752, quirk_y: 292 }
  :lift   => Spot { x: 748, y: 146, quirk_x: 654, quirk_y: 186 }
}

table protest(quirk: Quirk) -> Str {
  :towels => "What towels?"
  :pipes  => "What noise?"
  :gulls  => "What gulls?"
  :wifi   => "Excellent Wi-Fi"
  :pool   => "This pool is blue"
  :lift   => "Lift is moving"
}

fn notice(answer: Answer) -> Text {
  match answer.stance {
    :apologize => "So sorry"
    :deny => protest(answer.quirk)
    :promise => "Works imminent"
    :tradition => letters.phrase(answer)
  }
}

pub view Sign(answer: Answer) {
  live words = notice(answer)
  live width = min(7 * @words.char_count(), 196)
  live at = spot(answer.quirk)

  <path class="thread" d="M{@at.x} {@at.y}L{@at.quirk_x} {@at.quirk_y}"/>
  <g
    class="sign"
    data-stance={answer.stance.name}
    transform="translate({@at.x} {@at.y}) rotate(-2)"
  >
    <rect x={-@width / 2 - 9} y="-12" width={@width + 18} height="23" rx="4"/>
    <text y="4" textLength={@width} lengthAdjust="spacingAndGlyphs">{@words}</text>
  </g>
}
