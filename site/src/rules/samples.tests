// Values that several files' tests start from.
import ./quirks { Quirk }
import ./replies { Answer, Reply, Stance }

pub fn said(stance: Stance, quirk: Quirk, day: Int = 1) -> Reply {
  Reply { day, answer: Answer { review: 0, quirk, stance } }
}
