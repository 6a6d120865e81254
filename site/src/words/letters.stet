// Turns an answer into the words that are posted.
import ../rules/replies { Answer }
import ./reply_lines { usual_name, wordings }

// A reply's text is these three parts in a row, and `phrase` is the part that guests quote.
pub data Letter { before: Text, phrase: Text, after: Text }

pub fn letter(answer: Answer) -> Letter {
  choices = wordings(answer.stance, answer.quirk)
  [before, marked, after] = choices[answer.wording % choices.size].split('*').list()
    else panic("a wording needs two asterisks")
  if answer.stance != :tradition { return Letter { before, phrase: marked, after } }
  Letter { before, phrase: answer.name else usual_name(answer.quirk), after }
}

pub fn phrase(answer: Answer) -> Text { letter(answer).phrase }

test "every wording has a phrase to quote" (answer: Answer) { expect not phrase(answer).is_blank() }

test "a tradition goes by the name that it's given, asterisks and all" {
  answer = Answer { review: 0, quirk: :towels, stance: :tradition, wording: 1 }
  expect phrase(answer) == "The Dawn Towel Dash"
  expect phrase(Answer { ..answer, name: "*The* Scramble" }) == "*The* Scramble"
  expect phrase(Answer { ..answer, stance: :deny, name: "Scramble" })
    == "an abundance of free loungers"
}
