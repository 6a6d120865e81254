import ./samples { Letter, Space, said }

test "a reader sees the six newest replies, and none from a later day" {
  replies = List.filled_by(9, i => said(:deny, :pool, day: i + 1))
  edition = each(Edition.first, Edition.second)
  expect visible_on(0, replies, edition).is_empty()
  expect visible_on(2, replies, edition).map(reply => reply.day) == [1, 2]
  expect visible_on(8, replies, edition).map(reply => reply.day) == [3, 4, 5, 6, 7, 8]
}

test "from the third edition, a reply lasts three Saturdays, unless six newer ones push it off" {
  replies = [1, 2, 2, 2, 3, 3, 3, 6].map(day => said(:deny, :pool, day: day))
  expect [0, 1, 2, 3, 4, 5, 6, 9].map(day => visible_on(day, replies, :third).size)
    == [0, 1, 4, 6, 6, 3, 1, 0]
  expect visible_on(3, replies, :third) == replies[1..7]
  expect visible_on(3, replies[..6], :third) == replies[..6]
  expect replies[0].last_day(:third) == 3 and replies[0].last_day(:second) is none
}

test "the newest reply on a quirk sets what's expected of it" {
  visible = [said(:deny, :towels), said(:tradition, :towels), said(:apologize, :pipes)]
  expect expectation(:towels, 1, visible) == :celebrated
  expect expectation(:pipes, 1, visible) == :warned
  expect expectation(:lift, 1, visible) == :unwarned
}

test "a promise is overdue after a week, and making it again doesn't renew it" {
  first = said(:promise, :pool, day: 4)
  expect expectation(:pool, 4, [first]) == :promised
  expect expectation(:pool, 5, [first]) == :overdue
  expect expectation(:pool, 5, [first, said(:promise, :pool, day: 5)]) == :overdue
  expect expectation(:lift, 5, [first, said(:promise, :lift, day: 5)]) == :promised
}

test "a denial is contradicted only by an admission of the same thing" {
  denial = said(:deny, :gulls)
  expect is_contradicted(denial, [said(:promise, :gulls), denial])
  expect not is_contradicted(denial, [said(:promise, :pool), denial, denial])
}

type Length = Int where 29 <= it <= 35

test "a name is kept whole, without the spaces at its ends, unless it has over 32 letters" (
  letters: [Letter; 35],
  length: Length,
  ends: [Space?; 4],
) {
  var parts = letters[..length].map(letter => Text(letter.text))
  parts[10] = " "
  name = parts.join("")
  spaces = ends.map(space => Text(space?.text else ""))
  typed = spaces[..2].join("") + name + spaces[2..].join("")
  expect letters_in(typed) == length
  if length <= 32 { expect name_from(typed) == name } else { expect name_from(typed) is none }
}
