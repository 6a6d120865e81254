import ../rules/players { play }

expect [0, 1, 5, 6, 9, 10, 13].map(day => date(day))
  == ["26 June", "3 July", "31 July", "7 August", "28 August", "4 September", "25 September"]

expect date(14) == "2 October"
expect short_date(11) == "11 Sep"
expect pounds(1200) == "£1,200" and pounds(-300) == "−£300" and pounds(0) == "£0"

test "no two readers in a season share a name" (seed: u32) {
  names = play(seed, []).weeks.flat_map(week => week.readers.map(reader => full_name(reader)))
  expect Set.of(names).size == names.size
}
