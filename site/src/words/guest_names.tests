import ../rules/players { play }

test "no two readers in a season share a name" (seed: u32) {
  names = play(seed, []).weeks.flat_map(week => week.readers.map(reader => full_name(reader)))
  expect Set.of(names).size == names.size
}
