import ./client { message, opt, option, question }

// Each of these records follows the question, in the additional section.
fn asks_for_id(records: [List<u8>]) -> Bool {
  body = question("lan", "SOA") + records.flatten()
  parse(message(0, [1, 0, 0, u16(records.size)], body))?.edns?.asks_for_id else false
}

// The codes and the data are drawn from few values, so that data often looks like option 3.
type Small = u8 where it <= 3
type Options = List<(Small, Small, List<Small>)> where it.size <= 4

test "a query asks for the ID just if one of its options has code 3" (options: Options) {
  bytes = options.flat_map(((high, low, content)) => option(u16(high) * 256 + low, content))
  expect asks_for_id([opt(bytes)]) == options.any(((high, low, _)) => high == 0 and low == 3)
}

test "only an OPT record can ask for the ID, wherever it is among the additional records" {
  lookalike: List<u8> = [0, 0, 16, 0, 1, 0, 0, 0, 0, 0, 4] + option(3)
  expect not asks_for_id([lookalike, opt(), lookalike])
  expect asks_for_id([lookalike, opt(option(3)), lookalike])
}

test "an OPT record that's misplaced, repeated or cut short asks for nothing" {
  asking = opt(option(3))
  expect not asks_for_id([[1, 'x'] + asking])
  expect not asks_for_id([asking, asking])
  expect not asks_for_id([opt(option(3) + [0])])
  expect not asks_for_id([opt(option(3, "abcd")[..6])])
}
