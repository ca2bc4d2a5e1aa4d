import ./client { message, opt, option, question }

// Each of these records follows the question, in the additional section.
fn with_records(records: [List<u8>]) -> List<u8> {
  message(0, [1, 0, 0, u16(records.size)], question("lan", "SOA") + records.flatten())
}

fn asks_for_id(records: [List<u8>]) -> Bool {
  parse(with_records(records))?.edns?.asks_for_id else false
}

// The codes and the data are drawn from few values, so that data often looks like option 3.
type Small = u8 where it <= 3
type Options = List<(Small, Small, List<Small>)> where it.size <= 4

test "a query asks for the ID just if one of its options has code 3" (options: Options) {
  bytes = options.flat_map(((high, low, content)) => option(u16(high) * 256 + low, content))
  expect asks_for_id([opt(bytes)]) == options.any(((high, low, _)) => high == 0 and low == 3)
}

test "only an OPT record can ask for the ID, wherever it is among the additional records" {
  lookalike: List<u8> = [0, 0, 16, 0, 1, 0, 0, 0, 0, 0, 4] + option(3)
  expect not asks_for_id([lookalike, opt(), lookalike])
  expect asks_for_id([lookalike, opt(option(3)), lookalike])
}

test "an OPT record that's misplaced, repeated or cut short asks for nothing" {
  asking = opt(option(3))
  expect not asks_for_id([[1, 'x'] + asking])
  expect not asks_for_id([asking, asking])
  expect not asks_for_id([opt(option(3) + [0])])
  expect not asks_for_id([opt(option(3, "abcd")[..6])])
}

test "the last OPT record that's reached gives the fields, and a bad one ends the reading" {
  first = opt(option(3), size: 600)
  later = opt(option(3), size: 700)
  (records, max_size, is_asking) = each<(List<List<u8>>, u16, Bool)>(
    ([first, later, first], 700, false),
    ([opt([0], size: 600), later], 600, false),
    ([opt(option(3), size: 600, missing: 1)], 600, false),
    ([first + [0]], 600, true),
  )
  asked = parse(with_records(records)) else panic("a query gets a reply")
  expect asked.question is none
  expect asked.edns == Edns { max_size, version: 0, flags: 0, asks_for_id: is_asking }
}
