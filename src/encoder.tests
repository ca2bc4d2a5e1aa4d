import ./client { Response }
import ./name { Name }
import ./record { RecordSet }
import ./samples { address_lines, lan, send }

const owner: Name = [['x']]

// A TXT set with a string of each of these sizes.
fn texts(sizes: [Int]) -> RecordSet {
  var set = RecordSet(9, :txt([List.filled(sizes[0], u8('t'))]))
  for size in sizes[1..] { set.add(9, :txt([List.filled(size, u8('t'))])) }
  set
}

fn encoded(answers: [RecordSet], authority: [RecordSet] = []) -> List<u8> {
  request = query.parse(client.query("x", "TXT")) else panic("the query is valid")
  reply = Reply {
    status: :no_error,
    answers: answers.map(set => NamedSet { owner, set }),
    authority: authority.map(set => NamedSet { owner, set }),
  }

  encode(request, reply, :udp, none)
}

test "each set goes in its section" {
  expect client.decode(encoded([texts([1, 2])], [texts([3])])) == Response {
    status: "NOERROR",
    answers: ["x. 9 TXT t", "x. 9 TXT tt"],
    authority: ["x. 9 TXT ttt"],
  }
}

test "a reply can have 512 bytes, and a set that needs one more is left out whole" {
  room = 512 - encoded([texts([255, 0])]).size
  full = encoded([texts([255, room])])
  expect full.size == 512 and client.decode(full).status == "NOERROR"
  expect client.decode(encoded([texts([255, room + 1])])) == Response { status: "NOERROR tc" }
}

test "a truncated reply has the sets before the one that didn't fit, and none after" {
  expect client.decode(encoded([texts([1]), texts([250, 251]), texts([2])], [texts([3])]))
    == Response { status: "NOERROR tc", answers: ["x. 9 TXT t"] }
}

type Count = Int where 1 <= it <= 40
type Extra = Int where 0 <= it <= 1500

// The reply's sets are an alias, the NS records, and then the addresses of each server.
test "a smaller size keeps whole sets in order, and says if any are missing" (
  has_alias: Bool,
  counts: [Count; 3],
  extra: Extra,
) {
  var sets: List<List<Text>> = [List.filled_by(3, i => "lab.lan. 60 NS n{i}.lab.lan.")]
  for i, count in counts {
    sets.push(address_lines("n{i}.lab.lan. 60", count).lines().map(line => copy line))
  }

  if has_alias { sets.insert(0, ["www.lan. 60 CNAME lab.lan."]) }

  name = if has_alias { "www.lan" } else { "lab.lan" }
  catalog = lan(sets.flatten().join("\n"))
  bytes = send(catalog, client.edns_query(name, "A", u16(512 + extra)))
  response = client.decode(bytes)
  received = response.answers + response.authority + response.additional
  expect bytes.size <= 512 + extra
  expect List.filled_by(sets.size + 1, kept => sets[..kept].flatten()).has(received)
  expect response.status.contains("tc") == (received != sets.flatten())

  whole_size = send(catalog, client.edns_query(name, "A", 4096)).size
  expect response.status.contains("tc") == (whole_size > 512 + extra)
}
