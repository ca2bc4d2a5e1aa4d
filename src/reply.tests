import ./client { Response }
import ./name { Name }
import ./record { RecordSet }

const owner: Name = [['x']]

// A TXT set with a string of each of these sizes.
fn texts(sizes: [Int]) -> RecordSet {
  var set = RecordSet(9, :txt([List.filled(sizes[0], u8('t'))]))
  for size in sizes[1..] { set.add(9, :txt([List.filled(size, u8('t'))])) }
  set
}

fn encoded(answers: [RecordSet], authority: [RecordSet] = []) -> List<u8> {
  request = query.parse(client.query("x", "TXT")) else panic("the query is valid")
  reply = Reply {
    status: :no_error,
    answers: answers.map(set => NamedSet { owner, set }),
    authority: authority.map(set => NamedSet { owner, set }),
  }

  encode(request, reply, :udp, none)
}

test "each set goes in its section" {
  expect client.decode(encoded([texts([1, 2])], [texts([3])])) == Response {
    status: "NOERROR",
    answers: ["x. 9 TXT t", "x. 9 TXT tt"],
    authority: ["x. 9 TXT ttt"],
  }
}

test "a reply can have 512 bytes, and a set that needs one more is left out whole" {
  room = 512 - encoded([texts([255, 0])]).size
  full = encoded([texts([255, room])])
  expect full.size == 512 and client.decode(full).status == "NOERROR"
  expect client.decode(encoded([texts([255, room + 1])])) == Response { status: "NOERROR tc" }
}

test "a truncated reply has the sets before the one that didn't fit, and none after" {
  expect client.decode(encoded([texts([1]), texts([250, 251]), texts([2])], [texts([3])]))
    == Response { status: "NOERROR tc", answers: ["x. 9 TXT t"] }
}
