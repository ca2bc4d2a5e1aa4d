import ./client
import ./samples { address_lines, ask, lan, send }

// The bytes that follow the question in the reply.
fn records_for(records: Str, name: Str, type_name: Str) -> List<u8> {
  asked = client.query(name, type_name)
  copy send(lan(records), asked)[asked.size..]
}

test "a repeated name or ending is a pointer, whatever case the question has" {
  expect records_for("www MX 1 a.mail\n MX 2 b.mail", "WWW.Lan", "MX") == concat([
    [0xc0, 12, 0, 15, 0, 1, 0, 0, 0, 60, 0, 11, 0, 1, 1, 'a', 4, 'm', 'a', 'i', 'l', 0xc0, 16],
    [0xc0, 12, 0, 15, 0, 1, 0, 0, 0, 60, 0, 6, 0, 2, 1, 'b', 0xc0, 41],
  ])
}

test "the host in an SRV record is written in full" {
  expect records_for("@ SRV 1 2 3 @", "lan", "SRV")
    == [0xc0, 12, 0, 33, 0, 1, 0, 0, 0, 60, 0, 11, 0, 1, 0, 2, 0, 3, 3, 'l', 'a', 'n', 0]
}

test "a name that's in the question points there, even after an SRV record has repeated it" {
  expect records_for("@ SRV 1 2 3 @\n SRV 4 5 6 @", "LAN", "SRV")[23..].starts_with([0xc0, 12])
}

test "the host in an SRV record isn't spelled out again for its addresses" {
  host = "{"h".repeat(63)}.".repeat(3) + "lan."
  expect ask(lan(address_lines(host, 16) + "@ SRV 1 2 3 {host}"), "lan", "SRV").additional.size
    == 16
}

test "30 addresses fit in 512 bytes, thanks to compression, and 31 don't" {
  (count, status, sent) = each((30, "NOERROR aa", 30), (31, "NOERROR aa tc", 0))
  response = ask(lan(address_lines("www", count)), "www.lan", "A")
  expect response.status == status and response.answers.size == sent
}

test "nothing points into a set that was taken back" {
  name: Name = [['x']]
  large = RecordSet(0, :txt([List.filled(255, u8(0))]))
  small = RecordSet(0, :a(0))
  var writer = Writer.new(271, none)
  expect not writer.try_set(NamedSet { owner: name, set: large })
  expect writer.try_set(NamedSet { owner: name, set: small })
  expect writer.body.starts_with([1, 'x', 0])
}
