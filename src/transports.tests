// Replies over TCP, up to their full size, and how they compare with those over UDP.
import ./client { Outline, Response, outline }
import ./samples { address_lines, alias_lines, ask, found, lan, name_server, send }

test "a set that's truncated over UDP is whole over TCP, whatever size the query gives" {
  catalog = lan(name_server + address_lines("pool", 80))
  plain = client.query("pool.lan", "A")
  expect outline(send(catalog, plain, :udp)) == Outline { size: 26, status: "NOERROR aa tc" }
  expect outline(send(catalog, plain, :tcp))
    == Outline { size: 1306, status: "NOERROR aa", answers: 80 }
  expect outline(send(catalog, client.edns_query("pool.lan", "A", 512), :tcp))
    == Outline { size: 1317, status: "NOERROR aa edns", answers: 80 }
}

test "the largest set fits by itself or after one alias, and is left out whole after 40" {
  catalog =
    lan(name_server + address_lines("big", 4062) + "big A 10.1.0.0\n" + alias_lines("b", 40, "big"))
  for (name, expected) in [
    ("big.lan", Outline { size: 65_017, status: "NOERROR aa", answers: 4062 }),
    ("b40.lan", Outline { size: 65_035, status: "NOERROR aa", answers: 4063 }),
    ("b1.lan", Outline { size: 736, status: "NOERROR aa tc", answers: 40 }),
  ] {
    expect outline(send(catalog, client.query(name, "A"), :tcp)) == expected
  }
}

test "the largest set fits with the longest question and an OPT record" {
  name = "{"a".repeat(63)}.".repeat(3) + "b".repeat(57) + ".lan"
  catalog = lan(name_server + "* TXT " + `"" `.repeat(65_000 - 12))
  expect outline(send(catalog, client.edns_query(name, "TXT", 512), :tcp))
    == Outline { size: 65_282, status: "NOERROR aa edns", answers: 1 }
}

test "a reply can have 65,535 bytes, and a set that needs one more is left out" {
  asked = each(client.query("x.lan", "ANY"), client.edns_query("x.lan", "ANY", 512))
  filling = address_lines("x", 100) + "x TXT " + `"" `.repeat(65_535 - asked.size - 1600 - 12)
  full = outline(send(lan(name_server + filling), asked, :tcp))
  expect full.size == 65_535 and not full.status.contains("tc") and full.answers == 101

  over = client.decode(send(lan(name_server + filling + `""`), asked, :tcp))
  expect over.status.contains("tc") and over.answers.size == 100
}

test "a chain of 1,000 aliases is followed to its end, and a loop of them is shown once" {
  aliases = List.filled_by(999, i => "c{i + 1}.lan. 60 CNAME c{i + 2}.lan.")
  expect ask(lan(name_server + alias_lines("c", 1000, "ns")), "c1.lan", "A", :tcp)
    == found(aliases + ["c1000.lan. 60 CNAME ns.lan.", "ns.lan. 60 A 10.0.0.1"])
  expect ask(lan(name_server + alias_lines("c", 1000, "c1")), "c1.lan", "A", :tcp)
    == Response { status: "SERVFAIL aa", answers: aliases + ["c1000.lan. 60 CNAME c1.lan."] }
}

test "a chain that's too long even for TCP fills the reply, and is truncated" {
  catalog = lan(name_server + alias_lines("c", 6000, "gone"))
  Outline { size, status, .. } = outline(send(catalog, client.query("c1.lan", "A"), :tcp))
  expect status == "NOERROR aa tc" and size > 65_535 - 26  // An alias takes 26 bytes at most.
}

test "1,000 SRV records come with all of their hosts' addresses" {
  answers = List.filled_by(1000, i => "_x._tcp.lan. 60 SRV 1 2 3 h{i + 1}.lan.")
  additional = List.filled_by(1000, i => "h{i + 1}.lan. 60 A 10.1.{i / 256}.{i % 256}")
  expect ask(lan(name_server + (answers + additional).join("\n")), "_x._tcp.lan", "SRV", :tcp)
    == Response { ..found(answers), additional }
}

test "a referral to 400 servers has all of their addresses" {
  authority = List.filled_by(400, i => "lab.lan. 60 NS s{i + 1}.lab.lan.")
  additional = List.filled_by(400, i => "s{i + 1}.lab.lan. 60 A 10.1.{i / 256}.{i % 256}")
  expect ask(lan(name_server + (authority + additional).join("\n")), "x.lab.lan", "A", :tcp)
    == Response { status: "NOERROR", authority, additional }
}

// The client checks that each name is compressed exactly as far as it can be.
test "a name that lies across the end of a pointer's reach reads back right" {
  padding = `"" `.repeat(each(16_315..16_340))
  catalog =
    lan(name_server + "x TXT {padding}\n MX 1 a.bb.cc\n MX 2 d.bb.cc\n MX 3 cc\na.bb.cc A 10.0.0.2")
  response = ask(catalog, "x.lan", "ANY", :tcp)
  expect response.answers[1..].map(record => record.words().last() else "")
    == ["a.bb.cc.lan.", "d.bb.cc.lan.", "cc.lan."]
  expect response.additional == ["a.bb.cc.lan. 60 A 10.0.0.2"]
}

// These lie on both sides of the limits for UDP.
table Amount | count: Int {
  one        | 1
  few        | 4
  some_more  | 28
  many       | 120
  too_many   | 345
}

type Ending = addresses | missing | no_data | circle | mail | referral | outside

fn ending_lines(ending: Ending, count: Int) -> Text {
  match ending {
    :addresses => address_lines("end", count)
    :missing => ""
    :no_data => "end TXT hi"
    :circle => "end CNAME c1"
    :mail => List.filled_by(count, i => "end MX 1 h{i}\nh{i} A 10.0.0.2\n").join("")
    :referral => List.filled_by(count, i => "end NS s{i}.end\ns{i}.end A 10.0.0.2\n").join("")
    :outside => "end CNAME example.org."
  }
}

test "the TCP reply has what the UDP reply requires, and agrees with one that isn't truncated" (
  aliases: Amount,
  ending: Ending,
  records: Amount,
  size: u16?,
) {
  catalog =
    lan(name_server + alias_lines("c", aliases.count, "end") + ending_lines(ending, records.count))
  type_name = if ending == :mail { "MX" } else { "A" }
  for name in ["c1.lan", "end.lan"] {
    asked = if size is some(stated) {
      client.edns_query(name, type_name, stated)
    } else {
      client.query(name, type_name)
    }

    udp = client.decode(send(catalog, asked, :udp))
    tcp = client.decode(send(catalog, asked, :tcp))
    expect not tcp.status.contains("tc")
    expect tcp.answers.starts_with(udp.answers) and tcp.authority.starts_with(udp.authority)
    if ending == :referral { expect tcp.additional.starts_with(udp.additional) }
    if not udp.status.contains("tc") {
      expect Response { ..tcp, additional: udp.additional } == udp
    }
  }
}
