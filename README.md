# Authoritative name server

This DNS server lets a team publish the names on its own network from a few text files, called zone files. It answers over UDP and TCP from those files alone, and never asks another server. It follows aliases within its zones, expands wildcards, and refers callers onward for delegated subdomains.

It has no zone transfers, updates or DNSSEC. It answers anyone who can reach it, at any rate, so keep it on your own network.

## Running it
Build the server, and start it with [the sample zone](zones/example.test.zone):

    $ stet build
    $ tmp/main --listen 127.0.0.1:5300 --zone zones/example.test.zone
    listening on 127.0.0.1:5300

In another terminal, look up `www.example.test` with any DNS client. This uses Node's:

    $ node -e 'dns.setServers(["127.0.0.1:5300"]); dns.promises.resolve4("www.example.test").then(console.log)'
    [ '192.0.2.3' ]

In the sample, `www` is an alias for `web`, which has that address. If you have dig, the same query is `dig @127.0.0.1 -p 5300 www.example.test`.

| Option | What it does |
|-|-|
| `--listen HOST:PORT` | The server takes UDP and TCP on this port. With port 0, it picks one that's free for both, and prints it. |
| `--zone FILE` | It answers from this file. Repeat the option for each zone. |
| `--id TEXT` | It gives this ID to a caller who [asks which server answered](#asking-which-server-answered). |

The server exits with 2 for a bad option, such as `--listen` or `--id` given twice, or for a mistake in a zone file, whose line it names. It exits with 1 if it can't listen for both UDP and TCP.

The files are read once, so restart the server after you edit one. Once it's listening, SIGHUP only logs a line that says so. SIGTERM normally stops it within three seconds, but can take longer if its log is a full pipe that nobody reads.

## Zone files
Zone files are in the usual format (RFC 1035).
- Each file holds one zone, and its first record is that zone's SOA. Relative names and `@` need an `$ORIGIN` line.
- The types are A, AAAA, CNAME, MX, NS, PTR, SOA, SRV and TXT, in class IN. The directives are `$ORIGIN` and `$TTL`.
- A name's records of one type form a *set*, which has the lowest of their TTLs, and is sent whole or not at all.
- NS records below the top of a zone delegate that subdomain, and hide the zone's other records there, except as addresses for name servers.
- If one zone is inside another, the inner one answers for its names, and the outer one's records there are never served. The names between the two zones exist.

Besides a line that it can't read, each of these is a mistake that stops the server from starting:
- Two files hold the same zone.
- A record is outside its zone, is a second SOA, puts a CNAME beside another record, or delegates a wildcard.
- A set comes to over 65,000 bytes, which is room for 4,062 IPv4 addresses. Each record counts as 12 bytes and its value as it's sent, with any names in full.
- A name has a byte that isn't printable ASCII, even after a backslash, whether it's an owner, in a value or in `$ORIGIN`. The message gives the first such byte as `\DDD`, in decimal. That's also how to put any byte in a name, as in `caf\195\169` for `café`. Comments and TXT strings may have other bytes, and the file may begin with a byte order mark.
- A value of any type is in RFC 3597's form, as in `x TXT \# 4 03616263`. That means that its first word is exactly `\#`, without quotes.

## The sizes of messages
Over UDP, a reply fits in 512 bytes, or in the size that the caller gives with EDNS, up to 4096. A datagram over 4096 bytes gets no reply. Over TCP, a query and a reply may each have 65,535 bytes.

Replies compress repeated names. If a required set still won't fit, it's left out and the reply is marked truncated, which tells a UDP caller to ask again over TCP.

## Asking which server answered
If several copies share an address, give each an ID of 1 to 255 printable ASCII characters, which include the space:

    $ tmp/main --listen 127.0.0.1:5300 --zone zones/example.test.zone --id ns-east

A query that has EDNS option 3 (NSID, RFC 5001), as dig's `+nsid` sends, then gets the ID with its usual reply, unless that's FORMERR or BADVERS. Without `--id`, the option is ignored.

The ID takes 4 bytes and its own length, and never displaces a record. If the reply has no room left for it, it's left out, even over TCP, so give a larger size or ask something shorter. A short ID fits more often.

## Limits on TCP callers
A caller may send many queries without waiting, and gets their replies in order.

### Time and memory
- A connection is closed if it's silent for five seconds, or if one message takes over five seconds to arrive.
- It's also closed if the caller takes none of a waiting reply for five seconds, which can take a second or two more to notice. The server only sees what the caller's system accepts, and that can come in steps of a few hundred kilobytes.
- The server stops reading from a caller whose replies are backed up, so a connection's waiting messages take a few hundred kilobytes. Working out a reply can take far more. One with 245 MX hosts, of 120 labels each, took 21 MB.

### Who gets a connection
- The server keeps 512 connections at once, given 1,024 file descriptors and 256 MB of memory, and logs it if it has to lower that. A connection that's turned away is closed with no reply.
- One address can hold 320 of them, and is turned away beyond that. Once 448 are in use, only an address that has fewer than eight gets another, so a second busy address gets 128. These numbers shrink in step if the 512 is lowered, apart from the eight.
- For the last 64 connections, all the addresses in an IPv6 /48 count as one. So an IPv6 network gets 448 in all.
- When all 512 are in use, a new connection is turned away, unless four or more of them have yet to ask anything. Then it can replace one of the newest of those.

So one address can't shut the others out, but several busy addresses together can still fill TCP. Ten are enough, and UDP is still answered.

## What's proved
The compiler proves the statements below for every input. Those about replies begin with the zones as they were loaded and the query as it was read, so they rely on some of [what's only tested](#whats-only-tested). A proof that a job ends doesn't say how long it takes, and none covers running out of memory.

### Loading zones
- Reading a zone file always ends and never crashes, whatever is in it. It gives a zone, or a mistake whose line is in the file. The server doesn't listen if it found a mistake, or two files for one zone.
- A name that's read from a field only has a byte outside printable ASCII if the field has `\DDD` for that byte, or the byte is in the origin that's added to it.
- Adding a record puts it in its name's one set of that type, with the lowest TTL, and keeps every other record. Its name and that name's ancestors then exist. It's refused exactly if it's outside the zone, is a second SOA, delegates a wildcard, would put an alias beside another record, or would take its set over 65,000 bytes.
- Adding a zone loses no name or record, and the names between an outer zone and an inner one exist. Only the closest zone answers for a name.

### Answers
These statements hold of the bytes that are sent, over UDP and TCP alike, for any zones and any ordinary query. That's a well-formed query in class IN or ANY, with EDNS version 0 or no EDNS, that isn't for a zone transfer, MAILA or MAILB. The reply to anything else is an error, with none of the zones' records. A truncated reply may lack the records that are mentioned here.
- A name that exists is never reported as nonexistent. NXDOMAIN is only said of the name that was asked for, or of the target of the last alias in the reply, and only if the closest zone has neither that name nor a wildcard that covers it.
- A wildcard never overrides a name that exists. Each set in the answer section that's under such a name is that name's own. A missing name only gets the sets of the wildcard directly below its closest ancestor that exists.
- Aliases are followed until they reach an answer, a missing name, a delegation or the edge of our zones, or form a loop, which gets SERVFAIL. The answer section has those aliases and all the sets of the requested type at their end, once each, and nothing else.
- A negative answer has the SOA of the zone that gives it, with the lower of its TTL and its negative TTL.
- The answer section never has a set for a name that the closest zone delegates. A query for one gets a referral, and so does an alias that leads to one, except that the parent answers a DS query for the very top of the subdomain.
- A referral has the NS set of the delegation nearest the zone's top, and every address that the closest zone has for those servers that are inside the subdomain.
- Apart from the OPT record, the additional section only has addresses that the zones give to hosts that the reply's NS, MX or SRV records name. An address that a delegation hides is only given for a name server.

### Replies
- Working out the reply to a message always ends, and never crashes. There's a reply unless the message is a response, or is shorter than a header. That doesn't cover a datagram that's dropped unread for its size.
- A UDP reply is never larger than 512 bytes or the EDNS size that was read from the query, whichever is more, nor than 4096. A TCP reply is never over 65,535 bytes.
- After its header, a reply has the caller's own question, if the query was well formed, and then exactly the records that the header counts. In all three sections they're whole sets, and each record's name, TTL and value read back as the zone has them. Every compression pointer leads backward to the right name.
- Unless it's marked truncated, a reply has all of its answer and authority sets, and the addresses that a referral needs.
- Over TCP, an ordinary query for a name and a type that the server has a set for, the name's own or a wildcard's, gets that whole set and is never truncated. That leaves out referrals, queries for ANY, and sets that are reached through an alias, which can all be truncated even over TCP.
- Each message that's read from a connection is exactly the next one that the caller sent, however its bytes were split.
- A message's reply is sent once, to the caller who asked, unless the connection ends first. Nothing else is sent, apart from each reply's length over TCP.

### The server's ID
- A query that doesn't ask is never told the ID, and gets the same bytes as from a server that has none.
- A query that asks gets exactly the ID, as its reply's one EDNS option. The ID is left out just if the reply is FORMERR or BADVERS, or has no room for it.
- If two queries were read alike, except that one asks for the ID, nothing else in their replies differs.

## What's only tested
The rest is checked on chosen and generated inputs, and isn't proved.
- **Reading zone files.** The tests check that a file gives the records that it says, that its mistakes are found, and that the very line is named. They also check that the rule on unprintable bytes is applied in each place that a name can be, `$ORIGIN` included.
- **Reading queries.** They check that a well-formed query is told from a malformed one, that its EDNS size is read rightly, and which error an unsupported query gets. The proofs alone would allow FORMERR for every query.
- **Asking for the ID.** They check that the request is recognized, that it doesn't change how the rest of the query is read, and that the ID is the text of `--id`.
- **Making good use of a reply.** They check that repeated names are compressed, that optional addresses are added when there's room, and that a reply which fits isn't truncated, beyond what's proved for TCP. They read replies with a client of their own, which checks that each type and status has its standard number, and compare them with a slow model.
- **Agreement between TCP and UDP.** Each is proved to keep the rules above, and the tests compare their replies on both sides of UDP's limits.
- **Running.** They check that the server starts, keeps reading messages, survives SIGHUP and stops. They run it with 230,000 records, the largest messages, many callers at once, and damaged files of several megabytes.
- **The limits on TCP callers.** They check that silent, slow and flooding callers can't crash the server or hold up UDP, and that one address can't shut the others out. IPv6 callers, and the exact shares, are only tested on a simulated network.

To check all of this yourself, run `stet prove --thorough` and then `stet test --thorough --scripts`. [AGENTS.md](AGENTS.md) says where the claims and the tests are, and [NOTES.md](NOTES.md) has the finer rules.
