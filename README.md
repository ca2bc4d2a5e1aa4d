# Authoritative name server

A DNS server over UDP and TCP that answers from zone files, and never asks another server. It follows aliases within its zones, expands wildcards, and refers callers onward for delegated subdomains. Replies compress repeated names. Over UDP they fit in 512 bytes, or in the size that the caller gives with EDNS, up to 4096. Over TCP they may have 65,535 bytes.

## Running it

    stet build
    tmp/main --listen 127.0.0.1:5300 --zone zones/example.test.zone

Then point any DNS client at that address and port, and look up `www.example.test`. Repeat `--zone` for each file. Giving `--listen` or `--id` twice is a bad option. The files are read once, so restart the server after you edit one. Once it's listening, SIGHUP only logs a line that says so. SIGTERM stops it within three seconds.

It takes UDP and TCP on the same port. With port 0 it picks one that's free for both, and prints it.

It exits with 2 for a bad option or zone file, whose line it names, and with 1 if it can't listen for both.

It has no zone transfers, updates or DNSSEC. It answers anyone who can reach it, at any rate, so keep it on your own network.

## Asking which server answered
If several copies share an address, give each an ID of 1 to 255 printable ASCII characters, which include the space:

    tmp/main --listen 127.0.0.1:5300 --zone zones/example.test.zone --id ns-east
    dig @127.0.0.1 -p 5300 +nsid www.example.test

A query that has EDNS option 3 (NSID, RFC 5001) then gets the ID with its usual reply, unless that's FORMERR or BADVERS. Without `--id`, the option is ignored.

The ID takes 4 bytes and its own length, and never displaces a record. If the reply has no room left for it, it's left out, so give a larger size or ask something shorter. A short ID fits more often.

## Limits on TCP callers
- A query may have 65,535 bytes. A caller may send many without waiting, and gets their replies in order.
- A connection is closed if it's silent for five seconds, or if one message takes over five seconds to arrive.
- It's also closed if the caller takes none of a waiting reply for five seconds, which can take a second or two more to notice. The server only sees what the caller's system accepts, and that can come in steps of a few hundred kilobytes.
- It serves 512 connections at once, given 1,024 file descriptors and 256 MB of memory, and logs it if it has to lower that. A connection that's turned away is closed with no reply.
- One address can hold 320 of them, and is turned away beyond that. Once 448 are in use, only an address that has fewer than eight gets another, so a second busy address gets 128. These numbers shrink in step if the 512 is lowered, apart from the eight.
- For the last 64 connections, all the addresses in an IPv6 /48 count as one. So an IPv6 network gets 448 in all.
- When all 512 are in use, a new connection is turned away, unless four or more of them have yet to ask anything. Then it can replace one of the newest of those.
- The server stops reading from a caller whose replies are backed up, so each connection holds a few hundred kilobytes at most.

## Zone files
They're in the usual format (RFC 1035), as in [the sample](zones/example.test.zone).
- Each file holds one zone, and its first record is that zone's SOA. Relative names and `@` need an `$ORIGIN` line.
- The types are A, AAAA, CNAME, MX, NS, PTR, SOA, SRV and TXT, in class IN. The directives are `$ORIGIN` and `$TTL`.
- RFC 3597's form, as in `x TXT \# 4 03616263`, isn't supported. For every type, a value whose first word is exactly `\#`, without quotes, is a mistake.
- Every name is written in printable ASCII, whether it's an owner, in a value or in `$ORIGIN`. Any other byte in one is a mistake, even after a backslash, and the message gives the first as `\DDD`, in decimal. That's also how to put any byte in a name, as in `caf\195\169` for `café`. Comments and TXT strings may have other bytes, and the file may begin with a byte order mark.
- NS records below the top of a zone delegate that subdomain, and hide the zone's other records there, except as addresses for name servers.
- A name's records of one type may come to 65,000 bytes, which is 4,062 IPv4 addresses. Each counts as 12 bytes and its value, with any names in full.

## What's proved
### Loading zones
- Reading a zone file always ends and never panics, whatever is in it. It gives a zone, or a mistake whose line is in the file. The server doesn't listen if it found a mistake, or two files for one zone. Finding the mistakes, and naming the very line, are only tested.
- A name that's read from a field only has a byte outside printable ASCII if the field has `\DDD` for that byte, or the byte is in the origin that's added to it. That every name is read this way, the origin included, is only tested.
- Adding a record puts it in its name's one set of that type, which has the lowest of their TTLs, and keeps every other record. Its name and that name's ancestors then exist. It's refused exactly if it's outside the zone, is a second SOA, delegates a wildcard, would put an alias beside another record, or would take its set over 65,000 bytes.
- Adding a zone loses no name or record, and the names between an outer zone and an inner one exist. But only the closest zone answers for a name, so an outer zone's records are never served if they're inside an inner one.

### Answers
These hold of the bytes that are sent, over UDP and TCP alike, for any zones and any ordinary query. That's a well-formed query in class IN or ANY, with EDNS version 0 or no EDNS, that isn't for a zone transfer, MAILA or MAILB. The reply to anything else is an error, with none of the zones' records.

The proofs begin once the zones are loaded and the query is read, and reading either correctly is only tested. A truncated reply may lack the records that these rules mention.
- A name that exists is never reported as nonexistent. NXDOMAIN is only said of the name that was asked for, or of the target of the last alias in the reply, and only if the closest zone has neither that name nor a wildcard that covers it.
- A wildcard never overrides a name that exists. Each set in the answer section that's under such a name is that name's own. A missing name only gets the sets of the wildcard directly below its closest ancestor that exists.
- Aliases are followed until they reach an answer, a missing name, a delegation or the edge of our zones, or form a loop, which gets SERVFAIL. The answer section has those aliases and all the sets of the requested type at their end, once each, and nothing else.
- A negative answer has the SOA of the zone that gives it, with the lower of its TTL and its negative TTL.
- The answer section never has a set for a name that the closest zone delegates. A query for one gets a referral, and so does an alias that leads to one, except that the parent answers a DS query for the very top of the subdomain.
- A referral has the NS set of the delegation nearest the zone's top, and every address that the closest zone has for those servers that are inside the subdomain.
- Apart from the OPT record, the additional section only has addresses that the zones give to hosts that the reply's NS, MX or SRV records name. An address that a delegation hides is only given for a name server.

### Replies
- A UDP reply is never larger than 512 bytes or the EDNS size that was read from the query, whichever is more, nor than 4096. A TCP reply is never over 65,535 bytes.
- Over TCP, an ordinary query for a name and a type that the server has a set for, the name's own or a wildcard's, gets that whole set and is never truncated. That leaves out referrals, queries for ANY, and sets that are reached through an alias, which can all be truncated even over TCP.
- Each message that's read from a connection is exactly the next one that the caller sent, however its bytes were split.
- A message's reply is sent once, to the caller who asked, unless the connection ends first. Nothing else is sent, apart from each reply's length over TCP. That the server keeps reading messages is only tested.
- After its header, a reply has the caller's own question, if the query was well formed, and then exactly the records that the header counts. In all three sections they're whole sets, and each record's name, TTL and value read back as the zone has them. Every compression pointer leads backward to the right name.
- Unless it's marked truncated, a reply has all of its answer and authority sets, and the addresses that a referral needs. That a reply which fits isn't truncated is only tested, apart from the rule for TCP above.
- Working out the reply to a message always ends, and never panics. There's a reply unless the message is a response, or is shorter than a header. That doesn't cover a datagram over 4096 bytes, which is dropped unread.

### The server's ID
Telling whether a query asks for the ID, reading the rest of it the same way when it does, and taking the ID from `--id` are only tested. Given those:
- A query that doesn't ask is never told the ID, and gets the same bytes as from a server that has none.
- A query that asks gets exactly the ID, as its reply's one EDNS option. The ID is left out just if the reply is FORMERR or BADVERS, or has no room for it.
- Asking changes nothing else in the reply.

The claims' terms are in src/terms/. The proofs that a job ends don't say how long it takes, and none covers running out of memory.

## What's only tested
- That a zone file's text gives the records that it says. The tests draw files in several layouts, with either line ending, with a faulty entry whose line has to be named, and with damaged bytes. They also try every byte in each place that a name can be.
- Telling a well-formed query from a malformed one, reading its EDNS size, and which error an unsupported query gets. The proofs would allow FORMERR for every query, so the tests draw good ones as well as flawed ones.
- Reading whether a query asks for the ID, that the option doesn't change how the rest of it is read, and that the ID is the text of `--id`. The tests draw lists of options, and compare replies with and without option 3 on both sides of the size limit.
- That TCP and UDP agree. Each is proved to keep the rules above, and the tests compare their replies on generated zones, with chains and sets on both sides of UDP's limits.
- That any other reply is truncated only when it has to be, that repeated names are compressed, and that each type and status has its standard number. The tests read replies with a decoder of their own, which checks the compression of every name.
- That the optional addresses are added when there's room. All three sections are also compared with a slow model, on generated zones that are nested or side by side, for every type and for DS and ANY.
- The socket loops, starting, stopping and SIGHUP. test/run.py runs the built server with 230,000 records, the largest messages, 16 callers at once, and damaged files of several megabytes.
- The limits on TCP callers, and that none can crash the server or hold up UDP. test/tcp.py runs it with 256 connections at once, with silent, trickling and half-closed ones and some that never read, and with floods from 600.
- That one address can't shut the others out of TCP. test/tcp.py keeps all the connections that one can get in use while another asks, and has a caller replace its 256 as fast as it can. IPv6 callers, and the exact shares, are only tested on a simulated network.
