# Authoritative name server

A DNS server over UDP that answers from zone files, and never asks another server. It follows aliases within its zones, expands wildcards, and refers callers onward for delegated subdomains. Replies compress repeated names, and fit in 512 bytes, or in the size that the caller gives with EDNS, up to 4096.

## Running it

    stet build
    tmp/main --listen 127.0.0.1:5300 --zone zones/example.test.zone

Then point any DNS client at that address and port, and look up `www.example.test`. Repeat `--zone` for each file. The files are read once, so restart the server after you edit one. SIGTERM stops it.

It exits with 2 for a bad option or zone file, whose line it names, and with 1 if it can't listen.

It has no TCP, zone transfers, updates or DNSSEC. It answers anyone who can reach it, at any rate, so keep it on your own network.

## Zone files
They're in the usual format (RFC 1035), as in [the sample](zones/example.test.zone).
- Each file holds one zone, and its first record is that zone's SOA. Relative names and `@` need an `$ORIGIN` line.
- The types are A, AAAA, CNAME, MX, NS, PTR, SOA, SRV and TXT, in class IN. The directives are `$ORIGIN` and `$TTL`.
- NS records below the top of a zone delegate that subdomain, and hide the zone's other records there, except as addresses for name servers.

## What's proved
### Loading zones
- Reading a zone file always ends and never panics, whatever is in it. It gives a zone, or a mistake whose line is in the file. The server doesn't listen if it found a mistake, or two files for one zone. Finding the mistakes, and naming the very line, are only tested.
- Adding a record puts it in its name's one set of that type, which has the lowest of their TTLs, and keeps every other record. Its name and that name's ancestors then exist. It's refused exactly if it's outside the zone, is a second SOA, delegates a wildcard, or would put an alias beside another record.
- Adding a zone loses no name or record, and the names between an outer zone and an inner one exist.

### Answers
These hold for any zones, once they're loaded, and any query, once it's read. They're proved of the bytes that `responder.respond` returns, and the server sends no others. It sends each reply once, to the caller who asked. A truncated reply may lack the records that they mention.
- A name that exists is never reported as nonexistent. NXDOMAIN is only said of the name that was asked for, or of the target of the last alias in the reply, and only if the closest zone has neither that name nor a wildcard that covers it.
- A wildcard never overrides a name that exists. Each set in the answer section that's under such a name is that name's own. A missing name only gets the sets of the wildcard directly below its closest ancestor that exists.
- Aliases are followed until they reach an answer, a missing name, a delegation or the edge of our zones, or form a loop, which gets SERVFAIL. The answer section has those aliases and all the sets of the requested type at their end, once each, and nothing else.
- A negative answer has the SOA of the zone that gives it, with the lower of its TTL and its negative TTL.
- The answer section never has a set for a name that the closest zone delegates. A query for one gets a referral, and so does an alias that leads to one, except that the parent answers a DS query for the very top of the subdomain.
- A referral has the NS set of the delegation nearest the zone's top, and every address that the closest zone has for those servers that are inside the subdomain.
- Apart from the OPT record, the additional section only has addresses that the zones give to hosts that the reply's NS, MX or SRV records name. An address that a delegation hides is only given for a name server.

### Replies
- A reply is never larger than 512 bytes or the EDNS size that was read from the query, whichever is more, nor than 4096.
- After its header, a reply has the caller's own question, then exactly the records that the header counts. In all three sections they're whole sets, and each record's name, TTL and value read back as the zone has them. Every compression pointer leads backward to the right name.
- Unless it's marked truncated, a reply has all of its answer and authority sets, and the addresses that a referral needs.
- Working out the reply to a datagram always ends, and never panics. There's a reply unless the datagram is a response, or is shorter than a header. One that's over 4096 bytes is dropped before that.

The claims' terms are in src/rules.stet and src/wire.stet. The proofs that a job ends don't say how long it takes, and none covers running out of memory.

## What's only tested
- That a zone file's text gives the records that it says. The tests draw files in several layouts, with either line ending, with a faulty entry whose line has to be named, and with damaged bytes.
- Telling a well-formed query from a malformed one, reading its EDNS size, and which error an unsupported query gets. The proofs would allow FORMERR for every query, so the tests draw good ones as well as flawed ones.
- That a reply is truncated only when it has to be, that repeated names are compressed, and that each type and status has its standard number. The tests read replies with a decoder of their own, which checks the compression of every name.
- That the optional addresses are added when there's room. All three sections are also compared with a slow model, on generated zones that are nested or side by side, for every type and for DS and ANY.
- The socket loop, starting and stopping. test/run.py runs the built server with 230,000 records, the largest messages, 16 callers at once, and damaged files of several megabytes.
