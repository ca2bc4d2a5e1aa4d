# Authoritative name server

A DNS server over UDP that answers from zone files, and never asks another server. It follows aliases within its zones, expands wildcards, and refers callers onward for delegated subdomains. Replies compress repeated names, and fit in 512 bytes, or in the size that the caller gives with EDNS, up to 4096.

## Running it

    stet build
    tmp/main --listen 127.0.0.1:5300 --zone zones/example.test.zone

Then point any DNS client at that address and port, and look up `www.example.test`. Repeat `--zone` for each file. The files are read once, so restart the server after you edit one. SIGTERM stops it.

It exits with 2 for a bad option or zone file, whose line it names, and with 1 if it can't listen.

It has no TCP, zone transfers, updates or DNSSEC. It answers anyone who can reach it, at any rate, so keep it on your own network.

## Zone files
They're in the usual format (RFC 1035), as in [the sample](zones/example.test.zone).
- Each file holds one zone, and its first record is that zone's SOA. Relative names and `@` need an `$ORIGIN` line.
- The types are A, AAAA, CNAME, MX, NS, PTR, SOA, SRV and TXT, in class IN. The directives are `$ORIGIN` and `$TTL`.
- NS records below the top of a zone delegate that subdomain, and hide the zone's other records there, except as addresses for name servers.

## What's proved
These hold for any zones, once they're loaded, and any query, once it's read.
- A name that exists is never reported as nonexistent. NXDOMAIN is only said of the name that was asked for, or of the target of the last alias in the reply, and only if the closest zone doesn't have that name. Adding a record makes its name and that name's ancestors exist.
- A wildcard never overrides a name that exists. Each set in the answer section that's under such a name is that name's own, and its set of the requested type is always among those chosen, unless it's delegated.
- The answer section never has a set for a delegated name, and a query for one gets a referral. The referral isn't proved for DS queries, since the parent answers those itself at the top of the subdomain.
- A reply is never larger than 512 bytes or the caller's EDNS size, whichever is more.
- A reply's header counts only whole sets in the answer and authority sections. Unless it's marked truncated, it counts all of those sets, and at least as many additional records as a referral needs.
- Working out the reply to a datagram always ends, and never panics. There's a reply unless the datagram is a response, or is shorter than a header.

## What's only tested
- Reading zone files and queries, and reporting their mistakes.
- That the bytes of each record, with its compressed names, say what the zone does, and that a reply is truncated only when it has to be. The tests read replies with a decoder of their own.
- That wildcards are expanded and aliases followed to the end, which is compared with a slow model on generated zones.
- Which addresses go in the additional section, and the names between an outer zone and an inner one.
- The socket loop, starting and stopping. test/run.py runs the built server with 230,000 records, the largest messages and 16 callers at once.
