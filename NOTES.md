# Notes

## Open questions
None.

## Rules that must always hold
1. A name that exists is never reported as nonexistent, whatever type I ask for. It exists if it has records, or if a name below it does.
2. A wildcard never overrides a name that exists.
3. A UDP reply is never larger than I said I can accept, and a TCP reply is never over 65,535 bytes.
4. I never get part of a record set. If a required set is left out, the reply is marked truncated.
5. For a subdomain that I've delegated, the server refers callers onward, and never answers in its place.
6. No message, and no loop of aliases, can crash or hang the server.
7. A mistake in a zone file stops the server from starting, and I'm told where it is.
8. If the server starts, I can fetch any set that it answers with, whole and never truncated, by asking over TCP for that name and type. A referral isn't such a set.
9. TCP and UDP never disagree. The TCP reply has every required set that the UDP reply has, and if that one wasn't truncated, the same code, flags, answers and authority.
10. No TCP caller, however slow or hostile, can crash the server, or stop it from answering over UDP.
11. A caller that doesn't ask for the server's ID is never told it, and gets the same bytes as from a server that has none, as fast.
12. Asking for the ID never changes the answer. I get the same code, flags and records as the same query gets without that option.
13. No one address can take all of the TCP connections. However many it opens and keeps in use, callers at other addresses are still answered.
14. If the server starts, a name has a byte outside printable ASCII only where I wrote `\DDD` for it.

## Other rules
- A name outside every zone, or a class other than IN or ANY, is REFUSED.
- A zone transfer, a query for MAILA or MAILB, or any operation but a query, gets NOTIMP. A malformed query gets FORMERR, and a version of EDNS above 0 gets BADVERS.
- EDNS options other than 3 are ignored, but any that's cut short makes the query malformed. Even an error has an OPT record, if one could be found in the query.
- A query asks for the ID by having option 3 anywhere among its options, with any data and any number of times. An OPT record that's misplaced, repeated or cut short asks for nothing.
- The ID comes as the reply's one option, with code 3, in any reply but FORMERR and BADVERS that has room for it. If it doesn't fit, it's left out, even over TCP.
- A datagram over 4096 bytes gets no reply. Nor does a response, or a message that's shorter than a header.
- Over TCP, a query's EDNS size doesn't limit its reply, though it still gets an OPT record, which gives our UDP size.
- A connection's replies come in the order of its queries. An error, or a message that gets no reply, leaves it open. A caller that closes its sending side still gets replies to all its whole queries.
- Names are compressed as far as pointers reach, which is a reply's first 16,384 bytes.
- The required sets are the answers, a negative answer's SOA, a referral's NS records, and the addresses of those servers that are inside the subdomain. Nothing is sent after the first that doesn't fit.
- A delegation whose servers' addresses won't fit even over TCP still loads, and its referral is marked truncated.
- The addresses of other NS, MX and SRV hosts are added if they fit, and leaving them out doesn't mark the reply truncated.
- ANY gets all of a name's sets. A query for ANY or CNAME gets an alias without following it.
- An alias to a missing name gets NXDOMAIN, which is about its target (RFC 6604). If the alias doesn't fit in the reply, the code is NOERROR.
- An alias that leads out of our zones ends the answer. A loop of aliases gets SERVFAIL, with each alias once.
- If one of our zones is inside another, the inner one answers for its names, and the outer one's records there are never served, though they're still checked for mistakes. The names between the two exist.
- A zone may be named `*`, and its records then answer only for that very name. The outer zone's wildcard of that name still covers the outer one's missing names.
- A name in a query may have any bytes, and names match in either case. The question is repeated exactly, and names from the files are sent in lower case, unless they point into the question.
- A record with no TTL takes `$TTL`'s, or else the last one stated. A set has the lowest TTL of its records, and a repeated record counts once, except that the same SOA written twice is a second SOA.
- A zone file's lines end in LF or CR LF. A carriage return in the middle of a line is a mistake, and `\013` writes one in a string.
- Only one mistake is reported at a time. If a record is split over several lines, a mistake in its fields is reported at the first.
- The server won't start with a record outside its zone, a second SOA, a CNAME beside another record, NS records on a wildcard, or two files for one zone.
- Nor will it start with a set of over 65,000 bytes, even a hidden one, and it names the line of the record that took the set over. Each record counts as 12 bytes and its value as it's sent, with any names in full.
