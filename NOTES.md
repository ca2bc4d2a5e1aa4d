# Notes

## Open questions
None.

## Rules that must always hold
1. A name that exists is never reported as nonexistent, whatever type I ask for. It exists if it has records, or if a name below it does.
2. A wildcard never overrides a name that exists.
3. A UDP reply is never larger than I said I can accept, and a TCP reply is never over 65,535 bytes.
4. I never get part of a record set. If a required set is left out, the reply is marked truncated.
5. For a subdomain that I've delegated, the server refers callers onward, and never answers in its place.
6. No message, loop of aliases or TCP caller, however slow or hostile, can crash or hang the server, and no TCP caller can stop it from answering over UDP.
7. A mistake in a zone file stops the server from starting, and I'm told where it is. So if it starts, a name has a byte outside printable ASCII only where I wrote `\DDD` for it.
8. If the server starts, I can fetch any set that it answers with, whole and never truncated, by asking over TCP for that name and type. A referral isn't such a set.
9. TCP and UDP never disagree. The TCP reply has every required set that the UDP reply has, and if that one wasn't truncated, the same code, flags, answers and authority.
10. The server's ID never changes an answer. If I ask for it, I get the same code, flags and records as without asking. If I don't, I'm never told it, and get the same bytes as from a server that has none, as fast.
11. No one address can take all of the TCP connections. However many it opens and keeps in use, callers at other addresses are still answered.

## Other rules
### Queries
- A name outside every zone, or a class other than IN or ANY, is REFUSED.
- A zone transfer, a query for MAILA or MAILB, or any operation but a query, gets NOTIMP. A malformed query gets FORMERR, and a version of EDNS above 0 gets BADVERS. Even an error has an OPT record, if one could be found in the query.
- EDNS option 3 asks for the ID wherever it is among the options, with any data and any number of times, and the other options are ignored. An OPT record that's misplaced or repeated, or is cut short or has an option that is, makes the query malformed and asks for nothing.
- Over TCP, a query's EDNS size doesn't limit its reply, though it still gets an OPT record, which gives our UDP size.
- An error, or a message that gets no reply, leaves a connection open. A caller that closes its sending side still gets replies to all its whole queries.

### Replies
- Names match in either case, whatever bytes they have. The question is repeated exactly, and names from the files are sent in lower case, unless they point into the question.
- Names are compressed as far as pointers reach, which is a reply's first 16,384 bytes.
- The required sets are the answers, a negative answer's SOA, a referral's NS records, and the addresses of those servers that are inside the subdomain. Nothing is sent after the first that doesn't fit. The addresses of other NS, MX and SRV hosts are added if they fit, and leaving them out doesn't mark the reply truncated.
- ANY gets all of a name's sets. A query for ANY or CNAME gets an alias without following it.
- If an alias to a missing name doesn't fit in the reply, the code is NOERROR, since NXDOMAIN would seem to be about the alias.

### Zone files
- A zone may be named `*`, and its records then answer only for that very name. The outer zone's wildcard of that name still covers the outer one's missing names.
- A record with no TTL takes `$TTL`'s, or else the last one stated.
- A repeated record counts once, except that the same SOA written twice is a second SOA.
- Lines end in LF or CR LF. A carriage return in the middle of a line is a mistake, and `\013` writes one in a string.
- A mistake counts even in records that a delegation or an inner zone hides, and only one is reported at a time. A mistake in a record's fields is reported at the record's first line, and a set that's too large at the record that took it over.
