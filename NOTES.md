# Notes

## Open questions
- **Should the server also speak TCP?** SPEC.md says UDP, so it doesn't. A caller that gets a truncated reply usually tries again over TCP, and that will fail here. It has to ask again with a larger EDNS size, which many clients never do.
- **Is an alias whose target is missing "reported as nonexistent"?** The reply has the alias and the code NXDOMAIN, which by RFC 6604 is about the target. If the alias doesn't fit in the reply, the code is NOERROR, since it would seem to be about the alias.
- **Should a set that's too large for any reply stop the server from starting?** It loads without a word, and every query for it is truncated, since no reply has more than 4096 bytes. Such a set is also slow to load, as the time grows with the square of its size: 0.1 s for 10,000 records on one name, and 30 s for 160,000. Refusing it would end both. With TCP, sets of up to 64 KB could be sent.
- **Should a zone named `*` be refused?** A zone such as `*.lan` loads if it has no NS records of its own, but its records only answer for that very name. A missing name in `lan` gets that zone's own wildcard, or else an empty answer in place of NXDOMAIN. The alternative is to call it a mistake, as delegating a wildcard is.
- **Should records that an inner zone hides be a mistake?** If one file has `printer.lab.lan` and another holds the zone `lab.lan` without it, the name gets NXDOMAIN, and nothing says why. Refusing them would need an exception for the delegation and its addresses.
- **Should a name with unusual characters be a mistake?** DNS allows any byte, so all are accepted. A line that's "commented out" with `#` publishes a name that begins with `#`, and a pasted no-break space or an accented letter gives a name that callers won't ask for. The alternative is to require a `\DDD` escape for such bytes.

## Rules that must always hold
1. A name that exists is never reported as nonexistent, whatever type I ask for. It exists if it has records, or if a name below it does.
2. A wildcard never overrides a name that exists.
3. A reply is never larger than I said I can accept.
4. I never get part of a record set. If a required set is left out, the reply is marked truncated.
5. For a subdomain that I've delegated, the server refers callers onward, and never answers in its place.
6. No datagram, and no loop of aliases, can crash or hang the server.
7. A mistake in a zone file stops the server from starting, and I'm told where it is.

## Other rules
- A name outside every zone, or a class other than IN or ANY, is REFUSED.
- A zone transfer, a query for MAILA or MAILB, or any operation but a query, gets NOTIMP. A malformed query gets FORMERR, and a version of EDNS above 0 gets BADVERS.
- EDNS options are ignored, but one that's cut short makes the query malformed. Even an error has an OPT record, if one could be found in the query.
- A datagram over 4096 bytes gets no reply.
- The required sets are the answers, a negative answer's SOA, a referral's NS records, and the addresses of those servers that are inside the subdomain. Nothing is sent after the first that doesn't fit.
- The addresses of other NS, MX and SRV hosts are added if they fit, and leaving them out doesn't mark the reply truncated.
- ANY gets all of a name's sets. A query for ANY or CNAME gets an alias without following it.
- An alias that leads out of our zones ends the answer. A loop of aliases gets SERVFAIL, with each alias once.
- If one of our zones is inside another, the inner one answers for its names, and the outer one's records there are ignored. The names between the two exist. If the inner zone is itself named `*`, the outer one's wildcard of that name still covers the outer one's missing names.
- Names match in either case. The question is repeated exactly, and names from the files are sent in lower case, unless they point into the question.
- A record with no TTL takes `$TTL`'s, or else the last one stated. A set has the lowest TTL of its records, and a repeated record counts once.
- A zone file's lines end in LF or CR LF. A carriage return in the middle of a line is a mistake, and `\013` writes one in a string.
- Only one mistake is reported at a time. If a record is split over several lines, a mistake in its fields is reported at the first.
- The server won't start with a record outside its zone, a second SOA, a CNAME beside another record, NS records on a wildcard, or two files for one zone.
