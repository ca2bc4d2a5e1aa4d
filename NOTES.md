# Notes

## Open questions
- **Should the server also speak TCP?** SPEC.md says UDP, so it doesn't. A caller that gets a truncated reply usually tries again over TCP, and that will fail here. It has to ask again with a larger EDNS size.
- **Is an alias whose target is missing "reported as nonexistent"?** The reply has the alias and the code NXDOMAIN, which by RFC 6604 is about the target. If the alias doesn't fit in the reply, the code is NOERROR, since it would seem to be about the alias.

## Rules that must always hold
1. A name that exists is never reported as nonexistent, whatever type I ask for. It exists if it has records, or if a name below it does.
2. A wildcard never overrides a name that exists.
3. A reply is never larger than I said I can accept.
4. I never get part of a record set. If a required set is left out, the reply is marked truncated.
5. For a subdomain that I've delegated, the server refers callers onward, and never answers in its place.
6. No datagram, and no loop of aliases, can crash or hang the server.
7. A mistake in a zone file stops the server from starting, and I'm told where it is.
