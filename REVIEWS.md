# Reviews

## 2027-01-06, at 37bf1fc
**No bug was found.**

### What was tried
All of it ran against the built server, with a client and a model that were written for this review.
- **Answers.** 60,000 queries on 400 drawn groups of nested zones, with wildcards, aliases, loops, delegations and a root zone, got the model's code, authoritative flag, answers and authority. UDP agreed with TCP, and kept to its size.
- **The ID.** Each of those queries was repeated with option 3, and its reply differed only by the ID. Odd IDs, such as a space, `--help` and 255 letters, came back exactly. 40,000 damaged queries got the same well-formed reply over UDP and TCP.
- **Zone files.** About 60 odd entries, with escapes, quotes, parentheses, forms of address and numbers at their limits. A file that's doubled, empty, piped, cut short or replaced while in use. A million records loaded in 1 s, and 20,000 zones in 4 s. The largest A, PTR, NS, MX and SRV sets came whole over TCP, even with hosts of 120 labels.
- **Callers.** Slow and half-closed readers, split messages, 300,000 queries on one connection, 512 busy connections with 1,024 descriptors, a port that's taken, and floods over each transport. A TCP flood held up UDP for 0.24 s at most, and SIGTERM stopped a flooded server within 1.2 s.

### For the owner to decide
Each of these was seen, and could hurt a user. None is counted as a bug, since it's documented, is a fair choice, or is the server library's way. The zone is `lan`, and the ID is `ns-east`.

1. **A nearly full reply has no ID,** though the ticket wants it in every reply. With 29 addresses for `pools.lan` and an EDNS size of 512, the reply has 502 bytes and looks like one from a server without `--id`. This is the open question in NOTES.md.
2. **One caller can deny TCP to the rest,** who then can't get past a truncated reply.
   - Once it holds 512 connections that have each sent a message, even an empty one, callers from other addresses are turned away. They're turned away too if just one of the 512 has been silent since it opened, for under five seconds, though README.md says that such a connection is replaced.
   - With 400 connections asking for a chain of 6,000 aliases, a plain TCP query from the same address took 10 to 14 s.
3. **Some damaged or unsupported zone text loads without a warning.**
   - `web A 10.0.0.123`, at the end of a file that's cut short by two bytes, is served as 10.0.0.12.
   - A pasted no-break space after `web` becomes part of the name, so `web.lan` gets NXDOMAIN. So does a byte order mark or a NUL before a name in the middle of a file.
   - `x TXT \# 4 03616263` is RFC 3597's way to write `"abc"`. It's served as the three strings `#`, `4` and `03616263`. An A record in that form is refused.
4. **An inner zone hides the outer one's records without a warning.** With `a.lab A 10.0.0.9` in `lan`, and a zone `lab.lan` that lacks that name, `a.lab.lan` gets NXDOMAIN.
5. **A slow but steady reader can be cut off.** One that asked for five replies of 65 KB, and read 20 KB a second, was reset after 195 KB. At 50 KB a second, a reader got all of twenty. README.md warns of this.
6. **Some replies are truncated even over TCP.** With 4,062 addresses for a name, a query that reaches it through 41 aliases gets none of them, and ANY leaves out the name's 768 bytes of TXT. A referral to two servers with 3,000 addresses each has only the first's, as the ticket has settled.
7. **Names with many labels are costly.** An IPv6 reverse zone of 50,000 scattered addresses is a file of 2.4 MB, and took 830 MB to load. One reply with 245 hosts of 120 labels took 23 MB to work out, where README.md allows a connection a few hundred kilobytes. A chain of 6,000 aliases with such names took 1.9 GB to load, and 13 s for one TCP query.
8. **SIGHUP kills the server,** with no message. Other name servers take it as a request to reload their zones.
9. **Asking for the ID can lose a reply,** if it takes a datagram over 4096 bytes. A padded query of 4096 is answered, and with option 3 it gets nothing.

## 2027-01-06, at aa3218d
**No bug was found.** The code is the same as in the review above, so this one looked where that didn't.

### What was tried
All of it ran against the built server, on loopback addresses.
- **Real resolvers.** About 25 lookups each with Go's, Node's (c-ares) and glibc's: aliases, wildcards, referrals, reverse names, and sets of up to 4,062 addresses or 1,000 SRV records, which they had to fetch over TCP. All read the replies rightly, except in item 6 below.
- **The edge of each size.** In 6,030 pairs of a name and a size around 512, 1232 and 4096 bytes, a reply was truncated just when it didn't fit, and had the ID just when there was room. The same went for 65,535 bytes over TCP. A caller that didn't ask was served as fast with `--id` as without.
- **Zone files.** About 50 more, with common slips, relative origins, wildcards that are aliases or only have names below them, and odd glue. Also UTF-16, odd file names, links and a loop of links.
- **TCP's clock.** Messages that begin late, overlap, or straddle the five seconds. Three million queries in 12 s on one connection all came back in order. 40,000 reset connections leaked no descriptors, and left the server at 13 MB or less. 512 callers that sent the largest queries and never read took 109 MB.
- **The process.** `[::1]`, `localhost`, 8 to 1,024 descriptors, closed standard streams, a freeze of 35 s, and SIGTERM just after starting. With 500 busy connections, even on one core, UDP was answered within 0.03 s, SIGTERM took 0.6 s, and a new server started on the port.

Listening on every interface, and running under a memory limit, still haven't been tried.

### For the owner to decide
Each of these was seen, and none is counted as a bug. The zone is `lan`. The nine items above still stand.

1. **A delegation that can't be followed loads without a warning.** With `lab NS s.lab` and no address for `s.lab`, the referral has no address and isn't marked truncated. The same happens if the address is in the file, but an inner zone that lacks it hides it. A zone with no NS records of its own loads too.
2. **Some common slips are valid zone text, so they load too,** though rule 7 might lead you to expect a warning.
   - Without its last dot, `x CNAME web.lan` leads to `web.lan.lan`, and gets NXDOMAIN.
   - `lab NS 10.0.0.2` names the host `10.0.0.2.lan`, and so does an address in an MX record.
   - Without quotes, `x TXT v=DKIM1; k=rsa; p=abc` is served as `v=DKIM1`.
3. **An inner zone takes names from the outer one's wildcard.** With `* A 10.0.0.9` in `lan`, adding the zone `a.b.lan` turns `x.b.lan` to NXDOMAIN. That follows from NOTES.md, since `b.lan` then exists.
4. **Loading time grows with the square of the number of zones, and of a set's size.** 4,096 small zones took 0.2 s, 16,384 took 3 s, and 65,536 took 50 s, which is one for each /24 of 10.0.0.0/8. A million addresses in sets of 4,000 took 11 s. A restart answers nobody for that long.
5. **One caller's UDP flood makes the rest lose queries.** README.md says that there's no limit on rate. TCP was still answered at once.
6. **Go's resolver can't read a reply whose names are nested very deeply.** For 14 MX records on one name, with the hosts `m`, `a.m`, `a.a.m` and so on, it says "cannot unmarshal DNS message". Nine such hosts work. The reply is legal, and the other two resolvers read it.
7. **A second `--listen` replaces the first without a warning,** though `--zone` can be repeated. Given two addresses, the server only answers on the last. The same goes for `--id`.
8. **Two lines of NOTES.md say more than the server does.** It refuses to start on these, and names the line.
   - "A repeated record counts once", but the same SOA written twice is a second SOA. A saved zone transfer ends that way.
   - Records that an inner zone hides "aren't a mistake", but a hidden CNAME beside another record is one.
