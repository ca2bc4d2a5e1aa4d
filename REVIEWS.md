# Reviews

## 2027-01-06, at 37bf1fc
**No bug was found.**

### What was tried
All of it ran against the built server, with a client and a model that were written for this review.
- **Answers.** 60,000 queries on 400 drawn groups of nested zones, with wildcards, aliases, loops, delegations and a root zone, got the model's code, authoritative flag, answers and authority. UDP agreed with TCP, and kept to its size.
- **The ID.** Each of those queries was repeated with option 3, and its reply differed only by the ID. Odd IDs, such as a space, `--help` and 255 letters, came back exactly. 40,000 damaged queries got the same well-formed reply over UDP and TCP.
- **Zone files.** About 60 odd entries, with escapes, quotes, parentheses, forms of address and numbers at their limits. A file that's doubled, empty, piped, cut short or replaced while in use. A million records loaded in 1 s, and 20,000 zones in 4 s. The largest A, PTR, NS, MX and SRV sets came whole over TCP, even with hosts of 120 labels.
- **Callers.** Slow and half-closed readers, split messages, 300,000 queries on one connection, 512 busy connections with 1,024 descriptors, a port that's taken, and floods over each transport. A TCP flood held up UDP for 0.24 s at most, and SIGTERM stopped a flooded server within 1.2 s.

### For the owner to decide
Each of these was seen, and could hurt a user. None is counted as a bug, since it's documented, is a fair choice, or is the server library's way. The zone is `lan`, and the ID is `ns-east`.

1. **A nearly full reply has no ID,** though the ticket wants it in every reply. With 29 addresses for `pools.lan` and an EDNS size of 512, the reply has 502 bytes and looks like one from a server without `--id`. This is the open question in NOTES.md.
2. **One caller can deny TCP to the rest,** who then can't get past a truncated reply.
   - Once it holds 512 connections that have each sent a message, even an empty one, callers from other addresses are turned away. They're turned away too if just one of the 512 has been silent since it opened, for under five seconds, though README.md says that such a connection is replaced.
   - With 400 connections asking for a chain of 6,000 aliases, a plain TCP query from the same address took 10 to 14 s.
3. **Some damaged or unsupported zone text loads without a warning.**
   - `web A 10.0.0.123`, at the end of a file that's cut short by two bytes, is served as 10.0.0.12.
   - A pasted no-break space after `web` becomes part of the name, so `web.lan` gets NXDOMAIN. So does a byte order mark or a NUL before a name in the middle of a file.
   - `x TXT \# 4 03616263` is RFC 3597's way to write `"abc"`. It's served as the three strings `#`, `4` and `03616263`. An A record in that form is refused.
4. **An inner zone hides the outer one's records without a warning.** With `a.lab A 10.0.0.9` in `lan`, and a zone `lab.lan` that lacks that name, `a.lab.lan` gets NXDOMAIN.
5. **A slow but steady reader can be cut off.** One that asked for five replies of 65 KB, and read 20 KB a second, was reset after 195 KB. At 50 KB a second, a reader got all of twenty. README.md warns of this.
6. **Some replies are truncated even over TCP.** With 4,062 addresses for a name, a query that reaches it through 41 aliases gets none of them, and ANY leaves out the name's 768 bytes of TXT. A referral to two servers with 3,000 addresses each has only the first's, as the ticket has settled.
7. **Names with many labels are costly.** An IPv6 reverse zone of 50,000 scattered addresses is a file of 2.4 MB, and took 830 MB to load. One reply with 245 hosts of 120 labels took 23 MB to work out, where README.md allows a connection a few hundred kilobytes. A chain of 6,000 aliases with such names took 1.9 GB to load, and 13 s for one TCP query.
8. **SIGHUP kills the server,** with no message. Other name servers take it as a request to reload their zones.
9. **Asking for the ID can lose a reply,** if it takes a datagram over 4096 bytes. A padded query of 4096 is answered, and with option 3 it gets nothing.
