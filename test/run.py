#!/usr/bin/env python3
"""Runs the built server on real sockets, with a large zone, the largest messages and many callers."""
import os
import random
import socket
from concurrent.futures import ThreadPoolExecutor

from harness import (
    MX, NOERROR, NXDOMAIN, TXT, ZONE_FILE, ZONE_HEAD, Summary, connect_udp, exchange, query, refusal,
    running, summary,
)

PORT = int(os.environ["PORT"])
HOSTS = 200_000
UDP_SIZE = 4096


def address_of(host):
    return bytes([10]) + host.to_bytes(3, "big")


def write_zone():
    with open(ZONE_FILE, "w") as zone:
        zone.write(ZONE_HEAD)
        for i in range(HOSTS):
            zone.write(f"host{i}.floor{i % 100} A {socket.inet_ntoa(address_of(i))}\n")
        for i in range(10_000):
            zone.write(f"alias{i} CNAME alias{i + 1}\n")
        for i in range(1_800):  # Each of these sets is near the limit of 65,000 bytes.
            zone.write(f"mail MX 1 host{i}.floor{i % 100}\n")
            zone.write(f"lab NS ns{i}.lab\n")
        zone.write("full TXT" + f" {'x' * 255}" * 15 + f" {'x' * 206}\n")
        zone.write("huge TXT" + f" {'x' * 255}" * 253 + f" {'x' * 219}\n")
        zone.write("a." * 125 + "lan. A 10.0.0.1\n")


def check_extremes(caller):
    def ask(*question, size=None):
        return summary(exchange(caller, query(*question, edns_size=UDP_SIZE, size=size)))

    full = exchange(caller, query("full.lan", TXT, edns_size=UDP_SIZE))
    assert (len(full), summary(full)) == (4096, Summary(NOERROR, answers=1))
    assert ask("huge.lan", TXT) == Summary(NOERROR, is_truncated=True)
    assert ask("mail.lan", MX) == Summary(NOERROR, is_truncated=True)
    assert ask("lab.lan") == Summary(NOERROR, is_truncated=True)
    chain = ask("alias0.lan")
    assert chain.code == NOERROR and chain.is_truncated
    assert ask("alias9900.lan") == Summary(NXDOMAIN, answers=100)
    assert ask("a." * 125 + "lan") == Summary(NOERROR, answers=1)
    assert ask("floor1.lan", size=4096) == Summary(NOERROR)


def send_damaged_queries(caller):
    rng = random.Random(1)
    for _ in range(5000):
        datagram = bytearray(query("host1.floor1.lan", edns_size=UDP_SIZE))
        for _ in range(3):
            datagram[rng.randrange(3, len(datagram))] = rng.randrange(256)
        assert exchange(caller, datagram)[:2] == datagram[:2]


def look_up_hosts(address, first):
    with connect_udp(address) as caller:
        for i in range(first, HOSTS, 101):
            reply = exchange(caller, query(f"host{i}.floor{i % 100}.lan", edns_size=UDP_SIZE))
            assert summary(reply) == Summary(NOERROR, answers=1)
            assert reply[-15:-11] == address_of(i)  # Only the OPT record follows it.


def check_damaged_files():
    with open(ZONE_FILE, "rb") as zone:
        good = zone.read()
    head = ZONE_HEAD.encode()
    for text, line in [
        (good + b"last A 10.0.0", good.count(b"\n") + 1),
        (good.replace(b"host0.floor0 A", b"host0.floor0 ( A"), 4),
        (head + b"a." * 2_000_000 + b" A 10.0.0.1", 4),
        (head + b"x TXT" + b' ""' * 1_000_000, 4),
        (head + b"".join(b"x AAAA ::%x:%x\n" % divmod(i, 65536) for i in range(160_000)), 2325),
        (head + b"x " + b"1s" * 2_000_000 + b"1 A 10.0.0.1", 4),
        (head + b"\n" * 4_000_000 + bytes(range(128, 256)), 4_000_004),
    ]:
        with open("bad.zone", "wb") as zone:
            zone.write(text)
        code, complaint = refusal(PORT, zone="bad.zone")
        assert code == 2 and complaint.startswith(f"nameserver: bad.zone:{line}: ".encode()), complaint[:200]


write_zone()
check_damaged_files()
with running(PORT) as (_, address):
    with connect_udp(address) as caller:
        check_extremes(caller)
        send_damaged_queries(caller)
    with ThreadPoolExecutor(16) as pool:
        list(pool.map(lambda first: look_up_hosts(address, first), range(16)))
    assert refusal(PORT)[0] == 1  # A second copy can't have the port.
