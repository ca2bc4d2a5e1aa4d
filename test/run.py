#!/usr/bin/env python3
"""Runs the built server on real sockets, with a large zone, the largest messages and many callers."""
import os
import random
import socket
import struct
import subprocess
from concurrent.futures import ThreadPoolExecutor

PORT = int(os.environ["PORT"])
HOSTS = 200_000
A, MX, TXT = 1, 15, 16
NOERROR, NXDOMAIN = 0, 3


def address_of(host):
    return bytes([10]) + host.to_bytes(3, "big")


def write_zone():
    with open("lan.zone", "w") as zone:
        zone.write("$ORIGIN lan.\n$TTL 60\n@ SOA ns admin 1 2 3 4 5\n")
        for i in range(HOSTS):
            zone.write(f"host{i}.floor{i % 100} A {socket.inet_ntoa(address_of(i))}\n")
        for i in range(10_000):
            zone.write(f"alias{i} CNAME alias{i + 1}\n")
        for i in range(1_800):  # Each of these sets is near the limit of 65,000 bytes.
            zone.write(f"mail MX 1 host{i}.floor{i % 100}\n")
            zone.write(f"lab NS ns{i}.lab\n")
        zone.write("full TXT" + f" {'x' * 255}" * 15 + f" {'x' * 206}\n")
        zone.write("huge TXT" + f" {'x' * 255}" * 253 + f" {'x' * 219}\n")
        zone.write("a." * 125 + "lan. A 10.0.0.1\n")


def query(name, type_code, padding=0):
    labels = b"".join(bytes([len(label)]) + label.encode() for label in name.split("."))
    question = labels + struct.pack(">BHH", 0, type_code, 1)
    options = struct.pack(">HH", 12, padding) + bytes(padding)
    opt = struct.pack(">BHHIH", 0, 41, 4096, 0, len(options)) + options
    return struct.pack(">6H", 7, 0, 1, 0, 0, 1) + question + opt


def connect():
    caller = socket.socket(socket.AF_INET, socket.SOCK_DGRAM)
    caller.settimeout(20)
    caller.connect(("127.0.0.1", PORT))
    return caller


def exchange(caller, datagram):
    caller.send(datagram)
    return caller.recv(65536)


def summary(reply):
    """Returns the reply's code, whether it's truncated, and its number of answers."""
    _, flags, _, answers = struct.unpack(">4H", reply[:8])
    return flags & 15, bool(flags & 0x200), answers


def check_extremes(caller):
    def ask(*question):
        return summary(exchange(caller, query(*question)))

    full = exchange(caller, query("full.lan", TXT))
    assert (len(full), summary(full)) == (4096, (NOERROR, False, 1))
    assert ask("huge.lan", TXT) == (NOERROR, True, 0)
    assert ask("mail.lan", MX) == (NOERROR, True, 0)
    assert ask("lab.lan", A) == (NOERROR, True, 0)
    assert ask("alias0.lan", A)[:2] == (NOERROR, True)
    assert ask("alias9900.lan", A) == (NXDOMAIN, False, 100)
    assert ask("a." * 125 + "lan", A) == (NOERROR, False, 1)
    assert ask("floor1.lan", A, 4096 - len(query("floor1.lan", A))) == (NOERROR, False, 0)


def send_damaged_queries(caller):
    rng = random.Random(1)
    for _ in range(5000):
        datagram = bytearray(query("host1.floor1.lan", A))
        for _ in range(3):
            datagram[rng.randrange(3, len(datagram))] = rng.randrange(256)
        assert exchange(caller, datagram)[:2] == datagram[:2]


def look_up_hosts(first):
    with connect() as caller:
        for i in range(first, HOSTS, 101):
            reply = exchange(caller, query(f"host{i}.floor{i % 100}.lan", A))
            assert summary(reply) == (NOERROR, False, 1)
            assert reply[-15:-11] == address_of(i)  # Only the OPT record follows it.


def check_damaged_files():
    with open("lan.zone", "rb") as zone:
        good = zone.read()
    head = b"$ORIGIN lan.\n$TTL 60\n@ SOA ns admin 1 2 3 4 5\n"
    for text, line in [
        (good + b"last A 10.0.0", good.count(b"\n") + 1),
        (good.replace(b"host0.floor0 A", b"host0.floor0 ( A"), 4),
        (head + b"a." * 2_000_000 + b" A 10.0.0.1", 4),
        (head + b"x TXT" + b' ""' * 1_000_000, 4),
        (head + b"".join(b"x AAAA ::%x:%x\n" % divmod(i, 65536) for i in range(160_000)), 2325),
        (head + b"x " + b"1s" * 2_000_000 + b"1 A 10.0.0.1", 4),
        (head + b"\n" * 4_000_000 + bytes(range(128, 256)), 4_000_004),
    ]:
        with open("bad.zone", "wb") as zone:
            zone.write(text)
        outcome = subprocess.run(command[:-1] + ["bad.zone"], capture_output=True, timeout=60)
        assert (outcome.returncode, outcome.stdout) == (2, b"")
        assert outcome.stderr.startswith(f"nameserver: bad.zone:{line}: ".encode()), outcome.stderr[:200]


write_zone()
command = [os.environ["PROGRAM"], "--listen", f"127.0.0.1:{PORT}", "--zone", "lan.zone"]
check_damaged_files()
server = subprocess.Popen(command, stdout=subprocess.PIPE, text=True)
try:
    assert server.stdout.readline() == f"listening on 127.0.0.1:{PORT}\n"
    with connect() as caller:
        check_extremes(caller)
        send_damaged_queries(caller)
    with ThreadPoolExecutor(16) as pool:
        list(pool.map(look_up_hosts, range(16)))

    second_copy = subprocess.run(command, capture_output=True, timeout=60)
    assert (second_copy.returncode, second_copy.stdout) == (1, b"")

    server.terminate()
    assert server.wait(10) == 0
finally:
    server.kill()
