"""Starts the built server and calls it, for the scripts in this folder."""
import os
import socket
import struct
import subprocess
from collections import namedtuple
from contextlib import contextmanager

A, MX, TXT, OPT, AXFR = 1, 15, 16, 41, 252
NOERROR, FORMERR, NXDOMAIN, NOTIMP = 0, 1, 3, 4
NSID, PADDING = 3, 12

ZONE_HEAD = "$ORIGIN lan.\n$TTL 60\n@ SOA ns admin 1 2 3 4 5\n"
ZONE_FILE = "lan.zone"  # Each script starts in a folder of its own, and writes this there.


def command(port=0, options=(), zone=ZONE_FILE):
    return [os.environ["PROGRAM"], "--listen", f"127.0.0.1:{port}", "--zone", zone, *options]


@contextmanager
def running(port=0, options=(), log=None):
    """Gives a server and its address. Afterward, SIGTERM has to stop it within three seconds."""
    server = subprocess.Popen(command(port, options), stdout=subprocess.PIPE, stderr=log, text=True)
    try:
        line = server.stdout.readline()
        port = port or int(line.rpartition(":")[2])
        assert line == f"listening on 127.0.0.1:{port}\n", line
        yield server, ("127.0.0.1", port)
        server.terminate()
        assert server.wait(3) == 0
        assert server.stdout.read() == ""
    finally:
        server.kill()


def refusal(port=0, options=(), zone=ZONE_FILE):
    """Runs a server that mustn't start, and returns its exit code and its complaint."""
    outcome = subprocess.run(command(port, options, zone), capture_output=True, timeout=60)
    assert outcome.stdout == b""
    return outcome.returncode, outcome.stderr


def query(name, type_code=A, id=7, questions=1, edns_size=None, option=PADDING, size=None):
    """With `edns_size`, the query has one option, whose zeros fill it out to any `size` given."""
    labels = b"".join(bytes([len(label)]) + label.encode() for label in name.split("."))
    question = labels + struct.pack(">BHH", 0, type_code, 1)
    start = struct.pack(">6H", id, 0, questions, 0, 0, 1 if edns_size else 0) + question * questions
    if not edns_size:
        return start

    def opt(zeros):
        options = struct.pack(">HH", option, zeros) + bytes(zeros)
        return struct.pack(">BHHIH", 0, OPT, edns_size, 0, len(options)) + options

    return start + opt(size - len(start + opt(0)) if size else 0)


Summary = namedtuple("Summary", "code is_truncated answers id", defaults=[False, 0, 7])


def summary(reply):
    id, flags, _, answers = struct.unpack(">4H", reply[:8])
    return Summary(flags & 15, bool(flags & 0x200), answers, id)


def connect_udp(address):
    caller = socket.socket(socket.AF_INET, socket.SOCK_DGRAM)
    caller.settimeout(20)
    caller.connect(address)
    return caller


def exchange(caller, datagram):
    caller.send(datagram)
    return caller.recv(65536)


def ask_udp(address, datagram):
    with connect_udp(address) as caller:
        return exchange(caller, datagram)
