#!/usr/bin/env python3
"""Runs the built server on real TCP connections: the largest messages, and slow or hostile callers."""
import os
import select
import signal
import socket
import struct
import time
from contextlib import ExitStack, contextmanager, suppress

from harness import (
    AXFR, FORMERR, NOERROR, NOTIMP, NSID, NXDOMAIN, ZONE_FILE, ZONE_HEAD, Summary, ask_udp, query,
    refusal, running, summary,
)

ESTABLISHED = 1


def write_zone():
    with open(ZONE_FILE, "w") as zone:
        zone.write(ZONE_HEAD + "@ NS ns\nns A 10.0.0.1\n")
        for name, count in [("pool", 80), ("big", 4062)]:
            zone.writelines(f"{name} A 10.1.{i // 256}.{i % 256}\n" for i in range(count))
        zone.writelines(f"c{i} CNAME c{i + 1}\n" for i in range(6000))


@contextmanager
def one_core():
    """Keeps this script, and any server that it starts, on the same core."""
    cores = os.sched_getaffinity(0)
    os.sched_setaffinity(0, {min(cores)})
    try:
        yield
    finally:
        os.sched_setaffinity(0, cores)


def framed(message):
    return struct.pack(">H", len(message)) + message


def connect(address, source="127.0.0.1"):
    caller = socket.create_connection(address, timeout=20, source_address=(source, 0))
    caller.setsockopt(socket.IPPROTO_TCP, socket.TCP_NODELAY, 1)
    return caller


def replies(caller):
    """Yields each reply, until the server closes the connection."""
    with caller.makefile("rb") as stream:
        while length := stream.read(2):
            yield stream.read(int.from_bytes(length, "big"))


def ask_on(caller, message):
    caller.sendall(framed(message))
    return next(replies(caller))


def ask_tcp(address, message, source="127.0.0.1"):
    with connect(address, source) as caller:
        return ask_on(caller, message)


def is_open(caller):
    """Whether the server has yet to close the connection. This reads none of its replies."""
    return caller.getsockopt(socket.IPPROTO_TCP, socket.TCP_INFO, 1)[0] == ESTABLISHED


def megabytes_used(server):
    with open(f"/proc/{server.pid}/statm") as sizes:
        return int(sizes.read().split()[1]) * os.sysconf("SC_PAGE_SIZE") >> 20


def check_prompt(ask, address):
    start = time.monotonic()
    assert ask(address, query("ns.lan"))[-4:] == bytes([10, 0, 0, 1])
    assert time.monotonic() - start < 1


def check_sizes(address):
    assert len(ask_udp(address, query("pool.lan"))) == 26
    assert len(ask_tcp(address, query("pool.lan"))) == 1306
    big = ask_tcp(address, query("big.lan"))
    assert (len(big), summary(big)) == (65_017, Summary(NOERROR, answers=4062))
    chain = summary(ask_tcp(address, query("c0.lan")))
    assert chain.code == NOERROR and chain.is_truncated

    # After the largest query, these begin with the bytes of an HTTP request and a TLS handshake.
    for size, id in [(65_535, 7), (0x4745, 0x5420), (0x1603, 0x0100)]:
        padded = query("ns.lan", id=id, edns_size=512, size=size)
        assert summary(ask_tcp(address, padded)) == Summary(NOERROR, answers=1, id=id)
    long_name = query("a." * 32_758 + "b")
    assert (len(long_name), summary(ask_tcp(address, long_name)).code) == (65_535, FORMERR)


def check_server_id():
    """The longest ID comes with the largest set, in reply to the largest queries."""
    text = bytes(32 + i % 95 for i in range(255))
    options = struct.pack(">3H", 259, NSID, 255) + text
    with running(options=["--id", text]) as (_, address):
        for ask, size, name in [(ask_udp, 4096, "ns.lan"), (ask_tcp, 65_535, "big.lan")]:
            plain = ask(address, query(name, edns_size=512, size=size))
            assert ask(address, query(name, edns_size=512, size=size, option=NSID)) == plain[:-2] + options

        # This chain fills the reply, which leaves no room for the ID.
        plain = ask_tcp(address, query("c0.lan", edns_size=512, size=100))
        assert ask_tcp(address, query("c0.lan", edns_size=512, size=100, option=NSID)) == plain

    assert refusal(options=["--id", b"caf\xe9"])[0] == 2


def check_half_close(address):
    messages = [
        query("ns.lan", id=1),
        b"",
        query("ns.lan", id=2, questions=2),
        query("lan", AXFR, id=3),
        query("nope.lan", id=4),
    ]
    stream = b"".join(map(framed, messages)) + framed(query("ns.lan"))[:13]
    for piece_size in [len(stream), 1]:
        with connect(address) as caller:
            for at in range(0, len(stream), piece_size):
                caller.sendall(stream[at : at + piece_size])
                time.sleep(0.002 if piece_size == 1 else 0)
            caller.shutdown(socket.SHUT_WR)
            received = list(replies(caller))
        codes = [(reply.id, reply.code) for reply in map(summary, received)]
        assert codes == [(1, NOERROR), (2, FORMERR), (3, NOTIMP), (4, NXDOMAIN)]
        assert received[0][-4:] == bytes([10, 0, 0, 1])

    # These replies are still waiting to be read when the server comes to the end of its input.
    for count in [10, 200]:
        with connect(address) as caller:
            caller.sendall(b"".join(framed(query("big.lan", id=i)) for i in range(count)) + b"\xff\xffa")
            caller.shutdown(socket.SHUT_WR)
            time.sleep(1)
            assert [(summary(r).id, len(r)) for r in replies(caller)] == [(i, 65_017) for i in range(count)]


def check_many_at_once(address):
    with ExitStack() as stack:
        callers = [stack.enter_context(connect(address)) for _ in range(256)]
        for _ in range(2):
            for i, caller in enumerate(callers):
                caller.sendall(framed(query("ns.lan", id=i)))
            for i, caller in enumerate(callers):
                reply = next(replies(caller))
                assert summary(reply) == Summary(NOERROR, answers=1, id=i)
                assert reply[-4:] == bytes([10, 0, 0, 1])


def check_replacing(address):
    """A caller that keeps 256 connections can close each and open another at once."""
    callers = [connect(address) for _ in range(256)]
    for _ in range(3):
        for i in range(256):
            callers[i].close()
            callers[i] = connect(address)
        assert all(ask_on(caller, query("ns.lan"))[-4:] == bytes([10, 0, 0, 1]) for caller in callers)
    for caller in callers:
        caller.close()


def check_crowding(address, message):
    """One address sends this every second, on all that it can get of 600 connections."""
    with ExitStack() as stack:
        callers = []
        for _ in range(600):
            with suppress(ConnectionError):
                callers.append(stack.enter_context(connect(address)))
                callers[-1].sendall(framed(message))
        for _ in range(10):
            time.sleep(1)
            for caller in callers:
                with suppress(ConnectionError):
                    caller.sendall(framed(message))
            reply = ask_tcp(address, query("pool.lan"), source="127.0.0.2")
            assert (len(reply), summary(reply)) == (1306, Summary(NOERROR, answers=80))
        assert sum(map(is_open, callers)) >= 256


def open_slow_callers(stack, address):
    silent, trickling, greedy = (
        [stack.enter_context(connect(address)) for _ in range(count)] for count in [200, 20, 20]
    )
    for caller in greedy:
        caller.sendall(framed(query("big.lan")) * 1000)
    return silent, trickling, greedy


def open_stalled_caller(stack, address):
    """Its one reply is too large for its own buffer, but fits in the server's."""
    caller = stack.enter_context(socket.socket())
    caller.setsockopt(socket.SOL_SOCKET, socket.SO_RCVBUF, 4096)
    caller.connect(address)
    caller.sendall(framed(query("big.lan")))
    return caller


def check_slow_callers(server, address):
    with ExitStack() as stack:
        start, megabytes = time.monotonic(), megabytes_used(server)
        silent, trickling, greedy = open_slow_callers(stack, address)
        deaf, slow_reader = (open_stalled_caller(stack, address) for _ in range(2))
        for second in range(10):
            time.sleep(max(start + second - time.monotonic(), 0))
            if second == 4:
                assert all(map(is_open, silent + trickling + greedy + [deaf]))
            if second == 7:
                assert not any(map(is_open, silent + trickling))
            for caller in trickling:
                with suppress(ConnectionError):
                    caller.send(framed(query("ns.lan"))[second : second + 1])
            for caller in [deaf, slow_reader]:
                with suppress(ConnectionError):
                    caller.send(framed(query("ns.lan")))
            assert slow_reader.recv(4096)
            check_prompt(ask_udp, address)
            check_prompt(ask_tcp, address)
            assert megabytes_used(server) < megabytes + 100  # The unread replies come to 1,300.

        # Their five seconds began when the system's buffers had filled.
        time.sleep(max(start + 10 - time.monotonic(), 0))
        assert not any(map(is_open, greedy + [deaf])) and is_open(slow_reader)


def check_flood(address, message):
    """More callers than the server takes send this message over and over, and read all they get."""
    with ExitStack() as stack:
        callers = [stack.enter_context(connect(address, f"127.0.1.{1 + i // 6}")) for i in range(600)]
        batch = framed(message) * (65_537 // len(framed(message)))
        unsent = {caller.fileno(): batch for caller in callers}
        poll = select.poll()
        for caller in callers:
            caller.setblocking(False)
            poll.register(caller)
        end = time.monotonic() + 2
        while time.monotonic() < end:
            for fd, _ in poll.poll(100):
                with suppress(BlockingIOError, ConnectionError):
                    unsent[fd] = unsent[fd][os.write(fd, unsent[fd]) :] or batch
                with suppress(BlockingIOError, ConnectionError):
                    os.read(fd, 1 << 20)
            check_prompt(ask_udp, address)


def check_restart():
    with ExitStack() as stack:
        with running(int(os.environ["PORT"])) as (_, address):
            _, trickling, _ = open_slow_callers(stack, address)
            for caller in trickling:
                caller.send(b"\0")
            time.sleep(1)
        with running(address[1]):
            check_prompt(ask_tcp, address)


def check_sighup():
    with open("tcp.log", "w") as log, running(log=log) as (server, address), connect(address) as caller:
        with open(ZONE_FILE, "a") as zone:
            zone.write("new A 10.0.0.7\n")
        for _ in range(3):
            server.send_signal(signal.SIGHUP)
            time.sleep(0.1)
        assert server.poll() is None
        check_prompt(ask_udp, address)
        check_prompt(ask_on, caller)
        assert summary(ask_udp(address, query("new.lan"))).code == NXDOMAIN
    with open("tcp.log") as log:
        assert "only read at the start, so a restart is needed" in log.read()


def check_port_taken():
    with socket.create_server(("127.0.0.1", 0)) as other:
        assert refusal(other.getsockname()[1])[0] == 1


write_zone()
with running() as (server, address):
    check_sizes(address)
    check_half_close(address)
    check_many_at_once(address)
    check_replacing(address)
    check_slow_callers(server, address)
for _ in range(3):  # A fresh server that shares its core falls behind the caller.
    with one_core(), running() as (_, address):
        check_replacing(address)
for message in [query("ns.lan"), b""]:
    with running() as (_, address):
        check_crowding(address, message)
for message in [b"", query("ns.lan"), query("c0.lan"), query("a." * 32_758 + "b")]:
    with running() as (_, address):
        check_flood(address, message)
check_server_id()
check_restart()
check_sighup()
check_port_taken()
