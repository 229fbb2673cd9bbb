#!/usr/bin/env python3
"""Drops a crowd who all watch each other, on a built server whose memory they nearly fill."""
import os
import random
import selectors
import signal
import socket
import struct
import sys
import time

sys.dont_write_bytecode = True
sys.path.append(os.path.join(os.path.dirname(__file__), "../test"))
from client import Device, last_seen_question, run, running, stop, verb

NAMES = [f"v{i}" for i in range(610)]


def everyone_approves_everyone():
    devices = [Device(name) for name in NAMES]
    for kind in ["subscribe", "subscribed"]:
        for name, device in zip(NAMES, devices):
            others = (other for other in NAMES if other != name)
            device.send(verb(kind, *others))
        for device in devices:
            device.socket.settimeout(300)
            device.sync()


def the_crowd_arrives():
    """Returns their devices, which have read all that they were sent."""
    crowd, sockets = [], selectors.DefaultSelector()
    for name in NAMES:
        crowd.append(Device(name))
        crowd[-1].carry_out("<presence/>")
        sockets.register(crowd[-1].socket, selectors.EVENT_READ)
        while ready := sockets.select(1 if name == NAMES[-1] else 0):
            for key, _ in ready:
                assert key.fileobj.recv(1 << 16)
    return crowd


def cpu_seconds():
    with open(f"/proc/{server.pid}/stat") as stat:
        return sum(map(int, stat.read().split()[13:15])) / os.sysconf("SC_CLK_TCK")


def assert_all_are_gone_within_a_minute(desk, names):
    started = time.monotonic()
    for name in names:
        while True:
            assert time.monotonic() - started < 60, f"{name} has no record"
            desk.send(last_seen_question(name))
            if (answer := desk.next()).get("type") == "result" and answer[0].get("seconds") != "0":
                break
            time.sleep(0.2)

    Device("newcomer").sync()
    time.sleep(2)
    before = cpu_seconds()
    time.sleep(2)
    assert cpu_seconds() - before < 0.5
    assert time.monotonic() - started < 60


def the_whole_crowd_drops_together():
    crowd, desk = the_crowd_arrives(), Device("v0", "desk")
    for device in crowd:
        device.socket.close()
    assert_all_are_gone_within_a_minute(desk, NAMES)


def any_crowd_ends_its_connections_at_the_same_instant():
    """Draws who leaves, and how. The rest stay, and stop reading."""
    crowd, desk = the_crowd_arrives(), Device("v0", "desk")
    leavers = draw.sample(range(len(NAMES)), next(sizes))
    server.send_signal(signal.SIGSTOP)
    for i in leavers:
        crowd[i].send(draw.choice(["", "</stream:stream>", "<>", "<presence"]))
        if draw.random() < 0.5:  # This makes the close a reset.
            crowd[i].socket.setsockopt(socket.SOL_SOCKET, socket.SO_LINGER, struct.pack("ii", 1, 0))
        crowd[i].socket.close()
    server.send_signal(signal.SIGCONT)
    assert_all_are_gone_within_a_minute(desk, [NAMES[i] for i in leavers])


draw, sizes = random.Random(1), iter([610, 550, 300])
with running() as server:
    run(everyone_approves_everyone)
    stop(server)

drawn = [any_crowd_ends_its_connections_at_the_same_instant] * 3
for check in [the_whole_crowd_drops_together, *drawn]:
    with running(STET_MEMORY="128M") as server:
        run(check)
        stop(server)
