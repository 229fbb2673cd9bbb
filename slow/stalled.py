#!/usr/bin/env python3
"""Has the built server disconnect a device for not reading, which takes a minute."""
import os
import sys
import time

sys.dont_write_bytecode = True
sys.path.append(os.path.join(os.path.dirname(__file__), "../test"))
from client import (
    GET_ROSTER, Device, an_owner_and_her_watchers, large_presence, run, running, verb,
    watcher_names,
)


def its_cancellations_are_carried_out_even_if_one_was_begun_before_the_stall():
    names = watcher_names(1000)
    phone, _watchers = an_owner_and_her_watchers("ann", names)
    text = verb("unsubscribed", *names)
    phone.send(text[:20])

    # The kernel may take a little more at any time, so have the server start on a long backlog.
    laptop = Device("ann", "laptop")
    for i in range(800):
        laptop.carry_out(large_presence(i))
    for _ in range(100):
        phone.next()
    time.sleep(1)
    phone.send(text[20:])

    started = time.monotonic()
    laptop.socket.settimeout(180)
    assert laptop.senders(1, "unavailable") == {"ann@center/phone"}
    assert time.monotonic() - started > 50
    laptop.send(GET_ROSTER)
    assert [item.get("subscription") for item in laptop.next()[0]] == ["none"] * len(names)


with running():
    run(its_cancellations_are_carried_out_even_if_one_was_begun_before_the_stall)
