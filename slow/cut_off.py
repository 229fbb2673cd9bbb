#!/usr/bin/env python3
"""Ends a device's connection while the built server has too little memory to announce it."""
import os
import sys
import time

sys.dont_write_bytecode = True
sys.path.append(os.path.join(os.path.dirname(__file__), "../test"))
from client import Device, an_owner_and_her_watchers, approve, large_presence, verb, watcher_names
from memory import fill_the_store, run_with_limit


def a_device_whose_statuses_fill_memory_is_gone_once_everyone_has_left():
    owner, watchers = an_owner_and_her_watchers("owner", watcher_names(950), are_available=True)
    bob = Device("bob")
    approve(owner, bob)
    try:
        for i in range(1500):
            owner.attempt(large_presence(i))
    except (AssertionError, OSError):  # She has been cut off.
        pass

    for device in [owner, bob, *watchers]:
        device.socket.close()
    time.sleep(90)
    bob = Device("bob", "desk")
    bob.send("<presence/>")
    assert bob.senders(1, "unavailable") == {"owner@center"}
    assert bob.senders(1) == {"bob@center/desk"}
    assert int(bob.ask("owner").get("seconds")) >= 60


def a_drop_that_takes_too_much_memory_is_announced_once_there_is_room():
    name, label = "o" * 1023, "r" * 1023
    owner, watchers = an_owner_and_her_watchers(
        name, watcher_names(950, size=1023), are_available=True, label=label, watcher_label=label
    )
    fillers = fill_the_store(ballast_count=0)
    owner.socket.close()
    time.sleep(30)
    for number, filler in enumerate(fillers):
        asked = range(number * 1000, number * 1000 + 1000)
        filler.carry_out(verb("unsubscribe", *(f"x{i}" for i in asked)))

    started = time.monotonic()
    for watcher in watchers:
        assert watcher.senders(1, "unavailable") == {f"{name}@center/{label}"}
    assert time.monotonic() - started < 10
    for watcher in watchers:
        assert watcher.ask(name).get("seconds") != "0"


run_with_limit("128M", a_device_whose_statuses_fill_memory_is_gone_once_everyone_has_left)
run_with_limit("128M", a_drop_that_takes_too_much_memory_is_announced_once_there_is_room)
