#!/usr/bin/env python3
"""Changes parting words on the built server, with its memory short."""
import itertools
import random
import sys
import time
from concurrent.futures import ThreadPoolExecutor

sys.dont_write_bytecode = True
from client import (
    GET_ROSTER, Device, an_owner_and_her_watchers, approve, large_presence, sign_off, verb,
    watcher_names,
)
from memory import assert_memory_is_short, fill_the_store_but_leave_room_to_connect, run_with_limit


def words_change_once_a_second_and_stop_nobody_else():
    owner, watchers = an_owner_and_her_watchers("owner", watcher_names(300), are_available=True)
    owner.carry_out(sign_off("Home"))
    reader, cy = watchers[0], Device("cy")
    reader.senders(1, "unavailable")
    others = [Device("owner", f"other{i}") for i in range(14)]

    ballast = fill_the_store_but_leave_room_to_connect()
    refused = ["internal-server-error"]
    assert owner.refusals(sign_off("Back at 3") + sign_off("Back at 4")) == refused
    changed_by = time.monotonic()
    laptop = Device("owner", "laptop")
    assert laptop.refusals(sign_off("Tomorrow")) == refused
    assert reader.next()[0].text == reader.ask("owner").text == "Back at 3"
    time.sleep(max(changed_by + 1.1 - time.monotonic(), 0))
    started = time.monotonic()
    laptop.carry_out(sign_off("Tomorrow"))
    assert reader.next()[0].text == "Tomorrow"

    # The other watchers read none of this.
    def flood(device):
        words = [f"{next(numbers)} ".ljust(200, "&") for _ in range(60)]
        return device.refusals("".join(sign_off(f"<![CDATA[{each}]]>") for each in words))

    devices, numbers, accepted = [owner, laptop, *others], itertools.count(), 0
    with ThreadPoolExecutor(len(devices)) as pool:
        for _ in range(10):
            floods = pool.map(flood, devices)
            for _ in range(5):
                cy.carry_out(GET_ROSTER)
                time.sleep(0.2)
            refusals = sum(floods, [])
            assert set(refusals) == set(refused)
            accepted += 60 * len(devices) - len(refusals)

    assert 5 <= accepted <= time.monotonic() - started
    assert reader.senders(accepted, "unavailable") == {"owner@center"}
    reader.sync()
    Device("w0", "desk").carry_out(GET_ROSTER)
    reader.carry_out(verb("unsubscribe", "owner"))
    assert_memory_is_short(ballast[0])


def no_flood_of_words_stops_others_from_reading_canceling_or_leaving():
    """The watchers have long names and are behind, so each change takes much and keeps it."""
    owner, _watchers = an_owner_and_her_watchers(
        "owner", watcher_names(300, size=500), are_available=True, watcher_label="r" * 500
    )
    cy, friends = Device("cy"), [Device(f"friend{i}") for i in range(10)]
    cy.carry_out("<presence/>")
    for friend in friends:
        approve(friend, cy)
        friend.carry_out("<presence/>")
    for i in range(32):
        owner.carry_out(large_presence(i))
    owner.carry_out(sign_off("Home"))
    _ballast = fill_the_store_but_leave_room_to_connect()
    ends_at = time.monotonic() + len(friends)

    def flood(number):
        """Draws how many changes to send, and whether to reconnect or pause before the next."""
        draw, device = random.Random(number), None
        while time.monotonic() < ends_at:
            try:
                if device is None or draw.random() < number / 15:
                    device = Device("owner", f"other{number}")
                count = draw.choice([1, 2, 60])
                device.attempt("".join(sign_off(draw.random()) for _ in range(count)))
            except (AssertionError, OSError):  # Her own connections may be refused or cut off.
                device = None
            time.sleep(draw.choice([0, 0.01, 0.3]))

    with ThreadPoolExecutor(15) as pool:
        floods = pool.map(flood, range(15))
        for i, friend in enumerate(friends):
            for _ in range(5):
                cy.carry_out(GET_ROSTER)
                time.sleep(0.2)
            if i % 2:
                friend.socket.close()
            else:
                friend.carry_out(verb("unsubscribed", "cy"))
            while (stanza := cy.next()).get("type") != "unavailable":
                pass
            assert stanza.get("from") == f"friend{i}@center/phone"
        list(floods)


run_with_limit("128M", words_change_once_a_second_and_stop_nobody_else)
run_with_limit("128M", no_flood_of_words_stops_others_from_reading_canceling_or_leaving)
