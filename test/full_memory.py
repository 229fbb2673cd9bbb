#!/usr/bin/env python3
"""Runs the built server with its memory full."""
import sys

sys.dont_write_bytecode = True
from client import (
    GET_ROSTER, MAX_CONTACTS, MAX_STANZA, Device, an_owner_and_her_watchers, approve,
    large_presence, save_the_largest_roster, set_contact, verb, watcher_names,
)
from memory import (
    assert_memory_is_short, fill_the_store, fill_the_store_but_leave_room_to_connect,
    run_with_limit,
)


def an_approval_can_be_taken_back_when_memory_is_full():
    volunteer, (boss,) = an_owner_and_her_watchers("v0", ["boss"], are_available=True)
    _ballast = fill_the_store()
    volunteer.send(verb("unsubscribed", "boss"))
    volunteer.sync()
    boss.senders(1, "unsubscribed")
    assert boss.senders(1, "unavailable") == {"v0@center/phone"}


def an_outsider_and_their_contact(name, is_online):
    """Returns an outsider whom the contact watches, another whom they've asked, and the contact."""
    watched, asked, contact = Device(f"watched-{name}"), Device(f"asked-{name}"), Device(name)
    approve(watched, contact)
    watched.carry_out(large_presence("long"))
    contact.carry_out(verb("subscribe", asked.name))
    asked.carry_out(set_contact(f"<item jid='{name}@center'/>"))
    if is_online:
        contact.carry_out("<presence/>")
    return watched, asked, contact


def full_memory_hides_who_is_online_and_lets_a_device_sign_off():
    worlds = {name: an_outsider_and_their_contact(name, name == "on") for name in ["on", "off"]}
    _ballast = fill_the_store()
    refused = ["internal-server-error"]
    for name, (watched, asked, _) in worlds.items():
        # Whether the first two add data can depend on the notices that they queue for the contact.
        assert asked.refusals(verb("subscribed", name)) == refused
        assert watched.refusals(large_presence("short", size=MAX_STANZA // 2)) == refused
        assert asked.refusals(verb("subscribe", name)) == refused

    for watched, _, _ in worlds.values():
        watched.carry_out(large_presence("bye", " type='unavailable'"))
    assert worlds["on"][2].senders(1, "unavailable") == {"watched-on@center/phone"}
    assert worlds["on"][2].ask("watched-on").text == "bye " + "a" * 196


def a_device_with_many_watchers_can_leave_when_memory_is_full():
    owner, watchers = an_owner_and_her_watchers("owner", watcher_names(300), are_available=True)
    ballast = fill_the_store_but_leave_room_to_connect()
    owner.socket.close()
    for watcher in watchers:
        assert watcher.senders(1, "unavailable") == {"owner@center/phone"}

    latecomer = Device("w0", "desk")
    latecomer.carry_out(GET_ROSTER)
    assert watchers[1].ask("owner").get("seconds") != "0"
    assert_memory_is_short(ballast[0])


def all_that_a_device_asks_for_arrives_with_little_memory_left():
    """A device can ask for three large things: its roster, statuses and waiting requests."""
    online_count, words = 500, f"<status>{'a' * 16_000}</status></presence>"
    desk, volunteers = Device("boss", "desk"), [Device(f"v{i}") for i in range(MAX_CONTACTS)]
    for i, volunteer in enumerate(volunteers):
        volunteer.carry_out(f"<presence type='subscribe' to='boss@center'>{words}")
        if i < online_count:
            approve(volunteer, desk)
            volunteer.carry_out(f"<presence>{words}")
        else:
            volunteer.socket.close()

    save_the_largest_roster()
    clerk = Device("clerk")
    ballast = fill_the_store()
    clerk.send(GET_ROSTER)
    assert len(clerk.next()[0]) == MAX_CONTACTS

    # A device can only become available under the line, so free about 5 MB.
    for i in range(300):
        ballast[0].carry_out(verb("unsubscribe", f"x{i}"))

    desk.send("<presence/>")
    assert len(desk.senders(online_count)) == online_count
    assert len(desk.senders(MAX_CONTACTS, "subscribe")) == MAX_CONTACTS


run_with_limit("128M", an_approval_can_be_taken_back_when_memory_is_full)
run_with_limit("128M", full_memory_hides_who_is_online_and_lets_a_device_sign_off)
run_with_limit("128M", a_device_with_many_watchers_can_leave_when_memory_is_full)
run_with_limit("256M", all_that_a_device_asks_for_arrives_with_little_memory_left)
