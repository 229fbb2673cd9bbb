#!/usr/bin/env python3
"""Hangs up on the built server without waiting. Only a real socket can be read after a reset."""
import signal
import socket
import sys
import threading
import time

sys.dont_write_bytecode = True
from client import (
    CLIENT, GET_ROSTER, Device, an_owner_and_her_watchers, large_request, last_seen_question, run,
    running, sign_off, verb, watcher_names,
)

END = "</stream:stream>"


def cancel(names):
    return verb("unsubscribed", *names)


def watchers_of(device):
    device.send(GET_ROSTER)
    return [item.get("jid") for item in device.next()[0] if item.get("subscription") == "from"]


def wait_until_gone(watcher, address):
    while ((stanza := watcher.next()).get("from"), stanza.get("type")) != (address, "unavailable"):
        pass


def assert_laptop_is_seen_only_if(is_approved, owner, bob):
    laptop = Device(owner, "laptop")
    laptop.carry_out("<presence><status>Secret</status></presence>")
    assert watchers_of(laptop) == ([f"bob-{owner}@center"] if is_approved else [])
    if is_approved:
        assert bob.next()[0].text == "Secret"
    bob.sync()


def each_whole_cancellation_is_carried_out():
    for number, ending in enumerate(["end", "close", "unfinished", "reset"]):
        owner = f"ann{number}"
        names = watcher_names(199) + [f"bob-{owner}"]
        phone, (*_, bob) = an_owner_and_her_watchers(owner, names)
        phone.carry_out(GET_ROSTER)  # Each cancellation now has a push to write.
        bob.carry_out("<presence/>")
        text = cancel(names)
        if ending == "reset":
            # With a reply unread the close is a reset, which the server finds beside the stanzas.
            phone.send(GET_ROSTER)
            time.sleep(0.2)
            server.send_signal(signal.SIGSTOP)
        phone.send({"end": text + END, "unfinished": text[:-1]}.get(ending, text))
        phone.socket.close()
        server.send_signal(signal.SIGCONT)
        wait_until_gone(bob, f"{owner}@center/phone")
        assert_laptop_is_seen_only_if(ending == "unfinished", owner, bob)


def a_client_that_shuts_only_its_sending_half_gets_every_reply():
    phone, _watchers = an_owner_and_her_watchers("ann", ["bob"], are_available=True)
    phone.send(cancel(["bob"]) + verb("subscribe", "ann") + GET_ROSTER + END)
    phone.socket.shutdown(socket.SHUT_WR)
    assert phone.socket.makefile().read() == (
        "<presence type='error' from='ann@center'><error type='cancel'>"
        "<not-allowed xmlns='urn:ietf:params:xml:ns:xmpp-stanzas'/></error></presence>"
        "<iq type='result' id='r' to='ann@center/phone'><query xmlns='jabber:iq:roster'>"
        "<item jid='bob@center' subscription='none'/></query></iq>" + END
    )


def a_replaced_connection_finishes_first():
    for number in range(10):
        owner = f"replaced{number}"
        phone, (bob, cy, di) = an_owner_and_her_watchers(owner, ["bob", "cy", "di"])
        phone.carry_out(GET_ROSTER)
        phone.send(cancel(["cy", "di"]) + sign_off("Back at 3") + END)
        phone.socket.close()
        assert watchers_of(Device(owner)) == ["bob@center"]
        assert bob.ask(owner).text == "Back at 3"
        question = last_seen_question(owner)
        assert cy.refusals(question) == di.refusals(question) == ["forbidden"]


def a_connection_that_keeps_sending_is_replaced_all_the_same():
    def flood():
        while not is_replaced.is_set():
            phone.send("<presence><status>Still here</status></presence>" * 100)

    phone, is_replaced = Device("busy"), threading.Event()
    flooder = threading.Thread(target=flood)
    flooder.start()
    time.sleep(1)
    started = time.monotonic()
    successor = Device("busy")
    is_replaced.set()
    assert time.monotonic() - started < 6
    while (stanza := phone.next()).tag == CLIENT + "presence":
        pass
    assert stanza[0].tag.endswith("}conflict")
    flooder.join()
    successor.sync()


def so_does_one_that_the_server_is_stuck_writing_to():
    names = watcher_names(50, size=1000)
    phone, _watchers = an_owner_and_her_watchers("stuck", names)
    phone.send(GET_ROSTER * 40)  # One read takes all of these, so the server has seen no more input.
    time.sleep(1)
    phone.send(cancel(names))
    assert watchers_of(Device("stuck")) == []
    while (stanza := phone.next()).tag == CLIENT + "iq":
        assert len(stanza[0]) == len(names)
    assert stanza[0].tag.endswith("}conflict")


def stall_and_cancel(owner, request_count):
    phone, (bob,) = an_owner_and_her_watchers(owner, [f"bob-{owner}"])
    phone.carry_out(GET_ROSTER)
    bob.carry_out("<presence/>")
    stranger = Device("stranger")
    for i in range(request_count):
        stranger.carry_out(large_request(owner) + verb("unsubscribe", owner))

        # The kernel may take a little more at any time, so have the server start on a long backlog.
        if i == 500:
            for _ in range(60):
                phone.next()

    phone.send(cancel([f"bob-{owner}"]))
    time.sleep(5)
    phone.socket.close()
    wait_until_gone(bob, f"{owner}@center/phone")
    assert_laptop_is_seen_only_if(False, owner, bob)


def a_device_that_has_stopped_reading_can_still_cancel():
    stall_and_cancel("stalled", 600)


def so_can_one_that_is_over_16_mb_behind():
    stall_and_cancel("overrun", 1700)


with running() as server:
    run(each_whole_cancellation_is_carried_out, a_replaced_connection_finishes_first)
    run(a_client_that_shuts_only_its_sending_half_gets_every_reply)
    run(so_does_one_that_the_server_is_stuck_writing_to)
    run(a_connection_that_keeps_sending_is_replaced_all_the_same)
    run(a_device_that_has_stopped_reading_can_still_cancel, so_can_one_that_is_over_16_mb_behind)
