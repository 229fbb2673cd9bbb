#!/usr/bin/env python3
"""Runs the built server at its limits, over real sockets."""
import string
import sys
from xml.parsers import expat

sys.dont_write_bytecode = True
from client import (
    CLIENT, GET_ROSTER, MAX_CONTACTS, Device, large_presence, run, running, save_the_largest_roster,
    stop, verb,
)


def extensions_keep_their_meaning():
    ann = Device("josé", "a'&amp;&lt;\"")
    ann.send("<presence><h:x h:y='&apos;&#10;'><![CDATA[</presence>&]]><z/></h:x></presence>")
    echo = ann.next()
    assert echo.get("from") == "josé@center/a'&<\""
    assert (echo[0].tag, echo[0].attrib) == ("{in-header}x", {"{in-header}y": "'\n"})
    assert (echo[0].text, echo[0][0].tag) == ("</presence>&", CLIENT + "z")


def no_character_from_a_stranger_breaks_a_clients_parser():
    # Each client has expat join a namespace to a name with a character of its own choice.
    parsers = [expat.ParserCreate(namespace_separator=each) for each in " \n|^\x01"]
    owner = Device("asked", other_parsers=parsers)
    owner.carry_out("<presence/>")

    xml_chars = "\t\n\r" + "".join(map(chr, range(0x20, 0xA1))) + "é\u2028\ufeff\U0001f600"
    uri_chars = string.ascii_letters + string.digits + "-._~:/?#[]@!$&'()*+,;=%"  # RFC 3986
    places = [
        ("<x xmlns='{}'/>", uri_chars, lambda x: x.tag[1:-2]),
        ("<x xmlns:p='{}' p:y=''/>", uri_chars, lambda x: x.keys()[0][1:-2]),
        ("<x y='{}'/>", xml_chars, lambda x: x.get("y")),
        ("<x>{}</x>", xml_chars, lambda x: x.text),
    ]
    for template, allowed, read in places:
        for c in xml_chars + "".join(map(chr, range(0x20))) + "\ufffe\uffff":
            stranger = Device("stranger")
            child = template.format(f"a&#{ord(c)};b")
            stranger.send(
                f"<presence type='subscribe' to='asked@center'>{child}</presence>"
                "<presence type='unsubscribe' to='asked@center'/><message id='sync'/>"
            )
            is_accepted = stranger.next().get("id") == "sync"
            stranger.socket.close()
            if is_accepted:
                assert read(owner.next()[0]) == f"a{c}b", child
                owner.senders(1, "unsubscribe")
            assert is_accepted == (c in allowed), child
    owner.sync()


def a_coordinator_watches_a_full_roster():
    names = [f"v{i}" for i in range(MAX_CONTACTS)]
    phones = {f"{name}@center/phone" for name in names}
    desk = Device("boss", "desk")
    desk.send(verb("subscribe", *names))
    desk.sync()
    volunteers = [Device(name) for name in names]
    for volunteer in volunteers:
        volunteer.send(verb("subscribed", "boss") + large_presence("here"))
        volunteer.send(verb("subscribe", "boss"))
    for volunteer in volunteers:
        volunteer.senders(1)
        volunteer.sync()

    # This is 32 MB at once, which is more than a device may otherwise fall behind by.
    desk.send("<presence/>")
    assert desk.senders(MAX_CONTACTS) == phones
    assert len(desk.senders(MAX_CONTACTS, "subscribe")) == MAX_CONTACTS
    assert desk.senders(1) == {"boss@center/desk"}

    desk.send(verb("subscribed", *names))
    desk.send(large_presence("boss"))
    desk.senders(1)
    for volunteer in volunteers:
        volunteer.senders(1, "subscribed")
        assert volunteer.senders(2) == {"boss@center/desk"}

    for volunteer in volunteers:
        volunteer.socket.close()
    assert desk.senders(MAX_CONTACTS, "unavailable") == phones
    desk.sync()


def rosters_are_back_and_everyone_is_offline():
    clerk = Device("clerk")
    clerk.send(GET_ROSTER)
    assert [len(item) for item in clerk.next()[0]] == [16] * MAX_CONTACTS
    desk = Device("boss", "desk")
    desk.send(GET_ROSTER + "<presence/>")
    assert [item.get("subscription") for item in desk.next()[0]] == ["both"] * MAX_CONTACTS
    absent = desk.senders(MAX_CONTACTS, "unavailable")
    assert absent == {f"v{i}@center" for i in range(MAX_CONTACTS)}
    assert desk.senders(1) == {"boss@center/desk"}


def a_flood_drops_only_the_device_that_stops_reading():
    count = 3000
    stalled, reader, sender = (Device("ann", label) for label in ["stalled", "reader", "sender"])
    for seen, device in enumerate([stalled, reader], 1):
        device.send("<presence/>")
        device.senders(seen)

    sender.send("<presence/>")
    sender.senders(3)
    reader.senders(1)

    # The stalled device is dropped when its blocked write ends, and the kernel may allow that early.
    gone = {sender: [], reader: []}
    for i in range(count):
        sender.send(large_presence(i))
        for device in [sender, reader]:
            while (stanza := device.next()).get("type") == "unavailable":
                assert i >= 1000, "a device was dropped before it was 16 MB behind"
                gone[device].append(stanza.get("from"))
            assert stanza[0].text.startswith(f"{i} ")

    while (stanza := stalled.next()).tag == CLIENT + "presence":
        pass
    assert stanza[0].tag.endswith("}resource-constraint")
    for device in [sender, reader]:
        assert (gone[device] or list(device.senders(1, "unavailable"))) == ["ann@center/stalled"]
        device.sync()


with running():
    run(extensions_keep_their_meaning, no_character_from_a_stranger_breaks_a_clients_parser)
    run(a_coordinator_watches_a_full_roster, save_the_largest_roster)
with running() as server:
    run(rosters_are_back_and_everyone_is_offline, a_flood_drops_only_the_device_that_stops_reading)
    assert stop(server, timeout=10) == 0
