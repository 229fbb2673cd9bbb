#!/usr/bin/env python3
"""Runs the built server at its limits, over real sockets.

This is in Python so that somebody else's XML parser reads all that the server writes.
"""
import os
import resource
import socket
import string
import subprocess
import time
from xml.etree.ElementTree import XMLPullParser
from xml.parsers import expat

PORT = int(os.environ["PORT"])
MAX_CONTACTS = 2000
MAX_STANZA = 16384
CLIENT = "{jabber:client}"
GET_ROSTER = "<iq type='get' id='r'><query xmlns='jabber:iq:roster'/></iq>"


class Device:
    def __init__(self, name, label="phone", other_parsers=()):
        self.socket = socket.create_connection(("127.0.0.1", PORT), timeout=60)
        self.parser = XMLPullParser(["start", "end"])
        self.other_parsers = other_parsers
        self.open_elements = []
        self.send(
            f"<stream:stream from='{name}@center' version='1.0' xmlns='jabber:client'"
            " xmlns:stream='http://etherx.jabber.org/streams' xmlns:h='in-header'>"
            "<iq type='set' id='b'><bind xmlns='urn:ietf:params:xml:ns:xmpp-bind'>"
            f"<resource>{label}</resource></bind></iq>"
        )
        self.next()
        assert self.next().get("type") == "result"

    def send(self, text):
        self.socket.sendall(text.encode())

    def next(self):
        """Returns the next child of the stream."""
        while True:
            for event, element in self.parser.read_events():
                if event == "start":
                    self.open_elements.append(element)
                    continue
                self.open_elements.pop()
                if len(self.open_elements) == 1:
                    self.open_elements[0].remove(element)
                    return element
            data = self.socket.recv(1 << 16)
            assert data, "the server closed the connection"
            self.parser.feed(data)
            for parser in self.other_parsers:
                parser.Parse(data)

    def senders(self, count, kind=None):
        """Reads this many presence stanzas of one type, and returns who they're from."""
        stanzas = [self.next() for _ in range(count)]
        assert {(each.tag, each.get("type")) for each in stanzas} == {(CLIENT + "presence", kind)}
        return {each.get("from") for each in stanzas}

    def sync(self):
        """Waits until the server has dealt with all that was sent, and expects nothing else."""
        self.send("<message id='sync'/>")
        assert self.next().get("id") == "sync"

    def refusals(self, stanza):
        """Sends a stanza, reads all that follows from it, and returns any error conditions."""
        self.send(stanza + "<message id='sync'/>")
        errors = []
        while (reply := self.next()).get("id") != "sync":
            if reply.get("type") == "error":
                errors.append(reply[0][0].tag.split("}")[1])
        return errors


def start(*flags, **settings):
    command = [os.environ["PROGRAM"], "--port", str(PORT), "--domain", "center", *flags]
    server = subprocess.Popen(command, stdout=subprocess.PIPE, env=os.environ | settings)
    assert server.stdout.readline().startswith(b"listening")
    return server


def largest_status(label):
    start, end = f"<presence><status>{label} ", "</status></presence>"
    return start + "a" * (MAX_STANZA - len(start + end)) + end


def extensions_keep_their_meaning():
    ann = Device("josé", "a'&amp;&lt;\"")
    ann.send("<presence><h:x h:y='&apos;&#10;'><![CDATA[</presence>&]]><z/></h:x></presence>")
    echo = ann.next()
    assert echo.get("from") == "josé@center/a'&<\""
    assert (echo[0].tag, echo[0].attrib) == ("{in-header}x", {"{in-header}y": "'\n"})
    assert (echo[0].text, echo[0][0].tag) == ("</presence>&", CLIENT + "z")


def no_character_from_a_stranger_breaks_a_clients_parser():
    # Each client has expat join a namespace to a name with a character of its own choice.
    parsers = [expat.ParserCreate(namespace_separator=each) for each in " \n|^\x01"]
    owner = Device("asked", other_parsers=parsers)
    owner.refusals("<presence/>")

    xml_chars = "\t\n\r" + "".join(map(chr, range(0x20, 0xA1))) + "é\u2028\ufeff\U0001f600"
    uri_chars = string.ascii_letters + string.digits + "-._~:/?#[]@!$&'()*+,;=%"  # RFC 3986
    places = [
        ("<x xmlns='{}'/>", uri_chars, lambda x: x.tag[1:-2]),
        ("<x xmlns:p='{}' p:y=''/>", uri_chars, lambda x: x.keys()[0][1:-2]),
        ("<x y='{}'/>", xml_chars, lambda x: x.get("y")),
        ("<x>{}</x>", xml_chars, lambda x: x.text),
    ]
    for template, allowed, read in places:
        for c in xml_chars + "".join(map(chr, range(0x20))) + "\ufffe\uffff":
            stranger = Device("stranger")
            child = template.format(f"a&#{ord(c)};b")
            stranger.send(
                f"<presence type='subscribe' to='asked@center'>{child}</presence>"
                "<presence type='unsubscribe' to='asked@center'/><message id='sync'/>"
            )
            is_accepted = stranger.next().get("id") == "sync"
            stranger.socket.close()
            if is_accepted:
                assert read(owner.next()[0]) == f"a{c}b", child
                owner.senders(1, "unsubscribe")
            assert is_accepted == (c in allowed), child
    owner.sync()


def a_coordinator_watches_a_full_roster():
    names = [f"v{i}" for i in range(MAX_CONTACTS)]
    phones = {f"{name}@center/phone" for name in names}
    desk = Device("boss", "desk")
    desk.send("".join(f"<presence type='subscribe' to='{name}@center'/>" for name in names))
    desk.sync()
    volunteers = [Device(name) for name in names]
    for volunteer in volunteers:
        volunteer.send("<presence type='subscribed' to='boss@center'/>" + largest_status("here"))
        volunteer.send("<presence type='subscribe' to='boss@center'/>")
    for volunteer in volunteers:
        volunteer.senders(1)
        volunteer.sync()

    # This is 32 MB at once, which is more than a device may otherwise fall behind by.
    desk.send("<presence/>")
    assert desk.senders(MAX_CONTACTS) == phones
    assert len(desk.senders(MAX_CONTACTS, "subscribe")) == MAX_CONTACTS
    assert desk.senders(1) == {"boss@center/desk"}

    desk.send("".join(f"<presence type='subscribed' to='{name}@center'/>" for name in names))
    desk.send(largest_status("boss"))
    desk.senders(1)
    for volunteer in volunteers:
        volunteer.senders(1, "subscribed")
        assert volunteer.senders(2) == {"boss@center/desk"}

    for volunteer in volunteers:
        volunteer.socket.close()
    assert desk.senders(MAX_CONTACTS, "unavailable") == phones
    desk.sync()


def the_largest_roster_is_saved():
    # Ampersands take the most room to write, and in CDATA they still fit in a stanza.
    groups = "".join(f"<group><![CDATA[{i:x}{'&' * 255}]]></group>" for i in range(16))
    clerk = Device("clerk")
    for i in range(MAX_CONTACTS + 1):
        item = f"<item jid='{i:01023}@center' name='{'&apos;' * 256}'>{groups}</item>"
        clerk.send(f"<iq type='set' id='s'><query xmlns='jabber:iq:roster'>{item}</query></iq>")
        assert clerk.next().get("type") == ("result" if i < MAX_CONTACTS else "error")


def rosters_are_back_and_everyone_is_offline():
    clerk = Device("clerk")
    clerk.send(GET_ROSTER)
    assert [len(item) for item in clerk.next()[0]] == [16] * MAX_CONTACTS
    desk = Device("boss", "desk")
    desk.send(GET_ROSTER + "<presence/>")
    assert [item.get("subscription") for item in desk.next()[0]] == ["both"] * MAX_CONTACTS
    assert desk.senders(1) == {"boss@center/desk"}


def a_flood_drops_only_the_device_that_stops_reading():
    count = 3000
    stalled, reader, sender = (Device("ann", label) for label in ["stalled", "reader", "sender"])
    for seen, device in enumerate([stalled, reader], 1):
        device.send("<presence/>")
        device.senders(seen)

    sender.send("<presence/>")
    sender.senders(3)
    reader.senders(1)

    # The stalled device is dropped when its blocked write ends, and the kernel may allow that early.
    gone = {sender: [], reader: []}
    for i in range(count):
        sender.send(largest_status(i))
        for device in [sender, reader]:
            while (stanza := device.next()).get("type") == "unavailable":
                assert i >= 1000, "a device was dropped before it was 16 MB behind"
                gone[device].append(stanza.get("from"))
            assert stanza[0].text.startswith(f"{i} ")

    while (stanza := stalled.next()).tag == CLIENT + "presence":
        pass
    assert stanza[0].tag.endswith("}resource-constraint")
    for device in [sender, reader]:
        assert (gone[device] or list(device.senders(1, "unavailable"))) == ["ann@center/stalled"]
        device.sync()


def fill_the_store():
    """Returns connections that hold memory well over the line, for as long as they're kept."""
    request = largest_status("please").replace("a" * 100, "", 1)
    fillers = [Device(f"filler{i}") for i in range(20)]
    for i in range(20_000):
        stanza = request.replace("<presence", f"<presence type='subscribe' to='x{i}@center'")
        if fillers[i // 1000].refusals(stanza):
            return fillers + [Device(f"{i:01023}", "r" * 1023) for i in range(200)]
    raise AssertionError("the store never filled")


def an_approval_can_be_taken_back_when_memory_is_full():
    boss, volunteer = Device("boss", "desk"), Device("v0")
    for device in [boss, volunteer]:
        device.send("<presence/>")
        device.next()
    boss.senders(1)
    volunteer.senders(1)

    _ballast = fill_the_store()
    volunteer.send("<presence type='unsubscribed' to='boss@center'/>")
    volunteer.sync()
    boss.senders(1, "unsubscribed")
    assert boss.senders(1, "unavailable") == {"v0@center/phone"}


def an_outsider_and_their_contact(name, is_online):
    """Returns an outsider whom the contact watches, another whom they've asked, and the contact."""
    watched, asked, contact = Device(f"watched-{name}"), Device(f"asked-{name}"), Device(name)
    for outsider in ["watched", "asked"]:
        contact.refusals(f"<presence type='subscribe' to='{outsider}-{name}@center'/>")
    watched.refusals(f"<presence type='subscribed' to='{name}@center'/>" + largest_status("long"))
    item = f"<item jid='{name}@center'/>"
    asked.refusals(f"<iq type='set' id='s'><query xmlns='jabber:iq:roster'>{item}</query></iq>")
    if is_online:
        contact.refusals("<presence/>")
    return watched, asked, contact


def full_memory_hides_who_is_online_and_lets_a_device_sign_off():
    worlds = {name: an_outsider_and_their_contact(name, name == "on") for name in ["on", "off"]}
    _ballast = fill_the_store()
    refused = ["internal-server-error"]
    for name, (watched, asked, _) in worlds.items():
        # Whether the first two add data can depend on the notices that they queue for the contact.
        assert asked.refusals(f"<presence type='subscribed' to='{name}@center'/>") == refused
        assert watched.refusals(largest_status("short").replace("a" * 8000, "", 1)) == refused
        assert asked.refusals(f"<presence type='subscribe' to='{name}@center'/>") == refused

    last_words = largest_status("bye").replace("a" * 100, "", 1)
    for watched, _, _ in worlds.values():
        assert watched.refusals(last_words.replace(">", " type='unavailable'>", 1)) == []
    assert worlds["on"][2].senders(1, "unavailable") == {"watched-on@center/phone"}


def a_device_with_many_watchers_can_leave_when_memory_is_full():
    owner, watchers = Device("owner"), [Device(f"w{i}") for i in range(300)]
    for i, watcher in enumerate(watchers):
        watcher.refusals("<presence/><presence type='subscribe' to='owner@center'/>")
        owner.refusals(f"<presence type='subscribed' to='w{i}@center'/>")
    owner.refusals("<presence/>")
    for watcher in watchers:
        watcher.senders(1, "subscribed")
        watcher.senders(1)

    _ballast = fill_the_store()
    owner.socket.close()
    for watcher in watchers:
        assert watcher.senders(1, "unavailable") == {"owner@center/phone"}

    latecomer = Device("w0", "desk")
    assert latecomer.refusals(GET_ROSTER) == []


def all_that_a_device_asks_for_arrives_with_little_memory_left():
    """A device can ask for three large things: its roster, statuses and waiting requests."""
    online_count, words = 500, f"<status>{'a' * 16_000}</status></presence>"
    desk, volunteers = Device("boss", "desk"), [Device(f"v{i}") for i in range(MAX_CONTACTS)]
    for i, volunteer in enumerate(volunteers):
        volunteer.refusals(f"<presence type='subscribe' to='boss@center'>{words}")
        if i < online_count:
            desk.refusals(f"<presence type='subscribe' to='v{i}@center'/>")
            volunteer.refusals(f"<presence type='subscribed' to='boss@center'/><presence>{words}")
        else:
            volunteer.socket.close()

    the_largest_roster_is_saved()
    clerk = Device("clerk")
    ballast = fill_the_store()
    clerk.send(GET_ROSTER)
    assert len(clerk.next()[0]) == MAX_CONTACTS

    # A device can only become available under the line, so free about 5 MB.
    for i in range(300):
        assert ballast[0].refusals(f"<presence type='unsubscribe' to='x{i}@center'/>") == []

    desk.send("<presence/>")
    assert len(desk.senders(online_count)) == online_count
    assert len(desk.senders(MAX_CONTACTS, "subscribe")) == MAX_CONTACTS


def run(*checks):
    for check in checks:
        started = time.monotonic()
        check()
        print(f"{check.__name__}: {time.monotonic() - started:.1f} s", flush=True)


_, most_files = resource.getrlimit(resource.RLIMIT_NOFILE)
resource.setrlimit(resource.RLIMIT_NOFILE, (min(most_files, 8192), most_files))
server = start()
try:
    run(extensions_keep_their_meaning, no_character_from_a_stranger_breaks_a_clients_parser)
    run(a_coordinator_watches_a_full_roster, the_largest_roster_is_saved)
    server.kill()
    server.wait()
    server = start()
    run(rosters_are_back_and_everyone_is_offline, a_flood_drops_only_the_device_that_stops_reading)
    server.terminate()
    assert server.wait(10) == 0
    server = start(STET_MEMORY="128M")
    run(an_approval_can_be_taken_back_when_memory_is_full)
    for check, memory in [
        (full_memory_hides_who_is_online_and_lets_a_device_sign_off, "128M"),
        (a_device_with_many_watchers_can_leave_when_memory_is_full, "128M"),
        (all_that_a_device_asks_for_arrives_with_little_memory_left, "256M"),
    ]:
        server.kill()
        server.wait()
        server = start("--data", check.__name__, STET_MEMORY=memory)
        run(check)
finally:
    server.kill()
