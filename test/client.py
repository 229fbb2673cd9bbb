"""What the scripts here share: a client, and a way to run the built server.

This is in Python so that somebody else's XML parser reads all that the server writes.
"""
import os
import resource
import socket
import subprocess
import time
from contextlib import contextmanager
from xml.etree.ElementTree import XMLPullParser

PORT = int(os.environ["PORT"])
MAX_CONTACTS = 2000
MAX_STANZA = 16384
CLIENT = "{jabber:client}"
GET_ROSTER = "<iq type='get' id='r'><query xmlns='jabber:iq:roster'/></iq>"


class Device:
    def __init__(self, name, label="phone", other_parsers=()):
        self.name, self.address = name, f"{name}@center/{label}"
        self.socket = socket.create_connection(("127.0.0.1", PORT), timeout=60)
        self.parser = XMLPullParser(["start", "end"])
        self.other_parsers = other_parsers
        self.open_elements = []
        self.send(
            f"<stream:stream from='{name}@center' version='1.0' xmlns='jabber:client'"
            " xmlns:stream='http://etherx.jabber.org/streams' xmlns:h='in-header'>"
            "<iq type='set' id='b'><bind xmlns='urn:ietf:params:xml:ns:xmpp-bind'>"
            f"<resource>{label}</resource></bind></iq>"
        )
        self.next()
        assert self.next().get("type") == "result"

    def send(self, text):
        self.socket.sendall(text.encode())

    def next(self):
        """Returns the next child of the stream."""
        while True:
            for event, element in self.parser.read_events():
                if event == "start":
                    self.open_elements.append(element)
                    continue
                self.open_elements.pop()
                if len(self.open_elements) == 1:
                    self.open_elements[0].remove(element)
                    return element
            data = self.socket.recv(1 << 16)
            assert data, "the server closed the connection"
            self.parser.feed(data)
            for parser in self.other_parsers:
                parser.Parse(data)

    def senders(self, count, kind=None):
        """Reads this many presence stanzas of one type, and returns who they're from."""
        stanzas = [self.next() for _ in range(count)]
        assert {(each.tag, each.get("type")) for each in stanzas} == {(CLIENT + "presence", kind)}
        return {each.get("from") for each in stanzas}

    def sync(self):
        """Waits until the server has dealt with all that was sent, and expects nothing else."""
        self.send("<message id='sync'/>")
        assert self.next().get("id") == "sync"

    def refusals(self, stanzas):
        """Sends stanzas, reads all that follows from them, and returns any error conditions."""
        self.send(stanzas + "<message id='sync'/>")
        errors = []
        while (reply := self.next()).get("id") != "sync":
            if reply.get("type") == "error":
                errors.append(reply[0][0].tag.split("}")[1])
        return errors

    def carry_out(self, stanzas=""):
        """Waits until these and all earlier stanzas are accepted, and discards what's sent back."""
        refusals = self.refusals(stanzas)
        assert refusals == [], refusals

    def attempt(self, stanzas):
        """Waits as `carry_out` does, for stanzas that may be either accepted or refused."""
        self.refusals(stanzas)

    def ask(self, name):
        """Asks when a volunteer was last available, and returns the result's query."""
        self.send(last_seen_question(name))
        answer = self.next()
        assert (answer.get("type"), answer.get("from")) == ("result", f"{name}@center")
        return answer[0]


@contextmanager
def running(*flags, **settings):
    """Starts the built server, and kills it at the end of the block unless it has been stopped."""
    command = [os.environ["PROGRAM"], "--port", str(PORT), "--domain", "center", *flags]
    server = subprocess.Popen(command, stdout=subprocess.PIPE, env=os.environ | settings)
    try:
        assert server.stdout.readline().startswith(b"listening")
        yield server
    finally:
        server.kill()
        server.wait()


def stop(server, timeout=None):
    """Has the server stop in an orderly way, and returns its exit code."""
    server.terminate()
    return server.wait(timeout)


def verb(kind, *names):
    """Returns a subscription stanza, such as a request or an approval, for each of the names."""
    return "".join(f"<presence type='{kind}' to='{name}@center'/>" for name in names)


def set_contact(item):
    return f"<iq type='set' id='s'><query xmlns='jabber:iq:roster'>{item}</query></iq>"


def last_seen_question(name):
    return f"<iq type='get' id='l' to='{name}@center'><query xmlns='jabber:iq:last'/></iq>"


def large_presence(label, attributes="", size=MAX_STANZA):
    """Returns a presence of just that many bytes, whose status begins with the label."""
    start, end = f"<presence{attributes}><status>{label} ", "</status></presence>"
    return start + "a" * (size - len(start + end)) + end


def large_request(name):
    return large_presence("please", f" type='subscribe' to='{name}@center'")


def sign_off(words):
    return f"<presence type='unavailable'><status>{words}</status></presence>"


def watcher_names(count, size=0):
    return [f"w{i}".ljust(size, "x") for i in range(count)]


def approve(owner, watcher):
    """Has the watcher's volunteer ask to see the owner's, who approves."""
    watcher.carry_out(verb("subscribe", owner.name))
    owner.carry_out(verb("subscribed", watcher.name))


def an_owner_and_her_watchers(
    name, names, are_available=False, label="phone", watcher_label="phone"
):
    """Returns her available device, and one for each of the names, which she has approved.

    None of them has anything left to read, or has fetched its roster.
    """
    owner, watchers = Device(name, label), [Device(each, watcher_label) for each in names]
    for watcher in watchers:
        if are_available:
            watcher.carry_out("<presence/>")
        approve(owner, watcher)
    owner.carry_out("<presence/>")
    if are_available:
        for watcher in watchers:
            watcher.senders(1, "subscribed")
            assert watcher.senders(1) == {owner.address}
    return owner, watchers


def save_the_largest_roster():
    # Ampersands take the most room to write, and in CDATA they still fit in a stanza.
    groups = "".join(f"<group><![CDATA[{i:x}{'&' * 255}]]></group>" for i in range(16))
    clerk = Device("clerk")
    for i in range(MAX_CONTACTS + 1):
        item = f"<item jid='{i:01023}@center' name='{'&apos;' * 256}'>{groups}</item>"
        clerk.send(set_contact(item))
        assert clerk.next().get("type") == ("result" if i < MAX_CONTACTS else "error")


def run(*checks):
    for check in checks:
        started = time.monotonic()
        check()
        print(f"{check.__name__}: {time.monotonic() - started:.1f} s", flush=True)


_, most_files = resource.getrlimit(resource.RLIMIT_NOFILE)
resource.setrlimit(resource.RLIMIT_NOFILE, (min(most_files, 8192), most_files))
