# Volunteer Presence Roster
This server lets the coordinators at a volunteer center see who is available. It speaks the presence
and subscription parts of XMPP (RFC 6121) over TCP. It tracks each of a volunteer's devices
separately, and nobody sees her status until she has approved them.

## Running it
Build the server, and then start it with a port and the domain that follows the @ in each address:

    stet build
    tmp/main --port 5222 --domain center

It listens only on 127.0.0.1, and **believes whatever name a connection gives**. It saves rosters
and last-seen records in the folder that `--data` names, or else in `data`. It doesn't save
statuses, so after a restart everyone is offline.

## Try it
A connection names its volunteer in the stream header's `from`, and then binds a *resource*, which
is its name for the device. In this example Bob asks to see Ann, and she approves him, steps away
and drops her connection. Run it in bash, once the server has been started as above with no saved
data:

    connect() {
      echo "<stream:stream from='$1@center' version='1.0' xmlns='jabber:client'
        xmlns:stream='http://etherx.jabber.org/streams'>
        <iq type='set' id='1'><bind xmlns='urn:ietf:params:xml:ns:xmpp-bind'>
        <resource>$2</resource></bind></iq><presence/>"
    }
    exec 3<>/dev/tcp/127.0.0.1/5222 4<>/dev/tcp/127.0.0.1/5222
    connect bob desk >&3; connect ann phone >&4
    echo "<presence type='subscribe' to='ann@center'/>" >&3; sleep 1
    echo "<presence type='subscribed' to='bob@center'/>" >&4
    echo "<presence><show>away</show></presence>" >&4; sleep 1
    exec 4>&-
    timeout 1 cat <&3 | sed 's/<presence/\n&/g' | tail -n 4; exec 3>&-

It prints the last four stanzas that Bob is sent, and only the stamp will differ:

    <presence from='ann@center' to='bob@center' type='subscribed'/>
    <presence from='ann@center/phone' to='bob@center/desk'><delay xmlns='urn:xmpp:delay' from='center' stamp='2027-01-06T13:00:05Z'/></presence>
    <presence from='ann@center/phone' to='bob@center/desk'><show>away</show></presence>
    <presence from='ann@center/phone' to='bob@center/desk' type='unavailable'/>

## What it speaks
**Rosters.** Each volunteer has a roster, or list of contacts, and can give each contact a name and
groups. A device can fetch the roster, and add, edit or remove a contact. Once it has fetched the
roster, each change is pushed to it.

**Subscriptions.** A watcher asks to see a volunteer with `subscribe`, and she approves with
`subscribed`. The watcher can cancel that with `unsubscribe`, and she can deny or cancel it with
`unsubscribed`. A request is saved, and is shown to each of her devices that becomes available until
she answers it.

**Presence.** A device becomes available by sending a status, which may have a `show`, a `status`, a
`priority` and any extensions. It can send another at any time, or sign off with `unavailable`. On
becoming available, it's sent the current status of every device that it may see.

**Stamps.** A status that catches a device up, on its arrival or on an approval, ends with a `delay`
that says when it was last sent to the server. Live updates and departures have no stamp. A client's
own `delay` (`urn:xmpp:delay`) is left out if it's directly inside a presence.

**Last seen.** When a volunteer's last available device signs off, drops or is taken over, the
server makes a *record* of the time. A sign-off's first `status` gives the record its *parting
words*. The record lasts until she's available again, and is only for her and for those who had her
approval when she left and have kept it. Each device of those watchers is sent it on becoming
available, as a stamped `unavailable` from her bare address. Any of her devices or theirs can also
ask for it with `jabber:iq:last` (XEP-0012).

**Changing parting words.** While she's away, any of her devices can send another sign-off with a
`status`. That replaces the record's words, or clears them if it's empty. The time stays, and each
available device that may see the record is sent it again.

**Errors.** Malformed XML gets a stream error, which ends that connection. So does XML that XMPP
forbids, such as a comment or a DTD. A stanza that's well formed but wrong gets a stanza error.

**What's left out.** The server has no chat, encryption (TLS) or sign-in (SASL), and talks to no
other servers. It doesn't support directed presence, probes from clients, pre-approval, roster
versioning or stream resumption, or any `iq` but those for binding, the roster and last seen. Most
ready-made clients insist on SASL, so they won't connect as they are.

**Sizes.** A stanza or a status may take 16 KB and nest 32 deep. A volunteer may have 16 devices,
2,000 contacts, and 2,000 watchers and waiting requests. A contact may be in 16 groups, and its name
and each group may take 256 bytes. Parting words are cut to 200 code points.

**Hanging up.** When a client hangs up, is replaced or is disconnected for not reading, each whole
stanza that has reached the server is carried out, in order, before the device is announced as gone.
An unfinished stanza does nothing, and nor does whatever follows malformed XML or the stream's end.
A stanza can still be lost in these ways:
- A new connection has waited 5 s for the same resource, so what the old one has left is discarded.
- It hadn't reached the server. A client's system may discard what it has yet to send once the
  socket is closed, so a long burst can lose its end.
- It's refused, as on a full disk or with memory short, and nobody is there to read the error.
- The server crashes or is stopped, its disk is failing, or it cuts the connection off for lack of
  memory.

To make sure, send `</stream:stream>`, and read until the server sends its own before you close or
reconnect. If no error came first, every stanza was carried out. Otherwise connect again, and check
the roster and your own last-seen record.

**When the disk or memory is full,** records change only in memory, so that they never stop a device
from coming or going. After a restart such a record is gone, and an older one or older words may be
back, even for someone who was available. It's still shown only to those who may see it. While
memory is short, a volunteer can change her words once a second.

## Known limits
- The number of connections is limited by open files and by memory. The server takes 1,024 with
  128 MB, and 2,048 with 256 MB. The next is closed with no error.
- A journal that's cut short after a crash, or a data folder that's swapped while it's in use, can
  bring back an approval that was canceled.
- On a full disk, a cancellation can be refused, and one client can hold the others up for seconds.
  While syncs are failing, a new connection may be unable to bind.
- A sign-off that's refused leaves the device available.
- The obsolete `jabber:x:delay`, and a `delay` inside another element, are passed on as the client
  wrote them, so neither is the server's stamp.
- A burst of over 16 MB can drop even a device that reads quickly.
- Requests have no quota, since connections are local and trusted. A stranger who asks and withdraws
  over and over can put a paused device 16 MB behind, and one who uses many names can take a
  volunteer's 2,000 places or fill memory.
- An outsider who times many replies can tell whether a volunteer is online. Asking to see her and
  then withdrawing takes about a tenth longer if she is.

NOTES.md has the finer rules, such as how names compare and what's refused when memory is short.

## What's proved
The server parses each stanza into a *request*, and carries it out by putting *notices* in a queue
for each device that should hear of it. The device's connection then collects them and writes them.
The proofs start at the request and end at the collecting. So they say who may be told as a notice
is queued, and one that's already queued still arrives after a cancellation.

**Statuses**
- A device's status, or word that it's gone, is queued only for its own volunteer and for those whom
  that volunteer has approved. Someone who has just lost approval is only told that it's gone.
- A status that's queued is the current one of the device that it names. A device is announced as
  gone only if it has just stopped being available, or the watcher has just lost approval.
- Whenever what an available device should be showing changes, a notice is queued for it. That
  covers an update, a drop, a sign-off, an approval, a cancellation, its own arrival, and a
  takeover, in which a new connection replaces one with the same resource.
- When a device leaves, is taken over or signs off, no other device is changed or announced as gone.
  No request changes another device either.
- A status's time is the server's clock when it was sent.

**Approvals and rosters**
- Someone comes to see a volunteer only when they've asked and she approves them by name. They stop
  only when one of the two cancels that direction, or removes the other as a contact.
- Asking, approving or canceling changes just its own direction, and carries no words but those that
  were sent with it.
- Nobody edits another's contacts, or has words queued or saved under another's name.
- A roster or a push holds only the recipient's own contacts, names and groups.
- A contact's name and groups last until their holder edits or removes that contact. Connecting,
  leaving and collecting notices change no roster.

**Last seen**
- When a volunteer's last available device leaves, her record gets the server's time and the first
  200 code points of her parting words. After a drop or a takeover it has no words.
- Only she and those who have her approval at that moment may see the record, and only until they
  lose it or she comes back. An older record that a full disk leaves behind gains no viewers.
- A record is queued only for someone who may see it, and never while its owner is available. When a
  device becomes available, each record that it may see of another volunteer is queued for it.
- Nobody changes another's record. While a volunteer stays away, hers keeps its time, and its words
  change only by her own sign-off with a status.
- That sign-off gives the record the first 200 code points of its words, and queues the record for
  each available device that may see it. It changes no device, and queues nothing else.
- A sign-off from a device that isn't available changes nothing if it has no status or there's no
  record. If the words are the same, it queues nothing and leaves the record as it stands, and with
  room, that record is then on disk.
- The check on her pace refuses just a change of words that comes, with memory short, within a
  second of her last accepted one. That each request goes through it, with the right time and the
  right judgment of memory, is only tested.
- A question about last seen is answered to the asker alone. The answer is `forbidden` without
  approval, and otherwise 0 seconds if she's available. If she isn't, it's her words and the whole
  seconds since she left (at least 1), or `item-not-found` if there's no record that the asker may
  see.

**Requests and connections**
- A valid request is accepted, and makes the change that it asks for. Whether it's refused, and why,
  depends only on the rosters, unless its connection has been replaced.
- A device can connect unless its volunteer has 16 others.
- A notice stays in its queue until its device collects it, stops collecting, leaves or is taken
  over. A connection collects all of its own device's notices and no others, and none once it has
  been replaced. When it stops collecting, its own queue is emptied and closed, and no other.

**Where the proofs stop**
- They assume that the store works as documented. They say nothing of a change that panics, or of a
  request or a connection that's refused for lack of memory or a bad disk.
- They don't cover a restart. It's proved that a record is saved, changed or discarded on disk
  whenever the server judges that there's room, but that judgment is only tested. Without room, a
  restart can bring back an older record, or words that were changed or cleared.
- Nothing is queued for a device whose queue is closed, and it's proved that its next attempt to
  collect fails. That a queue closes only when its connection ends or it's 16 MB behind, and that
  the device is then disconnected, is only tested.
- Some rest on the saved data being consistent: each watcher has the owner as a contact, nobody is
  their own contact, and approvals are numbered in order. That's proved of a new store and kept by
  every change, but isn't checked of the data that's loaded.

The main claims are in src/state.stet, src/commands.stet, src/presence.stet and src/pace.stet. Their
terms are in src/promises.stet, src/*_promises.stet and src/refusals.stet. The store also checks, as
it runs, that nobody is approved unasked, and that no status or record is queued without approval.

## What's only tested
`stet prove` checks the claims above, and `stet test --scripts` runs the tests. The *scenes* in
src/scenes/ run the whole server on a simulated network, disk and clock. The scripts in test/ run
the built server over real sockets, as do those in slow/, which have to be started by hand.

**Delivery.** Scenes check that a connection wakes, and writes its notices in order, each once and
to the right socket. They check that a request counts as its connection's, whatever the stanza's
`from` says. Another test takes many random steps, and after each compares every device's picture
with a plain model's. That shows that subscription notices, pushes and rosters do arrive, and are
complete.

**Stamps and records.** Scenes check which statuses are stamped, how a stamp is written, and that a
client's `delay` is left out. They also check which `status` gives the parting words, that a record
is sent only once, and that records and changed words survive a restart. test/last_seen.py has 2,000
records, and 2,000 watchers who ask about one or hear its words change.

**Hanging up.** Random scenes compare a hasty client with a patient one, to check that a
connection's last stanzas are carried out however it ends, and that its replacement waits for that.
test/hanging_up.py and slow/stalled.py check the same with real sockets.

**Leaving.** Scenes check that a device leaves however its connection ends, even if its task is
stopped or memory is short at the time. slow/cut_off.py does that to a device with 950 watchers.
slow/crowd.py checks that the server recovers when 610 volunteers who all watch each other leave
together.

**Outsiders.** Fixed and random scenes are played with a volunteer online and without. Someone who
doesn't have her approval has to be sent the same bytes both times, refusals included, whatever her
status says.

**XML, names and time limits.** Tests cover the reading and writing of XML, the comparing of names
and the time limits. What a stranger can send is also read by another XML parser, expat.

**Races and failures.** Scenes have clients act at the same time, and put the server through
crashes, power cuts and a bad disk. They check that devices come and go on a full disk, as
test/last_seen.py does with a crowd.

**Sizes and memory.** test/largest.py runs the server with 2,000 volunteers online, the largest
roster and a flood. With memory full, test/full_memory.py checks that refusals don't show who is
online, and that a device can still read its roster, sign off or be announced as gone.
test/paced_words.py checks that floods of changed words are refused, and stop nobody else from
reading a short roster, canceling or leaving.

Nothing proves or tests that an outsider can't learn something from measuring how much memory is
left, or from which changes fit on a real disk that's nearly full.
