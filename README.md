# Volunteer Presence Roster
An XMPP presence server (RFC 6121) for a volunteer center. It shows which volunteers are available,
tracks each of their devices separately, and needs an approval for each direction of a subscription.

    stet build
    tmp/main --port 5222 --domain center

It listens only on 127.0.0.1, and **believes whatever name a connection gives**. Rosters are saved in
the folder that `--data` names, or `data`. Statuses aren't, so after a restart everyone is offline.

## Try it
A connection names its volunteer in the stream header's `from`, and then binds a resource. In bash,
with the server running:

    connect() {
      echo "<stream:stream from='$1@center' version='1.0' xmlns='jabber:client'
        xmlns:stream='http://etherx.jabber.org/streams'>
        <iq type='set' id='1'><bind xmlns='urn:ietf:params:xml:ns:xmpp-bind'>
        <resource>$2</resource></bind></iq><presence/>"
    }
    exec 3<>/dev/tcp/127.0.0.1/5222 4<>/dev/tcp/127.0.0.1/5222
    connect bob desk >&3; connect ann phone >&4
    echo "<presence type='subscribe' to='ann@center'/>" >&3; sleep 1
    echo "<presence type='subscribed' to='bob@center'/>" >&4
    echo "<presence><show>away</show></presence>" >&4; sleep 1
    exec 4>&-; timeout 1 cat <&3; exec 3>&-

Bob's stream ends with Ann's approval, and her phone appearing, going away and dropping:

    <presence from='ann@center' to='bob@center' type='subscribed'/>
    <presence from='ann@center/phone' to='bob@center/desk'/>
    <presence from='ann@center/phone' to='bob@center/desk'><show>away</show></presence>
    <presence from='ann@center/phone' to='bob@center/desk' type='unavailable'/>

## What it speaks
- **Rosters:** get, set, remove and pushes, with names and groups.
- **Subscriptions:** `subscribe`, `subscribed`, `unsubscribe` and `unsubscribed`. A request is saved,
  and shown to each device that becomes available until it's answered.
- **Presence:** initial, later and unavailable, with `show`, `status`, `priority` and any extensions.
  A device that becomes available is sent the current status of every device that it may see.
- **Malformed XML** gets a stream error, and ends that connection. So does XML that XMPP forbids,
  such as a comment or a DTD. A stanza that's well formed but wrong gets a stanza error.

**Left out:** chat, encryption (TLS), sign-in (SASL), other servers, directed presence, probes from
clients, pre-approval, roster versioning, stream resumption, and any `iq` but binding and the roster.
Most ready-made clients insist on SASL, so they won't connect as they are.

**Limits:** a stanza or a status may take 16 KB and nest 32 deep. A volunteer may have 16 devices,
2,000 contacts, and 2,000 watchers and waiting requests. A contact may be in 16 groups, and its name
and each group may take 256 bytes.

## What's proved
The proofs start where a stanza has been parsed into a request, and end where a connection collects
its notices to write them. They assume that the store works as documented, and say nothing of a
change that panics, or that's refused for lack of memory or a bad disk.

**Of every change to the store** (src/state.stet and src/promises.stet):
- A device's status, or word that it's gone, is queued only for its own volunteer and for those whom
  that volunteer has approved. Someone who has just lost approval gets only the second.
- A status that's queued is the current one of the device that it names. A device is announced as
  gone only if it has just stopped being available, or the watcher has just lost approval.
- Whenever what an available device should be showing changes, a notice is queued for it. That covers
  an update, a drop, a takeover, a sign-off, an approval, a cancellation and its own arrival.
- A roster or a push holds only the recipient's own contacts, names and groups.
- Nobody is approved who hasn't asked.

The store also checks the first and last of these as it runs.

**Of each request, and of connecting and leaving** (src/commands.stet and src/presence.stet):
- Someone comes to see a volunteer only when that volunteer approves them by name. They stop only
  when one of the two cancels that direction, or removes the other as a contact. Connecting, leaving
  and collecting notices keep the rosters as they were.
- Asking, approving or canceling changes just its own direction.
- When a device leaves, is taken over or signs off, no other device is changed or announced as gone.
  No request changes another device either.
- A valid request is accepted and takes effect. Whether it's refused, and why, depends only on the
  rosters (src/refusals.stet), unless its connection has been replaced. A device can connect unless
  its volunteer has 16 others.
- Nobody edits another's contacts, or has words queued or saved under another's name.
- A subscription request, an answer or a cancellation carries only the words that were sent with
  it.
- A contact's name and groups last until their holder edits or removes that contact.
- A notice stays in its queue until its device collects it, leaves or is taken over. A connection
  collects all of its own device's notices and no others, and none once it has been replaced.

**Two conditions:**
- Nothing is queued for a device whose backlog is over the limit. It's proved that its next attempt
  to collect fails. That the limit is 16 MB, and that it's then disconnected, is only tested.
- That notices are queued, and which requests are refused, rest on each watcher having the owner as
  a contact, and on nobody being their own. That's proved of a new store and kept by every change,
  but isn't checked of the rosters that are loaded.

## What's only tested
- That a connection wakes, and writes its notices in order, each once and to the right socket.
- That subscription notices, pushes and rosters do arrive, and are complete. After each of many
  random steps, every device's picture is compared with a plain model's.
- That a device leaves however its connection ends.
- That someone without approval is sent the same bytes, refusals included, whether or not a volunteer
  is online and whatever their status says. Fixed and random scenes are played both ways.
- Reading and writing XML, and comparing names. What a stranger can send is also read by expat.
- The time limits.
- Races between clients, crashes, power cuts and a bad disk, in simulation.
- The limits on sizes, and full memory. test/largest.py runs the built server with 2,000 volunteers
  online, the largest roster and a flood. test/full_memory.py checks that refusals don't show who
  is online, and that a device can still read its roster, sign off or be announced as gone.

**Not hidden:** an outsider who times many replies can tell whether a volunteer is online (NOTES.md).

**Neither proved nor tested:** that an outsider learns nothing from measuring how much memory is
left, or from which changes fit on a real disk that's nearly full.
