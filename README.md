# Volunteer Presence Roster
An XMPP presence server (RFC 6121) for a volunteer center. It shows which volunteers are available,
tracks each of their devices separately, and needs an approval for each direction of a subscription.

    stet build
    tmp/main --port 5222 --domain center

It listens only on 127.0.0.1, and **believes whatever name a connection gives**. Rosters are saved in
the folder that `--data` names, or `data`. Statuses aren't, so after a restart everyone is offline.

## Try it
A connection names its volunteer in the stream header's `from`, and then binds a resource. In bash,
with the server running:

    connect() {
      echo "<stream:stream from='$1@center' version='1.0' xmlns='jabber:client'
        xmlns:stream='http://etherx.jabber.org/streams'>
        <iq type='set' id='1'><bind xmlns='urn:ietf:params:xml:ns:xmpp-bind'>
        <resource>$2</resource></bind></iq><presence/>"
    }
    exec 3<>/dev/tcp/127.0.0.1/5222 4<>/dev/tcp/127.0.0.1/5222
    connect bob desk >&3; connect ann phone >&4
    echo "<presence type='subscribe' to='ann@center'/>" >&3; sleep 1
    echo "<presence type='subscribed' to='bob@center'/>" >&4
    echo "<presence><show>away</show></presence>" >&4; sleep 1
    exec 4>&-; timeout 1 cat <&3; exec 3>&-

Bob's stream ends with Ann's approval, and her phone appearing, going away and dropping:

    <presence from='ann@center' to='bob@center' type='subscribed'/>
    <presence from='ann@center/phone' to='bob@center/desk'/>
    <presence from='ann@center/phone' to='bob@center/desk'><show>away</show></presence>
    <presence from='ann@center/phone' to='bob@center/desk' type='unavailable'/>

## What it speaks
- **Rosters:** get, set, remove and pushes, with names and groups.
- **Subscriptions:** `subscribe`, `subscribed`, `unsubscribe` and `unsubscribed`. A request is saved,
  and shown to each device that becomes available until it's answered.
- **Presence:** initial, later and unavailable, with `show`, `status`, `priority` and any extensions.
  A device that becomes available is sent the current status of every device that it may see.
- **Malformed XML** gets a stream error, and ends that connection. So does XML that XMPP forbids,
  such as a comment or a DTD. A stanza that's well formed but wrong gets a stanza error.

**Left out:** chat, encryption (TLS), sign-in (SASL), other servers, directed presence, probes from
clients, pre-approval, roster versioning, stream resumption, and any `iq` but binding and the roster.
Most ready-made clients insist on SASL, so they won't connect as they are.

**Limits:** a stanza or a status may take 16 KB and nest 32 deep. A volunteer may have 16 devices,
2,000 contacts, and 2,000 watchers and waiting requests. A contact may be in 16 groups, and its name
and each group may take 256 bytes.

## What's proved
These are about the server's state and the notices that it queues for each device, from the point
where a stanza has been parsed into a request. They assume that the store works as documented.
- A notice that a device is available or unavailable is queued only for its own volunteer and for
  those whom that volunteer has approved. Someone who has just lost approval gets only the second.
- Someone comes to see a volunteer only when that volunteer approves them by name, after they asked.
- Asking, approving or canceling changes just its own direction. Someone stops seeing a volunteer
  only when one of the two cancels that direction, or removes the other as a contact.
- When a device leaves, it's removed, and no other device is changed or announced as gone. No
  request changes another device either.

The store also checks the first of these, and that an approval follows a request, after every change.

## What's only tested
- That updates do arrive, each with its own device's status. After each of many random steps, every
  device's picture of statuses, requests and its roster is compared with a plain model's.
- That a device leaves however its connection ends, and that its watchers are told.
- Reading and writing XML, comparing names, and sending each queue to the right connection.
- Races between clients, crashes, power cuts and a bad disk, in simulation.
- The limits. test/largest.py runs the built server with 2,000 volunteers online, the largest
  roster, a flood and full memory.
