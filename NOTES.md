# Notes

## Rules that must always hold
1. Someone I haven't approved never sees my status, and can't tell from what they're sent, even a
   refusal, whether I'm online. My own devices always see each other.
2. Only I can approve someone, and only after they've asked.
3. Letting someone see me never lets me see them, and canceling one direction leaves the other
   alone.
4. What I'm shown is current. I get every update from those who approved me, in order, and nobody
   stays "available" to me after they've left or I've lost their approval. However a device's
   connection ends, it's announced as gone, and its volunteer's other devices stay as they were. If
   memory is too short for that at once, it happens within 10 s of there being room.
5. A roster change that I've been told about survives a crash. So does a record that anyone has been
   sent, along with who may see it, and someone who was available at a crash has no record. Only a
   full disk or full memory excuses a record from that.
6. Nothing that one connection sends can pass for someone else's words, break another client's
   XML parser, or bring the server down. Every stamp is the server's own.
7. Only I see the names and groups in my roster.
8. My last-seen time and parting words reach only me and those who had my approval when I left and
   have kept it since. While I'm available, nobody is sent a record of my leaving.
9. Only I can change my parting words. That never makes me seem available, and never changes when
   I left.
10. My changing my words never stops anyone else from reading their roster, canceling or leaving.
    The one exception is when hundreds of my watchers have stopped reading, since even one change a
    second can then take memory from 70% to 75%. Until they're disconnected, within 60 s, only small
    things get through: a short roster, a cancellation, or a departure with few watchers. Changes
    aren't stopped earlier to prevent that.
11. Once a burst is over, the server recovers by itself.
12. A cancellation or a sign-off that reached the server isn't lost because I hung up straight
    after.

## Other rules
These add to README.md, whose known limits also apply to the rules above.

### Names and connections
- Any valid name is a volunteer. A request to a mistyped name waits until it's withdrawn.
- Names ignore case and how an accent was typed, by the same rule in every language. So `Weiß` and
  `Weiss` are both `weiss`, while `IŞIK` is `işik` and `Işık` is `işık`, who is someone else. The
  full-width `ａｎｎ` isn't `ann`. A name can't have spaces, invisible characters, or symbols outside
  ASCII. Resources keep their case.
- Rosters and records are saved by name, so they carry over if `--domain` changes.
- A new connection with a resource that's in use replaces the old one, which gets `conflict` and is
  announced as gone. The old one ends even if the new one is then refused for lack of room.
- Stanzas that are carried out for a connection that's been replaced, or disconnected for not
  reading, get no replies. If it goes on sending, only about a socket buffer's worth more is read.
- A client may be silent forever once it has bound a resource, and for 60 s before that. A stanza
  has 30 s to arrive.
- A device that reads nothing for 60 s while the server is writing to it, or falls 16 MB behind, is
  disconnected and announced as gone.
- Names of XML elements and attributes have to be ASCII. A namespace may take 512 bytes, and counts
  as malformed if it has a character that a URI can't, such as a space or a brace.
- After a busy connection ends, new ones may be let in at only 50 to 100 a second.

### Subscriptions
- A device sees statuses and requests only while it's available itself.
- Nobody can subscribe to themselves, or be their own contact.
- An approval that nobody asked for is ignored. Asking again while a request waits does nothing, and
  asking again once approved gets `subscribed` from the server.
- Removing a contact ends both directions, and withdraws or denies any request between the two.
- An answer or a cancellation is announced to devices that are available or have fetched the roster.
  Others learn of it from the roster.
- A client's own `delay` is also left out of a request that was saved before there were stamps.

### Last seen
- An orderly stop may count as a drop, and so make a record.
- Someone who is approved after a record was made, even for a second time, sees only the next one.
  Changing the words doesn't make a new record, so they aren't told of that either.
- A volunteer gets no reply when she changes her words, and isn't sent her own record on arriving.
- A device can ask about last seen without being available itself.
- A record that was queued for a device before she came back or canceled still arrives, ahead of
  that news.
- Arriving, leaving and changing the words wait for the disk when they discard, make or change a
  record.

### A bad disk, or short memory
- A change that can't be saved gets the stanza error `internal-server-error`. If it may have been
  saved, the stream ends with that error, and the client should reconnect and read its roster.
- Statuses keep flowing on a full disk. After a failed sync they stop until the disk recovers, and a
  device that was about to be sent something is disconnected with `internal-server-error`.
- Once 70% of memory is in use, a status, a subscription request, an approval or an edit of a
  contact gets `internal-server-error`, whoever is online. Connecting, reading the roster, asking
  about last seen, signing off, canceling and removing a contact still work. To read a roster that's
  at every limit, the memory limit (`STET_MEMORY`) then has to be 256 MB or more.
- From 70% of memory, a volunteer may change her parting words once a second, counting all her
  connections, old and new. The second runs from her last change, even if there was more memory
  then. A sooner change gets `internal-server-error` at once, whoever is online, and doesn't restart
  the second. Giving the same words isn't a change, and nor is a sign-off from an available device.
- From 75% of memory, a new connection is refused too. If a burst takes memory that far, any device
  may be cut off with no error, and is announced as gone.
- A device that there's no room to announce still shows as available, and its record has the time of
  the announcement. That takes room for a notice to each watcher's device, all at once, which is
  about 7 KB each with the longest names and resources. While memory is being freed, it waits up to
  8 s more.
- Records are kept only in memory while the disk is full, for 1 s after it last refused a write, and
  from 70% of memory. They aren't saved later, but her next status, departure or sign-off with a
  `status` puts the disk right, even if it gives the same words.
