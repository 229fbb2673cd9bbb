# Reviews

## 2027-01-06, of f2e0427
One small bug, which needs memory to be nearly full. Everything was tried on the built server. A
"full disk" was a limit on file size. A real one, a failed sync and a power cut weren't tried.

**Tried, with no fault:**
- Parting words with markup, CDATA and line ends, and at the 200th code point. The largest and the
  deepest stanza. Signing off and hanging up at once. A trickled stanza, and a silent client.
- 20 coordinators and 2,000 volunteers. The volunteers arrived, signed off and changed their words
  together (1 to 2 s each time), and all had records after a stop and a restart.
- 500 who all watch each other arriving together (6 s), and 480 of them dropping together (2 s).
- At 70% of memory, 16 volunteers with 2,000 watchers each signing off, changing their words once or
  dropping together. One connection's flood of changed words, for 400 s.
- A second server on the same data, data behind a link, and each data file removed.

### Bug: with memory short, changed words are refused, and can stop others from reading their rosters
**Input.** Start with `STET_MEMORY=256M`. Ann has 16 bound devices and has signed off. Her 2,000
watchers are available, and read all that they're sent. Other names send subscription requests with
16,000-byte statuses until one is refused. Each of Ann's devices then sends five sign-offs at once,
each with new words, as in `<presence type='unavailable'><status>Back at 3:1</status></presence>`.

**Right answer.** All 80 are accepted, however slowly, and nobody else is affected. NOTES.md says that
from 70% of memory a change of words is still announced, that a flood of them can't use up the rest,
and that reading the roster and asking about last seen still work.

**What it did.** It refused 36 of the 80 with `internal-server-error`, and 10 in a second run.

With less room, others are refused too. That took `STET_MEMORY=128M`, 300 watchers, 200 idle
connections with 1,023-byte names and resources made after the filling, and 60 changes from each
device. Cy, who has no tie to Ann, could read her roster before the flood. Within 2 s, both that and
a question about last seen got `internal-server-error`. One device that reconnected for each change
did the same within 9 s, with watchers who weren't reading. Cy could read her roster again 11 s later.
Others' cancellations, sign-offs and drops still worked.

### For the owner to decide
Each of these was seen, and is either documented or could fairly be wanted.
1. **Cleared words can come back.** Ann signed off with "At the clinic", and cleared that on a full
   disk. Once there was room she cleared it again, which saves nothing, as the words are the same.
   After an orderly restart, Bob was given "At the clinic". Should it be saved once there's room?
2. **A cancellation from a device that's behind isn't read.** Ann's phone stopped reading, and a
   stranger asked and withdrew 600 times, with 16 KB of words. The phone then sent `unsubscribed` to
   Bob. He still got her laptop's next status, and kept his approval after the phone was dropped.
3. **A stranger can shut others out,** as requests have no quota. Asking and withdrawing 2,000 times
   (4 s) disconnected a paused device. After 2,000 made-up names asked to see Di, Bob couldn't ask.
4. **On a full disk, one client can slow everyone.** While one kept trying to add contacts, others'
   statuses and drops took up to 5 s, where NOTES.md says "a moment". None was refused. On a full
   disk a cancellation was refused, so the watcher kept his approval.
5. **A journal that's cut short after a crash is accepted,** with just a line in the log. With its
   last 100 bytes of data cut off, Bob's canceled approval was back, and he got Ann's older words.
   After an orderly stop, the same cut stops the start. This is the store's own behavior.
6. **Older words can win while memory is short.** Ann's phone sent "Back at 3" and "Back at 4", and
   her laptop sent "Tomorrow" 0.3 s later. After the phone's 1 s pause, the record said "Back at 4".
7. **A refused sign-off leaves her available,** as one does with an empty `<show/>`, or with a status
   of 5,000 `>`, which is over 16 KB once it's escaped. She does get an error.
8. **Some stamps aren't the server's** (rule 12). The obsolete `<x xmlns='jabber:x:delay'>`, and a
   `delay` inside a `status`, both reached Bob with `from='center'` and a date in 2001.
9. **A stranger's request can make libxml2 report errors** (rule 7), with `<x xmlns='%zz'/>` or
   `xml:id='1 2'`. It still parsed the stanza, so this only matters to a client that stops on those.
10. **`Weiß` and `Weiss` are one volunteer,** while `ann` and the full-width `ａｎｎ` are two.
11. **Timing shows who's online,** as NOTES.md says: a median of 1.04 ms against 0.90 ms. Counting how
    many large requests still fit in nearly full memory may hint at it too. One more fit just after
    Ann arrived, in four rounds of four, though the count also drifted by itself.

### A script that failed once in the gate
In test/full_memory.py, a new connection was refused just after a drop with 300 watchers. The script's
own ballast left about 1.3 MB before 75% of memory, where NOTES.md says that connecting stops, and
under load such a drop was seen to take that much. The ballast is now smaller. The server is unchanged.

## 2027-01-06, of 9214bdc
A second look, where the review above didn't go. Two bugs, and both need memory to run short, though
neither needs strangers to fill it. Everything was tried on the built server, with disk errors
injected by strace. A power cut and a change of the clock weren't tried.

**Tried, with no fault:**
- Writes and syncs that fail with `EIO` or `ENOSPC` and then recover, around a cancellation, a
  sign-off and a drop. 25 kills while eight clients edited rosters, which lost no confirmed edit.
- Restarting under the same limit with memory full of each of four kinds of row. Opening data that was
  written before last seen, with a client's `delay` in a waiting request.
- 2,000 watchers with seven devices each, and 1,023-byte names and resources (6 to 8 s an update).
- A watcher's own stanzas while it's sent 10,000 updates a second. 15,000 short connections. Ten
  clients who trickle stanzas under 1,200 namespace declarations.
- Half-closing after the last stanza, and sending a whole session without reading. Odd addresses,
  priorities and character references, and Greek, Korean and Devanagari names.

### Bug: when a crowd drops with memory nearly short, the server shuts everyone out and doesn't recover
**Input.** With no memory limit, have `v0` to `v609` all approve each other. Restart with
`STET_MEMORY=128M`, of which the log says that 72 MB is in use. Each connects one device, sends
`<presence/>`, a few at a time, and reads all that it's sent. `v0` also binds a desk, which can still
add a contact, so memory is under 70%. Then close the 610 sockets together.

**Right answer.** They're all gone within seconds, each has a record, and the server carries on, as it
does with 500 volunteers under the same limit. NOTES.md lets a burst take memory to where connections
are refused, but here the clients have left, and nobody is sending anything.

**What it did.** After 15 s, and still after six minutes, a new connection couldn't bind, and each of
the desk's 31 questions about last seen got `internal-server-error`. All that time the server kept a
core busy and held 494 files open. The desk could still cancel an approval. A restart cured it, and
`v0` was then sent 121 records of 609. Connecting failed in four runs of four, and the other three
were watched for 30 to 150 s.

### Bug: a device that's cut off or drops when memory is short can stay available for good
**Input.** Start with `STET_MEMORY=128M` and no data. Ann has approved Bob and 950 watchers. The
watchers are available, and stop reading. Her phone sends statuses of 16,000 bytes, each once the last
has been handled, until the server resets its connection. That takes about 460 of them, or 10 s. Close
every connection, and wait 90 s. Bob then connects, becomes available and asks about Ann.

**Right answer.** Bob gets her record, and more than 90 seconds. Rules 4 and 5 say that a dropped
device is announced as gone and doesn't stay available. NOTES.md says so too of one that's cut off
when a burst fills memory.

**What it did.** Bob was sent `ann@center/phone` as available, and `seconds='0'`, in four runs of
four. So he was with 256 MB and 1,999 watchers, but not with 128 MB and 600. The log had a line that
began `cleanup failed`.

A plain drop does it too, with no flood. Give Ann and the 950 watchers 1,023-byte names and resources,
fill memory with other names' requests until one is refused, and close her socket. No watcher was
told. With those requests withdrawn and the watchers gone, she was still available 70 s later. She was
announced as gone only when a new connection took her resource. With 700 watchers it worked.

### For the owner to decide
Each of these was seen, and is either documented or could fairly be wanted.
1. **A client that hangs up without waiting can lose its last stanzas, even cancellations.** Ann's
   phone had fetched its roster. It sent 200 `unsubscribed` and `</stream:stream>`, and closed its
   socket. 62 watchers kept their approval, and the one that was available got her laptop's next
   status (five runs of five). With just two cancellations, and the same resource reconnecting at once,
   the second was lost in nine runs of ten. A sign-off's words are lost in both ways too. The lost
   changes were never confirmed, and waiting for the server to close the stream lost none of the 200.
   Should what has arrived be carried out, or should README.md tell clients to wait?
2. **While syncs are failing, a new connection hangs.** Its request to bind got no answer in 60 s,
   where a connected device gets `internal-server-error` at once.
3. **A coordinator who reads at full speed can be dropped as too far behind.** When 2,000 volunteers
   sent 16,000-byte statuses together, it got `resource-constraint` in two runs of four.
4. **The limits don't mention connections.** The server takes 704 under a hard limit of 1,024 open
   files, 1,024 with 128 MB and 2,048 with 256 MB. The next is closed with no error. The log says why.
5. **Turkish names don't always ignore case.** `IŞIK` and `Işık` are two volunteers, and so are `İpek`
   and `ipek`, so a request to one never reaches the other.
6. **A data folder that's swapped for a copy while in use isn't noticed at once.** A cancellation just
   afterwards was announced, and Bob had his approval back after a restart. One that was sent 70 s
   after the swap was refused.
