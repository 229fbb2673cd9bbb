# Reviews

## 2027-01-06, of f2e0427
One small bug, which needs memory to be nearly full. Everything was tried on the built server. A
"full disk" was a limit on file size. A real one, a failed sync and a power cut weren't tried.

**Tried, with no fault:**
- Parting words with markup, CDATA and line ends, and at the 200th code point. The largest and the
  deepest stanza. Signing off and hanging up at once. A trickled stanza, and a silent client.
- 20 coordinators and 2,000 volunteers. The volunteers arrived, signed off and changed their words
  together (1 to 2 s each time), and all had records after a stop and a restart.
- 500 who all watch each other arriving together (6 s), and 480 of them dropping together (2 s).
- At 70% of memory, 16 volunteers with 2,000 watchers each signing off, changing their words once or
  dropping together. One connection's flood of changed words, for 400 s.
- A second server on the same data, data behind a link, and each data file removed.

### Bug: with memory short, changed words are refused, and can stop others from reading their rosters
**Input.** Start with `STET_MEMORY=256M`. Ann has 16 bound devices and has signed off. Her 2,000
watchers are available, and read all that they're sent. Other names send subscription requests with
16,000-byte statuses until one is refused. Each of Ann's devices then sends five sign-offs at once,
each with new words, as in `<presence type='unavailable'><status>Back at 3:1</status></presence>`.

**Right answer.** All 80 are accepted, however slowly, and nobody else is affected. NOTES.md says that
from 70% of memory a change of words is still announced, that a flood of them can't use up the rest,
and that reading the roster and asking about last seen still work.

**What it did.** It refused 36 of the 80 with `internal-server-error`, and 10 in a second run.

With less room, others are refused too. That took `STET_MEMORY=128M`, 300 watchers, 200 idle
connections with 1,023-byte names and resources made after the filling, and 60 changes from each
device. Cy, who has no tie to Ann, could read her roster before the flood. Within 2 s, both that and
a question about last seen got `internal-server-error`. One device that reconnected for each change
did the same within 9 s, with watchers who weren't reading. Cy could read her roster again 11 s later.
Others' cancellations, sign-offs and drops still worked.

### For the owner to decide
Each of these was seen, and is either documented or could fairly be wanted.
1. **Cleared words can come back.** Ann signed off with "At the clinic", and cleared that on a full
   disk. Once there was room she cleared it again, which saves nothing, as the words are the same.
   After an orderly restart, Bob was given "At the clinic". Should it be saved once there's room?
2. **A cancellation from a device that's behind isn't read.** Ann's phone stopped reading, and a
   stranger asked and withdrew 600 times, with 16 KB of words. The phone then sent `unsubscribed` to
   Bob. He still got her laptop's next status, and kept his approval after the phone was dropped.
3. **A stranger can shut others out,** as requests have no quota. Asking and withdrawing 2,000 times
   (4 s) disconnected a paused device. After 2,000 made-up names asked to see Di, Bob couldn't ask.
4. **On a full disk, one client can slow everyone.** While one kept trying to add contacts, others'
   statuses and drops took up to 5 s, where NOTES.md says "a moment". None was refused. On a full
   disk a cancellation was refused, so the watcher kept his approval.
5. **A journal that's cut short after a crash is accepted,** with just a line in the log. With its
   last 100 bytes of data cut off, Bob's canceled approval was back, and he got Ann's older words.
   After an orderly stop, the same cut stops the start. This is the store's own behavior.
6. **Older words can win while memory is short.** Ann's phone sent "Back at 3" and "Back at 4", and
   her laptop sent "Tomorrow" 0.3 s later. After the phone's 1 s pause, the record said "Back at 4".
7. **A refused sign-off leaves her available,** as one does with an empty `<show/>`, or with a status
   of 5,000 `>`, which is over 16 KB once it's escaped. She does get an error.
8. **Some stamps aren't the server's** (rule 12). The obsolete `<x xmlns='jabber:x:delay'>`, and a
   `delay` inside a `status`, both reached Bob with `from='center'` and a date in 2001.
9. **A stranger's request can make libxml2 report errors** (rule 7), with `<x xmlns='%zz'/>` or
   `xml:id='1 2'`. It still parsed the stanza, so this only matters to a client that stops on those.
10. **`Weiß` and `Weiss` are one volunteer,** while `ann` and the full-width `ａｎｎ` are two.
11. **Timing shows who's online,** as NOTES.md says: a median of 1.04 ms against 0.90 ms. Counting how
    many large requests still fit in nearly full memory may hint at it too. One more fit just after
    Ann arrived, in four rounds of four, though the count also drifted by itself.

### A script that failed once in the gate
In test/full_memory.py, a new connection was refused just after a drop with 300 watchers. The script's
own ballast left about 1.3 MB before 75% of memory, where NOTES.md says that connecting stops, and
under load such a drop was seen to take that much. The ballast is now smaller. The server is unchanged.
