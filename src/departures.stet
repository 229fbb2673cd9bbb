// Sees that each device leaves once its connection has ended, however long that takes.
import runtime
import tasks
import ./changes
import ./devices { SessionId }
import ./lines { Lines }

const sweep_interval = 1s
const most_skipped_sweeps = 7  // A device has to be gone within 10 s of there being room.

// If this fails, `sweep` tries again. It's a unit of work of its own, since a cleanup that's
// stopped for taking too much memory would be run again and again.
pub fn leave(session: SessionId) {
  Lines.end_turn(session)
  tasks.isolated(() => {
    client = Lines.client(session) else return
    changes.stop_collecting(client)
    changes.leave(client)
    Lines.remove(session)
  }) catch _ {}
}

// Runs beside the listener, for the devices that couldn't leave because memory was short or the
// disk was failing. They go one at a time, so that each has all the room that there is.
pub fn sweep() {
  var used = 0, skipped = 0
  while tasks.sleep(sweep_interval) is :woke {
    // One that only just fits would take others' connections down, so let more room come if it's
    // coming.
    had_used = replace(edit used, runtime.read(:memory_long_lived) else 0)
    if used < had_used and skipped < most_skipped_sweeps {
      skipped += 1
      continue
    }

    skipped = 0
    for session in Lines.closed() { leave(session) }
  }
}
