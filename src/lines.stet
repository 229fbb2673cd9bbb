// The line of sessions for each resource. Those that want the same one take turns, in the order
// that they asked for it. A turn lasts until the session has carried out all that its client sent.
//
// A session's entry outlasts its turn, until its device has left the store. A connection's task can
// be stopped at any point, even in its cleanup, so whether it has ended goes by its socket.
import net
import tasks { Notify }
import ./devices { Client, SessionId }
import ./jid { Device }

pub shared port Lines = LineKeeper {
  add,
  remove,
  client,
  closed,
  place,
  is_replaced,
  set_alarm,
  end_turn,
  end_earlier_turns,
}

// `alarm` is what the session waits on while it's idle.
data Entry { client: Client, socket: net.ConnId, is_replaced: Bool = false, alarm: Notify? = none }

pub type LineKeeper {
  entries: Map<SessionId, Entry> = Map(),
  lines: Map<Device, List<SessionId>> = Map(),
}

const moved = Notify.new()

// This is woken when the session's turn comes, and when it's replaced.
pub fn key(session: SessionId) -> Notify { moved.derive_from_text(Text(session)) }

pub fn LineKeeper.new() -> LineKeeper { LineKeeper {} }

// The session goes to the end of its resource's line, and replaces the one before it.
pub fn LineKeeper.add(edit self, client: Client, socket: net.ConnId) {
  @entries[client.session] = Entry { client, socket }
  edit line = @lines.get_or_insert(client.device, [])
  if line.last() is some(earlier) and edit @entries.get(earlier) is some(entry) {
    entry.is_replaced = true
    key(earlier).wake_all()
    if entry.alarm is some(alarm) { alarm.wake_all() }
  }

  line.push(client.session)
}

pub fn LineKeeper.remove(edit self, session: SessionId) {
  @end_turn(session)
  @entries.swap_remove(session)
}

pub fn LineKeeper.client(self, session: SessionId) -> Client? { @entries.get(session)?.client }

// Returns the sessions whose connections have ended, and which have yet to leave.
pub fn LineKeeper.closed(self) -> List<SessionId> {
  @entries.filter_map((session, entry) => if Net.is_open(entry.socket) { none } else { session })
}

// ## Turns

// Returns how many are ahead of the session, or none if its turn is over.
pub fn LineKeeper.place(self, session: SessionId) -> Int? {
  entry = try @entries.get(session)
  (try @lines.get(entry.client.device)).find(session)
}

pub fn LineKeeper.is_replaced(self, session: SessionId) -> Bool {
  @entries.get(session) is some(entry) and entry.is_replaced
}

pub fn LineKeeper.set_alarm(edit self, session: SessionId, alarm: Notify) {
  if edit @entries.get(session) is some(entry) { entry.alarm = alarm }
}

pub fn LineKeeper.end_turn(edit self, session: SessionId) {
  device = @entries.get(session)?.client.device else return
  edit line = @lines.get(device) else return
  line.retain(other => other != session)
  if line.first() is some(next) { key(next).wake_all() } else { @lines.swap_remove(device) }
}

// Puts the session at the front of its line, unless its own turn is over.
pub fn LineKeeper.end_earlier_turns(edit self, session: SessionId) {
  entry = @entries.get(session) else return
  edit line = @lines.get(entry.client.device) else return
  if line.find(session) is some(place) { line.remove_range(0, place) }
}
