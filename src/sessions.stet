// Each session that may have a device in the store, from before it joins until after it has left.
// A connection's task can be stopped at any point, even in its cleanup, so this goes by its socket.
import net
import ./devices { Client, SessionId }

pub shared port Sessions = Register { add, remove, client, closed }

data Entry { client: Client, socket: net.ConnId }

pub type Register { entries: Map<SessionId, Entry> = Map() }

pub fn Register.new() -> Register { Register {} }

pub fn Register.add(edit self, client: Client, socket: net.ConnId) {
  @entries[client.session] = Entry { client, socket }
}

pub fn Register.remove(edit self, session: SessionId) { @entries.swap_remove(session) }

pub fn Register.client(self, session: SessionId) -> Client? { @entries.get(session)?.client }

// Returns the sessions whose connections have ended, and which have yet to leave.
pub fn Register.closed(self) -> List<SessionId> {
  @entries.filter_map((session, entry) => if Net.is_open(entry.socket) { none } else { session })
}
