// How often a volunteer may change her parting words. A change isn't refused just because memory is
// short, yet it's queued for every watcher, so a flood of them would use up the rest.
import server/store
import ./jid { Name }
import ./record_promises { is_online, record_of }
import ./requests { Request }
import ./room { Room }
import ./stanza_error { StanzaError }
import ./state { State }

const shortest_gap = 1s

pub type Pace { last_changes: store.Table<Name, MonotonicTime, store.Unsaved> = store.Table() }

pub Pace is store.Tables

pub fn Pace.new() -> Pace { Pace {} }

// Refuses a change of words that comes too soon, and otherwise notes its time. Call it in the same
// change as the request, so that one that isn't carried out doesn't count.
pub fn admit(edit state: State, sender: Name, request: Request, now: MonotonicTime, room: Room) {
  spec is_change = gives_new_words(old state, sender, request)
  spec last_changes = (old state).pace.last_changes

  claim fails
    == (room is :short_of_memory
      and is_change
      and last_changes.row(sender) is some(at)
      and now - at < 1s)

  // Only her own change starts her second, and only if it's accepted.
  claim every name: Name {
    state.pace.last_changes.row(name)
      == if succeeds and is_change and name == sender { some(now) } else { last_changes.row(name) }
  }

  :unavailable(_, some(text)) = request else return
  if state.devices.has_available(sender) or state.last_seen.reworded(sender, text) is none {
    return
  }

  if room is :short_of_memory
      and state.pace.last_changes.get(sender) is some(at)
      and now - at < shortest_gap {
    fail StanzaError.internal_server_error
  }

  state.pace.last_changes.put(sender, now)
}

spec fn gives_new_words(state: State, sender: Name, request: Request) -> Bool {
  request is :unavailable(_, some(text))
    and not is_online(state, sender)
    and record_of(state, sender) is some(record)
    and record.words != text.first_chars(200)
}
