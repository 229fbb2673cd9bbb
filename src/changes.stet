// Makes every change to the store. `Kind` says what is refused, let through or tried again when
// room is short.
import error
import tasks
import server/rules
import ./commands
import ./devices { Client }
import ./outboxes { Notice }
import ./pace
import ./presence
import ./requests { Request }
import ./room { FullDisk, measure_room, Room }
import ./stanza_error { StanzaError }
import ./state { database, State }
import ./stream { StreamError }

// ## When room is short

const store_is_full = 507
const retry_delay = 50ms

// Presence has to work on a full disk. A record that doesn't fit fails its own change and any that
// are made beside it, and the store then refuses every change for a moment. These retries take 2 s,
// which is enough for it to recover, and they fit because records then stay in memory.
const long_retries = 40

// An edit of a roster has to be saved, so a retry only helps a cancellation, which can use the
// reserve but may have failed beside a record. Each try that doesn't fit holds everyone up again,
// so it gets just a quarter of a second.
const brief_retries = 5

// Whether a change may use the little room that the store keeps for when it's full. Asking or
// taking something back mustn't have to wait for room, but no record may use the reserve up. So a
// change that can make one only gets it once room is short, when the record stays in memory.
type Reserve = denied | allowed | once_short

// - `needs_memory`: it's refused if memory is short when it arrives. The rest are let through,
//   though a change of parting words is then paced (pace.stet).
// - `retries`: how often it's tried again on a full disk. None is retried for lack of memory.
// - `notes_full_disk`: if the disk refuses it, records aren't saved for a while (room.stet).
table Kind       | needs_memory: Bool | reserve: Reserve | retries: Int  | notes_full_disk: Bool {
  status         | true               | :denied          | long_retries  | true
  roster_growth  | true               | :denied          | 0             | true
  cancellation   | false              | :allowed         | brief_retries | true
  sign_off       | false              | :once_short      | long_retries  | true
  question       | false              | :allowed         | long_retries  | true
  joining        | false              | :denied          | long_retries  | true
  collecting     | false              | :allowed         | long_retries  | true
  closing_outbox | false              | :allowed         | 0             | false
  leaving        | false              | :once_short      | long_retries  | true
}

fn kind_of(request: Request) -> Kind {
  match request {
    :available(_) => :status
    :subscription(:subscribe | :subscribed, _, _) | :set_contact(_, _) => :roster_growth
    :subscription(:unsubscribe | :unsubscribed, _, _) | :remove_contact(_) => :cancellation
    :unavailable(_, _) => :sign_off
    :get_roster(_) | :get_last_seen(_, _) => :question
  }
}

fn Kind.may_use_reserve(self, room: Room) -> Bool {
  match @reserve {
    :denied => false
    :allowed => true
    :once_short => room is not :ample
  }
}

// Makes the whole change or none of it, and returns once any saved edits are on disk.
fn make<T: Copy + Owned, E: Copy + Owned>(
  kind: Kind,
  apply: pure fn(edit State, Moment, Room) -> T fails E uses nothing,
) -> T fails E | error.Error {
  var retries_left = kind.retries
  loop {
    room = measure_room()
    return database.change(rules.no_caller(), (state, tx) => {
      if kind.may_use_reserve(room) { tx.allow_when_full() }
      apply(edit state, tx.now, room)
    }) catch error.Error(failure) {
      // While memory is short no records are being saved, so a refusal is final.
      if failure.status != store_is_full or room is :short_of_memory { fail failure }
      if kind.notes_full_disk { FullDisk.note(Clock.monotonic()) }
      if retries_left == 0 or tasks.sleep(retry_delay) is not :woke { fail failure }
      retries_left -= 1
      continue
    }
  }
}

// As `make`, for a change that a client has asked for, and has to be told about if it fails.
fn make_or_refuse(
  kind: Kind,
  apply: pure fn(edit State, Moment, Room) fails StanzaError | StreamError uses nothing,
) {
  make(kind, (state, now, room) => apply(edit state, now, room)) catch error.Error(failure) {
    Log.line("can't make a change: {failure}")

    // A refusal would say that nothing was saved. The client reconnects and reads its roster.
    if not failure.had_no_effect() { fail StreamError.internal_server_error }
    fail StanzaError.internal_server_error
  }
}

// ## The changes

pub fn join(client: Client) {
  make_or_refuse(:joining, (state, now, room) => presence.join(edit state, client, now, room))
}

pub fn run(client: Client, request: Request) {
  kind = kind_of(request)
  (arrived_at, room_on_arrival) = (Clock.monotonic(), measure_room())

  // This stops growth a little before the store would. The store judges a change by its size, which
  // counts the notices for whoever is online. So its refusals would show who that is, and it
  // wouldn't let a device with many watchers leave.
  if kind.needs_memory and room_on_arrival is :short_of_memory {
    Log.line("memory is short, so a request was refused")
    fail StanzaError.internal_server_error
  }

  make_or_refuse(kind, (state, now, room) => {
    pace.admit(edit state, client.device.name, request, arrived_at, room_on_arrival)
    commands.run(edit state, client, request, now, room)
  })
}

pub fn collect(client: Client) -> List<Notice> {
  make(:collecting, (state, _, _) => commands.collect(edit state, client)) catch error.Error(_) {
    fail StreamError.internal_server_error
  }
}

// Without this, a crowd that leaves would fill memory with notices for each other, and then have no
// room to go. It only saves memory, and the next attempt to leave repeats it, so it may fail.
pub fn stop_collecting(client: Client) {
  make(:closing_outbox, (state, _, _) => commands.stop_collecting(edit state, client)) catch _ {}
}

pub fn leave(client: Client) {
  make(:leaving, (state, now, room) => presence.leave(edit state, client, now, room))
}
