// Handles one connection: it opens the stream, binds a resource, and then serves stanzas.
import codec
import error
import net
import tasks
import server/config
import server/listener { Connection, EndReason }
import server/rules
import server/saved_state
import ./commands
import ./devices { Client, SessionId }
import ./elements { Element }
import ./jid { Device, Name, Resource }
import ./last_seen { Room }
import ./outboxes { Notice }
import ./pace
import ./presence
import ./requests { Request }
import ./sessions { Sessions }
import ./space { Space }
import ./stanza_error { StanzaError }
import ./stanzas
import ./state { database, State }
import ./stream { StreamError }
import ./xml_reader { StartTag }

const sweep_interval = 1s
const store_is_full = 507
const full_retry_delay = 50ms
const full_retries = 40
const cancellation_retries = 5
const write_size = 32 << 10

pub const options: listener.Options = listener.Options {
  request_read_timeout: 30s,
  shutdown_timeout: 4s,
  files_per_connection: 0,
  memory_per_connection: 64 << 10,
}

// However a connection ends, even in a panic, this is dropped and its device tries to leave.
unique type Attendance { client: Client } cleanup leave(client)

pub fn handle_connection(edit connection: Connection, domain: Str) {
  session = SessionId(random_id())
  var opening = stream.write_header(domain, Text(session))

  // This outlasts the farewell, because leaving can have to wait for the disk.
  var attendance: Attendance? = none
  farewell = {
    header = read_header(edit connection)
    name = stream.identify(header, domain)
    connection.send(replace(edit opening, "") + stream.features)
    attendance = wait_for_bind(edit connection, header, name, session, domain)
    if attendance is some(bound) { serve_client(edit connection, header, bound.client, domain) }
    Text(stream.closing_tag)
  } catch StreamError(error) {
    stream.write_error(error)
  }

  // An error has to be inside a stream, even if it's about the client's header.
  connection.send(opening + farewell)
  connection.flush()
}

// The listener calls this when a connection ends without `handle_connection` having returned.
pub fn send_goodbye(socket: net.Conn, reason: EndReason) {
  match reason {
    :draining => _ = Net.write(socket, stream.write_error(:system_shutdown))
    :idle => _ = Net.write(socket, stream.write_error(:connection_timeout))
    :full | :too_long | :stopped(_) | :closed | :aborted => {}
  }
}

fn random_id() -> Text { codec.hex(Random.bytes(16)) }

fn read_header(edit connection: Connection) -> StartTag {
  connection.mark_idle()
  loop {
    if stream.read_header(connection.buffered()) is some((header, size)) {
      connection.skip(size)
      return header
    }

    // There's no stream to say goodbye in yet.
    connection.fill_buffer() catch _ { fail EndReason.closed }
  }
}

// Returns none if the client closes its stream first.
fn wait_for_bind(
  edit connection: Connection,
  header: StartTag,
  name: Name,
  session: SessionId,
  domain: Str,
) -> Attendance? {
  loop {
    match wait_for_frame(edit connection, header) {
      :keepalive => {}
      :end => return none
      :stanza(stanza) => {
        attendance = bind(stanza, name, session, connection.socket) catch StanzaError(error) {
          connection.send(stanzas.write_refusal(stanza, error))
          continue
        }

        connection.send(stanzas.write_bound(stanza, attendance.client.device, domain))
        return attendance
      }
    }
  }
}

fn bind(stanza: Element, name: Name, session: SessionId, socket: net.ConnId) -> Attendance {
  if not requests.is_bind(stanza) { fail StreamError.not_authorized }
  resource = requests.parse_bind(stanza) else Resource(random_id())
  client = Client { device: Device { name, resource }, session }

  // These come first, since the task can be stopped while it waits for the change.
  Sessions.add(client, socket)
  attendance = Attendance { client }
  change(full_retries, (state, tx, room) => presence.join(edit state, client, tx.now, room))
  attendance
}

// Returns when the client closes its stream.
fn serve_client(edit connection: Connection, header: StartTag, client: Client, domain: Str) {
  connection.idle_timeout = forever  // A coordinator may only watch.
  var sent_count = 0
  loop {
    if has_news(database.state(), client) {
      send_notices(edit connection, edit sent_count, client, domain)
    }

    connection.mark_idle()
    news = database.watch(state => has_news(state, client)) catch _ { fail EndReason.aborted }
    if connection.wait_for_more_input_or(news.key, forever, () => news.is_due()) is not :input {
      continue
    }

    match take_frame(edit connection, header) {
      none | some(:keepalive) => {}
      some(:end) => return
      some(:stanza(stanza)) => connection.send(respond(stanza, client, domain))
    }
  }
}

fn has_news(state: State, client: Client) -> Bool {
  not state.devices.has(client) or state.outboxes.has_notices(client.device)
}

fn send_notices(edit connection: Connection, edit sent_count: Int, client: Client, domain: Str) {
  var output = ""
  for notice in take_notices(client) {
    sent_count += 1
    stanzas.write_notice(notice, sent_count, client.device, domain, piece => {
      output.add(piece)
      if output.size >= write_size { connection.send(replace(edit output, "")) }
    })
  }

  connection.send(output)
}

fn take_notices(client: Client) -> List<Notice> {
  retry_if_full(full_retries, _ => database.change(rules.no_caller(), (state, tx) => {
    tx.allow_when_full()
    commands.collect(edit state, client)
  })) catch error.Error(_) {
    fail StreamError.internal_server_error
  }
}

fn wait_for_frame(edit connection: Connection, header: StartTag) -> stream.Frame {
  connection.mark_idle()  // Doing this for each piece would restart the frame's time limit.
  loop {
    if take_frame(edit connection, header) is some(frame) { return frame }
    connection.fill_buffer()
  }
}

// Returns none unless a whole frame has arrived.
fn take_frame(edit connection: Connection, header: StartTag) -> stream.Frame? {
  (frame, size) = try stream.read_frame(connection.buffered(), header)
  connection.skip(size)
  if frame is :stanza(element) { requests.check_is_stanza(element) }
  frame
}

// Returns the direct reply, if there is one. Everything else goes through the outboxes.
fn respond(stanza: Element, client: Client, domain: Str) -> Text {
  if requests.is_response(stanza) { return "" }
  {
    request = requests.parse(stanza, client.device.name, domain)
    is_memory_short = not config.has_memory_for_growth()
    if is_memory_short { check_adds_nothing(request) }
    arrived_at = Clock.monotonic()
    change(retries_for(request), (state, tx, room) => {
      if may_use_reserve(request, room) { tx.allow_when_full() }
      pace.admit(edit state, client.device.name, request, arrived_at, is_memory_short)
      commands.run(edit state, client, request, tx.now, room)
    })

    if request is :set_contact(_, _) | :remove_contact(_) {
      stanzas.write_done(stanza)
    } else {
      Text()
    }
  } catch StanzaError(error) {
    stanzas.write_refusal(stanza, error)
  }
}

// Asking or taking something back mustn't have to wait for room, but no record may use up the
// reserve.
fn may_use_reserve(request: Request, room: Room) -> Bool {
  request.is_question() or (request.is_withdrawal() and (request.edits_rosters() or room is :short))
}

// An edit of a roster has to be saved, so trying it again only helps a cancellation, which can use
// the store's reserve but may have failed beside a record.
fn retries_for(request: Request) -> Int {
  if not request.edits_rosters() { return full_retries }
  if request.is_withdrawal() { cancellation_retries } else { 0 }
}

// Stops growth a little before the store would. The store judges a change by its size, which counts
// the notices for whoever is online. So its refusals would show who that is, and it wouldn't let a
// device with many watchers leave.
fn check_adds_nothing(request: Request) {
  if request.is_withdrawal() or request.is_question() { return }
  Log.line("memory is short, so a request was refused")
  fail StanzaError.internal_server_error
}

// Makes the whole change or none of it, and returns once any saved edits are on disk.
fn change(
  retries: Int,
  apply: pure fn(
    edit State,
    edit saved_state.Tx,
    Room,
  ) fails StanzaError | StreamError uses nothing,
) {
  retry_if_full(retries, room => {
    database.change(rules.no_caller(), (state, tx) => apply(edit state, edit tx, room))
  }) catch error.Error(failure) {
    Log.line("can't make a change: {failure}")

    // A refusal would say that nothing was saved. The client reconnects and reads its roster.
    if not failure.had_no_effect() { fail StreamError.internal_server_error }
    fail StanzaError.internal_server_error
  }
}

// Presence has to work on a full store. A record that doesn't fit fails its own change and any that
// are made beside it, and they all fit once they're told that room is short.
fn retry_if_full<T: Owned, E>(retries: Int, attempt: fn(Room) -> T fails E | error.Error) -> T
    fails E | error.Error {
  var left = retries
  loop {
    // While memory is short no records are being saved, so a refusal is final.
    has_memory = config.has_memory_for_growth()
    room: Room = if has_memory and not Space.is_paused(Clock.monotonic()) { :ample } else { :short }
    return attempt(room) catch error.Error(failure) {
      if failure.status != store_is_full or not has_memory { fail failure }
      Space.note_full(Clock.monotonic())
      if left == 0 or tasks.sleep(full_retry_delay) is not :woke { fail failure }
      left -= 1
      continue
    }
  }
}

// Otherwise a crowd that leaves would fill memory with notices for each other, and then have no
// room to go.
fn stop_collecting(client: Client) {
  database.change(rules.no_caller(), (state, tx) => {
    tx.allow_when_full()
    commands.stop_collecting(edit state, client)
  }) catch _ {}  // It only saves memory, and the next attempt to leave repeats it.
}

// If this fails or is stopped, `finish_departures` tries again.
fn leave(client: Client) {
  stop_collecting(client)
  retry_if_full(full_retries, room => database.change(rules.no_caller(), (state, tx) => {
    if room is :short { tx.allow_when_full() }
    presence.leave(edit state, client, tx.now, room)
  })) catch _ {
    return
  }

  Sessions.remove(client.session)
}

// Runs beside the listener, for the devices that couldn't leave because memory was short or the
// disk was failing. They go one at a time, so that each has all the room that there is.
pub fn finish_departures() {
  while tasks.sleep(sweep_interval) is :woke {
    for session in Sessions.closed() {
      tasks.isolated(() => if Sessions.client(session) is some(client) {
        leave(client)
      }) catch tasks.StopReport(_) {}
    }
  }
}
