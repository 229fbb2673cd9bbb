// Handles one connection: it opens the stream, binds a resource, and then serves stanzas.
import codec
import net
import sockets { Sockets }
import tasks
import server/listener { Connection, EndReason }
import ./changes
import ./departures
import ./devices { Client, SessionId }
import ./elements { Element }
import ./jid { Device, Name, Resource }
import ./requests
import ./lines { Lines }
import ./stanza_error { StanzaError }
import ./stanzas
import ./state { database, State }
import ./stream { StreamError }
import ./xml_reader { StartTag }

const longest_handover = 5s
const read_size = 16 << 10
const write_size = 32 << 10
const largest_packet = 64 << 10

pub const options: listener.Options = listener.Options {
  request_read_timeout: 30s,
  shutdown_timeout: 4s,
  files_per_connection: 0,
  memory_per_connection: 64 << 10,
}

// However a connection ends, even in a panic, this is dropped and its device tries to leave.
unique type Attendance { client: Client } cleanup departures.leave(client.session)

// A client that has bound a resource, and what it takes to read its stanzas.
type Peer { client: read Client, header: read StartTag, domain: Str }

pub fn handle_connection(edit connection: Connection, domain: Str) {
  session = SessionId(random_id())
  var unsent = stream.write_header(domain, Text(session))

  // This outlasts the farewell, because leaving can have to wait for the disk.
  var attendance: Attendance? = none
  farewell = {
    header = read_header(edit connection)
    name = stream.identify(header, domain)
    write_whole(connection.socket, replace(edit unsent, "") + stream.features)
    attendance = wait_for_bind(edit connection, header, name, session, domain)
    if attendance is some(bound) {
      peer = Peer { client: bound.client, header, domain }
      serve_client(edit connection, edit unsent, peer) catch reason {
        finish_input(connection, peer)
        fail reason
      }
    }

    Text(stream.closing_tag)
  } catch StreamError(error) {
    stream.write_error(error)
  }

  Lines.end_turn(session)

  // An error has to be inside a stream, even if it's about the client's header.
  connection.send(unsent + farewell)
  connection.flush()
}

// The listener calls this when a connection ends without `handle_connection` having returned.
pub fn send_goodbye(socket: net.Conn, reason: EndReason) {
  match reason {
    :draining => _ = Net.write(socket, stream.write_error(:system_shutdown))
    :idle => _ = Net.write(socket, stream.write_error(:connection_timeout))
    :full | :too_long | :stopped(_) | :closed | :aborted => {}
  }
}

fn random_id() -> Text { codec.hex(Random.bytes(16)) }

// ## Opening

fn read_header(edit connection: Connection) -> StartTag {
  connection.mark_idle()
  loop {
    if stream.read_header(connection.buffered()) is some((header, size)) {
      connection.skip(size)
      return header
    }

    // There's no stream to say goodbye in yet.
    connection.fill_buffer() catch _ { fail EndReason.closed }
  }
}

// Returns none if the client closes its stream first.
fn wait_for_bind(
  edit connection: Connection,
  header: StartTag,
  name: Name,
  session: SessionId,
  domain: Str,
) -> Attendance? {
  loop {
    match wait_for_frame(edit connection, header) {
      :keepalive => {}
      :end => return none
      :stanza(stanza) => {
        attendance = bind(stanza, name, session, connection.socket) catch StanzaError(error) {
          write_whole(connection.socket, stanzas.write_refusal(stanza, error))
          continue
        }

        write_whole(
          connection.socket,
          stanzas.write_bound(stanza, attendance.client.device, domain),
        )
        return attendance
      }
    }
  }
}

fn bind(stanza: Element, name: Name, session: SessionId, socket: net.ConnId) -> Attendance {
  if not requests.is_bind(stanza) { fail StreamError.not_authorized }
  resource = requests.parse_bind(stanza) else Resource(random_id())
  client = Client { device: Device { name, resource }, session }

  // These come first, since the task can be stopped while it waits for the change.
  Lines.add(client, socket)
  attendance = Attendance { client }
  wait_for_turn(session)
  changes.join(client)
  attendance
}

// Lets older connections with the same resource carry out what they were sent.
fn wait_for_turn(session: SessionId) {
  _ = lines.key(session).wait_until(longest_handover, () => Lines.place(session) is none | some(0))
  Lines.end_earlier_turns(session)
  if Lines.place(session) is none { fail StreamError.conflict }
}

// ## Serving

// Returns when the client closes its stream.
fn serve_client(edit connection: Connection, edit unsent: Text, peer: Peer) {
  connection.idle_timeout = forever  // A coordinator may only watch.
  client = peer.client
  var sent_count = 0, has_more_input = false
  while not Lines.is_replaced(client.session) {
    if has_news(database.state(), client) {
      add_notices(connection, edit unsent, edit sent_count, peer)
    }

    // The replies to stanzas that came together are sent together.
    if not has_more_input or unsent.size >= write_size {
      write_or_hand_over(connection, peer, replace(edit unsent, ""))
    }

    has_more_input = false
    connection.mark_idle()
    news = database.watch(state => has_news(state, client)) catch _ { fail EndReason.aborted }
    Lines.set_alarm(client.session, news.key)
    waited = connection.wait_for_more_input_or(news.key, forever, () => {
      news.is_due() or Lines.is_replaced(client.session)
    })

    if waited is not :input or Lines.is_replaced(client.session) { continue }
    frame = take_frame(edit connection, peer.header) else continue
    unsent.add(carry_out(frame, peer) else return)
    has_more_input = connection.buffered_size() > 0
  }

  fail StreamError.conflict
}

fn has_news(state: State, client: Client) -> Bool {
  not state.devices.has(client) or state.outboxes.has_notices(client.device)
}

// Returns the direct reply, which may be empty, or none if the client has closed its stream.
// Everything else goes through the outboxes.
fn carry_out(frame: stream.Frame, peer: Peer) -> Text? {
  match frame {
    :keepalive => ""
    :end => none
    :stanza(stanza) => respond(stanza, peer.client, peer.domain)
  }
}

fn respond(stanza: Element, client: Client, domain: Str) -> Text {
  if requests.is_response(stanza) { return "" }
  {
    request = requests.parse(stanza, client.device.name, domain)
    changes.run(client, request)
    if request is :set_contact(_, _) | :remove_contact(_) {
      stanzas.write_done(stanza)
    } else {
      Text()
    }
  } catch StanzaError(error) {
    stanzas.write_refusal(stanza, error)
  }
}

// ## Reading

fn wait_for_frame(edit connection: Connection, header: StartTag) -> stream.Frame {
  connection.mark_idle()  // Doing this for each piece would restart the frame's time limit.
  loop {
    if take_frame(edit connection, header) is some(frame) { return frame }
    connection.fill_buffer()
  }
}

// Returns none unless a whole frame has arrived. A bad one isn't skipped, so nothing is read past
// it.
fn take_frame(edit connection: Connection, header: StartTag) -> stream.Frame? {
  (frame, size) = try parse_frame(connection.buffered(), header)
  connection.skip(size)
  frame
}

fn parse_frame(input: [u8], header: StartTag) -> (stream.Frame, Int)? {
  (frame, size) = try stream.read_frame(input, header)
  if frame is :stanza(element) { requests.check_is_stanza(element) }
  (frame, size)
}

// ## Writing

fn add_notices(connection: Connection, edit unsent: Text, edit sent_count: Int, peer: Peer) {
  for notice in changes.collect(peer.client) {
    sent_count += 1
    stanzas.write_notice(notice, sent_count, peer.client.device, peer.domain, piece => {
      unsent.add(piece)
      if unsent.size >= write_size {
        write_or_hand_over(connection, peer, replace(edit unsent, ""))
      }
    })
  }
}

// A client that isn't reading mustn't hold up its replacement. So once there is one, its input is
// finished first, and the write then goes on from where it was.
fn write_or_hand_over(connection: Connection, peer: Peer, text: Str) {
  session = peer.client.session
  if text.is_empty() { return }
  var sent = 0
  if not Lines.is_replaced(session) {
    (result, count) = tasks.cancel_on_wake(lines.key(session), () => {
      net.write_counted(connection.socket, text, options.write_timeout)
    })

    if result is :sent | :closed { return }
    if result is :timed_out { fail EndReason.aborted }
    sent = count
  }

  if Lines.is_replaced(session) { finish_input(connection, peer) }
  write_whole(connection.socket, text.bytes[sent..])
}

// Waits until all of it is written, or the client has gone. A client that has hung up may have sent
// more first, so that's left for a read to find. That's why this doesn't use `Connection.send`,
// which stops all reading once it has failed.
fn write_whole(socket: net.ConnId, bytes: [u8]) {
  (result, _) = net.write_counted(socket, bytes, options.write_timeout)
  if result is not :sent | :closed { fail EndReason.aborted }
}

// ## Finishing

// Carries out the whole stanzas that have arrived, with no replies, and ends the session's turn.
fn finish_input(connection: Connection, peer: Peer) {
  if not has_turn(peer) or tasks.is_canceled() { return }
  changes.stop_collecting(peer.client)
  carry_out_unread(connection, peer) catch _ {}  // The connection is ending anyway.
  Lines.end_turn(peer.client.session)
}

fn has_turn(peer: Peer) -> Bool { Lines.place(peer.client.session) is some(0) }

// This reads the socket itself, since the connection's own time limits may have run out.
fn carry_out_unread(connection: Connection, peer: Peer) {
  var input = copy connection.buffered()

  // A client that goes on sending mustn't keep this going.
  var left = most_unread(connection.socket)
  while tasks.yield_now() and has_turn(peer) {
    (frame, size) = parse_frame(input, peer.header) else {
      :ok(count) = Net.read_some(connection.socket, edit input, min(left, read_size)) else return
      if count == 0 { return }
      left -= count
      continue
    }

    input.remove_range(0, size)
    if carry_out(frame, peer) is none { return }
  }
}

// The system holds up to twice the size that it reports, and can go over that by one packet.
fn most_unread(socket: net.ConnId) -> Int {
  :ok(:number(size)) = Sockets.get_option(socket, :receive_buffer) else return 0
  2 * size + largest_packet
}
