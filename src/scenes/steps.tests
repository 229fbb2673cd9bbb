// The steps that scenes are made of. Each connection is named after its device, as in "ann/phone".
import tasks
import time { Timestamp }
import server/scenarios { checkpoint, close, move_clock, write_bytes }
import ../main { with_server }
import ./xml { address, bind, get_roster, here, last_query, opening, sign_off, verb }

// ## Starting points

// Starts a server on which Ann has approved Bob, and nobody is connected.
pub fn with_bob_approved(scenario: fn()) {
  with_server(() => {
    for device in ["ann/setup", "bob/setup"] { connect(device) }
    watch("bob/setup", "ann/setup")
    for device in ["ann/setup", "bob/setup"] { close(device) }
    scenario()
  })
}

// Starts a server on which Ann has approved Bob, his desk is available and her phone is bound.
pub fn with_bob_watching(scenario: fn()) {
  with_bob_approved(() => {
    arrive("bob/desk")
    connect("ann/phone")
    scenario()
  })
}

// ## Connections

// Sends text on a connection, which stays open, and returns what arrives in that time.
pub fn send(device: Str, text: Str, patience: Duration = 1s) -> Text {
  write_bytes(device, text, patience).bytes().utf8_lossy()
}

pub fn receive(device: Str) -> Text { send(device, "") }

// Has all the devices send at once, and returns what the first is sent. With no stanza, a device
// drops its connection.
pub fn race(moves: [(Str, Text?)]) -> Text {
  replies = simulate(only: [], () => tasks.map(moves, ((device, stanza)) => {
    if stanza is some(text) { return send(device, text) }
    close(device)
    Text()
  }))

  replies[0] + receive(moves[0].0)
}

pub fn try_to_connect(device: Str) -> Text { send(device, opening(device)) }

pub fn connect(device: Str) {
  expect try_to_connect(device).ends_with("</jid></bind></iq>")
}

// Has a connection named "new" ask for the device's resource, and returns what it's sent.
pub fn take_over(device: Str, then: Str = "") -> Text { send("new", opening(device) + then) }

// ## Presence

// Sets the server's clock, on the day that `stamp` has.
pub fn set_clock(time_of_day: Str) {
  move_clock(
    Timestamp.parse("2027-01-06T{time_of_day}Z").moment() - Moment.from_ms(checkpoint().at)
  )
}

// Connects the device and makes it available.
pub fn arrive(device: Str) {
  connect(device)
  expect send(device, "<presence/>").ends_with(here(device, device))
}

// Connects the device, and returns what it's sent on becoming available at that time.
pub fn arrive_at(time_of_day: Str, device: Str) -> Text {
  connect(device)
  set_clock(time_of_day)
  send(device, "<presence/>").strip_suffix(here(device, device)) else panic("no echo came")
}

// Has the device become available, and sign off at that time.
pub fn visit(device: Str, until: Str, words: Str) {
  _ = send(device, "<presence/>")
  set_clock(until)
  expect send(device, sign_off(words)).contains("'{address(device)}' type='unavailable'>")
}

// Has Ann's phone become available and sign off, which Bob's desk sees.
pub fn ann_leaves(at: Str, words: Str) {
  visit("ann/phone", at, words)
  expect receive("bob/desk").contains(" type='unavailable'>")
}

// Sends a stanza that gets no reply, and returns what Bob's desk is sent.
pub fn bob_hears(device: Str, stanza: Str) -> Text {
  expect send(device, stanza) == ""
  receive("bob/desk")
}

// ## Rosters and questions

// Returns the items of the device's roster.
pub fn roster(device: Str) -> Text {
  start = "<iq type='result' id='r' to='{address(device)}'><query xmlns='jabber:iq:roster'>"
  send(device, get_roster).strip_prefix(start)?.strip_suffix("</query></iq>")
    else panic("no roster came")
}

// Has the first device's volunteer ask to see the second's, who approves.
pub fn watch(watcher: Str, owner: Str) {
  _ = send(watcher, verb("subscribe", owner))
  _ = send(owner, verb("subscribed", watcher))
  _ = receive(watcher)
}

// Returns the child of the answer, which has to be all that the device is sent.
pub fn ask(device: Str, owner: Str = "ann") -> Text {
  reply = send(device, last_query(address(owner)))
  kind = if reply.contains("<error") { "error" } else { "result" }
  start = "<iq type='{kind}' id='1' from='{address(owner)}' to='{address(device)}'>"
  reply.strip_prefix(start)?.strip_suffix("</iq>") else panic("no answer came")
}

// Asks halfway through that second, since a simulated request takes a few milliseconds.
pub fn ask_at(time_of_day: Str, device: Str) -> Text {
  set_clock("{time_of_day}.500")
  ask(device)
}
