import ./commands
import ./devices { Client, SessionId }
import ./jid { Device, Resource }
import ./payload { no_payload }
import ./presence

fn client(device: Str) -> Client {
  (name, resource) = device.cut('/')
  Client {
    device: Device { name: Name(name), resource: Resource(resource else "") },
    session: SessionId("1"),
  }
}

fn sign_off(words: Str) -> Request { :unavailable(no_payload(), words) }

// Ann and Bob have signed off with "Home", and their devices are still connected.
fn everyone_away() -> State {
  var state = State {}
  for device in ["ann/phone", "ann/laptop", "bob/desk"] {
    presence.join(edit state, client(device), Moment.epoch(), :ample)
    for request in [Request.available(no_payload()), sign_off("Home")] {
      commands.run(edit state, client(device), request, Moment.epoch(), :ample)
    }
  }

  state
}

fn is_accepted(
  edit state: State,
  device: Str,
  request: Request,
  now: MonotonicTime,
  room: Room = :short_of_memory,
) -> Bool {
  admit(edit state, client(device).device.name, request, now, room) catch error {
    expect error is :internal_server_error
    return false
  }

  commands.run(edit state, client(device), request, Moment.epoch(), room)
  true
}

test "while memory is short, each volunteer's words change once a second" {
  var state = everyone_away()
  start = Clock.monotonic()
  for (after, device, words, expected) in [
    (0ms, "ann/phone", "Back at 3", true),
    (0ms, "ann/phone", "Back at 4", false),
    (0ms, "bob/desk", "Back at 4", true),
    (300ms, "ann/laptop", "Tomorrow", false),
    (600ms, "ann/laptop", "Back at 3", true),  // This is no change.
    (999ms, "ann/laptop", "", false),
    (1s, "ann/laptop", "Tomorrow", true),
    (1999ms, "ann/phone", "Back at 3", false),
  ] {
    expect is_accepted(edit state, device, sign_off(words), start + after) == expected
  }
}

test "there's no limit while there's memory, or on a sign-off from an available device" {
  var state = everyone_away()
  now = Clock.monotonic()
  room: Room = each(:ample, :short_of_disk)
  for words in ["1", "2"] {
    expect is_accepted(edit state, "ann/phone", sign_off(words), now, room)
  }

  expect not is_accepted(edit state, "ann/phone", sign_off("3"), now)
  expect is_accepted(edit state, "ann/phone", :available(no_payload()), now)
  expect is_accepted(edit state, "ann/phone", sign_off("4"), now)
}
