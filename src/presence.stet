// Devices coming and going, and who is told (RFC 6121, section 4).
import ./devices { Client }
import ./jid { Device, Name, Resource }
import ./outboxes { Notice }
import ./payload { Payload }
import ./state { State }

// A phone that has lost its link comes back under the same resource, so the newer connection wins.
pub fn join(edit state: State, client: Client) {
  claim state.devices.differs_only_at(old state.devices, client.device)
  claim identical(state.rosters, old state.rosters)

  // The new connection is neither available nor sent what was queued for the one before it.
  claim if succeeds {
    state.devices.has(client) and not state.devices.is_available(client.device)
  }

  claim every at: Int {
    state.outboxes.notices.row((client.device.name, client.device.resource, at)) is none
  }

  disconnect(edit state, client.device)
  state.devices.add(client)
}

pub fn leave(edit state: State, client: Client) {
  // The volunteer's other devices stay, and so does a newer connection with the same resource.
  claim not state.devices.has(client)
  claim state.devices.differs_only_at(old state.devices, client.device)
  claim if not (old state.devices).has(client) { identical(state, old state) }
  claim identical(state.rosters, old state.rosters)

  // No other device is announced as gone.
  claim every key: (Name, Resource, Int) {
    if state.outboxes.notices.row(key) is some(notice) {
      identical(some(notice), (old state.outboxes).notices.row(key))
        or (notice is :unavailable(from, _) and from == client.device)
    }
  }

  if state.devices.has(client) { disconnect(edit state, client.device) }
}

fn disconnect(edit state: State, device: Device) {
  go_unavailable(edit state, device, Frozen.of(Payload.empty()))
  state.devices.remove(device)
  state.outboxes.clear(device)
}

pub fn set_status(edit state: State, device: Device, status: Frozen<Payload>) {
  if not state.devices.is_available(device) { catch_up(edit state, device) }
  state.devices.set_status(device, status)
  broadcast(edit state, device.name, :available(device, status))
}

// The device stays connected, but neither sees nor is seen.
pub fn go_unavailable(edit state: State, device: Device, last_words: Frozen<Payload>) {
  if not state.devices.is_available(device) { return }
  broadcast(edit state, device.name, :unavailable(device, last_words))
  state.devices.set_status(device, none)
}

// Shows the owner's devices to a watcher who has just been approved.
pub fn show_devices(edit state: State, owner: Name, watcher: Name) {
  for (device, status) in state.devices.available(owner) {
    tell(edit state, watcher, :available(device, status))
  }
}

// To a watcher who has just lost approval, the owner's devices seem to leave.
pub fn hide_devices(edit state: State, owner: Name, watcher: Name) {
  for (device, _) in state.devices.available(owner) {
    tell(edit state, watcher, :unavailable(device, Frozen.of(Payload.empty())))
  }
}

fn broadcast(edit state: State, owner: Name, notice: Notice) {
  for watcher in state.rosters.audience(owner) { tell(edit state, watcher, notice) }
}

fn tell(edit state: State, watcher: Name, notice: Notice) {
  claim state.outboxes.gained_only(old state.outboxes, watcher, notice)

  for (device, _) in state.devices.available(watcher) { state.outboxes.post(device, notice) }
}

// Tells a device that's about to become available what it has missed.
fn catch_up(edit state: State, device: Device) {
  for owner in state.rosters.visible_to(device.name) {
    for (other, status) in state.devices.available(owner) {
      state.outboxes.reply(device, :available(other, status))
    }
  }

  for (watcher, payload) in state.rosters.open_requests(device.name) {
    state.outboxes.reply(device, :subscription(watcher, :subscribe, Frozen.of(payload)))
  }
}
