// Devices coming and going, and who is told (RFC 6121, section 4).
import ./audience { broadcast, is_listening, tell }
import ./devices { Client, Status }
import ./jid { Device, Name }
import ./payload { no_payload, Payload }
import ./promises {
  may_watch, reached_watchers, says_only_truth, shown, subscription, tells_every_change,
}
import ./record_promises { drop_is_recorded, may_be_sent, sent_record, sent_records }
import ./records
import ./room { Room }
import ./state { State }
import ./status_promises { drop_is_announced, drop_leaves_others_alone, dropped }

// A phone that has lost its link comes back under the same resource, so the newer connection wins.
pub fn join(edit state: State, client: Client, now: Moment, room: Room) {
  claim drop_is_announced(old state, state, client.device)
  claim drop_is_recorded(old state, state, client.device.name, now, room)
  claim drop_leaves_others_alone(old state, state, client.device)

  // It's only refused if the volunteer has 16 other devices.
  spec connected = (old state.devices).connected
  spec is_takeover = connected.row((client.device.name, client.device.resource)) is not none
  claim succeeds
    == (connected.count_in(:under(client.device.name)) < if is_takeover { 17 } else { 16 })

  // The new connection is neither available nor sent what was queued for the one before it.
  claim if succeeds {
    state.devices.has(client) and not state.devices.is_available(client.device)
  }

  claim every at: Int {
    state.outboxes.notices.row((client.device.name, client.device.resource, at)) is none
  }

  disconnect(edit state, client.device, now, room)
  state.devices.add(client)
}

pub fn leave(edit state: State, client: Client, now: Moment, room: Room) {
  claim not state.devices.has(client)
  claim drop_is_recorded(old state, state, client.device.name, now, room)
  claim drop_leaves_others_alone(old state, state, client.device)

  // A newer connection with the same resource stays.
  claim if (old state.devices).has(client) {
    drop_is_announced(old state, state, client.device)
  } else {
    identical(state, old state)
  }

  if state.devices.has(client) { disconnect(edit state, client.device, now, room) }
}

fn disconnect(edit state: State, device: Device, now: Moment, room: Room) {
  go_unavailable(edit state, device, no_payload(), "", now, room)
  state.devices.remove(device)
  state.outboxes.clear(device)
}

pub fn set_status(edit state: State, device: Device, status: Status, room: Room) {
  claim says_only_truth(old state, state)
  claim state.outboxes.kept_all(old state.outboxes)
  claim reached_watchers(old state, state, device, :available(device, status))
  claim if state.rosters.is_valid() { tells_every_change(old state, state) }
  claim state.outboxes.gained_only(old state.outboxes, (to, notice) => {
    may_watch(state, to.name, device.name)
      and notice is :absent(_, _)
        | :available(_, _)
        | :still_available(_, _)
        | :subscription(_, :subscribe, _)
  })

  claim if state.rosters.is_valid() and (old state.devices).status_of(device) is none {
    sent_records(old state, state, device)
  }

  if not state.devices.is_available(device) { catch_up(edit state, device) }
  state.devices.set_status(device, status)
  records.note_arrival(edit state, device.name, room)
  broadcast(edit state, device.name, :available(device, status))
}

// The device stays connected, but neither sees nor is seen.
pub fn go_unavailable(
  edit state: State,
  device: Device,
  last_words: Frozen<Payload>,
  status_text: Str,
  now: Moment,
  room: Room,
) {
  claim state.outboxes.gained_only(old state.outboxes, (to, notice) => {
    identical(notice, :unavailable(device, last_words)) and shown(old state, to, device) is not none
  })

  claim state.outboxes.kept_all(old state.outboxes)
  claim if (old state.devices).status_of(device) is not none {
    reached_watchers(old state, state, device, :unavailable(device, last_words))
  }

  if not state.devices.is_available(device) { return }
  broadcast(edit state, device.name, :unavailable(device, last_words))
  state.devices.set_status(device, none)
  records.note_departure(edit state, device.name, status_text, now, room)
}

// Shows the owner's devices to a watcher who has just been approved.
pub fn show_devices(edit state: State, owner: Name, watcher: Name) {
  claim state.outboxes.gained_only(old state.outboxes, (to, notice) => {
    is_listening(state, to, watcher)
      and notice is :still_available(from, status)
      and from.name == owner
      and identical(state.devices.status_of(from), some(status))
  })

  claim state.outboxes.kept_all(old state.outboxes)
  claim every to: Device, from: Device {
    if is_listening(state, to, watcher)
        and from.name == owner
        and state.devices.status_of(from) is some(status) {
      state.outboxes.delivered(old state.outboxes, to, :still_available(from, status))
    }
  }

  available = state.devices.available(owner)
  for done, (device, status) in available {
    invariant state.outboxes.kept_all(old state.outboxes)
    invariant every to: Device {
      not is_listening(state, to, watcher) or every i in 0..done {
        state.outboxes.delivered(
          old state.outboxes,
          to,
          :still_available(available[i].0, available[i].1),
        )
      }
    }

    tell(edit state, watcher, :still_available(device, status))
  }
}

// To a watcher who has just lost approval, the owner's devices seem to leave.
pub fn hide_devices(edit state: State, owner: Name, watcher: Name) {
  claim state.outboxes.gained_only(old state.outboxes, (to, notice) => {
    is_listening(state, to, watcher)
      and notice is :unavailable(from, _)
      and identical(notice, dropped(from))
      and is_listening(state, from, owner)
  })

  claim state.outboxes.kept_all(old state.outboxes)
  claim every to: Device, from: Device {
    if is_listening(state, to, watcher) and is_listening(state, from, owner) {
      state.outboxes.delivered(old state.outboxes, to, dropped(from))
    }
  }

  available = state.devices.available(owner)
  for done, (device, _) in available {
    invariant state.outboxes.kept_all(old state.outboxes)
    invariant every to: Device {
      not is_listening(state, to, watcher) or every i in 0..done {
        state.outboxes.delivered(old state.outboxes, to, dropped(available[i].0))
      }
    }

    tell(edit state, watcher, :unavailable(device, no_payload()))
  }
}

// Tells a device that's about to become available what it has missed.
fn catch_up(edit state: State, device: Device) {
  claim state.outboxes.gained_only(old state.outboxes, (to, notice) => {
    to == device and match notice {
      :still_available(from, status) => may_watch(state, to.name, from.name)
        and identical(state.devices.status_of(from), some(status))
      :absent(owner, record) => owner != to.name and may_be_sent(state, to.name, owner, record)
      :subscription(from, :subscribe, payload) =>
        identical(subscription(state, to.name, from), some(:requested(payload)))
      else => false
    }
  })

  claim state.outboxes.kept_all(old state.outboxes)
  claim every from: Device {
    if state.rosters.is_valid()
        and may_watch(state, device.name, from.name)
        and state.devices.status_of(from) is some(status) {
      state.outboxes.delivered(old state.outboxes, device, :still_available(from, status))
    }
  }

  claim if state.rosters.is_valid() { sent_records(old state, state, device) }

  owners = state.rosters.visible_to(device.name)
  for done, owner in owners {
    invariant state.outboxes.kept_all(old state.outboxes)
    invariant every from: Device {
      if owners[..done].has(from.name) and state.devices.status_of(from) is some(status) {
        state.outboxes.delivered(old state.outboxes, device, :still_available(from, status))
      }
    }

    invariant every i in 0..done { sent_record(old state, state, device, owners[i]) }

    catch_up_on(edit state, device, owner)
    records.catch_up(edit state, device, owner)
  }

  for (watcher, payload) in state.rosters.open_requests(device.name) {
    state.outboxes.reply(device, :subscription(watcher, :subscribe, payload))
  }
}

fn catch_up_on(edit state: State, device: Device, owner: Name) {
  claim state.outboxes.gained_only(old state.outboxes, (to, notice) => {
    to == device
      and notice is :still_available(from, status)
      and from.name == owner
      and identical(state.devices.status_of(from), some(status))
  })

  claim state.outboxes.kept_all(old state.outboxes)
  claim every from: Device {
    if from.name == owner and state.devices.status_of(from) is some(status) {
      state.outboxes.delivered(old state.outboxes, device, :still_available(from, status))
    }
  }

  available = state.devices.available(owner)
  for done, (other, status) in available {
    invariant state.outboxes.kept_all(old state.outboxes)
    invariant every i in 0..done {
      state.outboxes.delivered(
        old state.outboxes,
        device,
        :still_available(available[i].0, available[i].1),
      )
    }

    state.outboxes.reply(device, :still_available(other, status))
  }
}
