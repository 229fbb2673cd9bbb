// Queues a notice for the available devices of those who should hear it.
import ./jid { Device, Name }
import ./outboxes { Notice }
import ./promises { may_watch }
import ./state { State }

pub spec fn is_listening(state: State, device: Device, name: Name) -> Bool {
  device.name == name and state.devices.status_of(device) is not none
}

// Tells everyone who may see the owner, including the owner.
pub fn broadcast(edit state: State, owner: Name, notice: Notice) {
  claim state.outboxes.gained_only(old state.outboxes, (to, added) => {
    identical(added, notice)
      and state.devices.status_of(to) is not none
      and may_watch(state, to.name, owner)
  })

  claim state.outboxes.kept_all(old state.outboxes)
  claim every to: Device {
    if state.devices.status_of(to) is not none and may_watch(state, to.name, owner) {
      state.outboxes.delivered(old state.outboxes, to, notice)
    }
  }

  audience = state.rosters.audience(owner)
  for done, watcher in audience {
    invariant state.outboxes.kept_all(old state.outboxes)
    invariant every to: Device {
      if state.devices.status_of(to) is not none and audience[..done].has(to.name) {
        state.outboxes.delivered(old state.outboxes, to, notice)
      }
    }

    tell(edit state, watcher, notice)
  }
}

pub fn tell(edit state: State, watcher: Name, notice: Notice) {
  claim state.outboxes.gained_only(old state.outboxes, (to, added) => {
    identical(added, notice) and is_listening(state, to, watcher)
  })

  claim state.outboxes.kept_all(old state.outboxes)
  claim every to: Device {
    if is_listening(state, to, watcher) { state.outboxes.delivered(old state.outboxes, to, notice) }
  }

  for (device, _) in state.devices.available(watcher) { state.outboxes.post(device, notice) }
}
