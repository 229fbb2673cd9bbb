// What every change promises about the notices that it queues. `State.rules` has these proved of
// each change, and they never run. They read the tables themselves, so that they can't share a
// mistake with the code that they judge.
import ./jid { Device, Name }
import ./outboxes { Notice }
import ./payload { Payload }
import ./state { State }

pub spec fn may_watch(state: State, watcher: Name, owner: Name) -> Bool {
  watcher == owner or state.rosters.subscriptions.row((owner, watcher)) is some(:approved)
}

// The status that `viewer` should be showing for `device`.
pub spec fn shown(state: State, viewer: Device, device: Device) -> Frozen<Payload>? {
  if state.devices.status_of(viewer) is not none and may_watch(state, viewer.name, device.name) {
    state.devices.status_of(device)
  } else {
    none
  }
}

// ## Nothing false is said

pub spec fn says_only_truth(before: State, after: State) -> Bool {
  after.outboxes.gained_only(before.outboxes, (to, notice) => is_true(before, after, to, notice))
}

spec fn is_true(before: State, after: State, to: Device, notice: Notice) -> Bool {
  match notice {
    :available(from, status) => identical(shown(after, to, from), some(status))
    :unavailable(from, _) => shown(before, to, from) is not none and shown(after, to, from) is none
    else => true
  }
}
