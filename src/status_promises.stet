// What changes promise about statuses. Like those in promises.stet, these never run, and they
// read the tables themselves.
import ./devices { Status }
import ./jid { Device }
import ./outboxes { Notice }
import ./payload { no_payload }
import ./promises { may_watch, reached_watchers, says_only_truth, tells_every_change }
import ./requests { Request }
import ./state { State }

// ## A request

// A status is recorded as and when it was sent, and goes to every watcher, even if it's the same as
// before.
pub spec fn status_is_announced(
  before: State,
  after: State,
  device: Device,
  request: Request,
  now: Moment,
) -> Bool {
  if request is :available(payload) {
    status = Status { payload, sent_at: now }
    identical(after.devices.status_of(device), some(status))
      and reached_watchers(before, after, device, :available(device, status))
  }
}

// Only its watchers' queues show that a device has set a status.
pub spec fn status_is_for_watchers_only(
  before: State,
  after: State,
  device: Device,
  request: Request,
) -> Bool {
  if request is :available(_) {
    after.outboxes.gained_only(before.outboxes, (to, _) => may_watch(after, to.name, device.name))
  }
}

// A device that signs off isn't available. If it was, its last words go to every watcher.
pub spec fn sign_off_is_announced(
  before: State,
  after: State,
  device: Device,
  request: Request,
) -> Bool {
  if request is :unavailable(last_words, _) {
    after.devices.status_of(device) is none
      and (before.devices.status_of(device) is none
        or reached_watchers(before, after, device, :unavailable(device, last_words)))
  }
}

// A device that signs off announces only itself as gone. If it's gone already, nothing is sent but
// its volunteer's record.
pub spec fn sign_off_sends_nothing_else(
  before: State,
  after: State,
  device: Device,
  request: Request,
) -> Bool {
  if request is :unavailable(last_words, _) {
    after.outboxes.gained_only(before.outboxes, (_, notice) => {
      if before.devices.status_of(device) is none {
        notice is :absent(owner, _) and owner == device.name
      } else {
        identical(notice, :unavailable(device, last_words))
      }
    })
  }
}

// ## A drop or a takeover

pub spec fn dropped(device: Device) -> Notice { :unavailable(device, no_payload()) }

// If the device was available, all who could see it are told that it's gone.
pub spec fn drop_is_announced(before: State, after: State, device: Device) -> Bool {
  if before.devices.status_of(device) is not none {
    reached_watchers(before, after, device, dropped(device))
  }
}

// No other device is changed, is announced as gone or loses a notice, and no roster changes. What
// the others are shown stays true.
pub spec fn drop_leaves_others_alone(before: State, after: State, device: Device) -> Bool {
  after.devices.differs_only_at(before.devices, device)
    and identical(after.rosters, before.rosters)
    and after.outboxes.kept_all_but(before.outboxes, device)
    and after.outboxes.gained_only(before.outboxes, (_, notice) => {
      notice is :unavailable(from, _) and from == device
    })
    and says_only_truth(before, after)
    and tells_every_change(before, after)
}
