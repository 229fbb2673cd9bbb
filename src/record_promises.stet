// What every change promises about last-seen records. Like those in promises.stet, these never run,
// and they read the tables themselves.
import ./jid { Device, Name }
import ./last_seen { Answer, Record }
import ./promises { may_watch }
import ./state { State }

pub spec fn is_online(state: State, name: Name) -> Bool {
  any device: Device {
    device.name == name and state.devices.status_of(device) is not none
  }
}

pub spec fn record_of(state: State, owner: Name) -> Frozen<Record>? {
  if state.last_seen.unsaved.row(owner) is some(newer) {
    newer
  } else {
    state.last_seen.saved.row(owner)
  }
}

// The owner's record, if the viewer may see it.
pub spec fn seen(state: State, viewer: Name, owner: Name) -> Frozen<Record>? {
  if_allowed(state, viewer, owner, record_of(state, owner))
}

spec fn if_allowed(
  state: State,
  viewer: Name,
  owner: Name,
  record: Frozen<Record>?,
) -> Frozen<Record>? {
  if record is some(made)
      and may_watch(state, viewer, owner)
      and not (state.last_seen.approvals.row((owner, viewer)) is some(number)
        and number > made.last_approval) {
    record
  } else {
    none
  }
}

// ## What's sent

pub spec fn may_be_sent(state: State, viewer: Name, owner: Name, record: Frozen<Record>) -> Bool {
  identical(seen(state, viewer, owner), some(record)) and not is_online(state, owner)
}

pub spec fn is_right_answer(state: State, asker: Name, owner: Name, answer: Answer) -> Bool {
  may_ask = may_watch(state, asker, owner)
  match answer {
    :forbidden => not may_ask
    :available => may_ask and is_online(state, owner)
    :absent(seconds, record) => may_be_sent(state, asker, owner, record) and seconds >= 1
    :unknown => may_ask and not is_online(state, owner) and seen(state, asker, owner) is none
  }
}

// Whether the device has been sent each record of another absent volunteer that it may see.
pub spec fn sent_records(before: State, after: State, device: Device) -> Bool {
  every owner: Name { sent_record(before, after, device, owner) }
}

pub spec fn sent_record(before: State, after: State, device: Device, owner: Name) -> Bool {
  if owner != device.name
      and not is_online(before, owner)
      and seen(before, device.name, owner) is some(record) {
    after.outboxes.delivered(before.outboxes, device, :absent(owner, record))
  }
}
