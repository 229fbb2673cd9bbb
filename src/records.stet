// Making, changing and discarding last-seen records, and who is told of them.
import ./audience { tell }
import ./jid { Device, Name }
import ./last_seen { Answer, Record }
import ./record_promises {
  changes_words, is_online, is_right_answer, keeps_records, leaves_records_alone, may_be_sent, seen,
}
import ./room { Room }
import ./state { State }

// ## Who may be sent a record

// Returns the owner's record, if she's away and the viewer may see it.
fn visible_record(state: State, viewer: Name, owner: Name) -> Frozen<Record>? {
  claim identical(result, if is_online(state, owner) { none } else { seen(state, viewer, owner) })

  record = try record_if_away(state, owner)
  if is_viewer(state, viewer, owner, record) { record } else { none }
}

fn record_if_away(state: State, owner: Name) -> Frozen<Record>? {
  if state.devices.has_available(owner) { none } else { state.last_seen.current(owner) }
}

fn is_viewer(state: State, viewer: Name, owner: Name, record: Record) -> Bool {
  state.rosters.may_see(viewer, owner) and not state.last_seen.is_late(viewer, owner, record)
}

// ## Coming and going

// Call this when one of the owner's devices has set a status.
pub fn note_arrival(edit state: State, owner: Name, room: Room) {
  state.last_seen.discard(owner, room)
}

// Call this when one of her devices has stopped being available. Only the last makes a record.
pub fn note_departure(edit state: State, owner: Name, words: Str, now: Moment, room: Room) {
  if not state.devices.has_available(owner) { state.last_seen.record(owner, words, now, room) }
}

// Sends another volunteer's record to a device that's about to become available.
pub fn catch_up(edit state: State, device: Device, owner: Name) {
  if owner != device.name and visible_record(state, device.name, owner) is some(record) {
    state.outboxes.reply(device, :absent(owner, record))
  }
}

// ## Changing the words

// Changes an absent volunteer's parting words, and tells those who may see her record.
pub fn change_words(edit state: State, owner: Name, text: Str, room: Room) {
  claim changes_words(old state, state, owner, text, room)
  claim identical(state.devices, old state.devices) and identical(state.rosters, old state.rosters)
  claim leaves_records_alone(old state, state, owner, gave_words: true)
  claim every now: Moment { keeps_records(old state, state, now) }
  claim state.outboxes.kept_all(old state.outboxes)
  claim state.outboxes.gained_only(old state.outboxes, (to, notice) => {
    notice is :absent(from, record)
      and from == owner
      and to.name != owner
      and may_be_sent(state, to.name, owner, record)
  })

  if record_if_away(state, owner) is none { return }
  record = state.last_seen.change_words(owner, text, room) else {
    // She may be repeating words that there was no room to save.
    return state.last_seen.save_if_unsaved(owner, room)
  }

  audience = state.rosters.audience(owner)
  for done, watcher in audience {
    invariant state.outboxes.kept_all(old state.outboxes)
    invariant every to: Device {
      if state.devices.status_of(to) is not none
          and audience[..done].has(to.name)
          and is_viewer(state, to.name, owner, record) {
        state.outboxes.delivered(old state.outboxes, to, :absent(owner, record))
      }
    }

    if is_viewer(state, watcher, owner, record) {
      tell(edit state, watcher, :absent(owner, record))
    }
  }
}

// ## Questions

// Even an error goes through the outbox, so that it's in order with the device's other news.
pub fn send_answer(edit state: State, device: Device, request_id: Str, owner: Name, now: Moment) {
  state.outboxes.reply(
    device,
    :last_seen(request_id, owner, answer(state, device.name, owner, now)),
  )
}

fn answer(state: State, asker: Name, owner: Name, now: Moment) -> Answer {
  claim is_right_answer(state, asker, owner, result)

  if not state.rosters.may_see(asker, owner) { return :forbidden }
  record = visible_record(state, asker, owner) else {
    return if state.devices.has_available(owner) { :available } else { :unknown }
  }

  // 0 would say that the owner is available.
  :absent(max((now - record.left_at).seconds(), 1), record)
}
