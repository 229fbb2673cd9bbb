// What changes promise about last-seen records. Like those in promises.stet, these never run, and
// they read the tables themselves.
import ./jid { Device, Name }
import ./last_seen { Answer, Record }
import ./promises { may_watch }
import ./requests { Request }
import ./room { Room }
import ./state { State }

pub spec fn is_online(state: State, name: Name) -> Bool {
  any device: Device {
    device.name == name and state.devices.status_of(device) is not none
  }
}

pub spec fn record_of(state: State, owner: Name) -> Frozen<Record>? {
  if state.last_seen.unsaved.row(owner) is some(newer) {
    newer
  } else {
    state.last_seen.saved.row(owner)
  }
}

// The owner's record, if the viewer may see it.
pub spec fn seen(state: State, viewer: Name, owner: Name) -> Frozen<Record>? {
  if_allowed(state, viewer, owner, record_of(state, owner))
}

spec fn if_allowed(
  state: State,
  viewer: Name,
  owner: Name,
  record: Frozen<Record>?,
) -> Frozen<Record>? {
  if record is some(made)
      and may_watch(state, viewer, owner)
      and not (state.last_seen.approval_numbers.row((owner, viewer)) is some(number)
        and number > made.last_approval) {
    record
  } else {
    none
  }
}

// ## What's sent

pub spec fn may_be_sent(state: State, viewer: Name, owner: Name, record: Frozen<Record>) -> Bool {
  may_watch(state, viewer, owner)
    and identical(seen(state, viewer, owner), some(record))
    and not is_online(state, owner)
}

pub spec fn is_right_answer(state: State, asker: Name, owner: Name, answer: Answer) -> Bool {
  (answer is :forbidden) != may_watch(state, asker, owner) and match answer {
    :forbidden => true
    :available => is_online(state, owner)
    :absent(seconds, record) => may_be_sent(state, asker, owner, record) and seconds >= 1
    :unknown => not is_online(state, owner) and seen(state, asker, owner) is none
  }
}

// Whether the device has been sent each record of another absent volunteer that it may see.
pub spec fn sent_records(before: State, after: State, device: Device) -> Bool {
  every owner: Name { sent_record(before, after, device, owner) }
}

pub spec fn sent_record(before: State, after: State, device: Device, owner: Name) -> Bool {
  if owner != device.name
      and not is_online(before, owner)
      and seen(before, device.name, owner) is some(record) {
    after.outboxes.delivered(before.outboxes, device, :absent(owner, record))
  }
}

// ## Who may see a record

// Someone comes to see a record only as its owner leaves, and only if they have her approval then.
// They see it until they lose that or she comes back, so once they stop, they never see it again.
// Meanwhile only its words can change.
pub spec fn follows_departures(before: State, after: State, now: Moment) -> Bool {
  every viewer: Name, owner: Name {
    was_seen = seen(before, viewer, owner)
    is_seen = seen(after, viewer, owner)
    match (is_online(before, owner), is_online(after, owner)) {
      (true, false) => if is_seen is some(record) {
        may_watch(before, viewer, owner) and record.left_at == now
      } else {
        not may_watch(before, viewer, owner)
      }
      (false, false) => if may_watch(after, viewer, owner) {
        is_same_departure(is_seen, was_seen)
      } else {
        is_seen is none
      }
      (false, true) => is_seen is none
      (true, true) => is_seen is none or identical(is_seen, was_seen)
    }
  }
}

spec fn is_same_departure(one: Frozen<Record>?, other: Frozen<Record>?) -> Bool {
  match (one, other) {
    (none, none) => true
    (some(a), some(b)) => a.left_at == b.left_at and a.last_approval == b.last_approval
    else => false
  }
}

// What the viewer would see after a restart. It differs only if there was no room to save.
spec fn seen_on_disk(state: State, viewer: Name, owner: Name) -> Frozen<Record>? {
  if_allowed(state, viewer, owner, state.last_seen.saved.row(owner))
}

// Nor does an older record that's left on disk ever gain a viewer.
pub spec fn disk_shows_no_more(before: State, after: State) -> Bool {
  every viewer: Name, owner: Name {
    on_disk = seen_on_disk(after, viewer, owner)
    on_disk is none
      or identical(on_disk, seen_on_disk(before, viewer, owner))
      or identical(on_disk, seen(after, viewer, owner))
  }
}

pub spec fn keeps_records(before: State, after: State, now: Moment) -> Bool {
  if before.last_seen.is_valid() {
    after.last_seen.is_valid()
      and follows_departures(before, after, now)
      and disk_shows_no_more(before, after)
  }
}

// Whether a change to the rosters leaves each record to those who saw it and still have approval.
pub spec fn only_loses_viewers(before: State, after: State) -> Bool {
  if before.last_seen.is_valid() {
    after.last_seen.is_valid() and every viewer: Name, owner: Name {
      if may_watch(after, viewer, owner) {
        identical(seen(after, viewer, owner), seen(before, viewer, owner))
          and identical(seen_on_disk(after, viewer, owner), seen_on_disk(before, viewer, owner))
      }
    }
  }
}

// Whether each approval that began was given a number, each that ended lost its own, and no other
// number changed.
pub spec fn numbers_follow_approvals(before: State, after: State) -> Bool {
  every owner: Name, watcher: Name {
    number = after.last_seen.approval_numbers.row((owner, watcher))
    match (may_watch(before, watcher, owner), may_watch(after, watcher, owner)) {
      (false, true) => number is not none
      (true, false) => number is none
      else => number == before.last_seen.approval_numbers.row((owner, watcher))
    }
  }
}

// ## What a record says

// If the volunteer has just left, her record has these words. If there's room, what has just
// happened to it is on disk.
pub spec fn records_words(
  before: State,
  after: State,
  owner: Name,
  words: Str,
  room: Room,
) -> Bool {
  (if is_online(before, owner) and not is_online(after, owner) {
    record_of(after, owner) is some(record) and record.words == words.first_chars(200)
  })
    and if room is :ample and is_online(before, owner) != is_online(after, owner) {
      is_saved(after, owner)
    }
}

// A drop or a takeover makes a record with no words, if it makes one, and changes no other.
pub spec fn drop_is_recorded(
  before: State,
  after: State,
  owner: Name,
  now: Moment,
  room: Room,
) -> Bool {
  keeps_records(before, after, now)
    and records_words(before, after, owner, "", room)
    and leaves_records_alone(before, after, owner, gave_words: false)
}

// Whether a restart would bring back the owner's record just as it stands.
pub spec fn is_saved(state: State, owner: Name) -> Bool {
  identical(state.last_seen.saved.row(owner), record_of(state, owner))
}

// ## Changing the words

// Whether no record but this volunteer's has changed, in memory or on disk. Hers hasn't either if
// she has stayed away and given no words.
pub spec fn leaves_records_alone(
  before: State,
  after: State,
  name: Name,
  gave_words: Bool,
) -> Bool {
  every owner: Name {
    (owner == name and (gave_words or is_online(before, name) or is_online(after, name)))
      or (identical(record_of(after, owner), record_of(before, owner))
        and identical(after.last_seen.saved.row(owner), before.last_seen.saved.row(owner)))
  }
}

// If the volunteer is away and her record has other words, it takes these and keeps its time. It's
// saved if there's room, and sent to all who see it. If it has these already and there's room, it's
// only saved. Otherwise nothing happens.
pub spec fn changes_words(before: State, after: State, owner: Name, text: Str, room: Room) -> Bool {
  if not is_online(before, owner)
      and record_of(before, owner) is some(was)
      and (was.words != text.first_chars(200) or room is :ample) {
    record_of(after, owner) is some(record)
      and record.words == text.first_chars(200)
      and record.left_at == was.left_at
      and (if room is :ample { is_saved(after, owner) })
      and if was.words == record.words {
        identical(record, was) and identical(after.outboxes, before.outboxes)
      } else {
        every to: Device {
          if before.devices.status_of(to) is not none and seen(before, to.name, owner) is not none {
            after.outboxes.delivered(before.outboxes, to, :absent(owner, record))
          }
        }
      }
  } else {
    identical(after, before)
  }
}

// ## What a request does

// Someone without approval learns nothing of when a volunteer was last available.
pub spec fn records_are_for_watchers_only(before: State, after: State) -> Bool {
  after.outboxes.gained_only(before.outboxes, (to, notice) => match notice {
    :last_seen(_, _, :forbidden) => true
    :absent(owner, _) | :last_seen(_, owner, _) => may_watch(after, to.name, owner)
    else => true
  })
}

// Returns "" unless the request is a sign-off with a status.
pub spec fn parting_words(request: Request) -> Str {
  if request is :unavailable(_, some(text)) { text[..] } else { "" }
}

// Whatever a volunteer says of herself while there's room, a restart can't bring back something
// older.
pub spec fn latest_is_saved(after: State, sender: Name, request: Request) -> Bool {
  match request {
    :available(_) => is_saved(after, sender)
    :unavailable(_, some(_)) =>
      is_online(after, sender) or record_of(after, sender) is none or is_saved(after, sender)
    else => true
  }
}

// A sign-off from a device that isn't available can change the words, and leaves it unavailable.
pub spec fn late_sign_off_only_changes_words(
  before: State,
  after: State,
  device: Device,
  request: Request,
  room: Room,
) -> Bool {
  if request is :unavailable(_, text) and before.devices.status_of(device) is none {
    identical(after.devices, before.devices)
      and if text is some(words) {
        changes_words(before, after, device.name, words, room)
      } else {
        identical(after, before)
      }
  }
}

// A device that becomes available is sent each record that it may see.
pub spec fn arrival_is_sent_records(
  before: State,
  after: State,
  device: Device,
  request: Request,
) -> Bool {
  if request is :available(_) and before.devices.status_of(device) is none {
    sent_records(before, after, device)
  }
}

// A question about when someone was last available is answered, with the whole seconds since they
// left.
pub spec fn question_is_answered(
  before: State,
  after: State,
  asker: Device,
  request: Request,
  now: Moment,
) -> Bool {
  if request is :get_last_seen(id, owner) {
    any answer: Answer {
      after.outboxes.delivered(before.outboxes, asker, :last_seen(id, owner, answer))
        and if answer is :absent(seconds, record) {
          seconds == max((now - record.left_at).seconds(), 1)
        }
    }
  }
}

// Only the asker hears of it.
pub spec fn question_is_for_asker_only(
  before: State,
  after: State,
  asker: Device,
  request: Request,
) -> Bool {
  if request is :get_last_seen(id, owner) {
    after.outboxes.gained_only(before.outboxes, (to, notice) => {
      to == asker and notice is :last_seen(answered, about, _) and answered == id and about == owner
    })
  }
}
