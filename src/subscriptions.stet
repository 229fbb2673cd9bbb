// Asking, approving and canceling, and who is told (RFC 6121, section 3).
import ./contacts
import ./devices { DeviceState }
import ./jid { Device, Name }
import ./payload { no_payload, Payload }
import ./presence
import ./promises {
  only_withdraws, passes_on_only, says_only_truth, speaks_only_for, tells_every_change,
  withdrawals_add_up,
}
import ./record_promises { numbers_follow_approvals, only_loses_viewers }
import ./refusals { refusal }
import ./rosters { Verb }
import ./stanza_error { StanzaError }
import ./state { State }

pub fn handle(
  edit state: State,
  device: Device,
  verb: Verb,
  other: Name,
  payload: Frozen<Payload>,
) {
  if verb is :subscribe and state.rosters.standing(other, device.name) is :approved {
    // The server answers for someone who has already said yes.
    return state.outboxes.reply(device, :subscription(other, :subscribed, no_payload()))
  }

  send(edit state, device.name, verb, other, payload)
}

// Removing a contact ends both directions (RFC 6121, section 2.5.2).
pub fn remove_contact(edit state: State, holder: Name, name: Name) {
  claim if succeeds { says_only_truth(old state, state) }
  claim if succeeds { tells_every_change(old state, state) }
  claim if succeeds and (old state.rosters).is_valid() { state.rosters.is_valid() }
  claim state.outboxes.kept_all(old state.outboxes)
  claim if succeeds { speaks_only_for(old state, state, holder) }
  claim if succeeds { passes_on_only(old state, state, no_payload()) }

  claim if succeeds { only_loses_viewers(old state, state) }

  // Just that contact goes, with the two directions between them.
  claim every key: (Name, Name) {
    if key == (holder, name) {
      if succeeds { state.rosters.contacts.row(key) is none }
    } else {
      identical(state.rosters.contacts.row(key), (old state.rosters).contacts.row(key))
    }
  }

  claim every key: (Name, Name) {
    if key == (holder, name) or key == (name, holder) {
      if succeeds { state.rosters.subscriptions.row(key) is none }
    } else {
      identical(state.rosters.subscriptions.row(key), (old state.rosters).subscriptions.row(key))
    }
  }

  contacts.remove(edit state, holder, name)
  spec unlisted = state
  send(edit state, holder, :unsubscribe, name, no_payload())
  spec unsubscribed = state
  send(edit state, holder, :unsubscribed, name, no_payload())
  proof withdrawals_add_up(old state, unlisted, unsubscribed)
  proof withdrawals_add_up(old state, unsubscribed, state)
}

fn send(edit state: State, sender: Name, verb: Verb, other: Name, payload: Frozen<Payload>) {
  claim if refusal(old state.rosters, sender, :subscription(verb, other, payload)) is some(reason) {
    fails StanzaError(error) and error == reason
  } else {
    succeeds
  }

  claim if succeeds { says_only_truth(old state, state) }
  claim if succeeds { tells_every_change(old state, state) }
  claim if succeeds and (old state.rosters).is_valid() { state.rosters.is_valid() }
  claim state.outboxes.kept_all(old state.outboxes)
  claim if succeeds and verb is :unsubscribe | :unsubscribed {
    only_withdraws(old state, state)
      and identical(state.rosters.contacts, old state.rosters.contacts)
  }

  claim if succeeds { speaks_only_for(old state, state, sender) }
  claim if succeeds { passes_on_only(old state, state, payload) }

  claim if succeeds { only_loses_viewers(old state, state) }
  claim if succeeds { numbers_follow_approvals(old state, state) }

  // It may add a contact, but never changes one.
  claim every key: (Name, Name) {
    if (old state.rosters).contacts.row(key) is some(contact) {
      identical(state.rosters.contacts.row(key), some(contact))
    }
  }

  // An approval is only ended by a cancellation.
  claim every key: (Name, Name) {
    if verb is :subscribe | :subscribed
        and (old state.rosters).subscriptions.row(key) is some(:approved) {
      state.rosters.subscriptions.row(key) is some(:approved)
    }
  }

  // Only one direction changes.
  claim every key: (Name, Name) {
    key == verb.direction(sender, other)
      or identical(state.rosters.subscriptions.row(key), (old state.rosters).subscriptions.row(key))
  }

  (owner, watcher) = verb.direction(sender, other)
  could_see = state.rosters.may_see(watcher, owner)
  senders_item = state.rosters.item(sender, other)
  others_item = state.rosters.item(other, sender)
  if not state.rosters.apply(sender, verb, other, payload) { return }

  pass_on(edit state, sender, verb, other, payload)
  if state.rosters.item(sender, other) != senders_item { contacts.push(edit state, sender, other) }
  if state.rosters.item(other, sender) != others_item { contacts.push(edit state, other, sender) }

  can_see = state.rosters.may_see(watcher, owner)
  if can_see and not could_see { begin_watching(edit state, owner, watcher) }
  if could_see and not can_see { stop_watching(edit state, owner, watcher) }
}

// The watcher sees the owner's devices at once. Any record of hers is older than this approval, and
// the number is what keeps it from them.
fn begin_watching(edit state: State, owner: Name, watcher: Name) {
  state.last_seen.number_approval(owner, watcher)
  presence.show_devices(edit state, owner, watcher)
}

// The rosters now hide her record, so the number would only take up room.
fn stop_watching(edit state: State, owner: Name, watcher: Name) {
  state.last_seen.forget_approval(owner, watcher)
  presence.hide_devices(edit state, owner, watcher)
}

fn pass_on(edit state: State, sender: Name, verb: Verb, other: Name, payload: Frozen<Payload>) {
  claim state.outboxes.kept_all(old state.outboxes)
  claim state.outboxes.gained_only(old state.outboxes, (to, notice) => {
    to.name == other and identical(notice, :subscription(sender, verb, payload))
  })

  for device in state.devices.matching(other, row => hears(row, verb)) {
    state.outboxes.post(device, :subscription(sender, verb, payload))
  }
}

// A request is kept for the devices that aren't available yet, so they mustn't get it now as well.
fn hears(device: DeviceState, verb: Verb) -> Bool {
  device.status is not none or (device.follows_roster and verb is not :subscribe)
}
