// Carries out a client's request. Nothing here waits, and a request that fails changes nothing,
// because the store discards its edits.
import ./contacts
import ./devices { Client, Status }
import ./jid { Device }
import ./outboxes { Notice }
import ./presence
import ./promises { says_only_truth, speaks_only_for, tells_every_change }
import ./record_promises {
  arrival_is_sent_records, keeps_records, late_sign_off_only_changes_words, latest_is_saved,
  leaves_records_alone, parting_words, question_is_answered, question_is_for_asker_only,
  records_are_for_watchers_only, records_words,
}
import ./records
import ./refusals { refusal }
import ./requests { Request }
import ./room { Room }
import ./roster_promises {
  approvals_last_until_canceled, contacts_last_until_edited, only_owners_approve,
  roster_edit_adds_no_words, roster_edit_takes_effect,
}
import ./status_promises {
  sign_off_is_announced, sign_off_sends_nothing_else, status_is_announced,
  status_is_for_watchers_only,
}
import ./stanza_error { StanzaError }
import ./state { State }
import ./stream { StreamError }
import ./subscriptions

pub fn run(edit state: State, client: Client, request: Request, now: Moment, room: Room) {
  spec before = old state
  spec from = client.device
  spec sender = from.name
  spec was_valid = before.rosters.is_valid()

  // Refusals. Every valid request is accepted, and only the rosters decide which are valid.
  claim if not before.devices.has(client) { fails StreamError.conflict }
  claim if was_valid and before.devices.has(client) {
    if refusal(before.rosters, sender, request) is some(reason) {
      fails StanzaError(error) and error == reason
    } else {
      succeeds
    }
  }

  // Notices. Each is true and in its sender's own words, and none is taken out of a queue.
  claim if succeeds { says_only_truth(before, state) }
  claim if succeeds { speaks_only_for(before, state, sender) }
  claim state.outboxes.kept_all(before.outboxes)

  // Statuses. A request changes no other device, and just its watchers are told of this one.
  claim state.devices.differs_only_at(before.devices, from)
  claim if succeeds and was_valid { tells_every_change(before, state) }
  claim if succeeds { status_is_announced(before, state, from, request, now) }
  claim status_is_for_watchers_only(before, state, from, request)
  claim if succeeds { sign_off_is_announced(before, state, from, request) }
  claim sign_off_sends_nothing_else(before, state, from, request)

  // Rosters. They change just as the sender asks, and only where that's the sender's right.
  claim if succeeds and was_valid { state.rosters.is_valid() }
  claim if succeeds { roster_edit_takes_effect(before, state, sender, request) }
  claim if succeeds { roster_edit_adds_no_words(before, state, request) }
  claim only_owners_approve(before, state, sender, request)
  claim approvals_last_until_canceled(before, state, sender, request)
  claim contacts_last_until_edited(before, state, sender, request)

  // What a record says. Only its owner can change her words, and only by a sign-off that has some.
  claim if succeeds {
    records_words(before, state, sender, parting_words(request), room)
  }

  claim leaves_records_alone(before, state, sender, request is :unavailable(_, some(_)))
  claim if succeeds {
    late_sign_off_only_changes_words(before, state, from, request, room)
  }

  claim if succeeds and room is :ample { latest_is_saved(state, sender, request) }

  // Who learns of a record. It's for those who had its owner's approval, and have kept it.
  claim if succeeds { keeps_records(before, state, now) }
  claim if succeeds { records_are_for_watchers_only(before, state) }
  claim if succeeds and was_valid { arrival_is_sent_records(before, state, from, request) }
  claim if succeeds { question_is_answered(before, state, from, request, now) }
  claim question_is_for_asker_only(before, state, from, request)

  // A connection that has just been replaced mustn't speak for its successor.
  if not state.devices.has(client) { fail StreamError.conflict }

  device = client.device
  match request {
    :available(payload) =>
      presence.set_status(edit state, device, Status { payload, sent_at: now }, room)
    :unavailable(_, some(text)) if not state.devices.is_available(device) =>
      records.change_words(edit state, device.name, text, room)
    :unavailable(last_words, text) =>
      presence.go_unavailable(edit state, device, last_words, text else "", now, room)
    :subscription(verb, other, payload) =>
      subscriptions.handle(edit state, device, verb, other, payload)
    :get_roster(id) => contacts.send_roster(edit state, device, id)
    :get_last_seen(id, owner) => records.send_answer(edit state, device, id, owner, now)
    :set_contact(name, contact) => contacts.set(edit state, device.name, name, contact)
    :remove_contact(name) => subscriptions.remove_contact(edit state, device.name, name)
  }
}

// Empties the client's outbox, for its connection to send.
pub fn collect(edit state: State, client: Client) -> List<Notice> {
  spec before = old state.outboxes

  // It gets all of its own device's notices, and nobody else's.
  claim if succeeds { before.holds_just(client.device, result) }
  claim state.outboxes.kept_all_but(before, client.device)
  claim state.outboxes.gained_only(before, (_, _) => false)
  claim identical(state.rosters, old state.rosters) and identical(state.devices, old state.devices)
  claim identical(state.last_seen, old state.last_seen)

  // The stream ends if the connection has been replaced, or if a notice may have been dropped.
  claim succeeds == (state.devices.has(client) and not before.is_closed(client.device))

  if not state.devices.has(client) { fail StreamError.conflict }
  state.outboxes.take_notices(client.device) else fail StreamError.resource_constraint
}

// Frees the outbox of a client that will collect no more. Unlike leaving, this adds nothing for
// others, so it works however short memory is.
pub fn stop_collecting(edit state: State, client: Client) {
  spec before = old state.outboxes

  // Nothing is left waiting for its device, and no other loses a notice.
  claim if state.devices.has(client) {
    state.outboxes.is_closed(client.device) and state.outboxes.holds_just(client.device, [])
  }

  claim state.outboxes.kept_all_but(before, client.device)
  claim every other: Device {
    other == client.device or state.outboxes.is_closed(other) == before.is_closed(other)
  }

  claim state.outboxes.gained_only(before, (_, _) => false)
  claim identical(state.rosters, old state.rosters) and identical(state.devices, old state.devices)
  claim identical(state.last_seen, old state.last_seen)

  // A connection that has been replaced leaves its successor's outbox alone.
  claim if not state.devices.has(client) { identical(state, old state) }

  if state.devices.has(client) { state.outboxes.close(client.device) }
}
