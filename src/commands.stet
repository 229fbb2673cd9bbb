// Carries out a client's request. Nothing here waits, and a request that fails changes nothing,
// because the store discards its edits.
import ./contacts
import ./devices { Client, Status }
import ./jid { Device, Name }
import ./last_seen { Answer }
import ./outboxes { Notice }
import ./payload { no_payload, Payload }
import ./presence
import ./promises {
  may_watch, passes_on_only, reached_watchers, says_only_truth, speaks_only_for, subscription,
  tells_every_change,
}
import ./record_promises {
  changes_words, is_online, is_saved, keeps_records, leaves_records_alone, record_of, records_words,
  sent_records,
}
import ./records
import ./refusals { refusal }
import ./requests { Request }
import ./room { Room }
import ./stanza_error { StanzaError }
import ./state { State }
import ./stream { StreamError }
import ./subscriptions

pub fn run(edit state: State, client: Client, request: Request, now: Moment, room: Room) {
  spec sender = client.device.name
  spec before = old state.rosters

  // Every valid request is accepted, and only the rosters decide which are valid.
  claim if before.is_valid() and (old state.devices).has(client) {
    if refusal(before, sender, request) is some(reason) {
      fails StanzaError(error) and error == reason
    } else {
      succeeds
    }
  }

  claim if not (old state.devices).has(client) { fails StreamError.conflict }

  claim if succeeds { says_only_truth(old state, state) }
  claim if succeeds and before.is_valid() { state.rosters.is_valid() }
  claim if succeeds and before.is_valid() { tells_every_change(old state, state) }

  // Someone without approval learns nothing of when a volunteer was last available.
  claim if succeeds {
    state.outboxes.gained_only(old state.outboxes, (to, notice) => match notice {
      :last_seen(_, _, :forbidden) => true
      :absent(owner, _) | :last_seen(_, owner, _) => state.rosters.may_see(to.name, owner)
      else => true
    })
  }

  claim if succeeds { keeps_records(old state, state, now) }
  claim if succeeds {
    records_words(
      old state,
      state,
      sender,
      if request is :unavailable(_, some(text)) { text[..] } else { "" },
      room,
    )
  }

  // Whatever a volunteer says of herself while there's room, a restart can't bring back something
  // older.
  claim if succeeds and room is :ample {
    match request {
      :available(_) => is_saved(state, sender)
      :unavailable(_, some(_)) =>
        is_online(state, sender) or record_of(state, sender) is none or is_saved(state, sender)
      else => true
    }
  }

  // Only a volunteer can change her parting words, and only by a sign-off that has some.
  claim leaves_records_alone(old state, state, sender, request is :unavailable(_, some(_)))

  // A sign-off from a device that isn't available can change the words, and leaves it unavailable.
  claim if succeeds
      and request is :unavailable(_, text)
      and (old state.devices).status_of(client.device) is none {
    identical(state.devices, old state.devices)
      and if text is some(words) {
        changes_words(old state, state, sender, words, room)
      } else {
        identical(state, old state)
      }
  }

  // No request takes a notice out of a queue, or writes over one.
  claim state.outboxes.kept_all(old state.outboxes)

  // No request changes another device.
  claim state.devices.differs_only_at(old state.devices, client.device)

  // A status is recorded as and when it was sent, and goes to every watcher, even if it's the same
  // as before.
  claim if succeeds and request is :available(payload) {
    status = Status { payload, sent_at: now }
    identical(state.devices.status_of(client.device), some(status))
      and reached_watchers(old state, state, client.device, :available(client.device, status))
  }

  // So do a device's last words.
  claim if succeeds and request is :unavailable(last_words, _) {
    state.devices.status_of(client.device) is none
      and ((old state.devices).status_of(client.device) is none
        or reached_watchers(
          old state,
          state,
          client.device,
          :unavailable(client.device, last_words),
        ))
  }

  // A device that becomes available is sent each record that it may see.
  claim if succeeds
      and before.is_valid()
      and request is :available(_)
      and (old state.devices).status_of(client.device) is none {
    sent_records(old state, state, client.device)
  }

  // Only the asker hears of a question about when someone was last available.
  claim if request is :get_last_seen(id, owner) {
    state.outboxes.gained_only(old state.outboxes, (to, notice) => {
      to == client.device
        and notice is :last_seen(answered, about, _)
        and answered == id
        and about == owner
    })
  }

  // It's answered, with the whole seconds since they left.
  claim if succeeds and request is :get_last_seen(id, owner) {
    any answer: Answer {
      state.outboxes.delivered(old state.outboxes, client.device, :last_seen(id, owner, answer))
        and if answer is :absent(seconds, record) {
          seconds == max((now - record.left_at).seconds(), 1)
        }
    }
  }

  // A device that signs off announces only itself as gone. If it's gone already, nothing is sent
  // but its volunteer's record.
  claim if request is :unavailable(last_words, _) {
    state.outboxes.gained_only(old state.outboxes, (_, notice) => {
      if (old state.devices).status_of(client.device) is none {
        notice is :absent(owner, _) and owner == sender
      } else {
        identical(notice, :unavailable(client.device, last_words))
      }
    })
  }

  // Someone comes to see a volunteer only when that volunteer approves them by name.
  claim every owner: Name, watcher: Name {
    if state.rosters.may_see(watcher, owner) and not before.may_see(watcher, owner) {
      owner == sender and request is :subscription(:subscribed, approved, _) and approved == watcher
    }
  }

  // Someone stops seeing a volunteer only when one of the two ends that direction, or removes the
  // other from their roster.
  claim every owner: Name, watcher: Name {
    if before.may_see(watcher, owner) and not state.rosters.may_see(watcher, owner) {
      match request {
        :subscription(:unsubscribe, other, _) => sender == watcher and other == owner
        :subscription(:unsubscribed, other, _) => sender == owner and other == watcher
        :remove_contact(other) =>
          (sender, other) == (owner, watcher) or (sender, other) == (watcher, owner)
        else => false
      }
    }
  }

  // Nobody edits another's contacts, or asks or speaks in another's name.
  claim if succeeds { speaks_only_for(old state, state, sender) }

  // A contact's name and groups stay as they are, unless it's edited or removed by name.
  claim every holder: Name, name: Name {
    if before.contacts.row((holder, name)) is some(contact) {
      identical(state.rosters.contacts.row((holder, name)), some(contact))
        or (holder == sender
          and request is :set_contact(named, _) | :remove_contact(named)
          and named == name)
    }
  }

  // Asking, approving, canceling or removing a contact says nothing that the sender didn't write.
  claim if succeeds and request is :subscription(_, _, words) {
    passes_on_only(old state, state, words)
  }

  claim if succeeds and request is :remove_contact(_) {
    passes_on_only(old state, state, no_payload())
  }

  // An accepted request takes effect.
  claim if succeeds {
    match request {
      :subscription(:subscribe, other, _) => subscription(state, other, sender) is not none
      :subscription(:subscribed, other, _) => subscription(old state, sender, other) is none
        or subscription(state, sender, other) is some(:approved)
      :subscription(:unsubscribe, other, _) => subscription(state, other, sender) is none
      :subscription(:unsubscribed, other, _) => subscription(state, sender, other) is none
      :set_contact(other, contact) =>
        identical(state.rosters.contacts.row((sender, other)), some(contact))
      :remove_contact(other) => state.rosters.contacts.row((sender, other)) is none
        and subscription(state, other, sender) is none
        and subscription(state, sender, other) is none
      :available(_) | :unavailable(_, _) | :get_roster(_) | :get_last_seen(_, _) =>
        identical(state.rosters, before)
    }
  }

  // Only its watchers' queues show that a device has set a status.
  claim if request is :available(_) {
    state.outboxes.gained_only(old state.outboxes, (to, _) => may_watch(state, to.name, sender))
  }

  // A connection that has just been replaced mustn't speak for its successor.
  if not state.devices.has(client) { fail StreamError.conflict }

  device = client.device
  match request {
    :available(payload) =>
      presence.set_status(edit state, device, Status { payload, sent_at: now }, room)
    :unavailable(_, some(text)) if not state.devices.is_available(device) =>
      records.change_words(edit state, device.name, text, room)
    :unavailable(last_words, text) =>
      presence.go_unavailable(edit state, device, last_words, text else "", now, room)
    :subscription(verb, other, payload) =>
      subscriptions.handle(edit state, device, verb, other, payload)
    :get_roster(id) => contacts.send_roster(edit state, device, id)
    :get_last_seen(id, owner) => records.send_answer(edit state, device, id, owner, now)
    :set_contact(name, contact) => contacts.set(edit state, device.name, name, contact)
    :remove_contact(name) => subscriptions.remove_contact(edit state, device.name, name)
  }
}

// Empties the client's outbox, for its connection to send.
pub fn collect(edit state: State, client: Client) -> List<Notice> {
  spec before = old state.outboxes

  // It gets all of its own device's notices, and nobody else's.
  claim if succeeds { before.holds_just(client.device, result) }
  claim state.outboxes.kept_all_but(before, client.device)
  claim state.outboxes.gained_only(before, (_, _) => false)
  claim identical(state.rosters, old state.rosters) and identical(state.devices, old state.devices)
  claim identical(state.last_seen, old state.last_seen)

  // The stream ends if the connection has been replaced, or if a notice may have been dropped.
  claim succeeds == (state.devices.has(client) and not before.is_closed(client.device))

  if not state.devices.has(client) { fail StreamError.conflict }
  state.outboxes.take_notices(client.device) else fail StreamError.resource_constraint
}

// Frees the outbox of a client that will collect no more. Unlike leaving, this adds nothing for
// others, so it works however short memory is.
pub fn stop_collecting(edit state: State, client: Client) {
  spec before = old state.outboxes

  // Nothing is left waiting for its device, and no other loses a notice.
  claim if state.devices.has(client) {
    state.outboxes.is_closed(client.device) and state.outboxes.holds_just(client.device, [])
  }

  claim state.outboxes.kept_all_but(before, client.device)
  claim every other: Device {
    other == client.device or state.outboxes.is_closed(other) == before.is_closed(other)
  }

  claim state.outboxes.gained_only(before, (_, _) => false)
  claim identical(state.rosters, old state.rosters) and identical(state.devices, old state.devices)
  claim identical(state.last_seen, old state.last_seen)

  // A connection that has been replaced leaves its successor's outbox alone.
  claim if not state.devices.has(client) { identical(state, old state) }

  if state.devices.has(client) { state.outboxes.close(client.device) }
}
