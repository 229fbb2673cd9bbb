// What every change promises about the notices that it queues. `State.rules` has these proved of
// each change, and they never run. They read the tables themselves, so that they can't share a
// mistake with the code that they judge.
import ./devices { Status }
import ./jid { Device, Name }
import ./outboxes { Notice }
import ./payload { Payload }
import ./record_promises { is_right_answer, may_be_sent }
import ./rosters { Item, Standing, Subscription }
import ./state { State }

pub spec fn subscription(state: State, owner: Name, watcher: Name) -> Subscription? {
  state.rosters.subscriptions.row((owner, watcher))
}

spec fn standing(state: State, owner: Name, watcher: Name) -> Standing {
  match subscription(state, owner, watcher) {
    none => :absent
    some(:requested(_)) => :requested
    some(:approved) => :approved
  }
}

pub spec fn may_watch(state: State, watcher: Name, owner: Name) -> Bool {
  watcher == owner or subscription(state, owner, watcher) is some(:approved)
}

// The status that `viewer` should be showing for `device`.
pub spec fn shown(state: State, viewer: Device, device: Device) -> Status? {
  if state.devices.status_of(viewer) is not none and may_watch(state, viewer.name, device.name) {
    state.devices.status_of(device)
  } else {
    none
  }
}

// ## Nothing false is said

pub spec fn says_only_truth(before: State, after: State) -> Bool {
  after.outboxes.gained_only(before.outboxes, (to, notice) => is_true(before, after, to, notice))
}

pub spec fn is_true(before: State, after: State, to: Device, notice: Notice) -> Bool {
  match notice {
    :available(from, status) | :still_available(from, status) =>
      identical(shown(after, to, from), some(status))
    :unavailable(from, _) => shown(before, to, from) is not none and shown(after, to, from) is none
    :absent(owner, record) => owner != to.name and may_be_sent(after, to.name, owner, record)
    :last_seen(_, owner, answer) => is_right_answer(after, to.name, owner, answer)
    :subscription(from, verb, payload) => match verb {
      :subscribe => identical(subscription(after, to.name, from), some(:requested(payload)))
      :subscribed => subscription(after, from, to.name) is some(:approved)
      :unsubscribe => has_ended(before, after, to.name, from)
      :unsubscribed => has_ended(before, after, from, to.name)
    }
    :roster(_, items) => every item in items { is_own_item(after, after, to.name, item) }
    :item_changed(item) => is_own_item(before, after, to.name, item)
    :item_removed(name) => before.rosters.contacts.row((to.name, name)) is not none
      and after.rosters.contacts.row((to.name, name)) is none
  }
}

spec fn has_ended(before: State, after: State, owner: Name, watcher: Name) -> Bool {
  subscription(before, owner, watcher) is not none and subscription(after, owner, watcher) is none
}

// Removing a contact ends one direction at a time, so a push may show the other as it was before.
spec fn is_own_item(before: State, after: State, holder: Name, item: Item) -> Bool {
  identical(after.rosters.contacts.row((holder, item.name)), some(item.contact))
    and (item.holder_watching == standing(before, item.name, holder)
      or item.holder_watching == standing(after, item.name, holder))
    and (item.sees_holder == (standing(before, holder, item.name) is :approved)
      or item.sees_holder == (standing(after, holder, item.name) is :approved))
}

// A status has the time when it was set.
pub spec fn stamps_are_true(before: State, after: State, now: Moment) -> Bool {
  every device: Device {
    if after.devices.status_of(device) is some(status) {
      status.sent_at == now or identical(before.devices.status_of(device), some(status))
    }
  }
}

// ## Nothing is left unsaid

// Whenever what an available device should be showing changes, it's told.
pub spec fn tells_every_change(before: State, after: State) -> Bool {
  every viewer: Device, device: Device {
    after.devices.status_of(viewer) is none
      or identical(shown(after, viewer, device), shown(before, viewer, device))
      or if shown(after, viewer, device) is some(status) {
        after.outboxes.delivered(before.outboxes, viewer, :available(device, status))
          or after.outboxes.delivered(before.outboxes, viewer, :still_available(device, status))
      } else {
        any last_words: Frozen<Payload> {
          after.outboxes.delivered(before.outboxes, viewer, :unavailable(device, last_words))
        }
      }
  }
}

// Whether the notice was queued for each other available device that may watch this one.
pub spec fn reached_watchers(before: State, after: State, device: Device, notice: Notice) -> Bool {
  every to: Device {
    if to != device
        and before.devices.status_of(to) is not none
        and may_watch(before, to.name, device.name) {
      after.outboxes.delivered(before.outboxes, to, notice)
    }
  }
}

// ## Each speaks only for themselves

// Whether the notice has no words but the sender's under the sender's name. A status or a waiting
// request may be anyone's, and `is_true` ties each of those to its own row.
pub spec fn is_in_own_words(sender: Name, notice: Notice) -> Bool {
  match notice {
    :unavailable(from, words) => from.name == sender or is_blank(words)
    :subscription(from, :subscribed | :unsubscribe | :unsubscribed, words) =>
      from == sender or is_blank(words)
    :subscription(_, :subscribe, _) | :available(_, _) | :still_available(_, _) => true
    :absent(_, _) | :last_seen(_, _, _) | :roster(_, _) | :item_changed(_) | :item_removed(_) =>
      true
  }
}

spec fn is_blank(payload: Payload) -> Bool { payload.attributes == "" and payload.children == "" }

pub spec fn speaks_only_for(before: State, after: State, sender: Name) -> Bool {
  was = before.rosters
  after.outboxes.gained_only(before.outboxes, (_, notice) => is_in_own_words(sender, notice))
    and every holder: Name, other: Name {
      holder == sender
        or (identical(
          after.rosters.contacts.row((holder, other)),
          was.contacts.row((holder, other)),
        )
          and (subscription(after, other, holder) is not some(:requested(_))
            or identical(subscription(after, other, holder), subscription(before, other, holder))))
    }
}

// Whether each subscription notice, and each request that's saved, has these words or none. They go
// to people who may have no approval, so they mustn't pick up a status on the way.
pub spec fn passes_on_only(before: State, after: State, words: Frozen<Payload>) -> Bool {
  after.outboxes.gained_only(before.outboxes, (_, notice) => {
    if notice is :subscription(_, _, said) { identical(said, words) or is_blank(said) }
  })
    and every owner: Name, watcher: Name {
      if subscription(after, owner, watcher) is some(:requested(saved)) {
        identical(saved, words)
          or identical(subscription(before, owner, watcher), some(:requested(saved)))
      }
    }
}

// ## Changes that are made in parts

// Whether a change only removes rows from rosters, and says nothing that more of that could undo.
pub spec fn only_withdraws(before: State, after: State) -> Bool {
  (was, now) = (before.rosters, after.rosters)
  identical(after.devices, before.devices)
    and (every key: (Name, Name) {
      now.subscriptions.row(key) is none
        or identical(now.subscriptions.row(key), was.subscriptions.row(key))
    })
    and (every key: (Name, Name) {
      now.contacts.row(key) is none or identical(now.contacts.row(key), was.contacts.row(key))
    })
    and after.outboxes.gained_only(before.outboxes, (_, notice) => {
      notice is not :absent(_, _)
        | :last_seen(_, _, _)
        | :available(_, _)
        | :still_available(_, _)
        | :subscription(_, :subscribe | :subscribed, _)
        | :roster(_, _)
    })
}

pub proof fn withdrawals_add_up(first: State, second: State, third: State) {
  require only_withdraws(first, second), only_withdraws(second, third)
  require identical(third.rosters.contacts, second.rosters.contacts)
  require says_only_truth(first, second), says_only_truth(second, third)

  claim only_withdraws(first, third)
  claim says_only_truth(first, third)
}
