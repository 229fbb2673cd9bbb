// Reading and editing a roster, and keeping its holder's devices up to date.
import ./jid { Device, Name }
import ./outboxes { Notice }
import ./promises { only_withdraws, says_only_truth, speaks_only_for }
import ./rosters { Contact }
import ./state { State }

// From now on the device is sent each change to the roster too.
pub fn send_roster(edit state: State, device: Device, request_id: Str) {
  claim says_only_truth(old state, state)

  state.devices.follow_roster(device)
  state.outboxes.reply(device, :roster(request_id, Frozen.of(state.rosters.items(device.name))))
}

pub fn set(edit state: State, holder: Name, name: Name, contact: Contact) {
  claim says_only_truth(old state, state)

  state.rosters.set_contact(holder, name, contact)
  push(edit state, holder, name)
}

pub fn remove(edit state: State, holder: Name, name: Name) {
  claim if succeeds {
    says_only_truth(old state, state) and only_withdraws(old state, state)
  }

  claim speaks_only_for(old state, state, holder)

  state.rosters.remove_contact(holder, name)
  push(edit state, holder, name)
}

// Sends a roster push, which says how one item now stands.
pub fn push(edit state: State, holder: Name, name: Name) {
  claim state.outboxes.kept_all(old state.outboxes)
  claim state.outboxes.gained_only(old state.outboxes, (to, notice) => {
    to.name == holder and match notice {
      :item_changed(item) => identical(state.rosters.item(holder, name), some(item))
      :item_removed(removed) => removed == name and state.rosters.item(holder, name) is none
      else => false
    }
  })

  notice: Notice = if state.rosters.item(holder, name) is some(item) {
    :item_changed(item)
  } else {
    :item_removed(name)
  }

  for device in state.devices.matching(holder, row => row.follows_roster) {
    state.outboxes.post(device, notice)
  }
}
