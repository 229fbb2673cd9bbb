// What a request promises about approvals and contacts. Like those in promises.stet, these never
// run.
import ./jid { Name }
import ./payload { no_payload }
import ./promises { may_watch, passes_on_only, subscription }
import ./requests { Request }
import ./state { State }

// An accepted request makes the change that it asks for, and any other leaves the rosters alone.
pub spec fn roster_edit_takes_effect(
  before: State,
  after: State,
  sender: Name,
  request: Request,
) -> Bool {
  match request {
    :subscription(:subscribe, other, _) => subscription(after, other, sender) is not none
    :subscription(:subscribed, other, _) => subscription(before, sender, other) is none
      or subscription(after, sender, other) is some(:approved)
    :subscription(:unsubscribe, other, _) => subscription(after, other, sender) is none
    :subscription(:unsubscribed, other, _) => subscription(after, sender, other) is none
    :set_contact(other, contact) =>
      identical(after.rosters.contacts.row((sender, other)), some(contact))
    :remove_contact(other) => after.rosters.contacts.row((sender, other)) is none
      and subscription(after, other, sender) is none
      and subscription(after, sender, other) is none
    :available(_) | :unavailable(_, _) | :get_roster(_) | :get_last_seen(_, _) =>
      identical(after.rosters, before.rosters)
  }
}

// Someone comes to see a volunteer only when that volunteer approves them by name.
pub spec fn only_owners_approve(
  before: State,
  after: State,
  sender: Name,
  request: Request,
) -> Bool {
  every owner: Name, watcher: Name {
    if may_watch(after, watcher, owner) and not may_watch(before, watcher, owner) {
      owner == sender and request is :subscription(:subscribed, approved, _) and approved == watcher
    }
  }
}

// Someone stops seeing a volunteer only when one of the two ends that direction, or removes the
// other from their roster.
pub spec fn approvals_last_until_canceled(
  before: State,
  after: State,
  sender: Name,
  request: Request,
) -> Bool {
  every owner: Name, watcher: Name {
    if may_watch(before, watcher, owner) and not may_watch(after, watcher, owner) {
      match request {
        :subscription(:unsubscribe, other, _) => sender == watcher and other == owner
        :subscription(:unsubscribed, other, _) => sender == owner and other == watcher
        :remove_contact(other) =>
          (sender, other) == (owner, watcher) or (sender, other) == (watcher, owner)
        else => false
      }
    }
  }
}

// A contact's name and groups stay as they are, unless it's edited or removed by name.
pub spec fn contacts_last_until_edited(
  before: State,
  after: State,
  sender: Name,
  request: Request,
) -> Bool {
  every holder: Name, name: Name {
    if before.rosters.contacts.row((holder, name)) is some(contact) {
      identical(after.rosters.contacts.row((holder, name)), some(contact))
        or (holder == sender
          and request is :set_contact(named, _) | :remove_contact(named)
          and named == name)
    }
  }
}

// Asking, approving, canceling or removing a contact says nothing that the sender didn't write.
pub spec fn roster_edit_adds_no_words(before: State, after: State, request: Request) -> Bool {
  (if request is :subscription(_, _, words) { passes_on_only(before, after, words) })
    and if request is :remove_contact(_) { passes_on_only(before, after, no_payload()) }
}
