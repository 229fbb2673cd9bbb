// When a request is refused, and why. `commands.run` is proved to agree with this. It isn't given
// the devices or the outboxes, so a refusal can't show who is online or what their status says.
import ./jid { Name }
import ./requests { Request }
import ./rosters { Rosters }
import ./stanza_error { StanzaError }

// These are README.md's limits, written again so that a slip in the code's is noticed.
const most_contacts = 2_000
const most_watchers = 2_000

pub spec fn refusal(rosters: Rosters, sender: Name, request: Request) -> StanzaError? {
  match request {
    :available(_) | :unavailable(_, _) | :get_roster(_) | :get_last_seen(_, _) => none
    :set_contact(other, _) | :subscription(_, other, _) if other == sender => :not_allowed
    :set_contact(other, _) if lacks_room(rosters, sender, other) => :resource_constraint
    :remove_contact(other) if rosters.contacts.row((sender, other)) is none => :item_not_found
    :subscription(:subscribe, other, _)
      if rosters.subscriptions.row((other, sender)) is none
        and (lacks_room(rosters, sender, other)
          or rosters.subscriptions.count_in(:under(other)) >= most_watchers) => :resource_constraint
    :subscription(:subscribed, other, _)
      if rosters.subscriptions.row((sender, other)) is some(:requested(_))
        and lacks_room(rosters, sender, other) => :resource_constraint
    :set_contact(_, _) | :remove_contact(_) | :subscription(_, _, _) => none
  }
}

spec fn lacks_room(rosters: Rosters, holder: Name, name: Name) -> Bool {
  rosters.contacts.row((holder, name)) is none
    and rosters.contacts.count_in(:under(holder)) >= most_contacts
}
