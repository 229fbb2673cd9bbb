// Each volunteer's contacts, and who has approved whom. These are saved.
//
// A subscription has an owner, whose status it's about, and a watcher. Each direction between two
// people is one row, and both of their rosters are worked out from it, so they can't disagree.
import server/store
import ./jid { Name }
import ./payload { Payload }
import ./stanza_error { StanzaError }

const max_contacts = 2_000
const max_watchers = 2_000  // This includes those who are waiting for an answer.
const max_groups = 16

pub type Label = Text where 1 <= it.size <= 256
pub type Groups = List<Label> where it.size <= max_groups

// What one volunteer has noted about another, which only they can read. A whole roster is sent at
// once, so its notice shares the groups and doesn't copy them.
pub data Contact { nickname: Label? = none, groups: Frozen<Groups> = Frozen.of([]) }

// A request is kept whole, since its owner is shown it until they answer. Its notices share it.
pub type Subscription = requested(Frozen<Payload>) | approved

pub type Standing = absent | requested | approved

// The types of presence stanza that manage a subscription.
pub type Verb = subscribe | unsubscribe | subscribed | unsubscribed

// Returns the owner and the watcher of the subscription that a verb is about.
pub fn Verb.direction(self, sender: Name, other: Name) -> (Name, Name) {
  match self {
    :subscribe | :unsubscribe => (other, sender)
    :subscribed | :unsubscribed => (sender, other)
  }
}

// A contact, as a client is shown it.
pub data Item { name: Name, contact: Contact, holder_watching: Standing, sees_holder: Bool }

pub fn Item.size(self) -> Int {
  Text(@name).size + (@contact.nickname?.size else 0) + @contact.groups.sum(group => group.size)
}

pub type Rosters {
  // The key is the roster's holder, and then the contact.
  pub readonly contacts: store.Table<(Name, Name), Contact> = store.Table(),

  // The key is the owner, and then the watcher.
  pub readonly subscriptions: store.Table<(Name, Name), Subscription> = store.Table(),
}

pub Rosters is store.Tables

pub fn Rosters.new() -> Rosters { Rosters {} }

// Whoever watches a volunteer, or has asked to, has them as a contact. Nobody is their own.
pub spec fn Rosters.is_valid(self) -> Bool {
  every owner: Name, watcher: Name {
    if @contacts.row((watcher, owner)) is none {
      @subscriptions.row((owner, watcher)) is none
    } else {
      watcher != owner
    }
  }
}

// ## Contacts

pub fn Rosters.item(self, holder: Name, name: Name) -> Item? {
  Item {
    name,
    contact: try @contacts.get((holder, name)),
    holder_watching: @standing(name, holder),
    sees_holder: @standing(holder, name) is :approved,
  }
}

pub fn Rosters.items(self, holder: Name) -> List<Item> {
  claim every item in result { identical(@item(holder, item.name), some(item)) }

  @contacts.all().under(holder).keys().filter_map(((_, name)) => @item(holder, name))
}

pub fn Rosters.set_contact(edit self, holder: Name, name: Name, contact: Contact) {
  if name == holder { fail StanzaError.not_allowed }
  if not @contacts.has((holder, name)) and @contacts.count_under(holder) >= max_contacts {
    fail StanzaError.resource_constraint
  }

  @contacts.put((holder, name), contact)
}

pub fn Rosters.remove_contact(edit self, holder: Name, name: Name) {
  if not @contacts.has((holder, name)) { fail StanzaError.item_not_found }
  @contacts.remove((holder, name))
}

// ## Subscriptions

pub fn Rosters.standing(self, owner: Name, watcher: Name) -> Standing {
  match @subscriptions.get((owner, watcher)) {
    none => :absent
    some(:requested(_)) => :requested
    some(:approved) => :approved
  }
}

// A volunteer's own devices see each other without a subscription.
pub fn Rosters.may_see(self, watcher: Name, owner: Name) -> Bool {
  claim result == (watcher == owner or @subscriptions.row((owner, watcher)) is some(:approved))

  watcher == owner or @standing(owner, watcher) is :approved
}

// Returns everyone who may see the owner, including the owner.
pub fn Rosters.audience(self, owner: Name) -> List<Name> {
  claim every watcher: Name { result.has(watcher) == @may_see(watcher, owner) }

  rows = @subscriptions.all().under(owner).to_list()
  prove every (key, subscription) in rows {
    key.0 == owner and identical(@subscriptions.row(key), some(subscription))
  }

  prove every watcher: Name {
    if @subscriptions.row((owner, watcher)) is not none {
      any row in rows { row.0 == (owner, watcher) }
    }
  }

  watchers = rows.filter_map(((key, subscription)) => {
    if subscription is :approved { some(key.1) } else { none }
  })

  watchers + [owner]
}

// Returns everyone whom the watcher may see, including the watcher. Asking to see someone makes
// them a contact, so only the contacts need to be tried.
pub fn Rosters.visible_to(self, watcher: Name) -> List<Name> {
  claim every owner in result { @may_see(watcher, owner) }
  claim every owner: Name {
    if @is_valid() and @may_see(watcher, owner) { result.has(owner) }
  }

  owners = @contacts.all().under(watcher).keys().map(key => key.1)
  prove every owner: Name {
    if @contacts.row((watcher, owner)) is not none { owners.has(owner) }
  }

  (owners + [watcher]).filter(owner => @may_see(watcher, owner))
}

// Returns who is waiting for the owner's answer, and what each of them sent.
pub fn Rosters.open_requests(self, owner: Name) -> List<(Name, Frozen<Payload>)> {
  claim every (watcher, payload) in result {
    identical(@subscriptions.row((owner, watcher)), some(:requested(payload)))
  }

  rows = @subscriptions.all().under(owner).to_list()
  prove every (key, subscription) in rows {
    key.0 == owner and identical(@subscriptions.row(key), some(subscription))
  }

  rows.filter_map(((key, subscription)) => {
    if subscription is :requested(payload) { some((key.1, payload)) } else { none }
  })
}

// This is the only way to change a subscription. Returns whether it changed.
pub fn Rosters.apply(
  edit self,
  sender: Name,
  verb: Verb,
  other: Name,
  payload: Frozen<Payload>,
) -> Bool {
  // Only an owner approves a watcher, and only one who has asked.
  claim every owner: Name, watcher: Name {
    if @may_see(watcher, owner) and not (old self).may_see(watcher, owner) {
      verb is :subscribed
        and sender == owner
        and other == watcher
        and (old self).standing(owner, watcher) is :requested
    }
  }

  // Nobody asks in someone else's name.
  claim every owner: Name, watcher: Name {
    if (old self).standing(owner, watcher) is :absent and @standing(owner, watcher) is not :absent {
      verb is :subscribe and sender == watcher and other == owner
    }
  }

  // Asking and unsubscribing change only whether the sender sees the other. Approving and denying
  // change only whether the other sees the sender.
  claim every owner: Name, watcher: Name {
    if @standing(owner, watcher) != (old self).standing(owner, watcher) {
      if verb is :subscribe | :unsubscribe {
        watcher == sender and owner == other
      } else {
        owner == sender and watcher == other
      }
    }
  }

  // Either side can always cancel, and a request or an approval that isn't refused takes effect.
  claim if sender != other and verb is :unsubscribe {
    succeeds and @standing(other, sender) is :absent
  }

  claim if sender != other and verb is :unsubscribed {
    succeeds and @standing(sender, other) is :absent
  }

  claim if succeeds and verb is :subscribe { @standing(other, sender) is not :absent }
  claim if succeeds and verb is :subscribed and (old self).standing(sender, other) is :requested {
    @may_see(other, sender)
  }

  claim if succeeds and (old self).is_valid() { @is_valid() }

  if sender == other { fail StanzaError.not_allowed }
  (owner, watcher) = verb.direction(sender, other)
  match (verb, @standing(owner, watcher)) {
    (:subscribe, :absent) => {
      if @subscriptions.count_under(owner) >= max_watchers { fail StanzaError.resource_constraint }
      @ensure_contact(sender, other)
      @subscriptions.put((owner, watcher), :requested(payload))
    }
    (:subscribed, :requested) => {
      @ensure_contact(sender, other)
      @subscriptions.put((owner, watcher), :approved)
    }
    (:unsubscribe | :unsubscribed, :requested | :approved) =>
      @subscriptions.remove((owner, watcher))
    else => return false
  }

  true
}

fn Rosters.ensure_contact(edit self, holder: Name, name: Name) {
  if not @contacts.has((holder, name)) { @set_contact(holder, name, Contact {}) }
}
