// Each volunteer's contacts (RFC 6121, section 2). These are saved.
import server/store
import ./jid { Name }
import ./stanza_error { StanzaError }

const max_contacts = 2_000
const max_groups = 16

pub type Label = Text where 1 <= it.size <= 256
pub type Groups = List<Label> where it.size <= max_groups

// What one volunteer has noted about another, which only they can read.
pub data Contact { nickname: Label? = none, groups: Groups = [] }

// A contact, as a client is shown it.
pub data Item { name: Name, contact: Contact }

pub fn Item.size(self) -> Int {
  Text(@name).size + (@contact.nickname?.size else 0) + @contact.groups.sum(group => group.size)
}

pub type Rosters {
  // The key is the roster's holder, and then the contact.
  pub readonly contacts: store.Table<(Name, Name), Contact> = store.Table(),
}

pub Rosters is store.Tables

pub fn Rosters.new() -> Rosters { Rosters {} }

pub fn Rosters.item(self, holder: Name, name: Name) -> Item? {
  Item { name, contact: try @contacts.get((holder, name)) }
}

pub fn Rosters.items(self, holder: Name) -> List<Item> {
  @contacts.all().under(holder).keys().filter_map(((_, name)) => @item(holder, name))
}

pub fn Rosters.set_contact(edit self, holder: Name, name: Name, contact: Contact) {
  if name == holder { fail StanzaError.not_allowed }
  if not @contacts.has((holder, name)) and @contacts.count_under(holder) >= max_contacts {
    fail StanzaError.resource_constraint
  }

  @contacts.put((holder, name), contact)
}

pub fn Rosters.remove_contact(edit self, holder: Name, name: Name) {
  if not @contacts.has((holder, name)) { fail StanzaError.item_not_found }
  @contacts.remove((holder, name))
}
