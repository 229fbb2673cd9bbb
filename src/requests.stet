// Works out what a client's stanza asks for. The server never reads a stanza's `from`.
import ./elements { Element }
import ./jid { Jid, Name, Resource }
import ./payload { Payload }
import ./rosters { Contact, Groups, Label, Verb }
import ./stanza_error { StanzaError }
import ./stream { bind_namespace, client_namespace, last_namespace, roster_namespace, StreamError }

pub type Request =
  | available(Frozen<Payload>)
  | unavailable(Frozen<Payload>, status_text: Text?)
  | subscription(Verb, Name, Frozen<Payload>)
  | get_roster(id: Text)
  | get_last_seen(id: Text, Name)
  | set_contact(Name, Contact)
  | remove_contact(Name)

pub fn parse(stanza: Element, sender: Name, domain: Str) -> Request {
  match stanza.name {
    "presence" => parse_presence(stanza, domain)
    "iq" => parse_iq(stanza, sender, domain)
    else => fail StanzaError.service_unavailable
  }
}

// This server talks to no others, so a contact has to be a volunteer here.
fn parse_volunteer(text: Str, domain: Str) -> Name {
  address = jid.parse(text) else fail StanzaError.jid_malformed
  if address.domain != domain { fail StanzaError.remote_server_not_found }
  address.name else fail StanzaError.not_allowed
}

fn parse_presence(stanza: Element, domain: Str) -> Request {
  payload = Frozen.of(Payload.of(stanza))
  match (stanza.attribute("type"), stanza.attribute("to")) {
    (none, none) => :available(payload)
    (some("unavailable"), none) =>
      :unavailable(payload, stanza.children_named(client_namespace, "status").first()?.text())

    // Directed presence would show a status to someone whom the rosters don't name.
    (none | some("unavailable"), some(_)) => fail StanzaError.feature_not_implemented
    (some("probe"), _) => fail StanzaError.feature_not_implemented
    (some(kind), some(to)) => {
      verb = Verb.from_name(kind) else fail StanzaError.bad_request
      :subscription(verb, parse_volunteer(to, domain), payload)
    }
    (some(_), none) => fail StanzaError.bad_request
  }
}

fn parse_iq(stanza: Element, sender: Name, domain: Str) -> Request {
  (id, query) = iq_parts(stanza)
  if is_bind(stanza) { fail StanzaError.not_allowed }
  if query.is_named(last_namespace, "query") and stanza.attribute("type") == "get" {
    return :get_last_seen(
      id,
      parse_account(stanza, domain) else fail StanzaError.service_unavailable,
    )
  }

  if not query.is_named(roster_namespace, "query") { fail StanzaError.service_unavailable }

  own_account = Jid { name: sender, domain, resource: none }
  if stanza.attribute("to") is some(to) and jid.parse(to) != own_account {
    fail StanzaError.forbidden
  }

  match (stanza.attribute("type"), query.children_named(roster_namespace, "item")) {
    (some("get"), []) => :get_roster(id)
    (some("set"), [item]) => parse_item(item, domain)
    else => fail StanzaError.bad_request
  }
}

// Returns none unless the stanza is sent to a volunteer's bare address.
fn parse_account(stanza: Element, domain: Str) -> Name? {
  to = try jid.parse(try stanza.attribute("to"))
  if to.domain == domain and to.resource is none { to.name } else { none }
}

// A client can't grant itself a subscription here: any value but "remove" is ignored.
fn parse_item(item: Element, domain: Str) -> Request {
  address = item.attribute("jid") else fail StanzaError.bad_request
  if address.has('/') { fail StanzaError.bad_request }
  name = parse_volunteer(address, domain)
  if item.attribute("subscription") == "remove" { return :remove_contact(name) }

  nickname = item.attribute("name") else ""
  groups = item.children_named(roster_namespace, "group").map(group => parse_label(group.text()))
  if Set.of(groups).size < groups.size { fail StanzaError.bad_request }
  :set_contact(name, Contact {
    nickname: if nickname == "" { none } else { parse_label(nickname) },
    groups: Frozen.of(Groups.of(groups) else fail StanzaError.not_acceptable),
  })
}

fn parse_label(text: Text) -> Label { Label.of(text) else fail StanzaError.not_acceptable }

pub fn check_is_stanza(element: Element) {
  if element.namespace != client_namespace or element.name is not "iq" | "message" | "presence" {
    fail StreamError.unsupported_stanza_type
  }
}

// Answering one of these with an error could start a loop (RFC 6120, section 8.3.1).
pub fn is_response(stanza: Element) -> Bool {
  kind = stanza.attribute("type")
  kind == "error" or (stanza.name == "iq" and kind == "result")
}

pub fn is_bind(stanza: Element) -> Bool {
  stanza.name == "iq" and not stanza.children_named(bind_namespace, "bind").is_empty()
}

// Returns none if the client leaves the choice to the server.
pub fn parse_bind(stanza: Element) -> Resource? {
  (_, bind) = iq_parts(stanza)
  if stanza.attribute("type") != "set" { fail StanzaError.bad_request }
  match bind.children_named(bind_namespace, "resource") {
    [] => none
    [resource] => some(jid.parse_resource(resource.text()) else fail StanzaError.bad_request)
    else => fail StanzaError.bad_request
  }
}

// Returns an iq's id and its one child.
fn iq_parts(iq: Element) -> (Text, Element) {
  [child] = iq.child_elements() else fail StanzaError.bad_request
  (iq.attribute("id") else fail StanzaError.bad_request, child)
}
