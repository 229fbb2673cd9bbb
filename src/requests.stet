// Works out what a client's stanza asks for. The server never reads a stanza's `from`.
import ./elements { Element }
import ./jid { Resource }
import ./payload { Payload }
import ./stanza_error { StanzaError }
import ./stream { bind_namespace, client_namespace, StreamError }

pub type Request = available(Frozen<Payload>) | unavailable(Frozen<Payload>)

pub fn parse(stanza: Element) -> Request {
  if is_bind(stanza) { fail StanzaError.not_allowed }
  if stanza.name != "presence" { fail StanzaError.service_unavailable }
  parse_presence(stanza)
}

fn parse_presence(stanza: Element) -> Request {
  payload = Frozen.of(Payload.of(stanza))

  // Directed presence would show a status to someone whom the rosters don't name.
  if stanza.attribute("to") is not none { fail StanzaError.feature_not_implemented }
  match stanza.attribute("type") {
    none => :available(payload)
    some("unavailable") => :unavailable(payload)
    else => fail StanzaError.bad_request
  }
}

pub fn check_is_stanza(element: Element) {
  if element.namespace != client_namespace or element.name is not "iq" | "message" | "presence" {
    fail StreamError.unsupported_stanza_type
  }
}

// Answering one of these with an error could start a loop (RFC 6120, section 8.3.1).
pub fn is_response(stanza: Element) -> Bool {
  kind = stanza.attribute("type")
  kind == "error" or (stanza.name == "iq" and kind == "result")
}

pub fn is_bind(stanza: Element) -> Bool {
  stanza.name == "iq" and not stanza.children_named(bind_namespace, "bind").is_empty()
}

// Returns none if the client leaves the choice to the server.
pub fn parse_bind(stanza: Element) -> Resource? {
  bind = iq_payload(stanza)
  if stanza.attribute("type") != "set" { fail StanzaError.bad_request }
  match bind.children_named(bind_namespace, "resource") {
    [] => none
    [resource] => some(jid.parse_resource(resource.text()) else fail StanzaError.bad_request)
    else => fail StanzaError.bad_request
  }
}

fn iq_payload(iq: Element) -> Element {
  [payload] = iq.child_elements() else fail StanzaError.bad_request
  if iq.attribute("id") is none { fail StanzaError.bad_request }
  payload
}
