// What a presence stanza says, which the server passes on as it is: its <show/>, its <status/> and
// any extensions. Only a <delay/> is left out, since it would pass for the server's stamp.
import server/store
import ./elements { Element, write_attribute, xml_namespace }
import ./stanza_error { StanzaError }
import ./stream { client_namespace, delay_namespace }

// Escapes and namespace declarations can make a payload larger than the stanza that it came in.
const max_size = 16 << 10

// Both fields are XML that this module wrote, so neither can break out of its stanza.
pub type Payload { pub readonly attributes: Text = "", pub readonly children: Text = "" }
pub Payload is store.Row, Equal

// What the server says when it speaks for someone.
pub fn no_payload() -> Frozen<Payload> {
  claim result.attributes == "" and result.children == ""

  Frozen.of(Payload {})
}

pub fn Payload.of(presence: Element) -> Payload {
  if not is_valid(presence) { fail StanzaError.bad_request }
  kept = presence.child_elements().filter(child => not child.is_named(delay_namespace, "delay"))
  payload = Payload {
    attributes: write_attribute("id", presence.attribute("id"))
      + write_attribute("xml:lang", presence.attribute("lang", xml_namespace)),
    children: kept.map(child => child.write(client_namespace)).join(""),
  }

  if payload.size() > max_size { fail StanzaError.not_acceptable }
  payload
}

pub fn Payload.size(self) -> Int { @attributes.size + @children.size }

// A request that was saved before the server had stamps may still hold a client's own. This relies
// on how `Element.write` spells things: each `<` begins a tag, and the namespace comes first.
pub fn Payload.without_delays(self) -> Payload {
  delay_tag = "delay xmlns='{delay_namespace}'"
  if not @children.contains(delay_tag) { return self }

  var children = "", depth = 0, is_kept = true
  for piece in @children.trim_prefix("<").split('<') {
    if depth == 0 { is_kept = not piece.starts_with(delay_tag) }
    if is_kept { children.add("<{piece}") }
    if piece.starts_with("/") { depth -= 1 } else if not piece.contains("/>") { depth += 1 }
  }

  Payload { attributes: @attributes, children }
}

// RFC 6121, section 4.7.2.
fn is_valid(presence: Element) -> Bool {
  shows = presence.children_named(client_namespace, "show")
  priorities = presence.children_named(client_namespace, "priority")
  shows.size <= 1
    and priorities.size <= 1
    and shows.all(show => show.text().trim() is "away" | "chat" | "dnd" | "xa")
    and priorities.all(priority => priority.text().trim().to_int() is some(-128..=127))
}
