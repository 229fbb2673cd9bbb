// The XML that the scenes send and expect. It's spelled out here, and shares nothing with the
// server's own writing of it.

// Turns "ann/phone" into "ann@center/phone", and "ann" into "ann@center".
pub fn address(who: Str) -> Text {
  if who.has('/') { who.replace("/", "@center/") } else { "{who}@center" }
}

// ## What a client sends

pub fn header(attributes: Str) -> Text {
  "<stream:stream xmlns='jabber:client' xmlns:stream='http://etherx.jabber.org/streams' {attributes}>"
}

pub fn header_from(name: Str) -> Text { header("version='1.0' from='{name}@center'") }

pub fn bind(content: Str) -> Text {
  "<iq type='set' id='b'><bind xmlns='urn:ietf:params:xml:ns:xmpp-bind'>{content}</bind></iq>"
}

// What a device sends to open its stream and ask for its resource.
pub fn opening(device: Str) -> Text {
  (name, resource) = device.cut('/')
  header_from(name) + bind("<resource>{resource else ""}</resource>")
}

pub fn verb(kind: Str, to: Str) -> Text { "<presence type='{kind}' to='{address(to)}'/>" }

pub fn sign_off(words: Str) -> Text {
  "<presence type='unavailable'><status>{words}</status></presence>"
}

pub const forged_stamp =
  "<delay xmlns='urn:xmpp:delay' from='center' stamp='2001-01-01T00:00:00Z'/>"

pub const get_roster = "<iq type='get' id='r'><query xmlns='jabber:iq:roster'/></iq>"

pub fn set_roster(items: Str) -> Text {
  "<iq type='set' id='s'><query xmlns='jabber:iq:roster'>{items}</query></iq>"
}

pub fn last_query(to: Str) -> Text {
  "<iq type='get' id='1' to='{to}'><query xmlns='jabber:iq:last'/></iq>"
}

// Adds to the stanza's start tag, which has to have an attribute already.
pub fn with_attribute(stanza: Str, attribute: Str) -> Text {
  (name, rest) = stanza.cut(' ')
  "{name} {attribute} {rest else panic("the stanza has no attribute")}"
}

// ## Presence that the server sends

pub fn presence(from: Str, to: Str, rest: Str) -> Text {
  "<presence from='{address(from)}' to='{address(to)}'{rest}"
}

pub fn here(from: Str, to: Str) -> Text { presence(from, to, "/>") }

pub fn gone(from: Str, to: Str) -> Text { presence(from, to, " type='unavailable'/>") }

pub fn told(kind: Str, from: Str, to: Str) -> Text { presence(from, to, " type='{kind}'/>") }

pub fn stamp(time_of_day: Str) -> Text {
  "<delay xmlns='urn:xmpp:delay' from='center' stamp='2027-01-06T{time_of_day}Z'/>"
}

// A status that catches a device up.
pub fn still_here(from: Str, to: Str, since: Str, children: Str = "") -> Text {
  presence(from, to, ">{children}{stamp(since)}</presence>")
}

pub fn record(to: Str, left_at: Str, words: Str = "") -> Text {
  status = if words == "" { Text() } else { "<status>{words}</status>" }
  presence("ann", to, " type='unavailable'>{status}{stamp(left_at)}</presence>")
}

// ## Rosters and answers

pub fn item(name: Str, subscription: Str) -> Text {
  "<item jid='{address(name)}' subscription='{subscription}'/>"
}

pub fn asking(name: Str) -> Text { item(name, "none").replace("/>", " ask='subscribe'/>") }

// The tests that use this compare it with `without_ids`.
pub fn push(to: Str, item: Str) -> Text {
  "<iq type='set' to='{address(to)}'><query xmlns='jabber:iq:roster'>{item}</query></iq>"
}

pub const done = "<iq type='result' id='s'/>"

pub fn last_activity(seconds: Int, words: Str = "") -> Text {
  "<query xmlns='jabber:iq:last' seconds='{seconds}'"
    + if words == "" { "/>" } else { ">{words}</query>" }
}

// ## Errors

pub fn stream_error(condition: Str) -> Text {
  "<stream:error><{condition} xmlns='urn:ietf:params:xml:ns:xmpp-streams'/></stream:error>"
    + "</stream:stream>"
}

pub fn is_refusal(reply: Str, condition: Str) -> Bool {
  reply.contains(" type='error'")
    and reply.contains("<{condition} xmlns='urn:ietf:params:xml:ns:xmpp-stanzas'/></error>")
}

pub const forbidden =
  "<error type='auth'><forbidden xmlns='urn:ietf:params:xml:ns:xmpp-stanzas'/></error>"

pub const not_found =
  "<error type='cancel'><item-not-found xmlns='urn:ietf:params:xml:ns:xmpp-stanzas'/></error>"

// ## Reading what was sent

pub fn without_ids(stanzas: Str) -> Text {
  (before, after) = stanzas.cut_text(" id='push")
  if after?.cut('\'') is some((_, some(rest))) { before + without_ids(rest) } else { stanzas }
}

pub fn without_times(stanzas: Str) -> Text {
  stanzas.split_text(" stamp='").map(part => part.cut('Z').1 else part).join("")
}

// Returns the devices that these stanzas leave showing as available.
pub fn left_showing(stanzas: Str) -> List<Text> {
  var showing = Set<Text>()
  for stanza in stanzas.split_text("<presence from='") {
    (from, rest) = stanza.cut('\'')
    if not from.contains("@center/") { continue }
    if (rest else "").cut('>').0.contains("'unavailable'") {
      showing.swap_remove(from)
    } else {
      showing.add(from)
    }
  }

  showing.keys().sorted()
}
