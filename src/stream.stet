// The XML stream that surrounds a connection's stanzas (RFC 6120, section 4).
import ./elements { Element, write_attribute }
import ./jid { Name }
import ./xml_reader { Reader, StartTag, XmlError }

pub const client_namespace = "jabber:client"
pub const bind_namespace = "urn:ietf:params:xml:ns:xmpp-bind"
pub const roster_namespace = "jabber:iq:roster"
pub const delay_namespace = "urn:xmpp:delay"
pub const last_namespace = "jabber:iq:last"
const stream_namespace = "http://etherx.jabber.org/streams"

const max_stanza_size = 16 << 10

pub const features = "<stream:features><bind xmlns='{bind_namespace}'/></stream:features>"
pub const closing_tag = "</stream:stream>"

// Why the server ends a stream. The names are the RFC's.
pub type StreamError =
  | conflict
  | connection_timeout
  | host_unknown
  | internal_server_error
  | invalid_from
  | invalid_namespace
  | not_authorized
  | not_well_formed
  | policy_violation
  | resource_constraint
  | restricted_xml
  | system_shutdown
  | unsupported_stanza_type
  | unsupported_version

pub type Frame = keepalive | stanza(Element) | end

// Each reader returns a value and how many bytes it took, or none if more has to arrive first.
pub fn read_header(input: [u8]) -> (StartTag, Int)? {
  read_limited(Reader(input.first_items(max_stanza_size), []), input.size, reader => {
    _ = reader.skip_blanks()
    reader.read_opening()
  })
}

pub fn read_frame(input: [u8], header: StartTag) -> (Frame, Int)? {
  read_limited(Reader(input.first_items(max_stanza_size), header.bindings), input.size, reader => {
    if reader.skip_blanks() { return Frame.keepalive }
    if reader.eat_end_tag(header.name) { Frame.end } else { Frame.stanza(reader.read_element()) }
  })
}

fn read_limited<T: Owned>(
  take reader: Reader,
  available: Int,
  parse: fn(edit Reader) -> T fails XmlError,
) -> (T, Int)? {
  value = parse(edit reader) catch e {
    match e {
      :incomplete if available < max_stanza_size => return none
      :incomplete | :too_complex => fail StreamError.policy_violation
      :malformed => fail StreamError.not_well_formed
      :restricted => fail StreamError.restricted_xml
    }
  }

  (value, reader.consumed())
}

// Returns the volunteer that the header's `from` names. Connections are local, so it's believed.
pub fn identify(header: StartTag, domain: Str) -> Name {
  root = header.element
  content = header.bindings.first_where(binding => binding.prefix == "")?.namespace
  if not root.is_named(stream_namespace, "stream") or content != client_namespace {
    fail StreamError.invalid_namespace
  }

  if header.is_closed { fail StreamError.not_well_formed }
  if not (root.attribute("version") else "").starts_with("1.") {
    fail StreamError.unsupported_version
  }

  if root.attribute("to") is some(to) and jid.parse_domain(to) != domain {
    fail StreamError.host_unknown
  }

  from = jid.parse(root.attribute("from") else fail StreamError.not_authorized)
  if from?.domain != domain { fail StreamError.invalid_from }
  from?.name else fail StreamError.invalid_from
}

pub fn write_header(domain: Str, id: Str) -> Text {
  "<?xml version='1.0'?><stream:stream{write_attribute("from", domain)} id='{id}' version='1.0'"
    + " xml:lang='en' xmlns='{client_namespace}' xmlns:stream='{stream_namespace}'>"
}

// This closes the stream too.
pub fn write_error(error: StreamError) -> Text {
  condition = "<{error.name.replace("_", "-")} xmlns='urn:ietf:params:xml:ns:xmpp-streams'/>"
  "<stream:error>{condition}</stream:error>{closing_tag}"
}
