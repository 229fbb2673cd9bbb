// XMPP addresses (JIDs), which look like `name@domain/resource` (RFC 7622).
import unicode

const max_part_size = 1023
const reserved = ascii_set("\"&'/:<>@")

// A volunteer's name, in the one spelling by which it's stored and compared.
pub type Name = distinct Text

// What a volunteer calls one of their devices. Case matters here.
pub type Resource = distinct Text

pub fn bare_address(name: Name, domain: Str) -> Text { "{name}@{domain}" }

pub data Jid { name: Name?, domain: Text, resource: Resource? }

// One of a volunteer's devices, at this server's domain.
pub data Device { name: Name, resource: Resource }

// A table that's keyed by this keeps each volunteer's devices together.
pub fn Device.key(self) -> (Name, Resource) { (@name, @resource) }

pub fn Device.size(self) -> Int { Text(@name).size + Text(@resource).size }

pub fn Device.address(self, domain: Str) -> Text { "{@name}@{domain}/{@resource}" }

pub fn parse(text: Str) -> Jid? {
  (bare, resource_text) = text.cut('/')
  (first, second) = bare.cut('@')
  name: Name? = if second is none { none } else { try parse_name(first) }
  resource = if resource_text is some(written) { some(try parse_resource(written)) } else { none }
  Jid { name, domain: try parse_domain(second else first), resource }
}

fn parse_name(text: Str) -> Name? { Name(try normalize(text)) }

pub fn parse_domain(text: Str) -> Text? { normalize(text.trim_suffix(".")) }

// Both spellings are checked, since the key drops spaces and can compose a symbol from its parts.
fn normalize(text: Str) -> Text? {
  key = unicode.name_key(text)
  is_allowed = text.chars.all(is_name_char) and key.chars.all(is_name_char)
  if is_allowed and 1 <= key.size <= max_part_size { key } else { none }
}

fn is_name_char(c: Char) -> Bool {
  if Int(c) < 128 { return c is '!'..='~' and not reserved.has(u8(Int(c))) }

  // An invisible character would let two names look the same.
  unicode.is_printable(c)
    and not unicode.is_punctuation_or_symbol(c)
    and not unicode.is_default_ignorable(c)
}

pub fn parse_resource(text: Str) -> Resource? {
  resource = unicode.nfc(text)
  if text.chars.any(c => c.is_unsafe_to_print()) { return none }
  if 1 <= resource.size <= max_part_size { Resource(resource) } else { none }
}
