// Reads the subset of XML that XMPP allows (RFC 6120, section 11), from input that may not all have
// arrived yet.
import ./elements { Attribute, Element, Node, xml_namespace }

// Each element holds a copy of its namespace, so a long one would multiply a stanza's size.
const max_namespace_size = 512

const blank = ascii_set(" \t\r\n")
const name_bytes = ascii_set_where(c => c is 'a'..='z' | 'A'..='Z' | '0'..='9' | '_' | '-' | '.')
const uri_symbols = ascii_set("~:/?#[]@!$&'()*+,;=%")

// After `:incomplete`, read again from the same place once more has arrived. `:restricted` is for
// XML that XMPP forbids, such as a comment or a DTD.
pub type XmlError = incomplete | malformed | restricted | too_complex

// A namespace declaration. The default namespace has an empty prefix.
pub data Binding { prefix: Text, namespace: Text }

// `name` is as it was written, and `bindings` are those that the tag itself declares.
pub data StartTag { name: Text, element: Element, bindings: List<Binding>, is_closed: Bool }

// `scope` has the declarations that are in force, with the innermost last.
pub type Reader { rest: [u8], size: Size, scope: List<Binding> }

pub fn Reader.new(input: [u8], scope: [Binding]) -> Reader {
  Reader { rest: input, size: input.size, scope: copy scope }
}

pub fn Reader.consumed(self) -> Int { @size - @rest.size }

// Reads the start of a document, as far as the end of its root's start tag.
pub fn Reader.read_opening(edit self) -> StartTag {
  if @eat("<?xml") {
    if not @skip_blanks() { fail XmlError.restricted }
    _ = @read_through("?>")
    _ = @skip_blanks()
  }

  @read_start_tag()
}

pub fn Reader.read_element(edit self) -> Element {
  @read_nested() catch TooDeep(_) { fail XmlError.too_complex }
}

// Reads an end tag if one comes next, which has to be the one for `name`.
pub fn Reader.eat_end_tag(edit self, name: Str) -> Bool {
  if not @eat("</") { return false }
  if @read_name() != name { fail XmlError.malformed }
  _ = @skip_blanks()
  @demand(">")
  true
}

// Returns whether there were any.
pub fn Reader.skip_blanks(edit self) -> Bool {
  count = @rest.skip(0, blank)
  @rest = @rest[count..]
  count > 0
}

fn Reader.read_nested(edit self) -> Element {
  max_depth 32

  outer_scope_size = @scope.size
  tag = @read_start_tag()
  var children = List<Node>()
  while not tag.is_closed and not @eat_end_tag(tag.name) {
    if @eat("<![CDATA[") {
      children.push(:text(to_text(@read_through("]]>"))))
    } else if @rest.starts_with("<") {
      children.push(:element(@read_nested()))
    } else {
      children.push(:text(@read_text()))
    }
  }

  @scope.truncate(outer_scope_size)
  Element { ..tag.element, children }
}

// Leaves the tag's declarations in scope.
fn Reader.read_start_tag(edit self) -> StartTag {
  if @eat("<!") or @eat("<?") { fail XmlError.restricted }
  @demand("<")
  name = @read_name()
  written = @read_attributes()
  is_closed = @eat("/")
  @demand(">")

  var bindings = List<Binding>(), attributes = List<Attribute>(), seen = Set<(Text, Text)>()
  for key, value in written {
    if declared_prefix(key) is some(prefix) { bindings.push(bind(prefix, value)) }
  }

  @scope.extend(bindings)
  for key, value in written {
    if declared_prefix(key) is not none { continue }
    (namespace, local_name) = if key.has(':') { @resolve(key) } else { ("", key) }
    if not seen.add((namespace, local_name)) { fail XmlError.malformed }
    attributes.push(Attribute { namespace, name: local_name, value })
  }

  (namespace, local_name) = @resolve(name)
  StartTag {
    name,
    element: Element { namespace, name: local_name, attributes },
    bindings,
    is_closed,
  }
}

fn Reader.read_attributes(edit self) -> Map<Text, Text> {
  var attributes = Map<Text, Text>()
  while @skip_blanks() and @peek() is not '/' | '>' {
    name = @read_name()
    _ = @skip_blanks()
    @demand("=")
    _ = @skip_blanks()
    quote = if @eat("'") { "'" } else if @eat("\"") { "\"" } else { fail XmlError.malformed }

    // This is tested first, so that an unclosed quote is noticed at the next tag.
    if @rest.cut_bytes(quote).0.has('<') or attributes.has(name) { fail XmlError.malformed }
    value = to_text(@read_through(quote))
    attributes[name] = expand_references(value.replace("\t", " ").replace("\n", " "))
  }

  attributes
}

// ## Names

// Reads a name, which may have a prefix.
fn Reader.read_name(edit self) -> Text {
  end = @rest.find_where(byte => byte < 128 and byte != ':' and not name_bytes.has(byte))
    else fail XmlError.incomplete

  name = @rest[..end].utf8() else fail XmlError.malformed
  if name.count(":") > 1 or not name.split(':').all(is_simple_name) { fail XmlError.malformed }
  @rest = @rest[end..]
  name
}

// XML allows more than ASCII here, but no XMPP extension uses it.
fn is_simple_name(name: Str) -> Bool {
  first = name.bytes.first() else return false
  name.is_ascii() and (first.is_letter() or first == '_')
}

fn declared_prefix(attribute_name: Str) -> Str? {
  if attribute_name == "xmlns" { "" } else { attribute_name.strip_prefix("xmlns:") }
}

fn bind(prefix: Str, namespace: Str) -> Binding {
  if namespace.size > max_namespace_size { fail XmlError.too_complex }
  is_reserved = prefix == "xmlns"
    or namespace == "http://www.w3.org/2000/xmlns/"
    or (prefix == "xml") != (namespace == xml_namespace)

  if is_reserved or (namespace == "" and prefix != "") { fail XmlError.malformed }

  // A namespace has to be a URI. Other clients are sent it, and their parsers rely on that.
  if not namespace.bytes.all(is_uri_byte) { fail XmlError.malformed }
  Binding { prefix, namespace }
}

// RFC 3986, section 2.
fn is_uri_byte(byte: u8) -> Bool { name_bytes.has(byte) or uri_symbols.has(byte) }

// Returns the namespace and the local name.
fn Reader.resolve(self, name: Str) -> (Text, Text) {
  (prefix, local_name) = match name.cut(':') {
    (before, some(after)) => (before, after)
    (whole, none) => ("", whole)
  }

  if @scope.last_where(binding => binding.prefix == prefix) is some(found) {
    return (found.namespace, local_name)
  }

  match prefix {
    "" => ("", local_name)
    "xml" => (xml_namespace, local_name)
    else => fail XmlError.malformed
  }
}

// ## Text

fn Reader.read_text(edit self) -> Text {
  end = @rest.find('<') else fail XmlError.incomplete
  text = to_text(@rest[..end])
  if text.contains("]]>") { fail XmlError.malformed }
  @rest = @rest[end..]
  expand_references(text)
}

fn expand_references(written: Str) -> Text {
  var text = "", rest = written
  loop {
    (plain, after_ampersand) = rest.cut('&')
    text.add(plain)
    (reference, after_reference) = (after_ampersand else return text).cut(';')
    rest = after_reference else fail XmlError.malformed
    text.push_char(referenced_char(reference))
  }
}

fn referenced_char(reference: Str) -> Char {
  match reference {
    "amp" => '&'
    "lt" => '<'
    "gt" => '>'
    "quot" => '"'
    "apos" => '\''
    _ if is_simple_name(reference) => fail XmlError.restricted
    else => numbered_char(reference) else fail XmlError.malformed
  }
}

// Reads "#233" or "#xE9".
fn numbered_char(reference: Str) -> Char? {
  digits = try reference.strip_prefix("#")
  code = if digits.strip_prefix("x") is some(hex) {
    hex.parse_digits(16)
  } else {
    digits.parse_digits(10)
  }

  c = try Char.of(try u32.of(try code))
  if is_xml_char(c) { c } else { none }
}

// Checks that XML allows these characters, and makes each line end in a line feed.
fn to_text(bytes: [u8]) -> Text {
  text = bytes.utf8() else fail XmlError.malformed
  if not text.chars.all(is_xml_char) { fail XmlError.malformed }
  text.replace("\r\n", "\n").replace("\r", "\n")
}

fn is_xml_char(c: Char) -> Bool {
  c is '\t' | '\n' | '\r' or (c >= ' ' and Int(c) is not 0xFFFE | 0xFFFF)
}

// ## Bytes

fn Reader.peek(self) -> u8 { @rest.first() else fail XmlError.incomplete }

// Consumes `word` if it comes next. Fails if too little has arrived to tell.
fn Reader.eat(edit self, word: Str) -> Bool {
  if @rest.strip_prefix(word) is some(after) {
    @rest = after
    return true
  }

  if word.bytes.starts_with(@rest) { fail XmlError.incomplete }
  false
}

fn Reader.demand(edit self, word: Str) {
  if not @eat(word) { fail XmlError.malformed }
}

// Returns what comes before `end`, and consumes `end` too.
fn Reader.read_through(edit self, end: Str) -> List<u8> {
  (before, after) = @rest.cut_bytes(end)
  @rest = after else fail XmlError.incomplete
  before
}
