// XML elements, with their namespaces resolved.
import codec

pub const xml_namespace = "http://www.w3.org/XML/1998/namespace"

// An attribute with no prefix has no namespace.
pub data Attribute { namespace: Text = "", name: Text, value: Text }

pub type Node = element(Element) | text(Text)

pub data Element {
  namespace: Text,
  name: Text,
  attributes: List<Attribute> = [],
  children: List<Node> = [],
}

pub fn Element.is_named(self, namespace: Str, name: Str) -> Bool {
  @namespace == namespace and @name == name
}

pub fn Element.attribute(self, name: Str, namespace: Str = "") -> Text? {
  @attributes.first_where(each => each.namespace == namespace and each.name == name)?.value
}

pub fn Element.child_elements(self) -> List<Element> {
  @children.filter_map(child => if child is :element(element) { some(element) } else { none })
}

pub fn Element.children_named(self, namespace: Str, name: Str) -> List<Element> {
  @child_elements().filter(child => child.is_named(namespace, name))
}

// The text that's directly inside the element.
pub fn Element.text(self) -> Text {
  var text = ""
  for child in @children {
    if child is :text(part) { text.add(part) }
  }

  text
}

// ## Writing

// Writes the element for a place where `outer_namespace` is the default. It declares every other
// namespace that it uses, so it means the same in another client's stream.
pub fn Element.write(self, outer_namespace: Str) -> Text {
  // XML forbids declaring this namespace, whose prefix is built in.
  is_built_in = @namespace == xml_namespace
  name = if is_built_in { "xml:{@name}" } else { @name }
  inner_namespace = if is_built_in { outer_namespace } else { @namespace[..] }

  var xml = "<{name}"
  if inner_namespace != outer_namespace { xml.add(write_attribute("xmlns", inner_namespace)) }
  for position, attribute in @attributes { xml.add(attribute.write("n{position}")) }
  if @children.is_empty() { return "{xml}/>" }

  xml.add(">")
  for child in @children {
    match child {
      :element(element) => xml.add(element.write(inner_namespace))
      :text(text) => xml.add(escape(text))
    }
  }

  "{xml}</{name}>"
}

fn Attribute.write(self, spare_prefix: Str) -> Text {
  if @namespace == "" { return write_attribute(@name, @value) }
  if @namespace == xml_namespace { return write_attribute("xml:{@name}", @value) }
  write_attribute("xmlns:{spare_prefix}", @namespace)
    + write_attribute("{spare_prefix}:{@name}", @value)
}

pub fn escape(text: Str) -> Text { codec.escape_markup(text, ascii_set("&<>\r")) }

// Returns ` name='value'`, or nothing if there's no value.
pub fn write_attribute(name: Str, value: Str?) -> Text {
  quoted = escape(value else return "").replace("'", "&apos;")

  // A reader would turn these into spaces.
  " {name}='{quoted.replace("\t", "&#9;").replace("\n", "&#10;")}'"
}
