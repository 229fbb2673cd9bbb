// XML elements, with their namespaces resolved.
import codec

pub const xml_namespace = "http://www.w3.org/XML/1998/namespace"

// An attribute with no prefix has no namespace.
pub data Attribute { namespace: Text = "", name: Text, value: Text }

pub type Node = element(Element) | text(Text)

pub data Element {
  namespace: Text,
  name: Text,
  attributes: List<Attribute> = [],
  children: List<Node> = [],
}

pub fn Element.is_named(self, namespace: Str, name: Str) -> Bool {
  @namespace == namespace and @name == name
}

pub fn Element.attribute(self, name: Str, namespace: Str = "") -> Text? {
  @attributes.first_where(each => each.namespace == namespace and each.name == name)?.value
}

pub fn Element.child_elements(self) -> List<Element> {
  @children.filter_map(child => if child is :element(element) { some(element) } else { none })
}

pub fn Element.children_named(self, namespace: Str, name: Str) -> List<Element> {
  @child_elements().filter(child => child.is_named(namespace, name))
}

// The text that's directly inside the element.
pub fn Element.text(self) -> Text {
  var text = ""
  for child in @children {
    if child is :text(part) { text.add(part) }
  }

  text
}

pub fn escape(text: Str) -> Text { codec.escape_markup(text, ascii_set("&<>\r")) }

// Returns ` name='value'`, or nothing if there's no value.
pub fn write_attribute(name: Str, value: Str?) -> Text {
  quoted = escape(value else return "").replace("'", "&apos;")

  // A reader would turn these into spaces.
  " {name}='{quoted.replace("\t", "&#9;").replace("\n", "&#10;")}'"
}
