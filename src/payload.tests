import ./elements { Attribute }

// Elements and text that could be mistaken for a delay, or for its end.
type Part = delay(List<Part>) | other_delay(List<Part>) | longer_name | status(List<Part>) | markup

fn Part.node(self) -> elements.Node {
  (namespace, name, parts) = match self {
    :delay(inner) => (delay_namespace, "delay", inner)
    :other_delay(inner) => ("urn:xmpp:delay'", "delay", inner)
    :longer_name => (delay_namespace, "delayed", List<Part>())
    :status(inner) => (client_namespace, "status", inner)
    :markup => return :text("/></delay><delay xmlns='urn:xmpp:delay'>")
  }

  attributes: List<Attribute> = [Attribute { namespace: "n", name: "a", value: "/><" }]
  :element(Element { namespace, name, attributes, children: parts.map(part => part.node()) })
}

test "a request that was saved with delays loses just what a new one would" (parts: List<Part>) {
  presence = Element {
    namespace: client_namespace,
    name: "presence",
    attributes: [Attribute { name: "id", value: "1" }],
    children: parts.map(part => part.node()),
  }

  saved = Payload {
    attributes: " id='1'",
    children: presence.child_elements().map(child => child.write(client_namespace)).join(""),
  }

  // One that's too large was never saved.
  if saved.size() <= max_size { expect saved.without_delays() == Payload.of(presence) }
}
