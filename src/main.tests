// These tests run the real main on a simulated network, disk and clock. Each connection is named
// after its device, as in "ann/phone".
import server/scenarios { close, send_sigterm, wait, write_bytes }

with scenarios

fn with_server(scenario: fn()) {
  scenarios.run(main, settings: ["--port", "8090", "--domain", "center"], scenario)
}

// Sends text on a connection, which stays open, and returns what arrives within a second.
fn send(device: Str, text: Str) -> Text { write_bytes(device, text, 1s).bytes().utf8_lossy() }

fn receive(device: Str) -> Text { send(device, "") }

fn header(attributes: Str) -> Text {
  "<stream:stream xmlns='jabber:client' xmlns:stream='http://etherx.jabber.org/streams' {attributes}>"
}

fn header_from(name: Str) -> Text { header("version='1.0' from='{name}@center'") }

fn bind(content: Str) -> Text {
  "<iq type='set' id='b'><bind xmlns='urn:ietf:params:xml:ns:xmpp-bind'>{content}</bind></iq>"
}

fn try_to_connect(device: Str) -> Text {
  (name, resource) = device.cut('/')
  send(device, header_from(name) + bind("<resource>{resource else ""}</resource>"))
}

fn connect(device: Str) {
  expect try_to_connect(device).ends_with("</jid></bind></iq>")
}

fn stream_error(condition: Str) -> Text {
  "<stream:error><{condition} xmlns='urn:ietf:params:xml:ns:xmpp-streams'/></stream:error>"
    + "</stream:stream>"
}

fn is_refusal(reply: Str, condition: Str) -> Bool {
  reply.contains(" type='error'")
    and reply.contains("<{condition} xmlns='urn:ietf:params:xml:ns:xmpp-stanzas'/></error>")
}

// ## Streams

test "a client says who it is, binds a resource and closes its stream" {
  with_server(() => {
    opening =
      send("a", "<?xml version='1.0'?>\n" + header("from='Ann@center' to='center' version='1.0'"))
    expect opening.starts_with("<?xml version='1.0'?><stream:stream from='center' id='")
    expect opening.ends_with("xmpp-bind'/></stream:features>")
    expect send("a", bind("<resource>phone</resource>"))
      == "<iq type='result' id='b'><bind xmlns='urn:ietf:params:xml:ns:xmpp-bind'>"
        + "<jid>ann@center/phone</jid></bind></iq>"

    reply = write_bytes("a", "</stream:stream>", 1s)
    expect reply.bytes() == "</stream:stream>"
    expect reply.is_closed()
  })
}

test "the server chooses a resource if the client doesn't, and only one can be bound" {
  with_server(() => {
    expect is_refusal(send("a", header_from("ann") + bind("<resource/>")), "bad-request")
    expect send("a", bind("")).contains("<jid>ann@center/")
    expect is_refusal(send("a", bind("")), "not-allowed")
  })
}

test "a bad header gets an error inside a stream" {
  (opening, condition) = each(
    (header("version='1.0'"), "not-authorized"),
    (header("version='1.0' from='center'"), "invalid-from"),
    (header("version='1.0' from='ann@elsewhere'"), "invalid-from"),
    (header("version='1.0' from='ann@center' to='elsewhere'"), "host-unknown"),
    (header("from='ann@center'"), "unsupported-version"),
    (Text("<stream from='ann@center'>"), "invalid-namespace"),
    (Text("hello\n"), "not-well-formed"),
    (header_from("ann") + "<presence/>", "not-authorized"),
  )
  with_server(() => {
    reply = write_bytes("a", opening, 1s)
    expect reply.bytes().starts_with("<?xml version='1.0'?><stream:stream ")
    expect reply.bytes().ends_with(stream_error(condition))
    expect reply.is_closed()
  })
}

test "bad XML ends the stream" {
  (text, condition) = each(
    (Text("<presence></iq>"), "not-well-formed"),
    (Text("<!-- hello -->"), "restricted-xml"),
    (Text("<hello/>"), "unsupported-stanza-type"),
    ("<presence>" + "a".repeat(16 << 10), "policy-violation"),
  )
  with_server(() => {
    connect("ann/phone")
    reply = write_bytes("ann/phone", text, 1s)
    expect reply.bytes() == stream_error(condition)
    expect reply.is_closed()
  })
}

test "chat is refused, even when it arrives a byte at a time" {
  with_server(() => {
    connect("ann/phone")
    var reply = ""
    for c in " <message to='bob@center' id='é'><body>hi</body></message>".bytes {
      reply.add(write_bytes("ann/phone", [c], 10ms).bytes().utf8_lossy())
    }

    expect reply
      == "<message type='error' id='é' from='bob@center'><error type='cancel'>"
        + "<service-unavailable xmlns='urn:ietf:params:xml:ns:xmpp-stanzas'/></error></message>"
    expect send("ann/phone", "<message type='error'/><iq type='result' id='1'/>") == ""
  })
}

test "a newer connection takes over a resource" {
  with_server(() => {
    connect("ann/phone")
    expect send("new", header_from("ann") + bind("<resource>phone</resource>")).contains("/phone<")
    expect receive("ann/phone") == stream_error("conflict")
    expect is_refusal(send("new", "<message/>"), "service-unavailable")
  })
}

test "a volunteer has at most 16 devices at once" {
  with_server(() => {
    for i in 0..16 { connect("ann/{i}") }
    expect is_refusal(try_to_connect("ann/16"), "resource-constraint")
    close("ann/0")
    connect("ann/17")
  })
}

test "a client may be silent between stanzas, but not inside one" {
  with_server(() => {
    for device in ["ann/phone", "bob/phone"] { connect(device) }
    expect send("ann/phone", "\n") == ""
    expect send("bob/phone", "<presence") == ""
    wait(5m)
    expect receive("bob/phone") == stream_error("connection-timeout")
    send_sigterm()
    expect receive("ann/phone") == stream_error("system-shutdown")
  })
}
