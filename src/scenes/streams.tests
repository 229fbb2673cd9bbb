// Opening and closing a stream, binding a resource, and the time limits.
import server/scenarios { close, send_sigterm, wait, write_bytes }
import ../main { with_server }
import ./steps { arrive, connect, receive, roster, send, take_over, try_to_connect }
import ./xml { bind, header, header_from, is_refusal, stream_error }

with scenarios

test "a client says who it is, binds a resource and closes its stream" {
  with_server(() => {
    greeting =
      send("a", "<?xml version='1.0'?>\n" + header("from='Ann@center' to='center' version='1.0'"))
    expect greeting.starts_with("<?xml version='1.0'?><stream:stream from='center' id='")
    expect greeting.ends_with("xmpp-bind'/></stream:features>")
    expect send("a", bind("<resource>phone</resource>"))
      == "<iq type='result' id='b'><bind xmlns='urn:ietf:params:xml:ns:xmpp-bind'>"
        + "<jid>ann@center/phone</jid></bind></iq>"

    reply = write_bytes("a", "</stream:stream>", 1s)
    expect reply.bytes() == "</stream:stream>"
    expect reply.is_closed()
  })
}

test "the server chooses a resource if the client doesn't, and only one can be bound" {
  with_server(() => {
    expect is_refusal(send("a", header_from("ann") + bind("<resource/>")), "bad-request")
    expect send("a", bind("")).contains("<jid>ann@center/")
    expect is_refusal(send("a", bind("")), "not-allowed")
  })
}

test "a connection is bound under the one spelling of its name" {
  with_server(() => {
    for (typed, bound) in [
      ("Weiß", "weiss"),
      ("Weiss", "weiss"),
      ("IŞIK", "işik"),
      ("Işık", "işık"),
      ("ａｎｎ", "ａｎｎ"),
    ] {
      expect try_to_connect("{typed}/phone").contains("<jid>{bound}@center/phone</jid>")
    }
  })
}

test "a bad request to bind is refused, and the client can leave without a resource" {
  request = each(bind("").replace("'set'", "'get'"), bind("<resource>a</resource>".repeat(2)))
  with_server(() => {
    expect is_refusal(send("a", header_from("ann") + request), "bad-request")
    reply = write_bytes("a", "</stream:stream>", 1s)
    expect reply.bytes() == "</stream:stream>" and reply.is_closed()
  })
}

test "a bad header gets an error inside a stream" {
  (text, condition) = each(
    (header("version='1.0'"), "not-authorized"),
    (header("version='1.0' from='center'"), "invalid-from"),
    (header("version='1.0' from='ann@elsewhere'"), "invalid-from"),
    (header("version='1.0' from='ann@center' to='elsewhere'"), "host-unknown"),
    (header_from("eve=\u{338}"), "invalid-from"),  // These two characters compose to make ≠.
    (header("from='ann@center'"), "unsupported-version"),
    (Text("<stream from='ann@center'>"), "invalid-namespace"),
    (Text("hello\n"), "not-well-formed"),
    (header("version='1.0' from='ann@center'/"), "not-well-formed"),
    (Text("<?xml-stylesheet href='a'?>"), "restricted-xml"),
    (header_from("ann") + "<presence/>", "not-authorized"),
  )
  with_server(() => {
    reply = write_bytes("a", text, 1s)
    expect reply.bytes().starts_with("<?xml version='1.0'?><stream:stream ")
    expect reply.bytes().ends_with(stream_error(condition))
    expect reply.is_closed()
  })
}

test "bad XML ends the stream" {
  (text, condition) = each(
    (Text("<presence></iq>"), "not-well-formed"),
    (Text("<!-- hello -->"), "restricted-xml"),
    (Text("<hello/>"), "unsupported-stanza-type"),
    ("<presence>" + "a".repeat(16 << 10), "policy-violation"),
  )
  with_server(() => {
    connect("ann/phone")
    reply = write_bytes("ann/phone", text, 1s)
    expect reply.bytes() == stream_error(condition)
    expect reply.is_closed()
  })
}

test "chat is refused, even when it arrives a byte at a time" {
  with_server(() => {
    connect("ann/phone")
    var reply = ""
    for c in " <message to='bob@center' id='é'><body>hi</body></message>".bytes {
      reply.add(write_bytes("ann/phone", [c], 10ms).bytes().utf8_lossy())
    }

    expect reply
      == "<message type='error' id='é' from='bob@center'><error type='cancel'>"
        + "<service-unavailable xmlns='urn:ietf:params:xml:ns:xmpp-stanzas'/></error></message>"
    expect send("ann/phone", "<message type='error'/><iq type='result' id='1'/>") == ""
  })
}

test "a newer connection takes over a resource" {
  with_server(() => {
    connect("ann/phone")
    expect take_over("ann/phone").contains("/phone<")
    expect receive("ann/phone") == stream_error("conflict")
    expect is_refusal(send("new", "<message/>"), "service-unavailable")
  })
}

test "a volunteer has at most 16 devices at once" {
  with_server(() => {
    for i in 0..16 { connect("ann/{i}") }
    expect is_refusal(try_to_connect("ann/16"), "resource-constraint")
    close("ann/0")
    connect("ann/17")
  })
}

test "a client may be silent between stanzas, but not inside one" {
  with_server(() => {
    for device in ["ann/phone", "bob/phone"] { connect(device) }
    expect send("ann/phone", "\n") == ""
    expect send("bob/phone", "<presence") == ""
    wait(5m)
    expect receive("bob/phone") == stream_error("connection-timeout")
    send_sigterm()
    expect receive("ann/phone") == stream_error("system-shutdown")
  })
}

test "a client has 60 s to ask for a resource" {
  with_server(() => {
    arrive("bob/desk")
    expect send("a", header_from("ann")).ends_with("</stream:features>")
    wait(54s)
    silence = write_bytes("a", "", 1s)
    expect silence.bytes().is_empty() and not silence.is_closed()

    wait(8s)
    reply = write_bytes("a", "", 1s)
    expect reply.bytes() == stream_error("connection-timeout") and reply.is_closed()
    expect roster("bob/desk") == ""
  })
}

test "a request to bind that trickles in is cut off" {
  with_server(() => {
    _ = send("a", header_from("ann") + "<iq id='")
    for _ in 0..2 {
      wait(10s)
      expect send("a", "x") == ""
    }

    wait(10s)
    expect receive("a") == stream_error("connection-timeout")
  })
}

// Sends the text in four pieces, and returns whether the connection is still open after the last.
fn trickle(device: Str, text: Str, gap: Duration) -> Bool {
  for i in 0..4 {
    if i > 0 { wait(gap - 1s) }
    piece = text.bytes[text.size * i / 4..text.size * (i + 1) / 4]
    if write_bytes(device, piece, 1s).is_closed() { return false }
  }

  true
}

test "at every stage, each thing that a client sends has its own 30 s to arrive" {
  steps = [header_from("ann"), bind("<resource/>"), bind(""), "<presence/>", "<presence/>"]
  late_step = each(0..steps.size)
  with_server(() => {
    for step in steps[..late_step] { expect trickle("a", step, 9s) }
    expect not trickle("a", steps[late_step], 11s)
  })
}
