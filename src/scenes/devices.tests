// A volunteer's own devices, coming and going.
import server/scenarios { close }
import ../main { with_server }
import ./steps { arrive, arrive_at, connect, receive, send, take_over }
import ./xml { gone, here, is_refusal, presence, still_here }

with scenarios

test "a volunteer's available devices see each other, and nobody else does" {
  with_server(() => {
    for device in ["bob/phone", "ann/phone"] { expect arrive_at("09:00:00", device) == "" }
    for device in ["ann/laptop", "ann/tablet"] { connect(device) }
    expect send("ann/laptop", "<presence/>")
      == still_here("ann/phone", "ann/laptop", "09:00:00") + here("ann/laptop", "ann/laptop")
    expect receive("ann/phone") == here("ann/laptop", "ann/phone")
    expect receive("ann/tablet") == ""
    expect receive("bob/phone") == ""
  })
}

test "a status is passed on whole, under its sender's real address" {
  with_server(() => {
    arrive("ann/phone")
    status = " id='1' xml:lang='fr'><show>dnd</show><status>&lt;/presence&gt;</status><c xmlns='caps' v='1'/></presence>"
    expect send("ann/phone", "<presence from='bob@center/phone'{status}")
      == presence("ann/phone", "ann/phone", status)
  })
}

test "a device is announced as gone once, however it leaves" {
  goodbye = each("", "</stream:stream>", "<presence type='unavailable'/>", "<presence", "<>")
  with_server(() => {
    for device in ["ann/phone", "ann/laptop"] { arrive(device) }
    _ = send("ann/phone", goodbye)
    close("ann/phone")
    expect receive("ann/laptop") == gone("ann/phone", "ann/laptop")

    connect("ann/tablet")
    close("ann/tablet")
    expect receive("ann/laptop") == ""
  })
}

test "a replaced connection is announced as gone, and doesn't take its successor with it" {
  with_server(() => {
    for device in ["ann/phone", "ann/laptop"] { arrive(device) }
    _ = take_over("ann/phone", "<presence/>")
    close("ann/phone")
    expect receive("ann/laptop")
      == gone("ann/phone", "ann/laptop") + here("ann/phone", "ann/laptop")
  })
}

test "a presence that's invalid or directed is refused" {
  (stanza, condition) = each(
    (Text("<presence><show>asleep</show></presence>"), "bad-request"),
    (Text("<presence><show>xa</show><show>xa</show></presence>"), "bad-request"),
    (Text("<presence><priority>128</priority></presence>"), "bad-request"),
    (Text("<presence type='available'/>"), "bad-request"),
    (Text("<presence to='bob@center' type='approve'/>"), "bad-request"),
    (Text("<presence to='center' type='subscribe'/>"), "not-allowed"),
    ("<presence><status>{">".repeat(5000)}</status></presence>", "not-acceptable"),
    (Text("<presence to='bob@center' type='probe'/>"), "feature-not-implemented"),
    (Text("<presence to='bob@center'/>"), "feature-not-implemented"),
  )
  with_server(() => {
    for device in ["ann/phone", "ann/laptop"] { arrive(device) }
    expect is_refusal(send("ann/phone", stanza), condition)
    expect receive("ann/laptop") == ""
  })
}
