// The server's stamps, and the delays that clients write.
import server/scenarios
import ../main { with_server }
import ./steps { arrive, arrive_at, receive, send, set_clock, with_bob_watching }
import ./xml { address, forged_stamp, here, presence, still_here }

with scenarios

test "a client's own delay is left out of any presence, and the rest is passed on" {
  rest = "<x xmlns='other'>{forged_stamp}</x><delay xmlns='other'/></presence>"
  content = "{forged_stamp}<d:delay xmlns:d='urn:xmpp:delay'>Late</d:delay>{rest}"
  with_server(() => {
    for device in ["ann/phone", "bob/desk"] { arrive(device) }
    for kind in ["subscribe", "subscribed", "unsubscribe"] {
      (from, to) = if kind == "subscribed" {
        ("ann/phone", "bob/desk")
      } else {
        ("bob/desk", "ann/phone")
      }

      _ = send(from, "<presence type='{kind}' to='{address(to)}'>{content}")
      expect receive(to)
        .starts_with(presence(from.cut('/').0, to.cut('/').0, " type='{kind}'>{rest}"))
    }

    for kind in ["", " type='unavailable'"] {
      expect send("ann/phone", "<presence{kind}>{content}")
        == presence("ann/phone", "ann/phone", "{kind}>{rest}")
    }
  })
}

test "an obsolete delay is passed on as it was written, ahead of the server's own" {
  obsolete = "<x xmlns='jabber:x:delay' stamp='20010101T00:00:00'/>"
  with_bob_watching(() => {
    _ = send("ann/phone", "<presence/>")
    expect receive("bob/desk") == here("ann/phone", "bob/desk")
    set_clock("09:30:00")
    _ = send("ann/phone", "<presence>{obsolete}</presence>")
    expect receive("bob/desk") == presence("ann/phone", "bob/desk", ">{obsolete}</presence>")
    expect arrive_at("10:00:00", "bob/tablet")
      .starts_with(still_here("ann/phone", "bob/tablet", "09:30:00", obsolete))
  })
}

test "a status is stamped with when it was last sent, even if it was the same as before" {
  with_server(() => {
    arrive("ann/phone")
    set_clock("09:30:00")
    expect send("ann/phone", "<presence>{forged_stamp}</presence>")
      == here("ann/phone", "ann/phone")
    expect arrive_at("10:00:00", "ann/laptop") == still_here("ann/phone", "ann/laptop", "09:30:00")
  })
}
