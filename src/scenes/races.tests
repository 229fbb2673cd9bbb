// Clients that act at the same time.
import server/scenarios
import ../main { with_server }
import ./steps {
  ann_leaves, arrive, arrive_at, ask, connect, race, send, visit, with_bob_approved,
  with_bob_watching,
}
import ./xml { here, last_query, left_showing, record, sign_off, still_here, told, verb }

with scenarios

test "an approval that races with arrivals and a drop shows just the devices that remain" {
  with_server(() => {
    for device in ["ann/laptop", "ann/phone"] { arrive(device) }
    for device in ["ann/tablet", "bob/desk"] { connect(device) }
    _ = send("bob/desk", verb("subscribe", "ann"))
    heard = race([
      ("bob/desk", "<presence/>"),
      ("ann/laptop", verb("subscribed", "bob")),
      ("ann/phone", none),
      ("ann/tablet", "<presence/>"),
    ])
    expect left_showing(heard) == ["ann@center/laptop", "ann@center/tablet", "bob@center/desk"]
  })
}

test "a cancellation that races with an update and a drop leaves nothing showing" {
  with_server(() => {
    for device in ["ann/laptop", "ann/phone", "ann/tablet", "bob/desk"] {
      _ = arrive_at("09:00:00", device)
    }

    _ = send("bob/desk", verb("subscribe", "ann"))
    _ = send("ann/laptop", verb("subscribed", "bob"))
    heard = race([
      ("bob/desk", " "),
      ("ann/laptop", verb("unsubscribed", "bob") + "<presence><status>secret</status></presence>"),
      ("ann/phone", none),
      ("ann/tablet", "<presence><show>xa</show></presence>"),
    ])
    expect heard.contains(still_here("ann/phone", "bob/desk", "09:00:00"))
      and not heard.contains("secret")
    expect left_showing(heard).is_empty()
  })
}

test "a device that arrives while a volunteer comes and goes ends with her latest words" {
  with_bob_approved(() => {
    for device in ["ann/phone", "ann/laptop", "bob/desk"] { connect(device) }
    visit("ann/phone", "12:00:00", "Old")
    heard = race([
      ("bob/desk", "<presence/>" + last_query("ann@center")),
      ("ann/phone", "<presence/>" + sign_off("New")),
      ("ann/laptop", "<presence/>" + sign_off("New")),
    ])
    expect left_showing(heard) == ["bob@center/desk"]
    expect not (heard.cut_text("from='ann@center/").1 else "").contains("Old")
    expect ask("bob/desk").ends_with(">New</query>")
  })
}

test "a device that arrives while two others change the words hears each once, and the last last" {
  with_bob_approved(() => {
    for device in ["ann/phone", "ann/laptop", "bob/desk"] { connect(device) }
    visit("ann/phone", "12:00:00", "Old")
    heard = race([
      ("bob/desk", "<presence/>"),
      ("ann/phone", sign_off("Soon")),
      ("ann/laptop", sign_off("Later")),
    ]).replace(here("bob/desk", "bob/desk"), "")
    (first, last) = if ask("bob/desk").contains("Soon") {
      ("Later", "Soon")
    } else {
      ("Soon", "Later")
    }

    records = ["Old", first, last].map(words => record("bob/desk", "12:00:00", words))
    expect [0, 1, 2].any(missed => heard == records[missed..].join(""))
  })
}

test "words that race with her return or a cancellation never come after that news" {
  (stanza, news) = each(
    (Text("<presence/>"), here("ann/laptop", "bob/desk")),
    (verb("unsubscribed", "bob"), told("unsubscribed", "ann", "bob")),
  )
  with_bob_watching(() => {
    ann_leaves("12:00:00", "Old")
    connect("ann/laptop")
    heard = race([("bob/desk", " "), ("ann/phone", sign_off("New")), ("ann/laptop", stanza)])
    expect heard == news or heard == record("bob/desk", "12:00:00", "New") + news
  })
}
