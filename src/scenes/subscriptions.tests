// Asking, approving and canceling, and what a watcher then sees.
import server/scenarios { close, power_loss, start }
import ../main { with_server }
import ./steps {
  arrive, arrive_at, bob_hears, connect, receive, roster, send, set_clock, take_over, watch,
  with_bob_watching,
}
import ./xml {
  asking, gone, here, is_refusal, item, presence, push, set_roster, still_here, stream_error, told,
  verb, with_attribute, without_ids,
}

with scenarios

// ## Subscriptions

test "a request waits for its owner's approval, and changes only one direction" {
  with_server(() => {
    arrive("ann/phone")
    connect("bob/desk")
    for device in ["ann/phone", "bob/desk"] { expect roster(device) == "" }

    expect without_ids(send("bob/desk", verb("subscribe", "ann/phone")))
      == push("bob/desk", asking("ann"))
    expect receive("ann/phone") == told("subscribe", "bob", "ann")
    expect roster("ann/phone") == ""

    expect without_ids(send("ann/phone", verb("subscribed", "bob")))
      == push("ann/phone", item("bob", "from"))
    expect without_ids(receive("bob/desk"))
      == told("subscribed", "ann", "bob") + push("bob/desk", item("ann", "to"))

    expect send("bob/desk", verb("subscribe", "ann")) == told("subscribed", "ann", "bob")
    expect receive("ann/phone") == ""
  })
}

test "a request is kept through a restart, and shown to each device until it's answered" {
  with_server(() => {
    connect("bob/desk")
    _ = send(
      "bob/desk",
      "<presence type='subscribe' to='ann@center'><status>It's Bob</status></presence>",
    )
    _ = send("bob/desk", verb("subscribe", "ann"))
    power_loss()
    start([])

    request = presence("bob", "ann", " type='subscribe'><status>It's Bob</status></presence>")
    for device in ["ann/1", "ann/2", "ann/3"] { connect(device) }
    expect send("ann/1", "<presence/>") == request + here("ann/1", "ann/1")
    expect send("ann/2", "<presence/>").contains(request)
    expect send("ann/2", verb("unsubscribed", "bob")) == ""
    expect not send("ann/3", "<presence/>").contains("subscribe")

    connect("bob/laptop")
    expect roster("bob/laptop") == item("ann", "none")
  })
}

// Expat, which many clients read XML with, stops at such a namespace.
test "a request whose namespace isn't a URI never reaches its owner" {
  with_server(() => {
    connect("eve/desk")
    reply =
      send("eve/desk", "<presence type='subscribe' to='ann@center'><x xmlns='a}b'/></presence>")
    connect("ann/phone")
    expect send("ann/phone", "<presence/>") == here("ann/phone", "ann/phone")
    expect reply == stream_error("not-well-formed")
  })
}

test "nobody can approve their own request, or one that hasn't been made" {
  with_server(() => {
    for device in ["ann/phone", "bob/desk"] { connect(device) }
    expect send("ann/phone", verb("subscribed", "bob")) == ""
    _ = send("bob/desk", verb("subscribe", "ann") + verb("subscribed", "ann"))
    _ = send("bob/desk", with_attribute(verb("subscribed", "bob"), "from='ann@center'"))
    expect roster("bob/desk") == asking("ann")
    expect is_refusal(send("bob/desk", verb("subscribe", "bob")), "not-allowed")
    expect is_refusal(send("bob/desk", "<presence type='subscribe'/>"), "bad-request")
  })
}

test "canceling one direction leaves the other, and removing a contact ends both" {
  (stanza, anns, bobs) = each(
    (verb("unsubscribe", "bob"), item("bob", "from"), item("ann", "to")),
    (verb("unsubscribed", "bob"), item("bob", "to"), item("ann", "from")),
    (set_roster(item("bob", "remove")), Text(), item("ann", "none")),
  )
  with_server(() => {
    for device in ["ann/phone", "bob/desk"] { connect(device) }
    watch("ann/phone", "bob/desk")
    watch("bob/desk", "ann/phone")
    expect roster("ann/phone") == item("bob", "both")
    _ = send("ann/phone", stanza)
    expect roster("ann/phone") == anns
    expect roster("bob/desk") == bobs
  })
}

// ## Watching

test "a watcher sees nothing until they're approved, and then each device separately" {
  with_server(() => {
    for device in ["ann/laptop", "ann/phone", "bob/desk"] { _ = arrive_at("09:00:00", device) }
    expect send("bob/desk", verb("subscribe", "ann")) == ""
    set_clock("09:30:00.900")
    _ = send("ann/phone", "<presence><show>away</show></presence>")
    expect receive("bob/desk") == ""

    _ = send("ann/phone", verb("subscribed", "bob"))
    expect receive("bob/desk")
      == told("subscribed", "ann", "bob")
        + still_here("ann/laptop", "bob/desk", "09:00:00")
        + still_here("ann/phone", "bob/desk", "09:30:00", "<show>away</show>")

    close("ann/phone")
    expect receive("bob/desk") == gone("ann/phone", "bob/desk")

    connect("bob/tablet")
    expect send("bob/tablet", "<presence/>")
      == still_here("ann/laptop", "bob/tablet", "09:00:00")
        + still_here("bob/desk", "bob/tablet", "09:00:00")
        + here("bob/tablet", "bob/tablet")

    // Ann has let Bob see her, and has never been allowed to see him.
    expect not receive("ann/laptop").contains("bob@center/")
  })
}

test "a watcher who loses approval sees the devices leave, and is still seen" {
  (sender, stanza) =
    each(("ann/phone", verb("unsubscribed", "bob")), ("bob/desk", verb("unsubscribe", "ann")))
  with_server(() => {
    for device in ["ann/phone", "bob/desk"] { arrive(device) }
    watch("ann/phone", "bob/desk")
    watch("bob/desk", "ann/phone")
    reply = send(sender, stanza)
    expect (reply + receive("bob/desk")).ends_with(gone("ann/phone", "bob/desk"))

    _ = send("ann/phone", "<presence><show>xa</show></presence>")
    expect send("bob/desk", "<presence/>") == here("bob/desk", "bob/desk")
    expect receive("ann/phone") == here("bob/desk", "ann/phone")
  })
}

test "a cancellation is announced to the devices that are available or have fetched the roster" {
  with_bob_watching(() => {
    _ = send("ann/phone", "<presence/>")
    for device in ["bob/tablet", "bob/kiosk"] { connect(device) }
    expect roster("bob/tablet") == item("ann", "to")
    expect receive("bob/desk") == here("ann/phone", "bob/desk")

    canceled = told("unsubscribed", "ann", "bob")
    expect bob_hears("ann/phone", verb("unsubscribed", "bob"))
      == canceled + gone("ann/phone", "bob/desk")
    expect without_ids(receive("bob/tablet")) == canceled + push("bob/tablet", item("ann", "none"))
    expect receive("bob/kiosk") == ""
    expect roster("bob/kiosk") == item("ann", "none")
  })
}

test "a takeover or a sign-off is announced to a watcher for that device alone" {
  with_server(() => {
    for device in ["ann/laptop", "ann/phone", "ann/tablet", "bob/desk"] { arrive(device) }
    watch("bob/desk", "ann/phone")
    _ = take_over("ann/phone")
    expect receive("bob/desk") == gone("ann/phone", "bob/desk")
    _ = send("ann/tablet", "<presence type='unavailable'/>")
    expect receive("bob/desk") == gone("ann/tablet", "bob/desk")
    _ = send("ann/laptop", "<presence/>")
    expect receive("bob/desk") == here("ann/laptop", "bob/desk")
  })
}

test "a device's last words reach its watchers" {
  with_server(() => {
    for device in ["ann/phone", "bob/desk"] { arrive(device) }
    watch("bob/desk", "ann/phone")
    farewell = " type='unavailable'><status>Back at 3</status></presence>"
    expect send("ann/phone", "<presence{farewell}") == presence("ann/phone", "ann/phone", farewell)
    expect receive("bob/desk") == presence("ann/phone", "bob/desk", farewell)
  })
}
