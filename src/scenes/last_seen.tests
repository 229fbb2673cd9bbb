// Last-seen records, and who is told of them.
import server/scenarios { close, kill, power_loss, send_sigterm, start }
import ./steps {
  ann_leaves, arrive, arrive_at, ask, ask_at, connect, receive, send, set_clock, take_over, visit,
  watch, with_bob_approved, with_bob_watching,
}
import ./xml {
  bind, forbidden, forged_stamp, get_roster, gone, header, here, is_refusal, item, last_activity,
  last_query, not_found, presence, record, set_roster, sign_off, still_here, verb,
}

with scenarios

test "a device that becomes available is sent a record once, and can ask for it" {
  words = each("Back at 3", "", "&lt;/status&gt; &amp; ]]&gt;")
  with_bob_approved(() => {
    connect("ann/phone")
    visit("ann/phone", "13:00:05", words)
    expect arrive_at("14:00:05", "bob/desk") == record("bob/desk", "13:00:05", words)
    expect ask("bob/desk") == last_activity(3600, words)
    expect send("bob/desk", "<presence/>") == here("bob/desk", "bob/desk")

    // Ann isn't sent her own, and her return discards it.
    expect arrive_at("15:00:00", "ann/laptop") == ""
    close("ann/laptop")
    close("bob/desk")
    expect arrive_at("16:00:00", "bob/phone") == record("bob/phone", "15:00:00")
  })
}

test "a record survives a crash, and someone who was available at one has none" {
  is_power_cut = each(false, true)
  with_bob_approved(() => {
    connect("ann/phone")
    visit("ann/phone", "13:00:05", "Back at 3")
    expect arrive_at("14:00:00", "bob/1") == record("bob/1", "13:00:05", "Back at 3")
    if is_power_cut { power_loss() } else { kill() }
    start([])
    expect arrive_at("15:00:00", "bob/2") == record("bob/2", "13:00:05", "Back at 3")

    arrive("ann/laptop")
    expect receive("bob/2") == here("ann/laptop", "bob/2")
    if is_power_cut { power_loss() } else { kill() }
    start([])
    expect arrive_at("16:00:00", "bob/3") == ""
    expect ask("bob/3") == not_found
  })
}

test "rosters and records carry over to another domain" {
  with_bob_watching(() => {
    ann_leaves("13:00:05", "Back at 3")
    start(["--port", "8090", "--domain", "hall"])
    as_bob = header("version='1.0' from='bob@hall'") + bind("<resource>desk</resource>")
    expect send("hall", as_bob).contains("<jid>bob@hall/desk</jid>")
    expect send("hall", get_roster)
      .ends_with("roster'><item jid='ann@hall' subscription='to'/></query></iq>")
    expect send("hall", "<presence/>")
      == (record("bob/desk", "13:00:05", "Back at 3") + here("bob/desk", "bob/desk")).replace(
        "center",
        "hall",
      )
    expect is_refusal(send("hall", verb("subscribe", "cy")), "remote-server-not-found")
  })
}

test "an orderly stop counts as a drop" {
  with_bob_approved(() => {
    arrive("ann/phone")
    set_clock("13:00:00")
    send_sigterm()
    start([])
    expect arrive_at("14:00:00", "bob/desk") == record("bob/desk", "13:00:00")
  })
}

test "a sign-off that's refused leaves her available" {
  with_bob_watching(() => {
    _ = send("ann/phone", "<presence/>")
    expect receive("bob/desk") == here("ann/phone", "bob/desk")
    invalid = "<presence type='unavailable'><show/><status>Home</status></presence>"
    expect is_refusal(send("ann/phone", invalid), "bad-request")
    expect receive("bob/desk") == ""
    expect ask("bob/desk") == last_activity(0)

    set_clock("13:00:00")
    _ = send("ann/phone", sign_off("Home"))
    expect receive("bob/desk")
      == presence("ann/phone", "bob/desk", " type='unavailable'><status>Home</status></presence>")
    expect ask_at("13:01:00", "bob/desk") == last_activity(60, "Home")
  })
}

test "only the last device to leave makes a record" {
  with_bob_approved(() => {
    for device in ["ann/phone", "ann/laptop"] { _ = arrive_at("09:00:00", device) }
    set_clock("09:30:00")
    _ = send("ann/laptop", "<presence><status>At the desk</status>{forged_stamp}</presence>")
    set_clock("10:00:00")
    _ = send("ann/phone", sign_off("Battery low"))
    expect arrive_at("10:05:00", "bob/desk")
      == still_here("ann/laptop", "bob/desk", "09:30:00", "<status>At the desk</status>")
    expect ask("bob/desk") == last_activity(0)

    set_clock("11:00:00")
    close("ann/laptop")
    expect receive("bob/desk") == gone("ann/laptop", "bob/desk")
    expect ask_at("11:00:10", "bob/desk") == last_activity(10)
  })
}

test "a takeover is recorded with no words" {
  with_bob_approved(() => {
    for device in ["ann/phone", "bob/desk"] { connect(device) }
    _ = send("ann/phone", "<presence><status>Here</status></presence>")
    set_clock("11:00:00")
    _ = take_over("ann/phone")
    expect ask_at("11:00:10", "bob/desk") == last_activity(10)
  })
}

test "someone who is approved after a sign-off sees only the next one" {
  with_bob_approved(() => {
    for device in ["ann/phone", "bob/desk", "cy/desk"] { connect(device) }
    _ = send("cy/desk", verb("subscribe", "ann"))
    visit("ann/phone", "13:00:00", "At the clinic")
    _ = send("ann/phone", verb("subscribed", "cy"))
    expect send("cy/desk", "<presence/>") == here("cy/desk", "cy/desk")
    expect ask("cy/desk") == not_found
    for device in ["bob/desk", "ann/phone"] {
      expect ask_at("13:01:00", device) == last_activity(60, "At the clinic")
    }

    visit("ann/phone", "14:00:00", "Home")
    _ = receive("cy/desk")
    expect ask_at("14:01:00", "cy/desk") == last_activity(60, "Home")
  })
}

test "a break in an approval hides the record for good" {
  (sender, stanza) = each(
    ("ann/phone", verb("unsubscribed", "bob")),
    ("ann/phone", set_roster(item("bob", "remove"))),
    ("bob/desk", verb("unsubscribe", "ann")),
    ("bob/desk", set_roster(item("ann", "remove"))),
  )
  with_bob_approved(() => {
    for device in ["ann/phone", "bob/desk"] { connect(device) }
    visit("ann/phone", "13:00:00", "Back at 3")
    _ = send(sender, stanza)
    expect ask("bob/desk") == forbidden
    watch("bob/desk", "ann/phone")
    expect ask("bob/desk") == not_found

    kill()
    start([])
    expect arrive_at("14:00:00", "bob/later") == ""
    expect ask("bob/later") == not_found
  })
}

test "asking without approval is forbidden, whatever the volunteer has done" {
  with_bob_approved(() => {
    connect("eve/desk")
    _ = send("eve/desk", verb("subscribe", "ann"))
    expect ask("eve/desk") == forbidden
    arrive("ann/phone")
    expect ask("eve/desk") == forbidden
    expect receive("ann/phone") == ""
    _ = send("ann/phone", sign_off("Back at 3"))
    expect ask("eve/desk") == forbidden
    expect ask("ann/phone", "bob") == forbidden
  })
}

test "a record has 200 code points of the first status, and is at least a second old" {
  with_bob_approved(() => {
    for device in ["ann/phone", "bob/desk"] { arrive(device) }
    farewell = " type='unavailable'><status>{"é".repeat(250)}</status><status>x</status></presence>"
    set_clock("13:00:00")
    _ = send("ann/phone", "<presence{farewell}")
    expect receive("bob/desk") == presence("ann/phone", "bob/desk", farewell)
    for time_of_day in ["13:00:00", "12:00:00"] {
      expect ask_at(time_of_day, "bob/desk") == last_activity(1, "é".repeat(200))
    }

    // Neither of these devices is available.
    connect("ann/tablet")
    close("ann/tablet")
    _ = send("ann/phone", "<presence type='unavailable'/>")
    expect ask_at("13:01:00", "bob/desk") == last_activity(60, "é".repeat(200))
  })
}

test "only a get to a volunteer's bare address is answered" {
  query = last_query("ann@center")
  with_bob_approved(() => {
    connect("bob/desk")
    for stanza in ["ann@center/phone", "ann@elsewhere", "center", "a a@center"].map(
      to => last_query(to)
    ) + [query.replace("'get'", "'set'"), query.replace(" to='ann@center'", "")] {
      expect is_refusal(send("bob/desk", stanza), "service-unavailable")
    }

    expect ask("bob/desk") == not_found
    expect send("bob/desk", last_query("Ann@Center")) == send("bob/desk", query)
  })
}
