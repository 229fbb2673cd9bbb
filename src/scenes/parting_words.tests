// Changing a record's words while its owner is away.
import server/scenarios { close, kill, power_loss, start }
import ./steps {
  ann_leaves, arrive, arrive_at, ask, ask_at, bob_hears, connect, receive, send, set_clock, watch,
  with_bob_watching,
}
import ./xml {
  forged_stamp, gone, here, last_activity, not_found, record, sign_off, verb, with_attribute,
}

with scenarios

test "an absent volunteer changes her words, and keeps the time when she left" {
  words = each("Back at 4", "&lt;/status&gt; &amp; ]]&gt;", " ")
  with_bob_watching(() => {
    ann_leaves("13:00:05", "Back at 3")
    set_clock("14:00:05")
    expect bob_hears("ann/phone", sign_off(words)) == record("bob/desk", "13:00:05", words)
    expect ask_at("14:00:05", "bob/desk") == last_activity(3600, words)
    expect arrive_at("14:01:00", "bob/tablet").starts_with(record("bob/tablet", "13:00:05", words))
  })
}

test "a device that was never available can change the words, and only they are passed on" {
  with_bob_watching(() => {
    _ = send("ann/phone", "<presence/>")
    set_clock("09:00:00")
    close("ann/phone")
    expect receive("bob/desk").ends_with(gone("ann/phone", "bob/desk"))

    for device in ["ann/laptop", "bob/tablet"] { connect(device) }
    set_clock("09:10:00")
    stanza = "<presence type='unavailable' id='1' xml:lang='en'><show>away</show>"
      + "<status>Phone died</status>{forged_stamp}</presence>"
    expect bob_hears("ann/laptop", stanza) == record("bob/desk", "09:00:00", "Phone died")
    close("ann/laptop")
    for device in ["bob/desk", "bob/tablet"] { expect receive(device) == "" }
    expect ask_at("09:20:00", "bob/desk") == last_activity(1200, "Phone died")
  })
}

test "no status or the same words change nothing, and an empty status clears them" {
  with_bob_watching(() => {
    ann_leaves("13:00:00", "Back at 3")
    expect bob_hears("ann/phone", "<presence type='unavailable'/>") == ""
    expect bob_hears("ann/phone", sign_off("Back at 3")) == ""
    expect ask_at("13:01:00", "bob/desk") == last_activity(60, "Back at 3")

    clearing = "<presence type='unavailable'><status/></presence>"
    expect bob_hears("ann/phone", clearing) == record("bob/desk", "13:00:00")
    expect bob_hears("ann/phone", clearing) == ""
    expect ask_at("13:02:00", "bob/desk") == last_activity(120)
  })
}

test "changed words are 200 code points of the first status, and are compared once they're cut" {
  with_bob_watching(() => {
    ann_leaves("13:00:00", "Home")
    expect bob_hears("ann/phone", sign_off("{"é".repeat(250)}</status><status>x"))
      == record("bob/desk", "13:00:00", "é".repeat(200))
    expect bob_hears("ann/phone", sign_off("é".repeat(201))) == ""
  })
}

test "without a record there are no words to change, and none are kept for later" {
  with_bob_watching(() => {
    expect bob_hears("ann/phone", sign_off("Back at 4")) == ""
    expect ask("bob/desk") == not_found

    arrive("ann/laptop")
    expect receive("bob/desk") == here("ann/laptop", "bob/desk")
    expect bob_hears("ann/phone", sign_off("Back at 4")) == ""
    expect ask("bob/desk") == last_activity(0)

    set_clock("13:00:00")
    close("ann/laptop")
    expect receive("bob/desk") == gone("ann/laptop", "bob/desk")
    expect ask_at("13:01:00", "bob/desk") == last_activity(60)
  })
}

test "nobody can change another's words" {
  with_bob_watching(() => {
    ann_leaves("13:00:00", "Back at 3")
    connect("bob/tablet")
    forged = with_attribute(sign_off("Gone for good"), "from='ann@center'")
    expect bob_hears("bob/tablet", forged) == ""
    expect ask_at("13:01:00", "bob/desk") == last_activity(60, "Back at 3")
  })
}

test "changed words don't reach someone who was approved after she left" {
  with_bob_watching(() => {
    for device in ["cy/desk", "di/desk", "eve/desk"] { arrive(device) }
    watch("di/desk", "ann/phone")
    _ = send("eve/desk", verb("subscribe", "ann"))
    ann_leaves("13:00:00", "Back at 3")
    _ = send("di/desk", verb("unsubscribe", "ann"))
    for device in ["cy/desk", "di/desk"] { watch(device, "ann/phone") }

    expect bob_hears("ann/phone", sign_off("Ill")) == record("bob/desk", "13:00:00", "Ill")
    for device in ["cy/desk", "di/desk", "eve/desk"] { expect receive(device) == "" }
    for device in ["cy/desk", "di/desk"] { expect ask(device) == not_found }
  })
}

test "changed words survive a crash, and can be changed again after it" {
  is_power_cut = each(false, true)
  with_bob_watching(() => {
    ann_leaves("13:00:05", "Back at 3")
    expect bob_hears("ann/phone", sign_off("Back at 4"))
      == record("bob/desk", "13:00:05", "Back at 4")
    if is_power_cut { power_loss() } else { kill() }
    start([])
    expect arrive_at("14:00:00", "bob/later") == record("bob/later", "13:00:05", "Back at 4")

    connect("ann/later")
    expect send("ann/later", sign_off("Tomorrow")) == ""
    expect receive("bob/later") == record("bob/later", "13:00:05", "Tomorrow")
  })
}
