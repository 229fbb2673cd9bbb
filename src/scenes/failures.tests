// Crashes, a bad disk, short memory and a client that stops reading.
import runtime
import server/scenarios {
  checkpoint, close, kill, power_loss, send_sigterm, set_disk_fault, start, wait, write_bytes,
}
import ../main { with_server }
import ./steps {
  ann_leaves, arrive, arrive_at, ask, ask_at, bob_hears, connect, race, receive, roster, send,
  set_clock, take_over, visit, watch, with_bob_approved, with_bob_watching,
}
import ./xml {
  forbidden, gone, is_refusal, item, last_activity, last_query, not_found, presence, record,
  set_roster, sign_off, stream_error, told, verb,
}

with scenarios

test "whatever fails, changed words that were sent are kept, with the time when she left" {
  with_bob_watching(() => {
    ann_leaves("12:00:00", "Old")
    set_clock("13:00:00")
    since = checkpoint()
    heard = simulate(() => {
      _ = send("ann/phone", sign_off("New"))
      receive("bob/desk")
    })

    power_loss()
    start([])
    kept = arrive_at("14:00:00", "bob/later")
    if kept != record("bob/later", "12:00:00", "New") {
      expect kept == record("bob/later", "12:00:00", "Old")
      expect not heard.contains("New") or since.was_logged("a write failed (full)")
    }
  })
}

test "whatever fails, a record that was sent is kept, and one that was discarded stays so" {
  is_returning = each(false, true)
  with_bob_approved(() => {
    for device in ["ann/phone", "bob/desk"] { connect(device) }
    visit("ann/phone", "12:00:00", "Old")
    if not is_returning { _ = send("ann/phone", "<presence/>") }
    since = checkpoint()
    heard = simulate(() => {
      _ = send("ann/phone", if is_returning { Text("<presence/>") } else { sign_off("New") })
      send("bob/desk", last_query("ann@center"))
    })

    power_loss()
    start([])
    connect("bob/later")
    answer = ask("bob/later")
    if not is_returning { expect not answer.contains("Old") }

    // Only a full disk excuses these.
    if since.was_logged("a write failed (full)") { return }
    if heard.contains("New") { expect answer.ends_with(">New</query>") }
    if heard.contains(last_activity(0)) { expect not answer.contains("Old") }
  })
}

test "whatever fails, both rosters agree, and a change that was announced is kept" {
  is_canceling = each(false, true)
  with_server(() => {
    for device in ["ann/phone", "bob/desk"] { connect(device) }
    _ = send("bob/desk", verb("subscribe", "ann"))
    if is_canceling { _ = send("ann/phone", verb("subscribed", "bob")) }
    before = (roster("ann/phone"), roster("bob/desk"))
    heard = simulate(
      () => send("ann/phone", verb(if is_canceling { "unsubscribed" } else { "subscribed" }, "bob"))
    )

    for device in ["ann/later", "bob/later"] { connect(device) }
    now = (roster("ann/later"), roster("bob/later"))
    changed = if is_canceling {
      (item("bob", "none"), item("ann", "none"))
    } else {
      (item("bob", "from"), item("ann", "to"))
    }

    expect now == changed or (now == before and not heard.contains("<item"))
  })
}

test "on a full disk, an approval is refused and statuses still flow" {
  with_server(() => {
    for device in ["ann/phone", "bob/desk", "cy/desk"] { arrive(device) }
    watch("bob/desk", "ann/phone")
    _ = send("cy/desk", verb("subscribe", "ann"))
    set_disk_fault(:full)
    expect is_refusal(send("ann/phone", verb("subscribed", "cy")), "internal-server-error")
    _ = send("ann/phone", "<presence><show>xa</show></presence>")
    expect receive("bob/desk") == presence("ann/phone", "bob/desk", "><show>xa</show></presence>")
    close("ann/phone")
    expect receive("bob/desk") == gone("ann/phone", "bob/desk")
    expect receive("cy/desk") == ""
  })
}

test "on a full disk, devices come and go, and the record is kept up to date in memory" {
  with_bob_approved(() => {
    for device in ["ann/phone", "bob/desk"] { connect(device) }
    visit("ann/phone", "12:00:00", "Saved")
    set_disk_fault(:full)
    arrive("ann/laptop")
    expect ask("bob/desk") == last_activity(0)
    set_clock("13:00:00")
    expect take_over("ann/laptop").contains("/laptop<")
    expect ask_at("13:00:10", "bob/desk") == last_activity(10)
    visit("ann/phone", "14:00:00", "Unsaved")
    expect ask_at("14:00:10", "bob/desk") == last_activity(10, "Unsaved")

    // Neither record is for someone who is approved once there's room.
    set_disk_fault(:ok)
    wait(5s)
    connect("cy/desk")
    watch("cy/desk", "ann/phone")
    expect ask("cy/desk") == not_found
    kill()
    start([])
    for device in ["bob/later", "cy/later"] { connect(device) }
    expect ask("cy/later") == not_found
    expect ask_at("15:00:00", "bob/later") == last_activity(3 * 3600, "Saved")
  })
}

test "on a full disk, words change in memory, and her next change puts the disk right" {
  changes_again = each(false, true)
  with_bob_watching(() => {
    ann_leaves("12:00:00", "Saved")
    set_disk_fault(:full)
    expect bob_hears("ann/phone", sign_off("Unsaved")) == record("bob/desk", "12:00:00", "Unsaved")
    expect ask_at("12:01:00", "bob/desk") == last_activity(60, "Unsaved")

    set_disk_fault(:ok)
    wait(5s)
    if changes_again { expect send("ann/phone", sign_off("Again")) == "" }
    kill()
    start([])
    expect arrive_at("13:00:00", "bob/later")
      == record("bob/later", "12:00:00", if changes_again { "Again" } else { "Saved" })
  })
}

test "words that were cleared on a full disk are saved when she clears them again" {
  stop = each("kill", "sigterm")
  clearing = "<presence type='unavailable'><status/></presence>"
  with_bob_watching(() => {
    ann_leaves("13:00:05", "At the clinic")
    set_disk_fault(:full)
    expect bob_hears("ann/phone", clearing) == record("bob/desk", "13:00:05")

    set_disk_fault(:ok)
    wait(15s)
    expect bob_hears("ann/phone", clearing) == ""
    if stop == "kill" { kill() } else { send_sigterm() }
    start([])
    expect arrive_at("14:00:00", "bob/later") == record("bob/later", "13:00:05")
  })
}

test "on a full disk, devices that come and go at once disturb nobody" {
  with_bob_approved(() => {
    for device in ["ann/phone", "bob/desk", "bob/phone", "cy/desk", "di/desk"] { arrive(device) }
    connect("eve/desk")
    visit("eve/desk", "12:00:00", "Saved")
    set_disk_fault(:full)
    heard = race([
      ("bob/desk", "<presence/><presence/>" + last_query("ann@center")),
      ("ann/phone", sign_off("1") + "<presence/>" + sign_off("2")),
      ("bob/phone", "<presence/><presence/><presence/>"),
      ("cy/desk", none),
      ("di/desk", sign_off("1") + "<presence/>"),
      ("eve/desk", "<presence/>"),
    ])
    expect not heard.contains("error") and heard.count("from='bob@center/phone'") == 4
    expect heard.count("from='bob@center/desk'") == 2
      and heard.count("from='ann@center/phone'") == 3
    expect ask("bob/desk").ends_with(">2</query>")
    for name in ["di", "eve"] { expect ask("{name}/desk", name) == last_activity(0) }
  })
}

// The simulated disk refuses every write, even to the store's reserve. test/full_memory.py has a
// cancellation that gets through a full store.
test "a cancellation that can't be saved is refused, and works once there's room" {
  with_server(() => {
    for device in ["ann/phone", "bob/desk"] { arrive(device) }
    watch("bob/desk", "ann/phone")
    set_disk_fault(:full)
    expect is_refusal(send("ann/phone", verb("unsubscribed", "bob")), "internal-server-error")
    set_disk_fault(:ok)
    wait(5s)
    expect send("ann/phone", verb("unsubscribed", "bob")) == ""
    expect receive("bob/desk") == told("unsubscribed", "ann", "bob") + gone("ann/phone", "bob/desk")
  })
}

test "a cancellation isn't refused because the store was full for a moment" {
  with_bob_approved(() => {
    for device in ["ann/phone", "bob/desk"] { connect(device) }
    set_disk_fault(:full)
    expect write_bytes("ann/phone", verb("unsubscribed", "bob"), 100ms).bytes().is_empty()
    set_disk_fault(:ok)
    expect receive("ann/phone") == ""
    expect ask("bob/desk") == forbidden
  })
}

test "a device that drops while the disk is failing is announced once the disk is back" {
  with_server(() => {
    for device in ["ann/phone", "bob/desk"] { arrive(device) }
    watch("bob/desk", "ann/phone")
    set_disk_fault(:error)
    expect send("ann/phone", set_roster(item("cy", "none")))
      == stream_error("internal-server-error")
    wait(10s)
    set_disk_fault(:ok)
    wait(5s)
    expect receive("bob/desk") == gone("ann/phone", "bob/desk")
  })
}

test "however a connection ends, and whatever stops its leaving, it's gone once there's room" {
  set_time_limit(120s)
  goodbye = each("", "</stream:stream>", "<>")
  is_memory_full = each(false, true)

  // A store that's short of memory refuses a notice with so long an address.
  watcher = "bob/{"d".repeat(1000)}"
  with_bob_approved(() => {
    for device in ["ann/phone", watcher] { arrive(device) }
    runtime.simulate_memory_shortage(is_memory_full)
    simulate(only: [:task_panic], () => {
      _ = send("ann/phone", goodbye)
      close("ann/phone")
      wait(20s)
    })

    runtime.simulate_memory_shortage(false)
    wait(9s)

    // The watcher's own connection may be the one that was stopped.
    heard = write_bytes(watcher, "", 1s)
    expect heard.is_closed() or heard.bytes() == gone("ann/phone", watcher)
    connect("bob/later")
    expect send("bob/later", "<presence/>").starts_with("<presence from='ann@center' ")
  })
}

test "a watcher who stops reading delays nobody, and is dropped" {
  with_server(() => {
    for device in ["ann/phone", "bob/desk"] { arrive(device) }
    watch("bob/desk", "ann/phone")
    watch("ann/phone", "bob/desk")
    status = "><status>{"a".repeat(10_000)}</status></presence>"
    for _ in 0..20 {
      expect send("ann/phone", "<presence{status}") == presence("ann/phone", "ann/phone", status)
    }

    wait(3m)
    expect receive("ann/phone") == gone("bob/desk", "ann/phone")
  })
}
