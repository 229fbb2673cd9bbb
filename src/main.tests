// These tests run the real main on a simulated network, disk and clock. Each connection is named
// after its device, as in "ann/phone".
import runtime
import tasks
import server/scenarios {
  checkpoint, close, kill, power_loss, run_command, send_sigterm, set_disk_fault, start, wait,
  write_bytes,
}
import ./scenes/steps {
  ann_leaves, arrive, arrive_at, ask, ask_at, bob_hears, connect, race, receive, roster, send,
  set_clock, take_over, visit, watch, with_bob_approved, with_bob_watching,
}
import ./scenes/xml {
  done, forbidden, get_roster, gone, here, is_refusal, item, last_activity, last_query,
  left_showing, not_found, opening, presence, record, set_roster, sign_off, still_here,
  stream_error, told, verb, with_attribute, without_times,
}

with scenarios

pub fn with_server(scenario: fn()) {
  scenarios.run(main, settings: ["--port", "8090", "--domain", "center"], scenario)
}

// ## Starting

test "a domain that isn't in lower case is refused before any file is made" {
  scenarios.run(main, autostart: false, () => {
    result = run_command("--port 5222 --domain Center")
    expect result.exit_code == 2 and result.stdout == ""
    expect result.stderr == "error: --domain: must be a domain name in lower case\n"
    scenarios.main_host().edit_disk(disk => expect disk.files.is_empty())
  })
}

// ## What an outsider can tell
//
// Each scene is played twice, and only in the second do Ann's devices connect. Bob doesn't have her
// approval, so he has to be sent the same bytes both times. Cy has it.

type History = strangers | bob_asked | ann_asked | ann_watches | bob_was_canceled
type Gadget = phone | laptop
type Secret = arrive | set_status(u8) | sign_off | change_words | drop | take_over | name_a_contact

type Try =
  | set_status
  | sign_off
  | read_roster
  | ask
  | ask_a_device
  | approve
  | approve_as_ann
  | probe
  | direct_presence
  | chat
  | ping
  | read_anns_roster
  | ask_last_seen
  | withdraw
  | deny

fn Try.stanza(self) -> Text {
  match self {
    :set_status => "<presence><show>chat</show></presence>"
    :sign_off => "<presence type='unavailable'/>"
    :read_roster => get_roster
    :ask => verb("subscribe", "ann")
    :ask_a_device => verb("subscribe", "ann/phone")
    :approve => verb("subscribed", "ann")
    :approve_as_ann => with_attribute(verb("subscribed", "bob"), "from='ann@center'")
    :probe => verb("probe", "ann")
    :direct_presence => "<presence to='ann@center/phone'/>"
    :chat => "<message to='ann@center/phone'><body>Hi</body></message>"
    :ping => "<iq type='get' id='p' to='ann@center/phone'><ping xmlns='urn:xmpp:ping'/></iq>"
    :read_anns_roster => with_attribute(get_roster, "to='ann@center'")
    :ask_last_seen => last_query("ann@center")
    :withdraw => verb("unsubscribe", "ann")
    :deny => verb("unsubscribed", "ann")
  }
}

// Ann does any of these but approve Bob. She does them in both plays.
type RosterMove = ask | withdraw | deny | add | remove

type Move =
  | secretly(Gadget, Secret)
  | bob_tries(Try)
  | bob_edits(RosterMove)
  | ann_edits(RosterMove)

type Moves = List<Move> where it.size <= 16

fn RosterMove.stanza(self, other: Str) -> Text {
  match self {
    :ask => verb("subscribe", other)
    :withdraw => verb("unsubscribe", other)
    :deny => verb("unsubscribed", other)
    :add => set_roster(item(other, "none"))
    :remove => set_roster(item(other, "remove"))
  }
}

// Sends from a connection that Ann only keeps for this.
fn send_as_ann(stanza: Str) {
  connect("ann/clerk")
  _ = send("ann/clerk", stanza)
  close("ann/clerk")
}

fn set_up(history: History) {
  for device in ["bob/desk", "bob/phone", "cy/desk"] { arrive(device) }
  _ = send("bob/desk", get_roster)
  _ = send("cy/desk", verb("subscribe", "ann"))
  send_as_ann(verb("subscribed", "cy"))
  if history is :bob_asked | :bob_was_canceled { _ = send("bob/desk", verb("subscribe", "ann")) }
  if history is :bob_was_canceled {
    send_as_ann(verb("subscribed", "bob") + verb("unsubscribed", "bob"))
  }

  if history is :ann_asked | :ann_watches { send_as_ann(verb("subscribe", "bob")) }
  if history is :ann_watches { _ = send("bob/desk", verb("subscribed", "ann")) }
}

fn do_secretly(edit connected: Set<Text>, device: Str, secret: Secret) {
  if connected.add(device) { arrive(device) }
  match secret {
    :arrive => _ = send(device, "<presence/>")
    :set_status(n) => _ = send(device, "<presence><status>{"z".repeat(n)}</status></presence>")
    :sign_off => _ = send(device, sign_off("Ill"))
    :change_words => _ = send(device, sign_off("Ill") + sign_off("Worse"))
    :name_a_contact =>
      expect send(device, set_roster("<item jid='dee@center' name='Doctor'/>")).contains(done)
    :drop | :take_over => {
      if secret is :take_over {
        _ = take_over(device, "<presence/>")
        close("new")
      }

      close(device)
      connected.swap_remove(device)
    }
  }
}

// Returns what Bob's two devices are sent after each move.
fn play(
  history: History,
  moves: [Move],
  has_secrets: Bool,
  is_disk_full: Bool = false,
) -> List<(Text, Text)> {
  var heard = List<(Text, Text)>()
  with_server(() => {
    set_up(history)
    if is_disk_full { set_disk_fault(:full) }
    var connected = Set<Text>()
    for move in moves {
      var stanza = ""
      match move {
        :secretly(gadget, secret) => if has_secrets {
          do_secretly(edit connected, "ann/{gadget.name}", secret)
        }
        :bob_tries(attempt) => stanza = attempt.stanza()
        :bob_edits(change) => stanza = change.stanza("ann")
        :ann_edits(change) => send_as_ann(change.stanza("bob"))
      }

      heard.push((send("bob/desk", stanza), receive("bob/phone")))
    }

    // Cy can tell the plays apart, so there was something to hide.
    expect receive("cy/desk").contains("ann@center/")
      == (has_secrets and moves.any(move => move is :secretly(_, _)))
  })

  heard
}

test "nothing that Bob sends shows him whether Ann is online" {
  history = each(History.all)
  var moves: List<Move> = [:secretly(:phone, :set_status(9)), :secretly(:laptop, :name_a_contact)]
  for attempt in Try.all { moves.push(:bob_tries(attempt)) }
  for change in RosterMove.all { moves.extend([:bob_edits(change), :ann_edits(change)]) }
  moves.push(:secretly(:phone, :take_over))
  expect play(history, moves, true) == play(history, moves, false)
}

test "whatever Ann's devices do, Bob is sent the same" (history: History, moves: Moves) {
  set_time_limit(120s)
  scene: List<Move> = [Move.secretly(:phone, :arrive)] + moves
  expect play(history, scene, true) == play(history, scene, false)
}

test "on a full disk too, Bob is sent the same" {
  history = each(History.all)
  var moves: List<Move> = [:secretly(:phone, :set_status(9))]
  for attempt in Try.all { moves.push(:bob_tries(attempt)) }
  for change in RosterMove.all { moves.push(:bob_edits(change)) }
  expect play(history, moves, true, is_disk_full: true)
    == play(history, moves, false, is_disk_full: true)
}

// ## Hanging up
//
// Each scene is played twice. In the first, Ann's phone waits for each stanza to be dealt with, and
// then closes. In the second it sends them all at once, and its connection ends some other way.

type Errand =
  | cancel_bob
  | cancel_cy
  | approve_di
  | read_roster
  | set_status
  | sign_off
  | reword
  | chat

fn Errand.stanza(self) -> Text {
  match self {
    :cancel_bob => verb("unsubscribed", "bob")
    :cancel_cy => verb("unsubscribed", "cy")
    :approve_di => verb("subscribed", "di")
    :read_roster => get_roster
    :set_status => "<presence><show>away</show></presence>"
    :sign_off => sign_off("Back at 3")
    :reword => sign_off("Back at 4")
    :chat => "<message/>"
  }
}

type Errands = List<Errand> where it.size <= 6

// What follows the errands. None of these may cancel Eve's approval.
type Tail = nothing | unfinished | after_end | after_bad_xml | after_other

fn Tail.text(self) -> Text {
  cancellation = verb("unsubscribed", "eve")
  match self {
    :nothing => ""
    :unfinished => cancellation.trim_suffix(">")
    :after_end => "</stream:stream>{cancellation}"
    :after_bad_xml => "<>{cancellation}"
    :after_other => "<hello/>{cancellation}"
  }
}

type Ending = closes | is_replaced | closes_while_stalled | is_replaced_while_stalled | stalls

// Ann's phone asks for more than the server can write to it, and sends the text behind that. A
// scene reads while it sends, so the replies have to be held up by a slow disk.
fn stall_phone(text: Str) {
  groups = List.filled_by(16, i => "<group>{i} {"a".repeat(250)}</group>").join("")
  large = set_roster("<item jid='zed@center'>{groups}</item>")
  removal = set_roster(item("zed", "remove"))
  _ = send("ann/phone", large + get_roster.repeat(25) + removal + text, 0s)
  wait(2s)

  // The contact is still there, so the server has stopped reading.
  connect("ann/clerk")
  expect roster("ann/clerk").contains("zed")
  close("ann/clerk")
}

// Returns all that Bob's desk is sent, Ann's roster, and the words of her record.
fn outcome_of(hang_up: fn()) -> List<Text> {
  var outcome = List<Text>()
  with_bob_watching(() => {
    for device in ["cy/desk", "di/desk", "eve/desk"] { connect(device) }
    for device in ["cy/desk", "eve/desk"] { watch(device, "ann/phone") }
    _ = send("di/desk", verb("subscribe", "ann"))
    _ = send("ann/phone", get_roster + "<presence/>")
    set_disk_fault(:slow(200ms), optional: true)
    hang_up()

    wait(3s)
    connect("ann/later")
    words = ask("eve/desk").cut('>').1 else ""
    outcome = [without_times(receive("bob/desk")), roster("ann/later"), words]
  })

  outcome
}

fn check_nothing_is_lost(errands: [Errand], tail: Tail, ending: Ending) {
  patient = outcome_of(() => {
    for errand in errands { _ = send("ann/phone", errand.stanza()) }
    close("ann/phone")
  })

  hasty = outcome_of(() => {
    text = errands.map(errand => errand.stanza()).join("") + tail.text()
    if ending is :closes | :is_replaced {
      _ = send("ann/phone", text, 0s)
    } else {
      stall_phone(text)
    }

    match ending {
      :closes | :closes_while_stalled => close("ann/phone")
      :is_replaced | :is_replaced_while_stalled => _ = take_over("ann/phone")
      :stalls => wait(70s)
    }
  })

  expect hasty == patient
}

test "however a connection ends, each whole stanza that it sent is carried out, and no more" {
  errands: List<Errand> = [:read_roster, :cancel_cy, :approve_di, :sign_off, :reword, :cancel_bob]
  check_nothing_is_lost(errands, each(Tail.all), each(Ending.all))
}

test "whatever a device sends, not waiting changes nothing" (
  errands: Errands,
  tail: Tail,
  is_replaced: Bool,
) {
  set_time_limit(120s)
  check_nothing_is_lost(errands, tail, if is_replaced { :is_replaced } else { :closes })
}

test "an old connection delays its replacement by 5 s, and what's left is then discarded" {
  with_bob_watching(() => {
    set_disk_fault(:slow(400ms))
    edits = List.filled_by(40, i => set_roster(item("c{i}", "none"))).join("")
    _ = send("ann/phone", edits + verb("unsubscribed", "bob"), 0s)
    _ = send("new", opening("ann/phone"), 100ms)
    wait(4500ms)
    expect send("new", "", 100ms) == ""
    expect write_bytes("new", "", 1400ms).bytes().contains("/phone<")

    wait(20s)
    expect receive("ann/phone").ends_with(stream_error("conflict"))
    expect receive("bob/desk") == ""
    expect send("new", get_roster).contains(item("c5", "none"))
  })
}

test "a connection that's replaced while it isn't reading gets whole stanzas, and then conflict" {
  with_bob_watching(() => {
    _ = send("ann/phone", "<presence/>")
    set_disk_fault(:slow(200ms))
    stall_phone("")
    _ = take_over("ann/phone")
    expect receive("new").contains("/phone<")
    expect receive("bob/desk").ends_with(gone("ann/phone", "bob/desk"))
    heard = receive("ann/phone")
    expect heard.ends_with("</query></iq>" + stream_error("conflict"))
    expect heard.count("<group>") == 16 * heard.count("<iq type='result' id='r'")
  })
}

test "when several want one resource at once, each is heard, and one of them is left" {
  with_bob_watching(() => {
    names = ["cy", "di", "eve"]
    replies = simulate(only: [], () => tasks.map(names, name => {
      first = send(name, opening("ann/phone") + set_roster(item(name, "none")) + "<presence/>")
      wait(2s)
      first + receive(name)
    }))

    expect receive("ann/phone") == stream_error("conflict")
    expect replies.count(reply => reply.ends_with(stream_error("conflict"))) == 2
    comings = List.filled(3, here("ann/phone", "bob/desk"))
    expect receive("bob/desk") == comings.join(gone("ann/phone", "bob/desk"))
    connect("ann/laptop")
    expect roster("ann/laptop")
      == item("bob", "from") + names.map(name => item(name, "none")).join("")
  })
}

// ## Races

test "an approval that races with arrivals and a drop shows just the devices that remain" {
  with_server(() => {
    for device in ["ann/laptop", "ann/phone"] { arrive(device) }
    for device in ["ann/tablet", "bob/desk"] { connect(device) }
    _ = send("bob/desk", verb("subscribe", "ann"))
    heard = race([
      ("bob/desk", "<presence/>"),
      ("ann/laptop", verb("subscribed", "bob")),
      ("ann/phone", none),
      ("ann/tablet", "<presence/>"),
    ])
    expect left_showing(heard) == ["ann@center/laptop", "ann@center/tablet", "bob@center/desk"]
  })
}

test "a cancellation that races with an update and a drop leaves nothing showing" {
  with_server(() => {
    for device in ["ann/laptop", "ann/phone", "ann/tablet", "bob/desk"] {
      _ = arrive_at("09:00:00", device)
    }

    _ = send("bob/desk", verb("subscribe", "ann"))
    _ = send("ann/laptop", verb("subscribed", "bob"))
    heard = race([
      ("bob/desk", " "),
      ("ann/laptop", verb("unsubscribed", "bob") + "<presence><status>secret</status></presence>"),
      ("ann/phone", none),
      ("ann/tablet", "<presence><show>xa</show></presence>"),
    ])
    expect heard.contains(still_here("ann/phone", "bob/desk", "09:00:00"))
      and not heard.contains("secret")
    expect left_showing(heard).is_empty()
  })
}

test "a device that arrives while a volunteer comes and goes ends with her latest words" {
  with_bob_approved(() => {
    for device in ["ann/phone", "ann/laptop", "bob/desk"] { connect(device) }
    visit("ann/phone", "12:00:00", "Old")
    heard = race([
      ("bob/desk", "<presence/>" + last_query("ann@center")),
      ("ann/phone", "<presence/>" + sign_off("New")),
      ("ann/laptop", "<presence/>" + sign_off("New")),
    ])
    expect left_showing(heard) == ["bob@center/desk"]
    expect not (heard.cut_text("from='ann@center/").1 else "").contains("Old")
    expect ask("bob/desk").ends_with(">New</query>")
  })
}

test "a device that arrives while two others change the words hears each once, and the last last" {
  with_bob_approved(() => {
    for device in ["ann/phone", "ann/laptop", "bob/desk"] { connect(device) }
    visit("ann/phone", "12:00:00", "Old")
    heard = race([
      ("bob/desk", "<presence/>"),
      ("ann/phone", sign_off("Soon")),
      ("ann/laptop", sign_off("Later")),
    ]).replace(here("bob/desk", "bob/desk"), "")
    (first, last) = if ask("bob/desk").contains("Soon") {
      ("Later", "Soon")
    } else {
      ("Soon", "Later")
    }

    records = ["Old", first, last].map(words => record("bob/desk", "12:00:00", words))
    expect [0, 1, 2].any(missed => heard == records[missed..].join(""))
  })
}

test "words that race with her return or a cancellation never come after that news" {
  (stanza, news) = each(
    (Text("<presence/>"), here("ann/laptop", "bob/desk")),
    (verb("unsubscribed", "bob"), told("unsubscribed", "ann", "bob")),
  )
  with_bob_watching(() => {
    ann_leaves("12:00:00", "Old")
    connect("ann/laptop")
    heard = race([("bob/desk", " "), ("ann/phone", sign_off("New")), ("ann/laptop", stanza)])
    expect heard == news or heard == record("bob/desk", "12:00:00", "New") + news
  })
}

// ## Failures

test "whatever fails, changed words that were sent are kept, with the time when she left" {
  with_bob_watching(() => {
    ann_leaves("12:00:00", "Old")
    set_clock("13:00:00")
    since = checkpoint()
    heard = simulate(() => {
      _ = send("ann/phone", sign_off("New"))
      receive("bob/desk")
    })

    power_loss()
    start([])
    kept = arrive_at("14:00:00", "bob/later")
    if kept != record("bob/later", "12:00:00", "New") {
      expect kept == record("bob/later", "12:00:00", "Old")
      expect not heard.contains("New") or since.was_logged("a write failed (full)")
    }
  })
}

test "whatever fails, a record that was sent is kept, and one that was discarded stays so" {
  is_returning = each(false, true)
  with_bob_approved(() => {
    for device in ["ann/phone", "bob/desk"] { connect(device) }
    visit("ann/phone", "12:00:00", "Old")
    if not is_returning { _ = send("ann/phone", "<presence/>") }
    since = checkpoint()
    heard = simulate(() => {
      _ = send("ann/phone", if is_returning { Text("<presence/>") } else { sign_off("New") })
      send("bob/desk", last_query("ann@center"))
    })

    power_loss()
    start([])
    connect("bob/later")
    answer = ask("bob/later")
    if not is_returning { expect not answer.contains("Old") }

    // Only a full disk excuses these.
    if since.was_logged("a write failed (full)") { return }
    if heard.contains("New") { expect answer.ends_with(">New</query>") }
    if heard.contains(last_activity(0)) { expect not answer.contains("Old") }
  })
}

test "whatever fails, both rosters agree, and a change that was announced is kept" {
  is_canceling = each(false, true)
  with_server(() => {
    for device in ["ann/phone", "bob/desk"] { connect(device) }
    _ = send("bob/desk", verb("subscribe", "ann"))
    if is_canceling { _ = send("ann/phone", verb("subscribed", "bob")) }
    before = (roster("ann/phone"), roster("bob/desk"))
    heard = simulate(
      () => send("ann/phone", verb(if is_canceling { "unsubscribed" } else { "subscribed" }, "bob"))
    )

    for device in ["ann/later", "bob/later"] { connect(device) }
    now = (roster("ann/later"), roster("bob/later"))
    changed = if is_canceling {
      (item("bob", "none"), item("ann", "none"))
    } else {
      (item("bob", "from"), item("ann", "to"))
    }

    expect now == changed or (now == before and not heard.contains("<item"))
  })
}

test "on a full disk, an approval is refused and statuses still flow" {
  with_server(() => {
    for device in ["ann/phone", "bob/desk", "cy/desk"] { arrive(device) }
    watch("bob/desk", "ann/phone")
    _ = send("cy/desk", verb("subscribe", "ann"))
    set_disk_fault(:full)
    expect is_refusal(send("ann/phone", verb("subscribed", "cy")), "internal-server-error")
    _ = send("ann/phone", "<presence><show>xa</show></presence>")
    expect receive("bob/desk") == presence("ann/phone", "bob/desk", "><show>xa</show></presence>")
    close("ann/phone")
    expect receive("bob/desk") == gone("ann/phone", "bob/desk")
    expect receive("cy/desk") == ""
  })
}

test "on a full disk, devices come and go, and the record is kept up to date in memory" {
  with_bob_approved(() => {
    for device in ["ann/phone", "bob/desk"] { connect(device) }
    visit("ann/phone", "12:00:00", "Saved")
    set_disk_fault(:full)
    arrive("ann/laptop")
    expect ask("bob/desk") == last_activity(0)
    set_clock("13:00:00")
    expect take_over("ann/laptop").contains("/laptop<")
    expect ask_at("13:00:10", "bob/desk") == last_activity(10)
    visit("ann/phone", "14:00:00", "Unsaved")
    expect ask_at("14:00:10", "bob/desk") == last_activity(10, "Unsaved")

    // Neither record is for someone who is approved once there's room.
    set_disk_fault(:ok)
    wait(5s)
    connect("cy/desk")
    watch("cy/desk", "ann/phone")
    expect ask("cy/desk") == not_found
    kill()
    start([])
    for device in ["bob/later", "cy/later"] { connect(device) }
    expect ask("cy/later") == not_found
    expect ask_at("15:00:00", "bob/later") == last_activity(3 * 3600, "Saved")
  })
}

test "on a full disk, words change in memory, and her next change puts the disk right" {
  changes_again = each(false, true)
  with_bob_watching(() => {
    ann_leaves("12:00:00", "Saved")
    set_disk_fault(:full)
    expect bob_hears("ann/phone", sign_off("Unsaved")) == record("bob/desk", "12:00:00", "Unsaved")
    expect ask_at("12:01:00", "bob/desk") == last_activity(60, "Unsaved")

    set_disk_fault(:ok)
    wait(5s)
    if changes_again { expect send("ann/phone", sign_off("Again")) == "" }
    kill()
    start([])
    expect arrive_at("13:00:00", "bob/later")
      == record("bob/later", "12:00:00", if changes_again { "Again" } else { "Saved" })
  })
}

test "words that were cleared on a full disk are saved when she clears them again" {
  stop = each("kill", "sigterm")
  clearing = "<presence type='unavailable'><status/></presence>"
  with_bob_watching(() => {
    ann_leaves("13:00:05", "At the clinic")
    set_disk_fault(:full)
    expect bob_hears("ann/phone", clearing) == record("bob/desk", "13:00:05")

    set_disk_fault(:ok)
    wait(15s)
    expect bob_hears("ann/phone", clearing) == ""
    if stop == "kill" { kill() } else { send_sigterm() }
    start([])
    expect arrive_at("14:00:00", "bob/later") == record("bob/later", "13:00:05")
  })
}

test "on a full disk, devices that come and go at once disturb nobody" {
  with_bob_approved(() => {
    for device in ["ann/phone", "bob/desk", "bob/phone", "cy/desk", "di/desk"] { arrive(device) }
    connect("eve/desk")
    visit("eve/desk", "12:00:00", "Saved")
    set_disk_fault(:full)
    heard = race([
      ("bob/desk", "<presence/><presence/>" + last_query("ann@center")),
      ("ann/phone", sign_off("1") + "<presence/>" + sign_off("2")),
      ("bob/phone", "<presence/><presence/><presence/>"),
      ("cy/desk", none),
      ("di/desk", sign_off("1") + "<presence/>"),
      ("eve/desk", "<presence/>"),
    ])
    expect not heard.contains("error") and heard.count("from='bob@center/phone'") == 4
    expect heard.count("from='bob@center/desk'") == 2
      and heard.count("from='ann@center/phone'") == 3
    expect ask("bob/desk").ends_with(">2</query>")
    for name in ["di", "eve"] { expect ask("{name}/desk", name) == last_activity(0) }
  })
}

// The simulated disk refuses every write, even to the store's reserve. test/full_memory.py has a
// cancellation that gets through a full store.
test "a cancellation that can't be saved is refused, and works once there's room" {
  with_server(() => {
    for device in ["ann/phone", "bob/desk"] { arrive(device) }
    watch("bob/desk", "ann/phone")
    set_disk_fault(:full)
    expect is_refusal(send("ann/phone", verb("unsubscribed", "bob")), "internal-server-error")
    set_disk_fault(:ok)
    wait(5s)
    expect send("ann/phone", verb("unsubscribed", "bob")) == ""
    expect receive("bob/desk") == told("unsubscribed", "ann", "bob") + gone("ann/phone", "bob/desk")
  })
}

test "a cancellation isn't refused because the store was full for a moment" {
  with_bob_approved(() => {
    for device in ["ann/phone", "bob/desk"] { connect(device) }
    set_disk_fault(:full)
    expect write_bytes("ann/phone", verb("unsubscribed", "bob"), 100ms).bytes().is_empty()
    set_disk_fault(:ok)
    expect receive("ann/phone") == ""
    expect ask("bob/desk") == forbidden
  })
}

test "a device that drops while the disk is failing is announced once the disk is back" {
  with_server(() => {
    for device in ["ann/phone", "bob/desk"] { arrive(device) }
    watch("bob/desk", "ann/phone")
    set_disk_fault(:error)
    expect send("ann/phone", set_roster(item("cy", "none")))
      == stream_error("internal-server-error")
    wait(10s)
    set_disk_fault(:ok)
    wait(5s)
    expect receive("bob/desk") == gone("ann/phone", "bob/desk")
  })
}

test "however a connection ends, and whatever stops its leaving, it's gone once there's room" {
  set_time_limit(120s)
  goodbye = each("", "</stream:stream>", "<>")
  is_memory_full = each(false, true)

  // A store that's short of memory refuses a notice with so long an address.
  watcher = "bob/{"d".repeat(1000)}"
  with_bob_approved(() => {
    for device in ["ann/phone", watcher] { arrive(device) }
    runtime.simulate_memory_shortage(is_memory_full)
    simulate(only: [:task_panic], () => {
      _ = send("ann/phone", goodbye)
      close("ann/phone")
      wait(20s)
    })

    runtime.simulate_memory_shortage(false)
    wait(9s)

    // The watcher's own connection may be the one that was stopped.
    heard = write_bytes(watcher, "", 1s)
    expect heard.is_closed() or heard.bytes() == gone("ann/phone", watcher)
    connect("bob/later")
    expect send("bob/later", "<presence/>").starts_with("<presence from='ann@center' ")
  })
}

test "a watcher who stops reading delays nobody, and is dropped" {
  with_server(() => {
    for device in ["ann/phone", "bob/desk"] { arrive(device) }
    watch("bob/desk", "ann/phone")
    watch("ann/phone", "bob/desk")
    status = "><status>{"a".repeat(10_000)}</status></presence>"
    for _ in 0..20 {
      expect send("ann/phone", "<presence{status}") == presence("ann/phone", "ann/phone", status)
    }

    wait(3m)
    expect receive("ann/phone") == gone("bob/desk", "ann/phone")
  })
}
