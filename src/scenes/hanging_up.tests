// Hanging up without waiting.
//
// Each scene is played twice. In the first, Ann's phone waits for each stanza to be dealt with, and
// then closes. In the second it sends them all at once, and its connection ends some other way.
import tasks
import server/scenarios { close, set_disk_fault, wait, write_bytes }
import ./steps { ask, connect, receive, roster, send, take_over, watch, with_bob_watching }
import ./xml {
  get_roster, gone, here, item, opening, set_roster, sign_off, stream_error, verb, without_times,
}

with scenarios

type Errand =
  | cancel_bob
  | cancel_cy
  | approve_di
  | read_roster
  | set_status
  | sign_off
  | reword
  | chat

fn Errand.stanza(self) -> Text {
  match self {
    :cancel_bob => verb("unsubscribed", "bob")
    :cancel_cy => verb("unsubscribed", "cy")
    :approve_di => verb("subscribed", "di")
    :read_roster => get_roster
    :set_status => "<presence><show>away</show></presence>"
    :sign_off => sign_off("Back at 3")
    :reword => sign_off("Back at 4")
    :chat => "<message/>"
  }
}

type Errands = List<Errand> where it.size <= 6

// What follows the errands. None of these may cancel Eve's approval.
type Tail = nothing | unfinished | after_end | after_bad_xml | after_other

fn Tail.text(self) -> Text {
  cancellation = verb("unsubscribed", "eve")
  match self {
    :nothing => ""
    :unfinished => cancellation.trim_suffix(">")
    :after_end => "</stream:stream>{cancellation}"
    :after_bad_xml => "<>{cancellation}"
    :after_other => "<hello/>{cancellation}"
  }
}

type Ending = closes | is_replaced | closes_while_stalled | is_replaced_while_stalled | stalls

// Ann's phone asks for more than the server can write to it, and sends the text behind that. A
// scene reads while it sends, so the replies have to be held up by a slow disk.
fn stall_phone(text: Str) {
  groups = List.filled_by(16, i => "<group>{i} {"a".repeat(250)}</group>").join("")
  large = set_roster("<item jid='zed@center'>{groups}</item>")
  removal = set_roster(item("zed", "remove"))
  _ = send("ann/phone", large + get_roster.repeat(25) + removal + text, 0s)
  wait(2s)

  // The contact is still there, so the server has stopped reading.
  connect("ann/clerk")
  expect roster("ann/clerk").contains("zed")
  close("ann/clerk")
}

// Returns all that Bob's desk is sent, Ann's roster, and the words of her record.
fn outcome_of(hang_up: fn()) -> List<Text> {
  var outcome = List<Text>()
  with_bob_watching(() => {
    for device in ["cy/desk", "di/desk", "eve/desk"] { connect(device) }
    for device in ["cy/desk", "eve/desk"] { watch(device, "ann/phone") }
    _ = send("di/desk", verb("subscribe", "ann"))
    _ = send("ann/phone", get_roster + "<presence/>")
    set_disk_fault(:slow(200ms), optional: true)
    hang_up()

    wait(3s)
    connect("ann/later")
    words = ask("eve/desk").cut('>').1 else ""
    outcome = [without_times(receive("bob/desk")), roster("ann/later"), words]
  })

  outcome
}

fn check_nothing_is_lost(errands: [Errand], tail: Tail, ending: Ending) {
  patient = outcome_of(() => {
    for errand in errands { _ = send("ann/phone", errand.stanza()) }
    close("ann/phone")
  })

  hasty = outcome_of(() => {
    text = errands.map(errand => errand.stanza()).join("") + tail.text()
    if ending is :closes | :is_replaced {
      _ = send("ann/phone", text, 0s)
    } else {
      stall_phone(text)
    }

    match ending {
      :closes | :closes_while_stalled => close("ann/phone")
      :is_replaced | :is_replaced_while_stalled => _ = take_over("ann/phone")
      :stalls => wait(70s)
    }
  })

  expect hasty == patient
}

test "however a connection ends, each whole stanza that it sent is carried out, and no more" {
  errands: List<Errand> = [:read_roster, :cancel_cy, :approve_di, :sign_off, :reword, :cancel_bob]
  check_nothing_is_lost(errands, each(Tail.all), each(Ending.all))
}

test "whatever a device sends, not waiting changes nothing" (
  errands: Errands,
  tail: Tail,
  is_replaced: Bool,
) {
  set_time_limit(120s)
  check_nothing_is_lost(errands, tail, if is_replaced { :is_replaced } else { :closes })
}

test "an old connection delays its replacement by 5 s, and what's left is then discarded" {
  with_bob_watching(() => {
    set_disk_fault(:slow(400ms))
    edits = List.filled_by(40, i => set_roster(item("c{i}", "none"))).join("")
    _ = send("ann/phone", edits + verb("unsubscribed", "bob"), 0s)
    _ = send("new", opening("ann/phone"), 100ms)
    wait(4500ms)
    expect send("new", "", 100ms) == ""
    expect write_bytes("new", "", 1400ms).bytes().contains("/phone<")

    wait(20s)
    expect receive("ann/phone").ends_with(stream_error("conflict"))
    expect receive("bob/desk") == ""
    expect send("new", get_roster).contains(item("c5", "none"))
  })
}

test "a connection that's replaced while it isn't reading gets whole stanzas, and then conflict" {
  with_bob_watching(() => {
    _ = send("ann/phone", "<presence/>")
    set_disk_fault(:slow(200ms))
    stall_phone("")
    _ = take_over("ann/phone")
    expect receive("new").contains("/phone<")
    expect receive("bob/desk").ends_with(gone("ann/phone", "bob/desk"))
    heard = receive("ann/phone")
    expect heard.ends_with("</query></iq>" + stream_error("conflict"))
    expect heard.count("<group>") == 16 * heard.count("<iq type='result' id='r'")
  })
}

test "when several want one resource at once, each is heard, and one of them is left" {
  with_bob_watching(() => {
    names = ["cy", "di", "eve"]
    replies = simulate(only: [], () => tasks.map(names, name => {
      first = send(name, opening("ann/phone") + set_roster(item(name, "none")) + "<presence/>")
      wait(2s)
      first + receive(name)
    }))

    expect receive("ann/phone") == stream_error("conflict")
    expect replies.count(reply => reply.ends_with(stream_error("conflict"))) == 2
    comings = List.filled(3, here("ann/phone", "bob/desk"))
    expect receive("bob/desk") == comings.join(gone("ann/phone", "bob/desk"))
    connect("ann/laptop")
    expect roster("ann/laptop")
      == item("bob", "from") + names.map(name => item(name, "none")).join("")
  })
}
