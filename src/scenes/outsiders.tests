// What an outsider can tell.
//
// Each scene is played twice, and only in the second do Ann's devices connect. Bob doesn't have her
// approval, so he has to be sent the same bytes both times. Cy has it.
import server/scenarios { close, set_disk_fault }
import ../main { with_server }
import ./steps { arrive, connect, receive, send, take_over }
import ./xml { done, get_roster, item, last_query, set_roster, sign_off, verb, with_attribute }

with scenarios

type History = strangers | bob_asked | ann_asked | ann_watches | bob_was_canceled
type Gadget = phone | laptop
type Secret = arrive | set_status(u8) | sign_off | change_words | drop | take_over | name_a_contact

type Try =
  | set_status
  | sign_off
  | read_roster
  | ask
  | ask_a_device
  | approve
  | approve_as_ann
  | probe
  | direct_presence
  | chat
  | ping
  | read_anns_roster
  | ask_last_seen
  | withdraw
  | deny

fn Try.stanza(self) -> Text {
  match self {
    :set_status => "<presence><show>chat</show></presence>"
    :sign_off => "<presence type='unavailable'/>"
    :read_roster => get_roster
    :ask => verb("subscribe", "ann")
    :ask_a_device => verb("subscribe", "ann/phone")
    :approve => verb("subscribed", "ann")
    :approve_as_ann => with_attribute(verb("subscribed", "bob"), "from='ann@center'")
    :probe => verb("probe", "ann")
    :direct_presence => "<presence to='ann@center/phone'/>"
    :chat => "<message to='ann@center/phone'><body>Hi</body></message>"
    :ping => "<iq type='get' id='p' to='ann@center/phone'><ping xmlns='urn:xmpp:ping'/></iq>"
    :read_anns_roster => with_attribute(get_roster, "to='ann@center'")
    :ask_last_seen => last_query("ann@center")
    :withdraw => verb("unsubscribe", "ann")
    :deny => verb("unsubscribed", "ann")
  }
}

// Ann does any of these but approve Bob. She does them in both plays.
type RosterMove = ask | withdraw | deny | add | remove

type Move =
  | secretly(Gadget, Secret)
  | bob_tries(Try)
  | bob_edits(RosterMove)
  | ann_edits(RosterMove)

type Moves = List<Move> where it.size <= 16

fn RosterMove.stanza(self, other: Str) -> Text {
  match self {
    :ask => verb("subscribe", other)
    :withdraw => verb("unsubscribe", other)
    :deny => verb("unsubscribed", other)
    :add => set_roster(item(other, "none"))
    :remove => set_roster(item(other, "remove"))
  }
}

// Sends from a connection that Ann only keeps for this.
fn send_as_ann(stanza: Str) {
  connect("ann/clerk")
  _ = send("ann/clerk", stanza)
  close("ann/clerk")
}

fn set_up(history: History) {
  for device in ["bob/desk", "bob/phone", "cy/desk"] { arrive(device) }
  _ = send("bob/desk", get_roster)
  _ = send("cy/desk", verb("subscribe", "ann"))
  send_as_ann(verb("subscribed", "cy"))
  if history is :bob_asked | :bob_was_canceled { _ = send("bob/desk", verb("subscribe", "ann")) }
  if history is :bob_was_canceled {
    send_as_ann(verb("subscribed", "bob") + verb("unsubscribed", "bob"))
  }

  if history is :ann_asked | :ann_watches { send_as_ann(verb("subscribe", "bob")) }
  if history is :ann_watches { _ = send("bob/desk", verb("subscribed", "ann")) }
}

fn do_secretly(edit connected: Set<Text>, device: Str, secret: Secret) {
  if connected.add(device) { arrive(device) }
  match secret {
    :arrive => _ = send(device, "<presence/>")
    :set_status(n) => _ = send(device, "<presence><status>{"z".repeat(n)}</status></presence>")
    :sign_off => _ = send(device, sign_off("Ill"))
    :change_words => _ = send(device, sign_off("Ill") + sign_off("Worse"))
    :name_a_contact =>
      expect send(device, set_roster("<item jid='dee@center' name='Doctor'/>")).contains(done)
    :drop | :take_over => {
      if secret is :take_over {
        _ = take_over(device, "<presence/>")
        close("new")
      }

      close(device)
      connected.swap_remove(device)
    }
  }
}

// Returns what Bob's two devices are sent after each move.
fn play(
  history: History,
  moves: [Move],
  has_secrets: Bool,
  is_disk_full: Bool = false,
) -> List<(Text, Text)> {
  var heard = List<(Text, Text)>()
  with_server(() => {
    set_up(history)
    if is_disk_full { set_disk_fault(:full) }
    var connected = Set<Text>()
    for move in moves {
      var stanza = ""
      match move {
        :secretly(gadget, secret) => if has_secrets {
          do_secretly(edit connected, "ann/{gadget.name}", secret)
        }
        :bob_tries(attempt) => stanza = attempt.stanza()
        :bob_edits(change) => stanza = change.stanza("ann")
        :ann_edits(change) => send_as_ann(change.stanza("bob"))
      }

      heard.push((send("bob/desk", stanza), receive("bob/phone")))
    }

    // Cy can tell the plays apart, so there was something to hide.
    expect receive("cy/desk").contains("ann@center/")
      == (has_secrets and moves.any(move => move is :secretly(_, _)))
  })

  heard
}

test "nothing that Bob sends shows him whether Ann is online" {
  history = each(History.all)
  var moves: List<Move> = [:secretly(:phone, :set_status(9)), :secretly(:laptop, :name_a_contact)]
  for attempt in Try.all { moves.push(:bob_tries(attempt)) }
  for change in RosterMove.all { moves.extend([:bob_edits(change), :ann_edits(change)]) }
  moves.push(:secretly(:phone, :take_over))
  expect play(history, moves, true) == play(history, moves, false)
}

test "whatever Ann's devices do, Bob is sent the same" (history: History, moves: Moves) {
  set_time_limit(120s)
  scene: List<Move> = [Move.secretly(:phone, :arrive)] + moves
  expect play(history, scene, true) == play(history, scene, false)
}

test "on a full disk too, Bob is sent the same" {
  history = each(History.all)
  var moves: List<Move> = [:secretly(:phone, :set_status(9))]
  for attempt in Try.all { moves.push(:bob_tries(attempt)) }
  for change in RosterMove.all { moves.push(:bob_edits(change)) }
  expect play(history, moves, true, is_disk_full: true)
    == play(history, moves, false, is_disk_full: true)
}
