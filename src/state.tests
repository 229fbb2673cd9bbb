// These tests break each rule in `State.rules` on purpose, which the commands never do.
import ./devices { Status }
import ./jid { Device, Name, Resource }
import ./last_seen { Record }
import ./payload { no_payload }

const ann = Device { name: Name("ann"), resource: Resource("phone") }
const bob = Device { name: Name("bob"), resource: Resource("desk") }

// Returns whether the rules allow this edit, starting from a State in which Bob may see Ann.
fn is_allowed(make_edit: fn(edit State)) -> Bool {
  var before = State {}
  apply(edit before, bob, :subscribe, ann)
  apply(edit before, ann, :subscribed, bob)

  var after = copy before, tx = saved_state.fake_tx("", Moment.epoch())
  make_edit(edit after)
  saved_state.run_rules(before, after, edit tx)
  tx.broken_rule is none
}

fn apply(edit state: State, sender: Device, verb: rosters.Verb, other: Device) {
  expect state.rosters.apply(sender.name, verb, other.name, no_payload())
}

test "a status can't go to someone who isn't approved" {
  status = Status { payload: no_payload(), sent_at: Moment.epoch() }
  expect is_allowed(state => state.outboxes.post(bob, :available(ann, status)))
  expect not is_allowed(state => state.outboxes.post(ann, :available(bob, status)))
  expect not is_allowed(state => state.outboxes.post(ann, :still_available(bob, status)))
  expect not is_allowed(state => state.outboxes.post(ann, :unavailable(bob, no_payload())))
  expect not is_allowed(state => {
    apply(edit state, ann, :unsubscribed, bob)
    state.outboxes.post(bob, :available(ann, status))
  })
}

test "nor can a record, or any answer but a refusal" {
  record = Frozen.of(Record { left_at: Moment.epoch(), words: "", last_approval: 0 })
  expect is_allowed(state => state.outboxes.post(bob, :absent(ann.name, record)))
  expect not is_allowed(state => state.outboxes.post(ann, :absent(bob.name, record)))
  expect is_allowed(state => state.outboxes.post(ann, :last_seen("1", bob.name, :forbidden)))
  answer: last_seen.Answer = each(:available, :absent(1, record), :unknown)
  expect not is_allowed(state => state.outboxes.post(ann, :last_seen("1", bob.name, answer)))
}

test "an approval has to answer an earlier request" {
  expect not is_allowed(state => {
    apply(edit state, ann, :subscribe, bob)
    apply(edit state, bob, :subscribed, ann)
  })
}
