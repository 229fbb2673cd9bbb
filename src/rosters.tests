import ./payload { no_payload }

const ann = Name("ann")
const bob = Name("bob")

test "a full roster takes no new contact, even by a request or an approval" {
  var rosters = Rosters()
  for i in 0..2000 { rosters.set_contact(ann, Name("{i}"), Contact {}) }
  expect rosters.set_contact(ann, Name("0"), Contact { nickname: "Zero" }) succeeds
  expect rosters.set_contact(ann, bob, Contact {}) fails :resource_constraint
  expect rosters.apply(ann, :subscribe, bob, no_payload()) fails :resource_constraint
  expect rosters.apply(bob, :subscribe, ann, no_payload())
  expect rosters.apply(ann, :subscribed, bob, no_payload()) fails :resource_constraint
  expect rosters.apply(ann, :unsubscribed, bob, no_payload())
}

test "at most 2,000 people watch a volunteer or wait to" {
  var rosters = Rosters()
  for i in 0..2000 {
    expect rosters.apply(Name("{i}"), :subscribe, ann, no_payload())
  }

  expect rosters.apply(bob, :subscribe, ann, no_payload()) fails :resource_constraint
  expect rosters.apply(ann, :unsubscribed, Name("0"), no_payload())
  expect rosters.apply(bob, :subscribe, ann, no_payload())
}
