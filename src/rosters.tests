const ann = Name("ann")
const bob = Name("bob")

fn no_words() -> Frozen<Payload> { Frozen.of(Payload.empty()) }

test "a full roster takes no new contact, even by a request or an approval" {
  var rosters = Rosters()
  for i in 0..2000 { rosters.set_contact(ann, Name("{i}"), Contact {}) }
  expect rosters.set_contact(ann, Name("0"), Contact { nickname: "Zero" }) succeeds
  expect rosters.set_contact(ann, bob, Contact {}) fails :resource_constraint
  expect rosters.apply(ann, :subscribe, bob, no_words()) fails :resource_constraint
  expect rosters.apply(bob, :subscribe, ann, no_words())
  expect rosters.apply(ann, :subscribed, bob, no_words()) fails :resource_constraint
  expect rosters.apply(ann, :unsubscribed, bob, no_words())
}

test "at most 2,000 people watch a volunteer or wait to" {
  var rosters = Rosters()
  for i in 0..2000 {
    expect rosters.apply(Name("{i}"), :subscribe, ann, no_words())
  }

  expect rosters.apply(bob, :subscribe, ann, no_words()) fails :resource_constraint
  expect rosters.apply(ann, :unsubscribed, Name("0"), no_words())
  expect rosters.apply(bob, :subscribe, ann, no_words())
}
