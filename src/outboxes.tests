import ./elements { Element }

const phone = Device { name: Name("ann"), resource: Resource("phone") }

fn notice_of_size(size: Size) -> Notice {
  status = Element {
    namespace: "jabber:client",
    name: "status",
    children: [:text("a".repeat(size))],
  }

  stanza = Element { namespace: "jabber:client", name: "presence", children: [:element(status)] }
  :available(phone, Status { payload: Frozen.of(Payload.of(stanza)), sent_at: Moment.epoch() })
}

test "notices are taken once, in order, and only by their own device" {
  var outboxes = Outboxes()
  notices = List.filled_by(12, i => notice_of_size(Size(i)))
  for notice in notices { outboxes.post(phone, notice) }
  expect outboxes.take_notices(Device { ..phone, resource: Resource("ph") })?.size == 0
  expect outboxes.take_notices(phone) == notices
  expect not outboxes.has_notices(phone)
}

test "a device can't fall more than 16 MB behind, except with what it asked for" {
  var outboxes = Outboxes()
  notice = notice_of_size(16_000)
  for _ in 0..1100 { outboxes.reply(phone, notice) }
  for _ in 0..1000 { outboxes.post(phone, notice) }
  expect outboxes.take_notices(phone)?.size == 2100

  for _ in 0..1100 { outboxes.post(phone, notice) }
  expect outboxes.take_notices(phone) is none
  expect outboxes.notices.size() < 1100
}

test "a closed outbox keeps nothing, until it's cleared for the next connection" {
  var outboxes = Outboxes()
  notice = notice_of_size(1)
  outboxes.post(phone, notice)
  outboxes.close(phone)
  outboxes.post(phone, notice)
  outboxes.reply(phone, notice)
  expect outboxes.notices.size() == 0 and outboxes.take_notices(phone) is none

  outboxes.clear(phone)
  outboxes.post(phone, notice)
  expect outboxes.take_notices(phone)?.size == 1
}
