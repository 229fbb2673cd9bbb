// What each device has yet to be sent. A notice is posted in the change that causes it, so every
// device hears of events in the order that they happened, and a slow one delays nobody else.
import server/store
import ./devices { Status }
import ./jid { Device, Name, Resource }
import ./last_seen { Answer, Record }
import ./payload { Payload }
import ./rosters { Item, Verb }

// A device that falls more bytes behind than this is disconnected.
const max_backlog = 16 << 20
const notice_overhead = 256

pub type Notice =
  | available(from: Device, status: Status)
  | still_available(from: Device, status: Status)  // This catches a device up, so it's stamped.
  | unavailable(from: Device, payload: Frozen<Payload>)
  | absent(owner: Name, record: Frozen<Record>)
  | last_seen(request_id: Text, owner: Name, answer: Answer)
  | subscription(from: Name, verb: Verb, payload: Frozen<Payload>)
  | roster(request_id: Text, items: Frozen<List<Item>>)
  | item_changed(Item)
  | item_removed(Name)

fn Notice.size(self) -> Int {
  match self {
    :available(from, status) | :still_available(from, status) => from.size() + status.payload.size()
    :unavailable(from, payload) => from.size() + payload.size()
    :absent(owner, record) => Text(owner).size + record.words.size
    :last_seen(_, owner, answer) => Text(owner).size
      + if answer is :absent(_, record) { record.words.size } else { 0 }
    :subscription(from, _, payload) => Text(from).size + payload.size()
    :roster(_, items) => items.sum(item => item.size())
    :item_changed(item) => item.size()
    :item_removed(name) => Text(name).size
  }
}

// Nothing more is queued once it's closed, which it is if the device falls too far behind or its
// connection ends.
data Backlog { count: Int = 0, size: Int = 0, is_closed: Bool = false }

pub type Outboxes {
  backlogs: store.Table<(Name, Resource), Backlog, store.Unsaved> = store.Table(),
  pub readonly notices: store.Table<(Name, Resource, Int), Notice, store.Unsaved> = store.Table(),
}

pub Outboxes is store.Tables

pub fn Outboxes.new() -> Outboxes { Outboxes {} }

// Whether each notice that's been added since `before` is one that its device is allowed.
pub spec fn Outboxes.gained_only(
  self,
  before: Outboxes,
  allows: fn(Device, Notice) -> Bool,
) -> Bool {
  every key: (Name, Resource, Int) {
    if @notices.row(key) is some(notice) {
      identical(before.notices.row(key), some(notice))
        or allows(Device { name: key.0, resource: key.1 }, notice)
    }
  }
}

// The position that a device's next notice will take.
spec fn Outboxes.end(self, device: Device) -> Int { @backlog(device).count }

pub spec fn Outboxes.is_closed(self, device: Device) -> Bool { @backlog(device).is_closed }

spec fn Outboxes.backlog(self, device: Device) -> Backlog {
  @backlogs.row((device.name, device.resource)) else Backlog {}
}

// Whether the notice has been put behind all that the device had `before`, unless its outbox is
// closed.
pub spec fn Outboxes.delivered(self, before: Outboxes, to: Device, notice: Notice) -> Bool {
  @is_closed(to) or any at in before.end(to)..@end(to) {
    identical(@notices.row((to.name, to.resource, at)), some(notice))
  }
}

// Whether this device's queue still has all that it had `before`, in the same places.
pub spec fn Outboxes.kept(self, before: Outboxes, device: Device) -> Bool {
  @end(device) >= before.end(device)
    and (@is_closed(device) or not before.is_closed(device))
    and every at: Int {
      at >= before.end(device)
        or identical(
          @notices.row((device.name, device.resource, at)),
          before.notices.row((device.name, device.resource, at)),
        )
    }
}

pub spec fn Outboxes.kept_all(self, before: Outboxes) -> Bool {
  every device: Device { @kept(before, device) }
}

pub spec fn Outboxes.kept_all_but(self, before: Outboxes, device: Device) -> Bool {
  every other: Device { other == device or @kept(before, other) }
}

// Whether the list has each notice in this device's queue, and no other.
pub spec fn Outboxes.holds_just(self, device: Device, list: [Notice]) -> Bool {
  (every notice in list {
    any key: (Name, Resource, Int) {
      is_for(key, device) and identical(@notices.row(key), some(notice))
    }
  })
    and every key: (Name, Resource, Int) {
      if is_for(key, device) and @notices.row(key) is some(notice) {
        any listed in list { identical(listed, notice) }
      }
    }
}

spec fn is_for(key: (Name, Resource, Int), device: Device) -> Bool {
  key.0 == device.name and key.1 == device.resource
}

// A connection sleeps until this is true.
pub fn Outboxes.has_notices(self, device: Device) -> Bool {
  claim if @end(device) > 0 or @is_closed(device) { result }

  @backlogs.has(device.key())
}

pub fn Outboxes.post(edit self, to: Device, notice: Notice) {
  @add(to, notice, notice_overhead + to.size() + notice.size())
}

// Posts what the device itself has asked for, which may be more than the limit. That's safe because
// its connection empties the outbox before it reads another request.
pub fn Outboxes.reply(edit self, to: Device, notice: Notice) { @add(to, notice, 0) }

fn Outboxes.add(edit self, to: Device, notice: Notice, size: Int) {
  claim @gained_only(old self, (device, added) => device == to and identical(added, notice))
  claim @kept_all(old self)
  claim @delivered(old self, to, notice) and @has_notices(to)

  backlog = @backlogs.get(to.key()) else Backlog {}
  if backlog.is_closed { return }
  @notices.put((to.name, to.resource, backlog.count), notice)
  total = backlog.size + size
  @backlogs.put(to.key(), Backlog {
    count: backlog.count + 1,
    size: total,
    is_closed: total > max_backlog,
  })
}

// Returns none if the outbox is closed, since notices may have been dropped.
pub fn Outboxes.take_notices(edit self, device: Device) -> List<Notice>? {
  claim (result is none) == (old self).is_closed(device)
  claim if result is some(taken) { (old self).holds_just(device, taken) }
  claim @kept_all_but(old self, device) and @gained_only(old self, (_, _) => false)

  if @backlogs.get(device.key()) is some(backlog) and backlog.is_closed { return none }
  notices = @queue(device)
  @clear(device)
  notices
}

fn Outboxes.queue(self, device: Device) -> List<Notice> {
  claim @holds_just(device, result)

  @notices.all().under(device.key()).values()
}

// Drops what the device has yet to be sent, and all that's posted to it until it's cleared.
pub fn Outboxes.close(edit self, device: Device) {
  @clear(device)
  @backlogs.put(device.key(), Backlog { is_closed: true })
}

pub fn Outboxes.clear(edit self, device: Device) {
  claim @kept_all_but(old self, device)
  claim @gained_only(old self, (_, _) => false)
  claim every at: Int { @notices.row((device.name, device.resource, at)) is none }

  @backlogs.remove(device.key())
  _ = @notices.remove_range(:under(device.key()))
}
