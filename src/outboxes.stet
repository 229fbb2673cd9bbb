// What each device has yet to be sent. A notice is posted in the change that causes it, so every
// device hears of events in the order that they happened, and a slow one delays nobody else.
import server/store
import ./jid { Device, Name, Resource }
import ./payload { Payload }
import ./rosters { Item, Verb }

// A device that falls more bytes behind than this is disconnected.
const max_backlog = 16 << 20
const notice_overhead = 256

pub type Notice =
  | available(from: Device, payload: Frozen<Payload>)
  | unavailable(from: Device, payload: Frozen<Payload>)
  | subscription(from: Name, verb: Verb, payload: Frozen<Payload>)
  | roster(request_id: Text, items: List<Item>)
  | item_changed(Item)
  | item_removed(Name)

fn Notice.size(self) -> Int {
  match self {
    :available(from, payload) | :unavailable(from, payload) => from.size() + payload.size()
    :subscription(from, _, payload) => Text(from).size + payload.size()
    :roster(_, items) => items.sum(item => item.size())
    :item_changed(item) => item.size()
    :item_removed(name) => Text(name).size
  }
}

data Backlog { count: Int = 0, size: Int = 0 }

pub type Outboxes {
  backlogs: store.Table<(Name, Resource), Backlog, store.Unsaved> = store.Table(),
  pub readonly notices: store.Table<(Name, Resource, Int), Notice, store.Unsaved> = store.Table(),
}

pub Outboxes is store.Tables

pub fn Outboxes.new() -> Outboxes { Outboxes {} }

// Whether each notice that's been added since `before` is one that its device is allowed.
pub spec fn Outboxes.gained_only(
  self,
  before: Outboxes,
  allows: fn(Device, Notice) -> Bool,
) -> Bool {
  every key: (Name, Resource, Int) {
    if @notices.row(key) is some(notice) {
      identical(before.notices.row(key), some(notice))
        or allows(Device { name: key.0, resource: key.1 }, notice)
    }
  }
}

pub fn Outboxes.has_notices(self, device: Device) -> Bool { @backlogs.has(device.key()) }

pub fn Outboxes.post(edit self, to: Device, notice: Notice) {
  @add(to, notice, notice_overhead + to.size() + notice.size())
}

// Posts what the device itself has asked for, which may be more than the limit. That's safe because
// its connection empties the outbox before it reads another request.
pub fn Outboxes.reply(edit self, to: Device, notice: Notice) { @add(to, notice, 0) }

fn Outboxes.add(edit self, to: Device, notice: Notice, size: Int) {
  claim @gained_only(old self, (device, added) => device == to and identical(added, notice))

  backlog = @backlogs.get(to.key()) else Backlog {}
  if backlog.size > max_backlog { return }
  @notices.put((to.name, to.resource, backlog.count), notice)
  @backlogs.put(to.key(), Backlog { count: backlog.count + 1, size: backlog.size + size })
}

// Returns none if the device has fallen so far behind that notices may have been dropped.
pub fn Outboxes.take_notices(edit self, device: Device) -> List<Notice>? {
  if @backlogs.get(device.key()) is some(backlog) and backlog.size > max_backlog { return none }
  notices = @notices.all().under(device.key()).values()
  @clear(device)
  notices
}

pub fn Outboxes.clear(edit self, device: Device) {
  @backlogs.remove(device.key())
  _ = @notices.remove_range(:under(device.key()))
}
