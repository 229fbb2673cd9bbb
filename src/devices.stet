// The devices that are connected. None of this is saved, so after a restart everyone is offline.
import server/store
import ./jid { Device, Name, Resource }
import ./payload { Payload }
import ./stanza_error { StanzaError }

const max_devices_each = 16

// A session is one connection's stay. This tells it from an earlier one that had the same resource.
pub type SessionId = distinct Text

// A connection that has bound a resource.
pub data Client { device: Device, session: SessionId }

pub data Status { payload: Frozen<Payload>, sent_at: Moment }

// A device is available while it has a status, and follows the roster once it has asked for it.
pub data DeviceState { session: SessionId, status: Status? = none, follows_roster: Bool = false }

pub type Devices {
  pub readonly connected: store.Table<(Name, Resource), DeviceState, store.Unsaved> = store.Table(),
}

pub Devices is store.Tables

pub fn Devices.new() -> Devices { Devices {} }

// Whether every device but this one is just as it was `before`.
pub spec fn Devices.differs_only_at(self, before: Devices, device: Device) -> Bool {
  every key: (Name, Resource) {
    key == (device.name, device.resource)
      or identical(@connected.row(key), before.connected.row(key))
  }
}

pub spec fn Devices.status_of(self, device: Device) -> Status? {
  if @connected.row((device.name, device.resource)) is some(row) { row.status } else { none }
}

// This is false once the client has left, or a newer connection has taken its resource.
pub fn Devices.has(self, client: Client) -> Bool {
  claim result
    == (@connected.row((client.device.name, client.device.resource)) is some(row)
      and row.session == client.session)

  @connected.get(client.device.key())?.session == client.session
}

pub fn Devices.is_available(self, device: Device) -> Bool {
  @connected.get(device.key()) is some(row) and row.status is not none
}

pub fn Devices.has_available(self, name: Name) -> Bool {
  claim result == any device: Device { device.name == name and @status_of(device) is not none }

  for row in @connected.all().under(name) {
    if row.value().status is not none {
      prove @status_of(Device { name, resource: row.key().1 }) is not none
      return true
    }
  }

  false
}

// Returns each of a volunteer's available devices, with its status.
pub fn Devices.available(self, name: Name) -> List<(Device, Status)> {
  claim every found in result {
    found.0.name == name and identical(@status_of(found.0), some(found.1))
  }

  claim every device: Device {
    if device.name == name and @status_of(device) is some(status) {
      any found in result { found.0 == device and identical(found.1, status) }
    }
  }

  @rows_of(name)
    .filter_map(((key, row)) => { some((Device { name, resource: key.1 }, try row.status)) })
}

pub fn Devices.matching(self, name: Name, accepts: fn(DeviceState) -> Bool) -> List<Device> {
  claim every device in result { device.name == name }

  @rows_of(name).filter_map(((key, row)) => {
    if accepts(row) { some(Device { name, resource: key.1 }) } else { none }
  })
}

fn Devices.rows_of(self, name: Name) -> List<((Name, Resource), DeviceState)> {
  claim every (key, row) in result { key.0 == name and identical(@connected.row(key), some(row)) }

  claim every key: (Name, Resource) {
    if key.0 == name and @connected.row(key) is not none {
      any found in result { found.0 == key }
    }
  }

  @connected.all().under(name).to_list()
}

pub fn Devices.add(edit self, client: Client) {
  if @connected.count_under(client.device.name) >= max_devices_each {
    fail StanzaError.resource_constraint
  }

  @connected.put(client.device.key(), DeviceState { session: client.session })
}

pub fn Devices.remove(edit self, device: Device) { @connected.remove(device.key()) }

pub fn Devices.set_status(edit self, device: Device, status: Status?) {
  is_connected = @connected.update(device.key(), row => { row.status = status })
  if not is_connected { panic("only a connected device has a status") }
}

pub fn Devices.follow_roster(edit self, device: Device) {
  is_connected = @connected.update(device.key(), row => { row.follows_roster = true })
  if not is_connected { panic("only a connected device asks for its roster") }
}
