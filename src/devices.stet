// The devices that are connected. None of this is saved, so after a restart everyone is offline.
import server/store
import ./jid { Device, Name, Resource }
import ./stanza_error { StanzaError }

const max_devices_each = 16

// Tells a connection from an earlier one that had the same resource.
pub type SessionId = distinct Text

// A connection that has bound a resource.
pub data Client { device: Device, session: SessionId }

pub data Session { id: SessionId }

pub type Devices {
  pub readonly sessions: store.Table<(Name, Resource), Session, store.Unsaved> = store.Table(),
}

pub Devices is store.Tables

pub fn Devices.new() -> Devices { Devices {} }

// This is false once the client has left, or a newer connection has taken its resource.
pub fn Devices.has(self, client: Client) -> Bool {
  @sessions.get(client.device.key())?.id == client.session
}

// Replaces any session that has the same resource.
pub fn Devices.add(edit self, client: Client) {
  is_full = @sessions.count_under(client.device.name) >= max_devices_each
  if is_full and not @sessions.has(client.device.key()) { fail StanzaError.resource_constraint }
  @sessions.put(client.device.key(), Session { id: client.session })
}

pub fn Devices.remove(edit self, device: Device) { @sessions.remove(device.key()) }
