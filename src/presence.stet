// Devices coming and going.
import ./devices { Client }
import ./state { State }

// A phone that has lost its link comes back under the same resource, so the newer connection wins.
pub fn join(edit state: State, client: Client) { state.devices.add(client) }

pub fn leave(edit state: State, client: Client) {
  if state.devices.has(client) { state.devices.remove(client.device) }
}
