// Carries out a client's request. Nothing here waits, and a request that fails changes nothing,
// because the store discards its edits.
import ./contacts
import ./devices { Client }
import ./presence
import ./requests { Request }
import ./state { State }
import ./stream { StreamError }
import ./subscriptions

pub fn run(edit state: State, client: Client, request: Request) {
  // A connection that has just been replaced mustn't speak for its successor.
  if not state.devices.has(client) { fail StreamError.conflict }

  device = client.device
  match request {
    :available(status) => presence.set_status(edit state, device, status)
    :unavailable(last_words) => presence.go_unavailable(edit state, device, last_words)
    :subscription(verb, other, payload) =>
      subscriptions.handle(edit state, device, verb, other, payload)
    :get_roster(id) => contacts.send_roster(edit state, device, id)
    :set_contact(name, contact) => contacts.set(edit state, device.name, name, contact)
    :remove_contact(name) => subscriptions.remove_contact(edit state, device.name, name)
  }
}
