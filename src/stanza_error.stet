// Why one stanza is refused (RFC 6120, section 8.3). The stream stays open.

// `advice` is the error's `type`, which tells the client whether to try again.
pub table StanzaError     | advice: Str {
  bad_request             | "modify"
  feature_not_implemented | "cancel"
  forbidden               | "auth"
  internal_server_error   | "wait"
  item_not_found          | "cancel"
  jid_malformed           | "modify"
  not_acceptable          | "modify"
  not_allowed             | "cancel"
  remote_server_not_found | "cancel"
  resource_constraint     | "wait"
  service_unavailable     | "cancel"
}

pub fn StanzaError.write(self) -> Text {
  condition = "<{@name.replace("_", "-")} xmlns='urn:ietf:params:xml:ns:xmpp-stanzas'/>"
  "<error type='{@advice}'>{condition}</error>"
}
