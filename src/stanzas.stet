// Writes the stanzas that the server sends.
import ./elements { Element, escape, write_attribute }
import ./jid { Device }
import ./outboxes { Notice }
import ./payload { Payload }
import ./stanza_error { StanzaError }
import ./stream { bind_namespace }

pub fn write_notice(notice: Notice, to: Device, domain: Str) -> Text {
  recipient = to.address(domain)
  match notice {
    :available(from, payload) => write_presence(from.address(domain), recipient, none, payload)
    :unavailable(from, payload) =>
      write_presence(from.address(domain), recipient, "unavailable", payload)
  }
}

fn write_presence(from: Str, to: Str, kind: Str?, payload: Payload) -> Text {
  start = "<presence"
    + write_attribute("from", from)
    + write_attribute("to", to)
    + write_attribute("type", kind)
    + payload.attributes
  if payload.children == "" { "{start}/>" } else { "{start}>{payload.children}</presence>" }
}

pub fn write_bound(request: Element, device: Device, domain: Str) -> Text {
  bind = "<bind xmlns='{bind_namespace}'><jid>{escape(device.address(domain))}</jid></bind>"
  "<iq type='result'{write_attribute("id", request.attribute("id"))}>{bind}</iq>"
}

pub fn write_refusal(request: Element, error: StanzaError) -> Text {
  id = write_attribute("id", request.attribute("id"))
  from = write_attribute("from", request.attribute("to"))
  "<{request.name} type='error'{id}{from}>{error.write()}</{request.name}>"
}
