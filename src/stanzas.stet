// Writes the stanzas that the server sends.
import ./elements { Element, escape, write_attribute }
import ./jid { Device }
import ./stanza_error { StanzaError }
import ./stream { bind_namespace }

pub fn write_bound(request: Element, device: Device, domain: Str) -> Text {
  bind = "<bind xmlns='{bind_namespace}'><jid>{escape(device.address(domain))}</jid></bind>"
  "<iq type='result'{write_attribute("id", request.attribute("id"))}>{bind}</iq>"
}

pub fn write_refusal(request: Element, error: StanzaError) -> Text {
  id = write_attribute("id", request.attribute("id"))
  from = write_attribute("from", request.attribute("to"))
  "<{request.name} type='error'{id}{from}>{error.write()}</{request.name}>"
}
