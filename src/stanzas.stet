// Writes the stanzas that the server sends.
import time { Timestamp }
import ./elements { Element, escape, write_attribute }
import ./jid { bare_address, Device }
import ./last_seen { Answer }
import ./outboxes { Notice }
import ./payload { no_payload, Payload }
import ./rosters { Item }
import ./stanza_error { StanzaError }
import ./stream { bind_namespace, delay_namespace, last_namespace, roster_namespace }

const query_end = "</query></iq>"

// Passes the stanza to `emit` in pieces, since a whole roster can take tens of megabytes. `number`
// is different for each notice on a connection.
pub fn write_notice<E>(notice: Notice, number: Int, to: Device, domain: Str, emit: fn(Str) fails E)
    fails E {
  recipient = to.address(domain)
  match notice {
    :available(from, status) =>
      emit(write_presence(from.address(domain), recipient, none, status.payload))
    :still_available(from, status) => {
      stamp = write_stamp(status.sent_at, domain)
      emit(write_presence(from.address(domain), recipient, none, status.payload, stamp))
    }
    :unavailable(from, payload) =>
      emit(write_presence(from.address(domain), recipient, "unavailable", payload))
    :absent(owner, record) => {
      status = if record.words == "" { Text() } else { "<status>{escape(record.words)}</status>" }
      added = status + write_stamp(record.left_at, domain)
      emit(
        write_presence(bare_address(owner, domain), recipient, "unavailable", no_payload(), added)
      )
    }
    :last_seen(id, owner, answer) =>
      emit(write_answer(id, bare_address(owner, domain), recipient, answer))
    :subscription(from, verb, payload) => {
      sender = bare_address(from, domain)
      emit(
        write_presence(sender, bare_address(to.name, domain), verb.name, payload.without_delays())
      )
    }
    :roster(id, items) => {
      emit(write_query_start("result", id, recipient))
      for item in items { emit(write_item(item, domain)) }
      emit(query_end)
    }
    :item_changed(item) => emit(write_push(number, recipient, write_item(item, domain)))
    :item_removed(name) => {
      item = "<item{write_attribute("jid", bare_address(name, domain))} subscription='remove'/>"
      emit(write_push(number, recipient, item))
    }
  }
}

fn write_push(number: Int, to: Str, item: Str) -> Text {
  write_query_start("set", "push{number}", to) + item + query_end
}

fn write_query_start(kind: Str, id: Str, to: Str) -> Text {
  "<iq type='{kind}'{write_attribute("id", id)}{write_attribute("to", to)}>"
    + "<query xmlns='{roster_namespace}'>"
}

fn write_item(item: Item, domain: Str) -> Text {
  start = "<item"
    + write_attribute("jid", bare_address(item.name, domain))
    + write_attribute("name", item.contact.nickname)
    + write_attribute(
      "subscription",
      subscription_word(item.holder_watching is :approved, item.sees_holder),
    )
    + if item.holder_watching is :requested { " ask='subscribe'" } else { "" }
  groups = item.contact.groups.map(group => "<group>{escape(group)}</group>").join("")
  if groups == "" { "{start}/>" } else { "{start}>{groups}</item>" }
}

table subscription_word(holder_sees: Bool, sees_holder: Bool) -> Str {
  false | false => "none"
  true  | false => "to"
  false | true  => "from"
  true  | true  => "both"
}

fn write_presence(from: Str, to: Str, kind: Str?, payload: Payload, added: Str = "") -> Text {
  start = "<presence"
    + write_attribute("from", from)
    + write_attribute("to", to)
    + write_attribute("type", kind)
    + payload.attributes
  if payload.children == "" and added == "" { return "{start}/>" }
  "{start}>{payload.children}{added}</presence>"
}

fn write_stamp(at: Moment, domain: Str) -> Text {
  stamp = Timestamp.of(at.round_down(1s))
  "<delay xmlns='{delay_namespace}'{write_attribute("from", domain)} stamp='{stamp}'/>"
}

fn write_answer(id: Str, from: Str, to: Str, answer: Answer) -> Text {
  (kind, child) = match answer {
    :forbidden => ("error", StanzaError.forbidden.write())
    :available => ("result", write_last(0, ""))
    :absent(seconds, record) => ("result", write_last(seconds, record.words))
    :unknown => ("error", StanzaError.item_not_found.write())
  }

  addresses = write_attribute("from", from) + write_attribute("to", to)
  "<iq type='{kind}'{write_attribute("id", id)}{addresses}>{child}</iq>"
}

fn write_last(seconds: Int, words: Str) -> Text {
  start = "<query xmlns='{last_namespace}' seconds='{seconds}'"
  if words == "" { "{start}/>" } else { "{start}>{escape(words)}</query>" }
}

pub fn write_bound(request: Element, device: Device, domain: Str) -> Text {
  bind = "<bind xmlns='{bind_namespace}'><jid>{escape(device.address(domain))}</jid></bind>"
  "<iq type='result'{write_attribute("id", request.attribute("id"))}>{bind}</iq>"
}

pub fn write_done(request: Element) -> Text {
  "<iq type='result'{write_attribute("id", request.attribute("id"))}/>"
}

pub fn write_refusal(request: Element, error: StanzaError) -> Text {
  id = write_attribute("id", request.attribute("id"))
  from = write_attribute("from", request.attribute("to"))
  "<{request.name} type='error'{id}{from}>{error.write()}</{request.name}>"
}
