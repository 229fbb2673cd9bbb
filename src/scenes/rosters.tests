// Reading and editing a roster.
import server/scenarios { power_loss, start }
import ../main { with_server }
import ./steps { arrive, connect, receive, roster, send }
import ./xml {
  done, get_roster, is_refusal, item, push, set_roster, verb, with_attribute, without_ids,
}

with scenarios

test "a roster change is pushed to the devices that asked for the roster, and is saved" {
  with_server(() => {
    for device in ["ann/phone", "ann/laptop", "bob/phone"] { connect(device) }
    for device in ["ann/laptop", "bob/phone"] { expect roster(device) == "" }

    asked =
      "<item jid='Bob@center' name='B &amp; B' subscription='both'><group>&lt;3</group></item>"
    saved =
      "<item jid='bob@center' name='B &amp; B' subscription='none'><group>&lt;3</group></item>"
    expect send("ann/phone", set_roster(asked)) == done
    expect receive("ann/laptop") == push("ann/laptop", saved).replace("'set'", "'set' id='push2'")
    expect receive("bob/phone") == ""

    power_loss()
    start([])
    connect("ann/tablet")
    expect roster("ann/tablet") == saved
  })
}

test "a contact's name and groups are only shown to their holder" {
  with_server(() => {
    for device in ["ann/phone", "bob/desk"] { arrive(device) }
    expect roster("bob/desk") == ""
    note = "<item jid='bob@center' name='Secret'><group>Secret</group></item>"
    _ = send("ann/phone", set_roster(note) + verb("subscribe", "bob"))
    var heard = send("bob/desk", verb("subscribed", "ann") + verb("subscribe", "ann"))
    _ = send("ann/phone", verb("subscribed", "bob") + "<presence/>")
    expect send("ann/phone", get_roster).contains("Secret")
    heard.add(send("bob/desk", get_roster))
    expect heard.contains(item("ann", "both")) and not heard.contains("Secret")
  })
}

test "a contact can be replaced and removed" {
  with_server(() => {
    connect("ann/phone")
    _ = send("ann/phone", set_roster("<item jid='bob@center' name='B'><group>Cooks</group></item>"))
    _ = send("ann/phone", set_roster("<item jid='bob@center' name=''/>"))
    expect roster("ann/phone") == "<item jid='bob@center' subscription='none'/>"

    removal = "<item jid='bob@center' subscription='remove'/>"
    expect without_ids(send("ann/phone", set_roster(removal))) == done + push("ann/phone", removal)
    expect roster("ann/phone") == ""
  })
}

test "a bad roster request is refused, and changes nothing" {
  bob = "<item jid='bob@center'"
  with_server(() => {
    connect("ann/phone")
    for (stanza, condition) in [
      (set_roster(""), "bad-request"),
      (set_roster("<item/>"), "bad-request"),
      (set_roster("{bob}/>{bob}/>"), "bad-request"),
      (set_roster("<item jid='bob@center/phone'/>"), "bad-request"),
      (set_roster("{bob}><group>a</group><group>a</group></item>"), "bad-request"),
      (set_roster("{bob}><group/></item>"), "not-acceptable"),
      (
        set_roster("{bob}>{List.filled_by(17, i => "<group>{i}</group>").join("")}</item>"),
        "not-acceptable",
      ),
      (set_roster("{bob} name='{"b".repeat(257)}'/>"), "not-acceptable"),
      (set_roster("{bob} subscription='remove'/>"), "item-not-found"),
      (set_roster("<item jid='b b@center'/>"), "jid-malformed"),
      (set_roster("<item jid='b=\u{338}@center'/>"), "jid-malformed"),
      (set_roster("<item jid='bob@elsewhere'/>"), "remote-server-not-found"),
      (set_roster("<item jid='ann@center'/>"), "not-allowed"),
      (with_attribute(set_roster("{bob}/>"), "to='cy@center'"), "forbidden"),
      (with_attribute(get_roster, "to='cy@center'"), "forbidden"),
      (get_roster.replace(" id='r'", ""), "bad-request"),
      (Text("<iq type='get' id='r'/>"), "bad-request"),
      (get_roster.replace("roster", "version"), "service-unavailable"),
    ] {
      expect is_refusal(send("ann/phone", stanza), condition)
    }

    expect roster("ann/phone") == ""
  })
}
