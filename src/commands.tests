// Compares the server with a plain model of SPEC.md. Each device works out what it can see from
// just the notices that it's sent, and after every step that has to be what the model says is true.
import ./devices { SessionId }
import ./elements { Element }
import ./jid { Device, Name, Resource }
import ./outboxes { Notice }
import ./payload { no_payload, Payload }
import ./rosters { Contact, Item, Verb }

type Person = ann | bob | cy
type Gadget = phone | laptop

// There are few of these, so that they often repeat. The last two are the same once they're cut.
type Words = blank | soon | later | long | longer

type Action =
  | reconnect
  | drop
  | announce(u8)
  | sign_off(Words?)
  | visit(Words)  // All of a volunteer's devices arrive and sign off, which leaves a record.
  | ask(Person)
  | fetch_roster
  | send(Verb, Person)
  | watch(Person)  // A request and its approval, which random steps seldom pair up.
  | add(Person)
  | remove(Person)

data Step { person: Person, gadget: Gadget, action: Action, room: Room = :ample }

// What a roster says of a contact: whether its holder has asked, sees them and is seen by them.
type Line = (Bool, Bool, Bool)

// One connected device: its own status, and what it has been told.
data Screen {
  session: Int,
  status: (Text, Moment)? = none,
  statuses: Map<Device, (Text, Moment)> = Map(),
  askers: Set<Name> = Set(),
  roster: Map<Name, Line>? = none,

  // What it has yet to be sent in this step.
  records_due: Map<Name, (Moment, Text)> = Map(),
  answer_due: Text? = none,
}

// `viewers` had approval when the volunteer left, and have kept it.
data Departure { at: Moment, words: Text, viewers: Set<Name> }

// A pair is (watcher, owner), or in `listed`, (holder, contact).
data Model {
  screens: Map<Device, Screen> = Map(),
  asked: Set<(Name, Name)> = Set(),
  approved: Set<(Name, Name)> = Set(),
  listed: Set<(Name, Name)> = Set(),
  departures: Map<Name, Departure> = Map(),
  sessions: Int = 0,
  room: Room = :ample,
  now: Moment = Moment.epoch(),
}

fn Person.id(self) -> Name { Name(@name) }

fn Words.text(self) -> Text {
  match self {
    :blank => ""
    :soon | :later => @name
    :long => "é".repeat(200)
    :longer => "é".repeat(201)
  }
}

fn Words.once_cut(self) -> Text {
  if self is :longer { Words.long.text() } else { @text() }
}

fn Model.client(self, device: Device) -> Client {
  Client { device, session: SessionId("{@screens[device].session}") }
}

fn Model.run(self, edit state: State, client: Client, request: Request) {
  run(edit state, client, request, @now, @room)
}

fn Model.may_see(self, watcher: Name, owner: Name) -> Bool {
  watcher == owner or @approved.has((watcher, owner))
}

fn Model.cancel(edit self, watcher: Name, owner: Name) {
  @asked.swap_remove((watcher, owner))
  @approved.swap_remove((watcher, owner))
  if edit @departures.get(owner) is some(departure) { departure.viewers.swap_remove(watcher) }
}

fn Model.is_available(self, name: Name) -> Bool {
  @screens.any((device, screen) => device.name == name and screen.status is not none)
}

fn Model.end_status(edit self, device: Device, words: Str) {
  if @screens.get(device)?.status is none { return }
  @screens[device].status = none
  if @is_available(device.name) { return }
  viewers = Person.all.map(person => person.id()).filter(name => @may_see(name, device.name))
  @departures[device.name] = Departure { at: @now, words, viewers: Set.of(viewers) }
}

fn Model.change_words(edit self, owner: Name, words: Str) {
  edit departure = @departures.get(owner) else return
  if departure.words == words { return }
  departure.words = words
  for device in @screens.keys() {
    if @screens[device].status is not none and departure.viewers.has(device.name) {
      @screens[device].records_due[owner] = (departure.at, words)
    }
  }
}

fn Model.answer(self, asker: Name, owner: Name) -> Text {
  if not @may_see(asker, owner) { return "forbidden" }
  if @is_available(owner) { return "available" }
  if @departures.get(owner) is some(departure) and departure.viewers.has(asker) {
    return "{max(1, (@now - departure.at).ms() / 1000)} {departure.words}"
  }

  "unknown"
}

fn Model.send(edit self, me: Name, verb: Verb, other: Name) {
  match verb {
    :subscribe => {
      if not @approved.has((me, other)) { @asked.add((me, other)) }
      @listed.add((me, other))
    }
    :subscribed => if @asked.has((other, me)) {
      @asked.swap_remove((other, me))
      @approved.add((other, me))
      @listed.add((me, other))
    }
    :unsubscribe => @cancel(me, other)
    :unsubscribed => @cancel(other, me)
  }
}

fn connect(edit state: State, edit model: Model, device: Device) {
  model.end_status(device, "")
  model.sessions += 1
  model.screens[device] = Screen { session: model.sessions }
  presence.join(edit state, model.client(device), model.now, model.room)
}

fn take_step(edit state: State, edit model: Model, step: Step) {
  model.now += 400ms
  model.room = step.room
  me = step.person.id()
  device = Device { name: me, resource: Resource(step.gadget.name) }
  if not model.screens.has(device) { connect(edit state, edit model, device) }
  client = model.client(device)
  match step.action {
    :reconnect => {
      connect(edit state, edit model, device)
      expect model.run(edit state, client, :available(no_payload())) fails StreamError.conflict
      presence.leave(edit state, client, model.now, model.room)
    }
    :drop => {
      presence.leave(edit state, client, model.now, model.room)
      model.end_status(device, "")
      model.screens.swap_remove(device)
    }
    :announce(n) => {
      status = Element { namespace: "jabber:client", name: "status", children: [:text("{n}")] }
      stanza = Element {
        namespace: "jabber:client",
        name: "presence",
        children: [:element(status)],
      }

      model.run(edit state, client, :available(Frozen.of(Payload.of(stanza))))
      model.departures.swap_remove(me)
      for owner, departure in copy model.departures {
        if model.screens[device].status is none and departure.viewers.has(me) {
          model.screens[device].records_due[owner] = (departure.at, departure.words)
        }
      }

      model.screens[device].status = ("<status>{n}</status>", model.now)
    }
    :sign_off(words) => {
      model.run(edit state, client, :unavailable(no_payload(), words?.text()))
      if model.screens[device].status is none {
        if words is some(changed) { model.change_words(me, changed.once_cut()) }
        return
      }

      model.end_status(device, words?.once_cut() else "")
      _ = state.outboxes.take_notices(device)
      screen = model.screens[device]
      model.screens[device] = Screen { session: screen.session, roster: screen.roster }
    }
    :visit(words) => for gadget in Gadget.all {
      for action in [Action.announce(0), :sign_off(words)] {
        take_step(edit state, edit model, Step { ..step, gadget, action })
        check_screens(edit state, edit model)
      }
    }
    :ask(other) => {
      model.run(edit state, client, :get_last_seen("l", other.id()))
      model.screens[device].answer_due = model.answer(me, other.id())
    }
    :fetch_roster => model.run(edit state, client, :get_roster("r"))
    :send(verb, other) if other != step.person => {
      model.run(edit state, client, :subscription(verb, other.id(), no_payload()))
      model.send(me, verb, other.id())
    }
    :watch(other) => {
      take_step(edit state, edit model, Step { ..step, action: :send(:subscribe, other) })
      check_screens(edit state, edit model)
      take_step(edit state, edit model, Step {
        ..step,
        person: other,
        action: :send(:subscribed, step.person),
      })
    }
    :add(other) if other != step.person => {
      model.run(edit state, client, :set_contact(other.id(), Contact {}))
      model.listed.add((me, other.id()))
    }
    :remove(other) if model.listed.has((me, other.id())) => {
      model.run(edit state, client, :remove_contact(other.id()))
      model.cancel(me, other.id())
      model.cancel(other.id(), me)
      model.listed.swap_remove((me, other.id()))
    }
    :send(verb, _) =>
      expect model.run(edit state, client, :subscription(verb, me, no_payload())) fails _
    :add(_) => expect model.run(edit state, client, :set_contact(me, Contact {})) fails _
    :remove(other) => expect model.run(edit state, client, :remove_contact(other.id())) fails _
  }
}

fn line_of(item: Item) -> Line {
  (item.holder_watching is :requested, item.holder_watching is :approved, item.sees_holder)
}

fn Screen.hear(edit self, notice: Notice, now: Moment) {
  match notice {
    :available(from, status) => @statuses[from] = (status.payload.children, now)
    :still_available(from, status) => {
      expect not @statuses.has(from)
      @statuses[from] = (status.payload.children, status.sent_at)
    }
    :unavailable(from, _) => expect @statuses.swap_remove(from) is not none
    :subscription(from, :subscribe, _) => expect @askers.add(from)
    :subscription(from, :unsubscribe, _) => _ = @askers.swap_remove(from)
    :subscription(_, :subscribed | :unsubscribed, _) => {}
    :absent(owner, record) =>
      expect @records_due.swap_remove(owner) == (record.left_at, record.words)
    :last_seen(_, _, answer) => expect @answer_due.take() == match answer {
      :absent(seconds, record) => "{seconds} {record.words}"
      else => "{answer}"
    }
    :roster(_, items) => @roster = Map.of(items, item => (item.name, line_of(item)))
    :item_changed(item) => {
      edit lines = @roster else panic("a push came before the roster")
      lines[item.name] = line_of(item)
    }
    :item_removed(name) => {
      edit lines = @roster else panic("a push came before the roster")
      expect lines.swap_remove(name) is not none
    }
  }
}

fn check_screens(edit state: State, edit model: Model) {
  for device in model.screens.keys() {
    me = device.name
    var screen = model.screens[device]
    for notice in state.outboxes.take_notices(device) else panic("the outbox overflowed") {
      screen.hear(notice, model.now)
    }

    var visible = Map<Device, (Text, Moment)>()
    for other, theirs in model.screens {
      if screen.status is not none
          and model.may_see(me, other.name)
          and theirs.status is some(status) {
        visible[other] = status
      }
    }

    expect screen.statuses == visible
    expect screen.records_due.is_empty() and screen.answer_due is none

    // An answer from another of the volunteer's devices needn't be announced.
    screen.askers.retain(asker => model.asked.has((asker, me)))
    expect screen.askers.size
      == model.asked.count(pair => screen.status is not none and pair.1 == me)

    if screen.roster is some(lines) {
      expect lines == Map.of(model.listed.filter(pair => pair.0 == me).keys(), ((_, other)) => {
        (other, (model.asked.has((me, other)), model.may_see(me, other), model.may_see(other, me)))
      })
    }

    model.screens[device] = screen
  }
}

test "each device sees exactly what the model says, whatever anyone does" (
  steps: List<Step>,
  is_busy: Bool,
) {
  set_time_limit(120s)
  var state = State {}, model = Model {}, warm_up = List<Step>()
  for person in Person.all {
    for gadget in Gadget.all {
      if is_busy { warm_up.push(Step { person, gadget, action: :announce(0) }) }
      if is_busy { warm_up.push(Step { person, gadget, action: :fetch_roster }) }
    }
  }

  // At the end, everyone asks about everyone.
  var questions = List<Step>()
  for person in Person.all {
    for other in Person.all {
      questions.push(Step { person, gadget: :phone, action: :ask(other) })
    }
  }

  for step in warm_up + steps + questions {
    take_step(edit state, edit model, step)
    check_screens(edit state, edit model)
  }
}
