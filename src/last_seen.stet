// When each absent volunteer left, and which of their watchers may be told.
//
// Each owner's approvals are numbered in order, and a record has the latest number. So leaving
// writes one row, however many watchers there are, and a later approval is never taken for an
// earlier one.
import server/store
import ./jid { Name }
import ./room { Room }

const max_words = 200  // in code points

pub data Record { left_at: Moment, words: Text, last_approval: Int }

// What someone who asks about a volunteer is told (XEP-0012).
pub type Answer = forbidden | available | absent(seconds: Int, record: Frozen<Record>) | unknown

pub type LastSeen {
  pub readonly saved: store.Table<Name, Frozen<Record>> = store.Table(),

  // What there was no room to save. A row here overrides the saved one until a restart.
  pub readonly unsaved: store.Table<Name, Frozen<Record>?, store.Unsaved> = store.Table(),

  // Only the rosters say who is approved, and this just says in what order. The key is the owner,
  // and then the watcher. An approval that's older than this table has no row.
  pub readonly approval_numbers: store.Table<(Name, Name), Int> = store.Table(),
  pub readonly last_approvals: store.Table<Name, Int> = store.Table(),
}

pub LastSeen is store.Tables { approval_numbers as "approvals" }

pub fn LastSeen.new() -> LastSeen { LastSeen {} }

// No record or approval has a number that has yet to be given, and nobody approves themselves.
pub spec fn LastSeen.is_valid(self) -> Bool {
  every owner: Name, watcher: Name {
    last = @last_approvals.row(owner) else 0
    (if @saved.row(owner) is some(record) { record.last_approval <= last })
      and (if @unsaved.row(owner) is some(some(record)) { record.last_approval <= last })
      and if @approval_numbers.row((owner, watcher)) is some(number) {
        number <= last and watcher != owner
      }
  }
}

// Whether the viewer was approved after the owner's record was made. Whether they're approved now
// is for the rosters to say.
pub fn LastSeen.is_late(self, viewer: Name, owner: Name, record: Record) -> Bool {
  @approval_numbers.get((owner, viewer)) is some(number) and number > record.last_approval
}

pub fn LastSeen.current(self, owner: Name) -> Frozen<Record>? {
  if @unsaved.get(owner) is some(newer) { newer } else { @saved.get(owner) }
}

pub fn LastSeen.record(edit self, owner: Name, words: Str, now: Moment, room: Room) {
  record = Record {
    left_at: now,
    words: words.first_chars(max_words),
    last_approval: @last_approval(owner),
  }

  @set(owner, Frozen.of(record), room)
}

// Returns the owner's record with these words, unless she has none or it has them already. It keeps
// its time and its number, and so its viewers.
pub fn LastSeen.reworded(self, owner: Name, text: Str) -> Record? {
  record = try @current(owner)
  words = text.first_chars(max_words)
  if words == record.words { none } else { Record { ..record, words } }
}

// Returns the changed record. If there's nothing to change, it returns none and writes nothing.
pub fn LastSeen.change_words(edit self, owner: Name, text: Str, room: Room) -> Frozen<Record>? {
  claim result is not none or identical(self, old self)

  record = Frozen.of(try @reworded(owner, text))
  @set(owner, record, room)
  record
}

// Saves a record that's only in memory, if there's now room for it.
pub fn LastSeen.save_if_unsaved(edit self, owner: Name, room: Room) {
  if room is :ample and @unsaved.get(owner) is some(some(record)) { @set(owner, record, room) }
}

pub fn LastSeen.discard(edit self, owner: Name, room: Room) { @set(owner, none, room) }

fn LastSeen.set(edit self, owner: Name, record: Frozen<Record>?, room: Room) {
  if room is not :ample { return @unsaved.put(owner, record) }
  @unsaved.remove(owner)
  if record is some(made) { @saved.put(owner, made) } else { @saved.remove(owner) }
}

pub fn LastSeen.number_approval(edit self, owner: Name, watcher: Name) {
  number = @last_approval(owner) + 1
  @last_approvals.put(owner, number)
  @approval_numbers.put((owner, watcher), number)
}

fn LastSeen.last_approval(self, owner: Name) -> Int { @last_approvals.get(owner) else 0 }

pub fn LastSeen.forget_approval(edit self, owner: Name, watcher: Name) {
  @approval_numbers.remove((owner, watcher))
}
