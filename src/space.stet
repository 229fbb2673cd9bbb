// Whether the store has room for records. A write that doesn't fit makes the store refuse every
// change for a moment, so after one, records aren't saved for a while.

const pause = 1s

pub shared port Space = Gauge { is_paused, note_full }

pub type Gauge { last_full: MonotonicTime? = none }

pub fn Gauge.new() -> Gauge { Gauge {} }

pub fn Gauge.is_paused(self, now: MonotonicTime) -> Bool {
  @last_full is some(at) and now - at < pause
}

pub fn Gauge.note_full(edit self, now: MonotonicTime) { @last_full = now }
