// How much room the store has. Unless it's ample, records change only in memory.
import server/config

// A write that doesn't fit makes the store refuse every change for a moment. So after one, the disk
// counts as full for this long, and no record is written to it.
const full_disk_pause = 1s

// Memory is short from 70% of its limit, a little before the store would refuse anything. If both
// are short, it's memory that counts.
pub type Room = ample | short_of_disk | short_of_memory

pub fn measure_room() -> Room {
  if not config.has_memory_for_growth() { return :short_of_memory }
  if FullDisk.is_recent(Clock.monotonic()) { :short_of_disk } else { :ample }
}

pub shared port FullDisk = LastFullDisk { note, is_recent }

pub type LastFullDisk { at: MonotonicTime? = none }

pub fn LastFullDisk.new() -> LastFullDisk { LastFullDisk {} }

pub fn LastFullDisk.note(edit self, now: MonotonicTime) { @at = now }

pub fn LastFullDisk.is_recent(self, now: MonotonicTime) -> Bool {
  @at is some(at) and now - at < full_disk_pause
}
