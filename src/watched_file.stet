// Follows one control file from a save to its tick. It uses no files and no clock, so the control
// folder tells it what happens, in the order of the sections below:
//
// 1. Linux reports a write or a close, which makes a save pending.
// 2. A *look* reads the file as it is, finished or not, to find the changes that weren't reported.
// 3. A tick reads a pending save once it's finished, and uses it unless another has begun by then.
// 4. Otherwise the tick passes over it, and may log that it's waiting.
must not panic

import io
import ./waiting { Wait }

pub type Contents = read(List<u8>) | unreadable(io.Error)

pub type WatchedFile {
  pending: Pending,
  last_write: Write,
  // What the file held at the last look that could read it, which may have been half of a save.
  bytes: List<u8>,
  seen: Seen,
  // The file's size, time and identity at the last look.
  stat: io.Stat?,
  // What it held when it was last applied or rejected.
  last_used: Contents?,
  wait: Wait,
}

// A save that no tick has read yet, by how it was noticed.
type Pending = nothing | reported | unreported(found_at: MonotonicTime)

// What the last look or read found. It's usually the file's `bytes`, which aren't kept twice.
type Seen = those_bytes | other(Contents) | lease

// What's known of the last write that Linux reported. Half of a save and `touch -cm` are both a
// write with no close, so only the bytes can tell them apart.
type Write =
  | closed
  // No look has read the bytes since. While none can, the stat that the write left shows whether
  // something else has changed the file.
  | unchecked(left: io.Stat?, was_half_saved: Bool)
  // The bytes are as a write with no close left them.
  | half_save
  // It changed no bytes, or something else has changed them since.
  | harmless

// With nothing else to go by, a save counts as over once the file has been still for this long.
const settling_time = 1s

// A file counts as saved at first, so the first tick reads it.
pub fn WatchedFile.new(now: MonotonicTime) -> WatchedFile {
  var file = WatchedFile {
    pending: :nothing,
    last_write: :closed,
    bytes: [],
    seen: :those_bytes,
    stat: none,
    last_used: none,
    wait: :idle,
  }

  file.note_close(now)
  file
}

// ---- 1. What Linux reports

pub fn WatchedFile.note_write(edit self, now: MonotonicTime) {
  // A write is reported just after it's made, so it may be the cause of a change that's pending.
  follows_change = @is_pending() and not @awaits_close()
  @last_write = :unchecked(none, follows_change or @last_write.is_half_saved())
  @note_save(:reported, now)
}

// Notes a close, or another event that ends a save, such as a rename.
pub fn WatchedFile.note_close(edit self, now: MonotonicTime) {
  @last_write = :closed
  @note_save(:reported, now)
}

fn WatchedFile.note_save(edit self, pending: Pending, now: MonotonicTime) {
  @pending = pending
  @wait.note_save(@is_reported_closed(), now)
}

pub fn WatchedFile.is_pending(self) -> Bool { @pending is not :nothing }

pub fn WatchedFile.awaits_close(self) -> Bool {
  @pending is :reported and @last_write is not :closed
}

fn WatchedFile.is_reported_closed(self) -> Bool { @pending is :reported and @last_write is :closed }

// ---- 2. What a look finds

pub fn WatchedFile.note_look(
  edit self,
  stat: io.Stat?,
  take contents: Contents,
  now: MonotonicTime,
) {
  @note_stat(stat)
  is_change = not @was_seen_with(contents)
  match take contents {
    :read(bytes) => {
      // There may be 10 MB of them, so they're compared only once if they can be.
      are_new = if @seen is :those_bytes { is_change } else { bytes != @bytes }
      if are_new { @bytes = bytes }
      @last_write.note_bytes(are_new)
      @seen = :those_bytes
    }
    :unreadable(error) => @seen = :other(:unreadable(error))
  }

  if is_change { @note_change(now) }
}

// Notes a look that another program's lease kept from the bytes. That's no change by itself.
pub fn WatchedFile.note_lease(edit self, stat: io.Stat?, now: MonotonicTime) {
  if stat == @stat { return }
  @note_stat(stat)
  if @seen is :lease { return }
  @seen = :lease
  @note_change(now)
}

fn WatchedFile.note_stat(edit self, stat: io.Stat?) {
  @stat = stat
  if stat is some(found) { @last_write.note_stat(found) }
}

// A change is an unreported save, unless a close or half of a reported save explains it.
fn WatchedFile.note_change(edit self, now: MonotonicTime) {
  if @is_reported_closed() { return }
  shows_half = @seen is :those_bytes and @last_write.is_half_saved()
  @note_save(if shows_half { :reported } else { :unreported(now) }, now)
}

fn WatchedFile.was_seen_with(self, contents: Contents) -> Bool {
  match @seen {
    :those_bytes => contents is :read(bytes) and bytes == @bytes
    :other(seen) => seen == contents
    :lease => false
  }
}

fn Write.note_stat(edit self, stat: io.Stat) {
  match self {
    :unchecked(none, was_half_saved) => self = :unchecked(stat, was_half_saved)
    :unchecked(some(left), was_half_saved) if left != stat => {
      self = if was_half_saved { :half_save } else { :harmless }
    }
    else => {}
  }
}

fn Write.note_bytes(edit self, are_new: Bool) {
  self = match self {
    :closed => :closed
    :unchecked(_, was_half_saved) if are_new or was_half_saved => :half_save
    :half_save if not are_new => :half_save
    :unchecked(_, _) | :half_save | :harmless => :harmless
  }
}

fn Write.is_half_saved(self) -> Bool { self is :half_save | :unchecked(_, true) }

// ---- 3. A tick reads it

// This is the best guess, for when Linux can't say whether the file is open.
pub fn WatchedFile.seems_unfinished(self, now: MonotonicTime) -> Bool {
  if @pending is :unreported(found_at) { now - found_at < settling_time } else { @awaits_close() }
}

// If the file is pending again after the next look, what was read may be half of another save.
pub fn WatchedFile.note_read(edit self, take contents: Contents) {
  @pending = :nothing
  @seen = :other(contents)
}

// Notes that the tick applies or rejects what it read.
pub fn WatchedFile.note_used(edit self, take contents: Contents) {
  @last_used = contents
  @wait = :idle
}

// ---- 4. Or it waits

// Returns whether to log that the file is waiting. An event alone, as from touch, is no change.
pub fn WatchedFile.pass_over(edit self, now: MonotonicTime) -> Bool {
  @is_pending() and @wait.pass_over(@has_changed(), now)
}

// If the writes so far have changed nothing, a later save's wait doesn't count from them.
pub fn WatchedFile.end_wait_if_unchanged(edit self) {
  if not @has_changed() { @wait.note_no_change() }
}

fn WatchedFile.has_changed(self) -> Bool { not (@last_used is some(used) and @was_seen_with(used)) }
