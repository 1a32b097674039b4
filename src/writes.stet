// Tells half of a save from a touch, for a file that Linux won't say is open. It reports both as a
// write with no close, so only the bytes can tell them apart. This uses no files and no clock.
must not panic

import io

pub type Writes {
  // What the file held at the last look that could read it.
  bytes: List<u8>,
  since_then: Write,
  // Whether it was a write with no close that last changed the bytes.
  pub readonly is_half_saved: Bool,
}

// A write with no close, whose bytes no look has read. If the file is unreadable, its size and time
// still show whether something else has changed it since.
type Write = no_write | unseen | unread(left: io.Stat)

pub fn Writes.new() -> Writes {
  Writes { bytes: [], since_then: :no_write, is_half_saved: false }
}

// A write is reported just after it's made, so it may be the cause of a change that a look has
// already found.
pub fn Writes.note_write(edit self, follows_change: Bool) {
  @since_then = :unseen
  if follows_change { @is_half_saved = true }
}

pub fn Writes.note_close(edit self) {
  @since_then = :no_write
  @is_half_saved = false
}

pub fn Writes.note_stat(edit self, stat: io.Stat) {
  @since_then = match @since_then {
    :unseen => :unread(stat)
    :unread(left) if left == stat => :unread(left)
    else => :no_write
  }
}

pub fn Writes.note_bytes(edit self, bytes: [u8]) {
  if bytes != @bytes {
    @bytes = copy bytes
    @is_half_saved = @since_then is not :no_write
  }

  @since_then = :no_write
}
