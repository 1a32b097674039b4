// Decides when to say that a file's save is waiting. It uses no files and no clock.
must not panic

// This is real time, whatever the speed.
const patience = 1s

// What has become of a file since it was last applied or rejected.
pub type Wait =
  | idle
  // It has been saved, or is being saved, since the last tick.
  | saved(since: MonotonicTime, finished_at: MonotonicTime?)
  // A tick found it changed, and couldn't apply it.
  | passed_over(since: MonotonicTime)
  | logged

// Notes a write to the file, or the end of a save.
pub fn Wait.note_save(edit self, is_finished: Bool, now: MonotonicTime) {
  // No amount of saving puts off the warning for a file that was passed over, or repeats it.
  claim if old self is :passed_over(_) | :logged { self == old self }

  since = match self {
    :idle => now
    // A save that finished a while ago was only waiting for the tick, and this one replaces it.
    :saved(_, some(finished_at)) if now - finished_at >= patience => now
    :saved(first, _) => first
    :passed_over(_) | :logged => return
  }

  self = :saved(since, if is_finished { now } else { none })
}

// Notes that the writes so far have changed nothing, so a later save gets its whole second.
pub fn Wait.note_no_change(edit self) {
  claim if old self is :passed_over(_) | :logged { self == old self }

  if self is :saved(_, _) { self = :idle }
}

// Notes that a tick couldn't apply the file, and returns whether to log that.
pub fn Wait.pass_over(edit self, has_changed: Bool, now: MonotonicTime) -> Bool {
  claim result == match old self {
    :saved(since, _) => has_changed and now - since >= 1s
    :passed_over(since) => now - since >= 1s
    :idle | :logged => false
  }

  // It's logged only once, and a change that isn't logged yet is remembered for the next tick.
  claim (self is :logged) == (result or old self is :logged)
  claim if has_changed { self is :passed_over(_) | :logged }
  claim if old self is :saved(since, _) | :passed_over(since) and self is :passed_over(kept) {
    kept == since
  }

  since = match self {
    :idle | :saved(_, _) if not has_changed => {
      self = :idle
      return false
    }
    :idle => now
    :saved(first, _) | :passed_over(first) => first
    :logged => return false
  }

  self = if now - since >= patience { :logged } else { :passed_over(since) }
  self is :logged
}
