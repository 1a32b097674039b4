// Fakes and helpers for the tests that edit the control folder while a firing runs.
import clock { FakeRandom }
import file_details
import io
import system { Disks, FakeDisk, FakeLog }
import unix { FakeWatch, FileInfo, Watch }

with Fs, Disk, Disks, FileInfo, FileControl = control_disk(),
  Watch = FakeWatch.new(),
  Random = FakeRandom.new(),
  Log = FakeLog.new()

// ---- Running a firing

pub fn control_disk() -> FakeDisk {
  var disk = FakeDisk.new()
  disk.files["control/setpoint"] = copy "jump to 100".bytes
  disk.files["control/mode"] = copy "manual 10".bytes
  disk
}

// The operator starts after 3.5s. By default there are ten ticks, one a second, so that's halfway
// between the third and the fourth.
pub fn fire_while(
  folder: Path = "control",
  speed: Speed = 10,
  duration: Duration = 100s,
  operator: concurrent fn() fails io.Error,
) {
  with Log = AsLines {} {
    _ = tasks.all(
      () => run(folder, pid.default_tuning, speed, duration),
      () => {
        _ = tasks.sleep(3.5s)
        operator()
      },
    )
  }
}

// Turns each record into a line, since a recorded call can't keep a record.
data AsLines {}

AsLines is Log {
  forward line, is_enabled
  fn record(self, record: system.LogRecord) { Log.line(record.text()) }
}

// A tick reads the files 500ms after the operator starts, and then waits 1ms for more events. An
// event with this delay falls in that wait, if the test has called `sim.set_max_delay(0ms)`.
pub const just_after_read = 500ms + 500us

// ---- Saving a file

// Powers for generated saves. Each is within a step of the others and of the first mode, so the
// next tick's output shows it. They all begin with 1, so "manual 1" is half of any of them.
pub type NearbyPower = Int where 10 <= it <= 12

// Saves a file in place, where `io.save` would replace it with a new one.
pub fn rewrite(path: Path, text: Str) {
  file = io.open_to_write(path)
  file.resize(0)
  file.add(text)
  file.close()  // The fake reports no close for a file that's only dropped.
}

// Saves a file in place, in two halves. After the first, it calls `meanwhile` and then pauses.
pub fn write_slowly(
  path: Path,
  halves: (Str, Str) = ("manual 2", "5"),
  empty_for: Duration? = none,
  pause: Duration = 2s,
  meanwhile: fn() fails io.Error,
) {
  file = io.open_to_write(path)
  file.resize(0)
  if empty_for is some(time) { _ = tasks.sleep(time) }
  file.add(halves.0)
  meanwhile()
  _ = tasks.sleep(pause)
  file.add(halves.1)
  file.close()
}

// Saves a file while another program has it open, and keeps it open for a while.
pub fn save_held_open(path: Path, text: Str, time: Duration) {
  holder = io.open_to_write(path)
  rewrite(path, text)
  _ = tasks.sleep(time)
  holder.close()
}

// Changes a file with no event, as a save through a hard link or from another machine does.
pub fn save_unreported(path: Str, text: Str) { Fs.files[path] = copy text.bytes }

// The same for another user's mode file, whose time changes too. The fake would report a real
// write.
pub fn save_mode_by_link(text: Str) {
  save_unreported("control/mode", text)
  user = replace(edit Fs.user, other_user)
  now = system.FileTime.of(Clock.now())
  file_details.set_times("control/mode", now, now)
  Fs.user = user
}

// ---- Events that aren't saves

// A plain `touch` opens the file and closes it.
pub fn touch_mode() { io.open_to_write("control/mode").close() }

// Linux reports `touch -cm` as a write, and no close comes after it.
pub fn touch_mode_with_no_close(delay: Duration = 0ms) {
  Watch.after(delay, :written, "control/mode")
}

pub fn lose_events() { Watch.emit(-1, :events_lost, false, 0, []) }

// ---- Owners and permissions

const this_user = 1000
const other_user = 2000

// Linux doesn't say who has a file open if it's another user's.
pub fn hide_writers() {
  for name in ["setpoint", "mode"] {
    file_details.chown("control/{name}", other_user, none)
    file_details.chmod("control/{name}", 0o666)
  }

  Fs.user = this_user
  expect io.is_open_for_writing("control/mode") is none
}

// Follows `hide_writers`. The fake only holds an owner to a file's mode, so the owner stands in.
pub fn deny_mode(is_denied: Bool) {
  Fs.user = other_user
  file_details.chmod("control/mode", if is_denied { 0o000 } else { 0o666 })
  if not is_denied { Fs.user = this_user }
}

// Sets the owner's rights to studio, studio/control and its mode file, as root would.
pub fn set_rights(rights: [Int]) {
  Fs.ignores_modes = true
  file_details.chmod("studio", rights[0] * 0o100)
  file_details.chmod("studio/control", rights[1] * 0o100)
  file_details.chmod("studio/control/mode", rights[2] * 0o100)
  Fs.ignores_modes = false
}

// ---- Reading the log

pub const mode_waits =
  `warn: waiting file=mode reason="it's open for writing, or keeps being saved"`

// Returns the value that a field had at each tick.
pub fn column(name: Str) -> Text {
  Log.lines
    .filter(line => line.starts_with("info: tick"))
    .filter_map(
      line => line.words().first_where(word => word.starts_with("{name}=")).map(w => copy w)
    )
    .map(field => field.trim_prefix("{name}=").without_trailing_zeros())
    .join(" ")
}

// Returns the number of the tick, from 1, that each line which begins this way was logged for.
pub fn ticks_with(start: Str) -> List<Int> {
  var found = List<Int>(), tick = 1
  for line in Log.lines {
    if line.starts_with(start) { found.push(tick) }
    if line.starts_with("info: tick") { tick += 1 }
  }

  found
}

pub fn warnings() -> List<Text> { Log.lines.filter(line => line.starts_with("warn:")) }

pub fn last_mode_line() -> Text {
  Log.lines.last_where(line => line.contains(" file=mode ")) else panic("it's read at the start")
}
