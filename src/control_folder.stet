// Watches the control folder, and reads each file once it has been saved. What has become of each
// file is kept in a `WatchedFile`.
must only panic explicitly

import file_details
import io
import tasks
import unix { Change, Watch, Watcher }
import ./simulation { ControlFile }
import ./watched_file { Contents, WatchedFile }

pub data Save { file: ControlFile, outcome: Outcome }

// A save that can't be read yet is only returned once it has waited for long enough to say so.
pub type Outcome = finished(Contents) | waiting

pub type ControlFolder {
  path: Path,
  watcher: Watcher,
  // The folder that the path led to when the watch began.
  watched: io.Stat,
  setpoint: WatchedFile,
  mode: WatchedFile,
}

// While a write has had no close, the file is also looked at this often between the ticks.
const look_interval = 100ms

// This is room for some 400,000 steps.
const max_file_bytes = 10_000_000

// A wait with a time limit of zero doesn't look for changes at all, so this is used in its place.
const glance = 1ms

pub fn ControlFolder.watch(path: Path) -> ControlFolder {
  _ = io.Folder.open_to_read(path).list_names()  // It has to be a readable folder at the start.
  watcher = start_watcher(path)
  watched = io.stat(path) else fail io.error(path, :missing)
  now = Clock.monotonic()
  ControlFolder { path, watcher, watched, setpoint: WatchedFile(now), mode: WatchedFile(now) }
}

fn ControlFolder.state(self, file: ControlFile) -> edit WatchedFile {
  match file {
    :setpoint => @setpoint
    :mode => @mode
  }
}

fn ControlFolder.path_of(self, file: ControlFile) -> Path { "{@path}/{file.name}" }

// ---- From one tick to the next

// Waits until the deadline, and returns the files that were saved since the last call. Fails if the
// folder has been removed or moved.
pub fn ControlFolder.saves_until(edit self, deadline: MonotonicTime) -> List<Save> {
  claim never uses files except [
    read_finished,
    ControlFolder.note_events,
    ControlFolder.look_at,
    ControlFolder.is_gone,
  ]

  // A save's contents come from a read with no writer, and never from a look for changes.
  claim if succeeds {
    every save in result {
      if save.outcome is :finished(:read(bytes)) { read_finished returned some(bytes) }
    }
  }

  // No file is large enough to use up the memory, or to hold up the ticks for long.
  claim before io.File.read_all(_, max_bytes) { max_bytes <= 10_000_000 }

  loop {
    time_left = deadline - glance - Clock.monotonic()
    if time_left <= 0s or tasks.is_canceled() { break }
    @follow_changes(time_left)
  }

  // This finds the saves that were made while the program was suspended or running late.
  @catch_up()

  // Waits are timed to before the reading, so a file that has just settled isn't called waiting.
  now = Clock.monotonic()
  var saves = @read_saves()
  for file in ControlFile.all {
    if @state(file).pass_over(now) { saves.push(Save { file, outcome: :waiting }) }
  }

  saves
}

// Waits up to `limit` for some changes. A write with no close may only be a touch, and a look soon
// after it keeps a later change, which Linux may not report, from being taken for that write.
fn ControlFolder.follow_changes(edit self, limit: Duration) {
  unclosed = ControlFile.all.filter(file => @state(file).awaits_close())
  if @note_events(if unclosed.is_empty() { limit } else { min(limit, look_interval) }) { return }
  for file in unclosed {
    @look_at(file)
    @state(file).end_wait_if_unchanged()
  }
}

// Notes the changes that have been made by now.
fn ControlFolder.catch_up(edit self) {
  _ = @note_events(glance)
  for file in ControlFile.all { @look_at(file) }
  if @is_gone() { fail io.error(@path, :missing) }
}

// Reads the files whose saves have finished.
fn ControlFolder.read_saves(edit self) -> List<Save> {
  reads = ControlFile.all.filter_map(file => (file, try @read(file)))
  if reads.is_empty() { return [] }
  for (file, contents) in reads { @state(file).note_read(contents) }

  // If another save began meanwhile, what was read may be half of it, such as "manual 5" for
  // "manual 50". The file is read again when that save ends.
  @catch_up()
  var saves = List<Save>()
  for (file, contents) in take reads {
    if @state(file).is_pending() { continue }
    @state(file).note_used(contents)
    saves.push(Save { file, outcome: :finished(contents) })
  }

  saves
}

// ---- Reading a file

// A save through a hard link, or from another machine, causes no event, so only a look finds it.
fn ControlFolder.look_at(edit self, file: ControlFile) {
  path = @path_of(file)
  stat = io.stat_no_follow(path) catch _ { none }  // The read fails too, and gives the reason.
  contents = Contents.read(read_regular_file(path)) catch error {
    if error.reason is :busy { return @state(file).note_lease(stat, Clock.monotonic()) }
    :unreadable(error)
  }

  @state(file).note_look(stat, contents, Clock.monotonic())
}

// Returns none if the file hasn't changed, is still being written, or is leased.
fn ControlFolder.read(self, file: ControlFile) -> Contents? {
  if not @state(file).is_pending() { return none }
  bytes = read_finished(@path_of(file), @state(file)) catch error {
    return if error.reason is :busy { none } else { :unreadable(error) }
  }

  :read(try bytes)
}

// Returns none if the file is still being written.
fn read_finished(path: Path, state: WatchedFile) -> List<u8>? {
  // Nothing is returned if Linux says that the file has a writer, and it's asked on both sides of
  // the read.
  claim if succeeds and result is not none { io.is_open_for_writing never returned some(true) }

  claim before read_regular_file(file) { io.is_open_for_writing(file) called }
  claim after read_regular_file(file) returned _ { io.is_open_for_writing(file) called }

  if is_being_written(at_once(() => io.is_open_for_writing(path)), state) { return none }
  bytes = read_regular_file(path)

  // A writer that came during the read may not have caused an event yet.
  if is_being_written(at_once(() => io.is_open_for_writing(path)), state) { return none }
  bytes
}

// The events only decide if Linux can't say whether the file is open. A reported close may be
// another program's, a file can be renamed while it's open, and one can be changed without a close.
fn is_being_written(is_open: Bool?, state: WatchedFile) -> Bool {
  is_open else state.seems_unfinished(Clock.monotonic())
}

// Refuses a pipe, which would hold up the loop, and a link, whose target isn't watched. An
// `io.Folder` would do that too, but can't be opened on every folder whose files can be read.
fn read_regular_file(path: Path) -> List<u8> {
  if io.stat_no_follow(path)?.kind == :link { fail io.error(path, :link) }
  at_once(() => file_details.open_regular_file(path)).read_all(max_file_bytes)
}

// Opening a file waits while another program has a write lease on it. With no time to wait, it
// fails with `busy` instead.
fn at_once<T>(open: fn() -> T fails io.Error) -> T { tasks.limit_waits(0s, open) }

// ---- The watch

// Linux only checks the folder's permissions when a watch begins. A `file_watch.TreeWatch` begins
// again whenever they change, so it would fail, or miss saves, once the folder couldn't be listed.
fn start_watcher(path: Path) -> Watcher {
  watcher = match Watch.open() {
    :ok(opened) => opened
    :failed(reason) => fail io.error(path, reason)
  }

  match Watch.add(watcher, path) {
    :ok(_) => watcher
    :failed(:full) => fail io.error(path, :too_many)  // It's the watches that have run out.
    :failed(reason) => fail io.error(path, reason)
  }
}

// Waits up to `limit` for some events, and returns whether any may affect a file's contents.
fn ControlFolder.note_events(edit self, limit: Duration) -> Bool {
  var is_any_affected = false
  for change in tasks.limit_waits(limit, () => @next_changes()) {
    match change.kind {
      :closed_after_write | :moved_here | :created | :moved_away | :removed => {
        @state(file_named(change.name) else continue).note_close(Clock.monotonic())
      }
      :written => @state(file_named(change.name) else continue).note_write(Clock.monotonic())
      :events_lost => for file in ControlFile.all { @state(file).note_close(Clock.monotonic()) }
      :watch_ended => fail io.error(@path, :missing)
      :metadata_changed | :unreadable => continue
    }

    is_any_affected = true
  }

  is_any_affected
}

// Waits for changes to the folder itself or a control file. There are none if the wait is cut
// short.
fn ControlFolder.next_changes(self) -> List<Change> {
  loop {
    changes = match Watch.read(@watcher) {
      :ok(changes) => changes
      :timed_out | :canceled => return []
      :failed(reason) => fail io.error(@path, reason)
      :malformed => fail io.error(@path, :other)
    }

    if changes.any(change => change.name.is_empty() or file_named(change.name) is not none) {
      return changes
    }
  }
}

fn file_named(name: [u8]) -> ControlFile? { ControlFile.from_name(try name.utf8()) }

// Linux doesn't report that a folder above was moved, that a link on the way was repointed, or that
// the folder was removed while a program was in it.
fn ControlFolder.is_gone(self) -> Bool {
  {
    _ = io.real_path(@path)  // A removed folder is still found as ".", but has no real path.
    not (io.stat(@path) is some(found) and found.is_same_file(@watched))
  } catch error {
    // Any other failure may pass, and meanwhile the files are rejected with its reason.
    error.reason is :missing | :not_folder
  }
}
