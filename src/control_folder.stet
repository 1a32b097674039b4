// Watches the control folder, and reads each file once it has been saved.
must only panic explicitly

import file_details
import io
import tasks
import unix { Change, Watch, Watcher }
import ./firing { ControlFile }
import ./waiting { Wait }
import ./writes { Writes }

// A file that's `held_up` can't be read yet. It's only returned as a save once it has waited for
// long enough to say so.
pub type Contents = read(List<u8>) | unreadable(io.Error) | held_up
pub data Save { file: ControlFile, contents: Contents }

pub type ControlFolder {
  path: Path,
  watcher: Watcher,
  // The folder that the path led to when the watch began.
  watched: io.Stat,
  // The files that have changed since they were last read.
  unread: Map<ControlFile, Progress>,
  // What each file held at the last look, which may have been half of a save.
  seen: Map<ControlFile, Contents>,
  // Each file's size, time and identity at that look.
  stats: Map<ControlFile, io.Stat?>,
  // What each file held when it was last applied or rejected.
  last_used: Map<ControlFile, Contents>,
  waits: Map<ControlFile, Wait>,
  writes: Map<ControlFile, Writes>,
}

// How far a save seems to have got, going by the file's last event, or by when it last changed if
// there was no event.
type Progress = writing | finished | unreported(changed_at: MonotonicTime)

// With nothing else to go by, a save counts as over once the file has been still for this long.
const settling_time = 1s

// While a write has had no close, the file is also looked at this often between the ticks.
const look_interval = 100ms

// This is room for some 400,000 steps.
const max_file_bytes = 10_000_000

// A wait with a time limit of zero doesn't look for changes at all, so this is used in its place.
const glance = 1ms

// Both files count as saved at first, so the first tick reads them.
pub fn ControlFolder.watch(path: Path) -> ControlFolder {
  _ = io.Folder.open_to_read(path).list_names()  // It has to be a readable folder at the start.
  watcher = start_watcher(path)
  watched = io.stat(path) else fail io.error(path, :missing)
  var folder = ControlFolder {
    path,
    watcher,
    watched,
    unread: Map(),
    seen: Map(),
    stats: Map(),
    last_used: Map(),
    waits: Map(),
    writes: Map(),
  }

  for file in ControlFile.all { folder.note_finished(file) }
  folder
}

// Linux only checks the folder's permissions when a watch begins. A `file_watch.TreeWatch` begins
// again whenever they change, so it would fail, or miss saves, once the folder couldn't be listed.
fn start_watcher(path: Path) -> Watcher {
  watcher = match Watch.open() {
    :ok(opened) => opened
    :failed(reason) => fail io.error(path, reason)
  }

  match Watch.add(watcher, path) {
    :ok(_) => watcher
    :failed(:full) => fail io.error(path, :too_many)  // It's the watches that have run out.
    :failed(reason) => fail io.error(path, reason)
  }
}

// Waits until the deadline, and returns the files that were saved since the last call. Fails if the
// folder has been removed or moved.
pub fn ControlFolder.saves_until(edit self, deadline: MonotonicTime) -> List<Save> {
  claim never uses files except [
    read_finished,
    ControlFolder.note_changes,
    ControlFolder.look_for_change,
    ControlFolder.is_gone,
  ]

  // A save's contents come from a read with no writer, and never from a look for changes.
  claim if succeeds {
    every save in result {
      if save.contents is :read(bytes) { read_finished returned some(bytes) }
    }
  }

  // No file is large enough to use up the memory, or to hold up the ticks for long.
  claim before io.File.read_all(_, max_bytes) { max_bytes <= 10_000_000 }

  loop {
    time_left = deadline - glance - Clock.monotonic()
    if time_left <= 0s or tasks.is_canceled() { break }
    @follow_changes(time_left)
  }

  // This finds the saves that were made while the program was suspended or running late.
  _ = @catch_up()

  // Waits are timed to before the reading, so a file that has just settled isn't called held up.
  now = Clock.monotonic()
  var saves = @read_saves()
  for save in saves {
    @last_used[save.file] = save.contents
    @waits.swap_remove(save.file)
  }

  for file in ControlFile.all {
    if @pass_over(file, now) { saves.push(Save { file, contents: :held_up }) }
  }

  saves
}

// Waits up to `limit` for some changes. A write with no close may only be a touch, and a look soon
// after it keeps a later change, which Linux may not report, from being taken for that write.
fn ControlFolder.follow_changes(edit self, limit: Duration) {
  unclosed = ControlFile.all.filter(file => @unread.get(file) is some(:writing))
  changed = @note_changes(if unclosed.is_empty() { limit } else { min(limit, look_interval) })
  if not changed.is_empty() { return }
  for file in unclosed {
    _ = @look_for_change(file)
    if not @has_changed(file) { @waits.get_or_insert(file, :idle).note_no_change() }
  }
}

// Returns whether to log that the file is waiting. An event alone, as from touch, is no change.
fn ControlFolder.pass_over(edit self, file: ControlFile, now: MonotonicTime) -> Bool {
  if not @unread.has(file) { return false }
  has_changed = @has_changed(file)
  @waits.get_or_insert(file, :idle).pass_over(has_changed, now)
}

fn ControlFolder.has_changed(self, file: ControlFile) -> Bool {
  @seen.get(file) != @last_used.get(file)
}

// Reads the files whose saves have finished.
fn ControlFolder.read_saves(edit self) -> List<Save> {
  var saves = ControlFile.all.filter_map(file => @read(file))
  if saves.is_empty() { return [] }
  for save in saves {
    @unread.swap_remove(save.file)
    @seen[save.file] = save.contents
  }

  // If another save began meanwhile, what was read may be half of it, such as "manual 5" for
  // "manual 50". The file is read again when that save ends.
  changed = @catch_up()
  saves.retain(save => not changed.has(save.file))
  saves
}

// Returns none if the file hasn't changed, is still being written, or is leased.
fn ControlFolder.read(self, file: ControlFile) -> Save? {
  progress = try @unread.get(file)
  bytes = read_finished(@path_of(file), progress) catch error {
    if error.reason is :busy { return none }
    return Save { file, contents: :unreadable(error) }
  }

  Save { file, contents: :read(try bytes) }
}

fn ControlFolder.path_of(self, file: ControlFile) -> Path { "{@path}/{file.name}" }

// Returns none if the file is still being written.
fn read_finished(path: Path, progress: Progress) -> List<u8>? {
  // Nothing is returned if Linux says that the file has a writer, and it's asked on both sides of
  // the read.
  claim if succeeds and result is not none { io.is_open_for_writing never returned some(true) }

  claim before read_regular_file(file) { io.is_open_for_writing(file) called }
  claim after read_regular_file(file) returned _ { io.is_open_for_writing(file) called }

  if is_being_written(at_once(() => io.is_open_for_writing(path)), progress) { return none }
  bytes = read_regular_file(path)

  // A writer that came during the read may not have caused an event yet.
  if is_being_written(at_once(() => io.is_open_for_writing(path)), progress) { return none }
  bytes
}

// Refuses a pipe, which would hold up the loop, and a link, whose target isn't watched. An
// `io.Folder` would do that too, but can't be opened on every folder whose files can be read.
fn read_regular_file(path: Path) -> List<u8> {
  if io.stat_no_follow(path)?.kind == :link { fail io.error(path, :link) }
  at_once(() => file_details.open_regular_file(path)).read_all(max_file_bytes)
}

// Opening a file waits while another program has a write lease on it. With no time to wait, it
// fails with `busy` instead.
fn at_once<T>(open: fn() -> T fails io.Error) -> T { tasks.limit_waits(0s, open) }

// Its progress only decides if Linux can't say whether the file is open. A reported close may be
// another program's, a file can be renamed while it's open, and one can be changed without a close.
fn is_being_written(is_open: Bool?, progress: Progress) -> Bool {
  is_open else match progress {
    :writing => true
    :finished => false
    :unreported(changed_at) => Clock.monotonic() - changed_at < settling_time
  }
}

// Notes the changes that have been made by now, and returns the files that they affect.
fn ControlFolder.catch_up(edit self) -> Set<ControlFile> {
  var changed = @note_changes(glance)
  for file in ControlFile.all {
    if @look_for_change(file) { changed.add(file) }
  }

  if @is_gone() { fail io.error(@path, :missing) }
  changed
}

// Linux doesn't report that a folder above was moved, that a link on the way was repointed, or that
// the folder was removed while a program was in it.
fn ControlFolder.is_gone(self) -> Bool {
  {
    _ = io.real_path(@path)  // A removed folder is still found as ".", but has no real path.
    not (io.stat(@path) is some(found) and found.is_same_file(@watched))
  } catch error {
    // Any other failure may pass, and meanwhile the files are rejected with its reason.
    error.reason is :missing | :not_folder
  }
}

// Returns whether the file differs from the last look. A save through a hard link, or from another
// machine, causes no event, so this is the only sign of it.
fn ControlFolder.look_for_change(edit self, file: ControlFile) -> Bool {
  path = @path_of(file)
  stat = io.stat_no_follow(path) catch _ { none }  // The read fails too, and gives the reason.
  contents = Contents.read(read_regular_file(path)) catch error {
    if error.reason is :busy { :held_up } else { :unreadable(error) }
  }

  // A lease hides the bytes, and is no change by itself.
  if contents is :held_up and @stats.get(file) == some(stat) { return false }
  @stats[file] = stat

  edit file_writes = @writes.get_or_insert(file, Writes.new())
  if stat is some(found) { file_writes.note_stat(found) }
  if contents is :read(bytes) { file_writes.note_bytes(bytes) }
  is_half_saved = contents is :read(_) and file_writes.is_half_saved

  if @seen.get(file) == contents { return false }
  @seen[file] = contents
  if @unread.get(file) is not some(:finished) {
    @note_progress(file, if is_half_saved { :writing } else { :unreported(Clock.monotonic()) })
  }

  true
}

// Waits up to `limit` for some changes, and returns the files whose contents they may affect.
fn ControlFolder.note_changes(edit self, limit: Duration) -> Set<ControlFile> {
  var changed = Set<ControlFile>()
  for change in tasks.limit_waits(limit, () => @next_changes()) {
    match change.kind {
      :closed_after_write | :moved_here | :created | :moved_away | :removed => {
        file = file_named(change.name) else continue
        @note_finished(file)
        changed.add(file)
      }
      :written => {
        file = file_named(change.name) else continue
        follows_change = @unread.get(file) is some(:finished | :unreported(_))
        @writes.get_or_insert(file, Writes.new()).note_write(follows_change)
        @note_progress(file, :writing)
        changed.add(file)
      }
      :events_lost => {
        for file in ControlFile.all { @note_finished(file) }
        changed.extend(ControlFile.all)
      }
      :watch_ended => fail io.error(@path, :missing)
      :metadata_changed | :unreadable => {}
    }
  }

  changed
}

// Waits for changes to the folder itself or a control file. There are none if the wait is cut
// short.
fn ControlFolder.next_changes(self) -> List<Change> {
  loop {
    changes = match Watch.read(@watcher) {
      :ok(changes) => changes
      :timed_out | :canceled => return []
      :failed(reason) => fail io.error(@path, reason)
      :malformed => fail io.error(@path, :other)
    }

    if changes.any(change => change.name.is_empty() or file_named(change.name) is not none) {
      return changes
    }
  }
}

fn ControlFolder.note_finished(edit self, file: ControlFile) {
  @note_progress(file, :finished)
  @writes.get_or_insert(file, Writes.new()).note_close()
}

fn ControlFolder.note_progress(edit self, file: ControlFile, progress: Progress) {
  @unread[file] = progress
  @waits.get_or_insert(file, :idle).note_save(progress is :finished, Clock.monotonic())
}

fn file_named(name: [u8]) -> ControlFile? { ControlFile.from_name(try name.utf8()) }
