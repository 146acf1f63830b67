// A camp's folder. It holds the file `pages`, and while an edit is being written, the file `log`.
//
// An edit happens at the moment when its log gets its name. The pages are only written after that,
// so whatever a crash leaves of them, the log has all that's needed to finish.
import bytes { Bytes }
import crc
import io
import ./pages { Body, Changes, Damaged, Pages }

// One edit and its chains: the pages with their links flipped, and the report of who moved.
pub data Entry { changes: Changes, report: Text }
Entry is Bytes { is_saved = true }

pub type FolderProblem = has_no_camp | already_has_camp

// An edit failed at a point where it may have been logged.
pub data Unfinished { cause: io.Error }

// Says whether a report is of this run's edit, or of one that an earlier run didn't finish.
pub type Origin = this_run | interrupted_run

fn pages_path(folder: Path) -> Path { "{folder}/pages" }
fn log_path(folder: Path) -> Path { "{folder}/log" }
fn lock_path(folder: Path) -> Path { "{folder}/" }

pub fn create(folder: Path, first_page: Body) {
  // It can't replace or remove a file that's there.
  claim never uses files except [files.read, io.make_folders, io.lock, io.save_new]

  io.make_folders(folder)
  _lock = io.lock(lock_path(folder))
  if has_camp(folder) { fail FolderProblem.already_has_camp }
  io.save_new(pages_path(folder), pages.seal(0, first_page))
}

// Lets `look` read the pages while no edit runs. It sees an interrupted edit as finished, but
// nothing is written, so this works on a full disk too.
pub fn view<T: Owned, E>(folder: Path, look: fn(take Pages) -> T fails E) -> T {
  // Nothing is read before the lock is taken. That it's then held to the end is only tested.
  claim before io.open(_) { has_locked(folder, shared: true) }
  claim before read_log(_) { has_locked(folder, shared: true) }

  _lock = lock(folder, shared: true)
  file = io.open(pages_path(folder))
  if read_log(folder) is some(entry) {
    // Its run may have ended before its name was durable, and what's shown mustn't be taken back.
    io.sync_parent(log_path(folder))
    look(Pages.open_with(file, entry.changes))
  } else {
    look(Pages.open(file))
  }
}

// Finishes any interrupted edit, and then commits the one that `make` returns. If `make` fails,
// its edit leaves no trace.
pub fn change<E>(
  folder: Path,
  tell: fn(Origin, Str) fails E,
  make: fn(take Pages) -> Entry fails E,
) {
  // Nothing is read or written before the lock is taken, and it's one that keeps everyone out.
  claim before io.open(_) { has_locked(folder, shared: false) }
  claim before read_log(_) { has_locked(folder, shared: false) }
  claim before commit(_, _, _) { has_locked(folder, shared: false) }

  _lock = lock(folder, shared: false)

  // The log is saved afresh, since the run that wrote it may not have made it durable.
  if read_log(folder) is some(interrupted) {
    commit(folder, interrupted, report => tell(:interrupted_run, report))
  }

  entry = make(Pages.open(io.open(pages_path(folder))))
  if not entry.changes.bodies.is_empty() {
    commit(folder, entry, report => tell(:this_run, report))
  }
}

fn commit<E>(folder: Path, entry: Entry, tell: fn(Str) fails E) {
  // No page is written until the log of those very changes has been saved, and the log isn't
  // removed until the pages have been written and synced.
  claim before pages.write_in_place(_, changes) {
    identical(changes, entry.changes) and any io.save(path, log, is_durable) returned _ {
      path == log_path(folder) and is_durable and log == encode(entry)
    }
  } except [tell]

  claim before io.remove(_, _) {
    pages.write_in_place returned _ and io.File.sync returned _
  } except [tell]

  // There's no other way to the files, and each call has the right one.
  claim never uses files except [io.open_to_write, io.save, pages.write_in_place, io.remove, tell]
  claim before io.open_to_write(path, _, _) { path == pages_path(folder) } except [tell]
  claim before io.save(path, _, _) { path == log_path(folder) } except [tell]
  claim before io.remove(path, _) { path == log_path(folder) } except [tell]

  // Opening the file first means that nobody logs an edit who isn't allowed to finish it.
  file = io.open_to_write(pages_path(folder), create: false)
  io.save(log_path(folder), encode(entry)) catch cause { fail Unfinished { cause } }
  pages.write_in_place(file, entry.changes) catch io.Error(cause) { fail Unfinished { cause } }

  // The log stays until the report is out, so that a kill can't hide who moved.
  tell(entry.report)

  // A power cut may bring this log back, but not once the next has replaced it. Until then it's
  // harmless to apply it again.
  io.remove(log_path(folder), durable: false) catch cause { fail Unfinished { cause } }
}

fn has_camp(folder: Path) -> Bool { io.exists(pages_path(folder)) or io.exists(log_path(folder)) }

fn lock(folder: Path, shared: Bool) -> io.Lock {
  if not has_camp(folder) { fail FolderProblem.has_no_camp }
  if not io.exists(pages_path(folder)) { fail Damaged { what: "its pages are gone" } }
  io.lock(lock_path(folder), shared: shared)
}

spec fn has_locked(folder: Path, shared: Bool) -> Bool {
  any io.lock(path, _, is_shared) returned _ { path == lock_path(folder) and is_shared == shared }
}

fn encode(entry: Entry) -> List<u8> {
  claim decode(result) == entry

  var log = bytes.encode(entry)
  log.put_le32(crc.crc32c(0, log))
  log
}

fn decode(log: [u8]) -> Entry? {
  content = try log.slice(0, log.size - 4)
  if log.le32(content.size) != crc.crc32c(0, content) { return none }
  bytes.try_decode<Entry>(content)
}

// A log appears whole or not at all, so a bad one is damaged and not torn. It can't be ignored,
// since the pages may be half written.
fn read_log(folder: Path) -> Entry? {
  log = io.read(log_path(folder)) catch io.Error { reason: :missing, .. } { return none }
  entry = decode(log) else fail Damaged { what: "the log can't be read" }
  if not entry.changes.belong_to(io.open(pages_path(folder))) {
    fail Damaged { what: "the log belongs to another copy of the pages" }
  }

  entry
}
