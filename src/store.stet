// A camp's folder. It holds the file `pages`, and while an edit is being written, the file `log`.
//
// An edit happens at the moment when its log gets its name. The pages are only written after that,
// so whatever a crash leaves of them, the log has all that's needed to finish.
//
// Whoever restores a backup takes no lock, so a name may lead to another camp at any moment. The
// log is only reached through the open folder, and the pages are compared with how they were found.
import bytes { Bytes }
import crc
import io
import ./pages { Body, Changes, Damaged, Pages, Replaced }

// One edit and its chains: the pages with their links flipped, and the report of who moved.
pub data Entry { changes: Changes, report: Text }
Entry is Bytes { is_saved = true }

pub type FolderProblem = has_no_camp | already_has_camp

// An edit failed at a point where it may have been logged.
pub data Unfinished { cause: io.Error }

// Says whether a report is of this run's edit, or of one that an earlier run didn't finish.
pub type MadeBy = this_run | interrupted_run

// A camp that this command has locked. `found` describes its pages, as it found them or left them.
type Held { path: Path, folder: io.Folder, lock: io.Lock, found: io.Stat }

const log_name = "log"

// An open folder's name for itself. Syncing that makes the names in it durable.
const folder_itself = ""

fn pages_path(folder: Path) -> Path { "{folder}/pages" }
fn log_path(folder: Path) -> Path { "{folder}/{log_name}" }

// There's one lock, and it's on the folder. `create` takes it by this path, whose slash says that
// it isn't a file, and `hold` takes it through the folder that it has open.
fn lock_path(folder: Path) -> Path { "{folder}/" }

pub fn create(folder: Path, first_page: Body) {
  // It can't replace or remove a file that's there.
  claim never uses files except [files.read, io.make_folders, io.lock, io.save_new]

  io.make_folders(folder)
  _lock = io.lock(lock_path(folder))
  if has_camp(folder) { fail FolderProblem.already_has_camp }
  io.save_new(pages_path(folder), pages.seal(0, first_page))
}

// Lets `look` read the pages while no edit runs. It sees an interrupted edit as finished, but
// nothing is written, so this works on a full disk too.
pub fn view<T: Owned, E>(folder: Path, look: fn(take Pages) -> T fails E) -> T {
  // Nothing is read before the lock is taken. That it's then held to the end is only tested.
  claim before io.open(_) { has_locked(folder, shared: true) }
  claim before read_log(_) { has_locked(folder, shared: true) }

  held = hold(folder, shared: true)
  interrupted = read_log(held)

  // Its run may have ended before its name was durable, and what's shown mustn't be taken back.
  if interrupted is not none { held.folder.sync() }
  look(open_pages(held, interrupted?.changes))
}

// Finishes any interrupted edit, and then saves the one that `make` returns. If `make` fails, its
// edit leaves no trace.
pub fn change<E>(
  folder: Path,
  tell: fn(MadeBy, Str) fails E,
  make: fn(take Pages) -> Entry fails E,
) {
  // Nothing is read or written before the lock is taken, and it's one that keeps everyone out.
  claim before io.open(_) { has_locked(folder, shared: false) }
  claim before read_log(_) { has_locked(folder, shared: false) }
  claim before save_edit(_, _, _) { has_locked(folder, shared: false) }
  claim before finish_edit(_, _, _) { has_locked(folder, shared: false) }

  var held = hold(folder, shared: false)
  if read_log(held) is some(interrupted) { finish_edit(edit held, interrupted, tell) }

  entry = make(open_pages(held, none))
  if not entry.changes.bodies.is_empty() { save_edit(edit held, entry, tell) }
}

// Logs this run's edit, writes its pages, reports it and removes the log.
fn save_edit<E>(edit held: Held, entry: Entry, tell: fn(MadeBy, Str) fails E) {
  // No page is written until the log of those very changes has been saved.
  claim before pages.write_in_place(_, _, changes) {
    identical(changes, entry.changes)
      and any io.Folder.save_new(_, name, log, _, is_durable) returned _ {
        name == log_name and is_durable and log == encode(entry)
      }
  } except [tell]

  // The log isn't removed until the pages have been written and synced, unless none of them has
  // been, or their file is gone.
  claim before io.Folder.remove(_, _, _) {
    are_pages_saved()
      or not pages.write_in_place called
      or io.File.sync failed io.Error { reason: :missing, .. }
  } except [tell]

  // There's no other way to change the files, and each call has the right one.
  claim never uses files except [
    files.read,
    io.open_to_write,
    io.Folder.save_new,
    write_pages,
    io.Folder.remove,
    tell,
  ]
  claim before io.open_to_write(path, _, _) { path == pages_path(old held.path) } except [tell]
  claim before io.Folder.save_new(folder, name, _, _, _) { is_log(old held, folder, name) } except [
    tell,
  ]
  claim before io.Folder.remove(folder, name, _) { is_log(old held, folder, name) } except [tell]

  // Opening the file first means that nobody logs an edit who isn't allowed to finish it.
  file = open_pages_to_write(held)
  {
    save_log(held, entry)
    write_pages(edit held, file, entry.changes)
  } catch failure {
    match failure {
      io.Error(cause) => fail Unfinished { cause }
      Damaged(damage) => fail damage
      Replaced(replaced) => {
        remove_log(held, entry, durable: true)  // The pages that it was made from are gone.
        fail replaced
      }
    }
  }

  tell(:this_run, entry.report)
  remove_finished_log(held, entry)
}

// Does what's left of an edit whose log an earlier run saved.
fn finish_edit<E>(edit held: Held, entry: Entry, tell: fn(MadeBy, Str) fails E) {
  // No page is written but the log's, nor until that and its folder ("") have been synced.
  claim before pages.write_in_place(_, _, changes) {
    identical(changes, entry.changes)
      and any io.Folder.sync_all(_, names) returned _ { names.has(log_name) and names.has("") }
  } except [tell]

  // The log isn't removed until the pages have been written and synced.
  claim before io.Folder.remove(_, _, _) { are_pages_saved() } except [tell]

  // There's no other way to change the files, and each call has the right one.
  claim never uses files except [
    files.read,
    io.open_to_write,
    io.Folder.sync_all,
    write_pages,
    io.Folder.remove,
    tell,
  ]
  claim before io.open_to_write(path, _, _) { path == pages_path(old held.path) } except [tell]
  claim before io.Folder.remove(folder, name, _) { is_log(old held, folder, name) } except [tell]

  file = open_pages_to_write(held)
  {
    held.folder.sync_all([log_name, folder_itself])  // Its own run may not have.
    write_pages(edit held, file, entry.changes)
  } catch io.Error(cause) {
    fail Unfinished { cause }
  }

  tell(:interrupted_run, entry.report)

  // A backup may have this very log, and still need it.
  held.check_in_place(file.stat())
  remove_finished_log(held, entry)
}

spec fn are_pages_saved() -> Bool { pages.write_in_place returned _ and io.File.sync returned _ }

spec fn is_log(held: Held, folder: io.Folder, name: Str) -> Bool {
  identical(folder, held.folder) and name == log_name
}

fn open_pages_to_write(held: Held) -> io.File {
  file = io.open_to_write(pages_path(held.path), create: false)
  held.check_in_place(file.stat())
  file
}

fn write_pages(edit held: Held, file: io.File, logged: Changes) {
  // No page is written unless the file has just been found to be the one that it was made from.
  claim before pages.write_in_place(written, _, changes) {
    last Held.is_in_place(_, _) returned true
      and any Changes.belong_to(asked, compared) returned true {
        identical(asked, changes) and identical(compared, written)
      }
  }

  claim never uses files except [files.read, pages.write_in_place]

  // Syncing the log may have taken a while. The contents show a copy that the disk's clock didn't.
  if not logged.belong_to(file) { fail Replaced {} }
  held.check_in_place(file.stat())
  pages.write_in_place(file, edit held.found, logged)
}

// Call this once the report is out, so that a kill can't hide who moved. A power cut may bring the
// log back, but not once the next has replaced it. Until then it's harmless to apply it again.
fn remove_finished_log(held: Held, entry: Entry) {
  remove_log(held, entry, durable: false) catch cause { fail Unfinished { cause } }
}

// Any other log has come with a backup, so these two leave it alone.
fn save_log(held: Held, entry: Entry) {
  log = encode(entry)
  held.folder.save_new(log_name, log) catch io.Error { reason: :exists, .. } { fail Replaced {} }
}

fn remove_log(held: Held, entry: Entry, durable: Bool) {
  if log_bytes(held) is some(log) and decode(log) == entry { held.folder.remove(log_name, durable) }
}

fn has_camp(folder: Path) -> Bool { io.exists(pages_path(folder)) or io.exists(log_path(folder)) }

fn hold(path: Path, shared: Bool) -> Held {
  if not has_camp(path) { fail FolderProblem.has_no_camp }
  if not io.exists(pages_path(path)) { fail Damaged { what: "its pages are gone" } }
  folder = if shared { io.Folder.open_to_read(path) } else { io.Folder.open_to_edit(path) }
  lock = folder.lock(shared: shared)
  Held { path, folder, lock, found: io.open(pages_path(path)).stat() }
}

spec fn has_locked(folder: Path, shared: Bool) -> Bool {
  any io.Folder.lock(locked, _, is_shared) returned _ {
    is_shared == shared
      and ((any io.Folder.open_to_read(path) returned opened {
        path == folder and identical(opened, locked)
      })
        or any io.Folder.open_to_edit(path) returned opened {
          path == folder and identical(opened, locked)
        })
  }
}

fn Held.check_in_place(self, opened: io.Stat) {
  if not @is_in_place(opened) { fail Replaced {} }
}

// Whether a file that was opened by name is the camp's pages, which nobody else has written to, and
// whether the camp's name still leads to them.
fn Held.is_in_place(self, opened: io.Stat) -> Bool {
  opened == @found
    and io.stat(@path) is some(named)
    and @folder.stat() is some(locked)
    and named.is_same_file(locked)
    and io.stat(pages_path(@path)) == @found
}

// Opens the pages, as they'll be once any logged changes are written.
fn open_pages(held: Held, take logged: Changes?) -> Pages {
  file = io.open(pages_path(held.path))
  opened = if logged is some(changes) { Pages.open_with(file, changes) } else { Pages.open(file) }
  held.check_in_place(opened.found)
  opened
}

fn encode(entry: Entry) -> List<u8> {
  claim decode(result) == entry

  var log = bytes.encode(entry)
  log.put_le32(crc.crc32c(0, log))
  log
}

fn decode(log: [u8]) -> Entry? {
  content = try log.slice(0, log.size - 4)
  if log.le32(content.size) != crc.crc32c(0, content) { return none }
  bytes.try_decode<Entry>(content)
}

// A log appears whole or not at all, so a bad one is damaged and not torn. It can't be ignored,
// since the pages may be half written.
fn read_log(held: Held) -> Entry? {
  entry = decode(try log_bytes(held)) else fail Damaged { what: "the log can't be read" }
  file = io.open(pages_path(held.path))
  if not entry.changes.belong_to(file) {
    held.check_in_place(file.stat())
    fail Damaged { what: "the log belongs to another copy of the pages" }
  }

  entry
}

fn log_bytes(held: Held) -> List<u8>? {
  held.folder.read(log_name) catch io.Error { reason: :missing, .. } { return none }
}
