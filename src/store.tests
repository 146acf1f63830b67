import file_details
import system { FakeDisk }

with Fs, Disk, FileInfo, FileControl = FakeDisk.new()

const camp: Path = "camp"

// Grows the file to `count` pages, and writes `count` at both ends of each. Returns the reports.
fn stamp(count: u32) -> List<(MadeBy, Text)> {
  var told = List<(MadeBy, Text)>()
  change(
    camp,
    (made_by, report) => told.push((made_by, report)),
    (take opened) => {
      var file = opened
      while file.count < count { _ = file.add() }
      for number in 0..count {
        file.set_word(number, 0, count)
        file.set_word(number, 1000, count)
      }

      Entry { changes: file.changes(), report: "stamped {count}" }
    },
  )

  told
}

// The count that was stamped, or none if the pages are a mix.
fn stamped() -> u32? {
  view(camp, (take opened) => {
    var file = opened
    for number in 0..file.count {
      if file.word(number, 0) != file.count or file.word(number, 1000) != file.count { return none }
    }

    some(file.count)
  })
}

fn start_with_two_pages() {
  create(camp, List.filled(pages.body_size, u8(0)))
  _ = stamp(2)
}

test "an edit is reported once, and leaves no log" {
  start_with_two_pages()
  expect stamp(4) == [(:this_run, "stamped 4")]
  expect stamped() == 4 and io.list_names(camp) == ["pages"]
  expect stamp(4) == []
}

test "a camp is only made on purpose, and only once" {
  expect stamp(2) fails FolderProblem.has_no_camp
  expect stamped() fails FolderProblem.has_no_camp
  start_with_two_pages()
  expect start_with_two_pages() fails FolderProblem.already_has_camp
  expect stamped() == 2
}

test "a power cut at any point leaves the old pages or the new, even if it garbles a write" {
  start_with_two_pages()
  changes = each(0..20)
  Disk.garbles_torn_writes = true
  Disk.power_loss_after = changes
  was_told = (stamp(4).size == 1) catch _ { false }
  if changes == 19 { expect was_told }  // So no point was left out.

  Disk.restart(each(0..8))
  seen = stamped()
  expect seen == 4 or (seen == 2 and not was_told)

  // The next edit starts from what readers saw, and the interrupted one is reported first.
  told = stamp(5)
  expect told.last() == (:this_run, "stamped 5") and stamped() == 5
  if seen == 4 and not was_told { expect told[0] == (:interrupted_run, "stamped 4") }
}

test "after any write or sync fails, the next edit survives a power cut" {
  start_with_two_pages()
  Fs.failing_changes = [each(0..20)]
  _ = stamp(4) catch _ { [] }
  Fs.failing_changes = []
  expect stamped() is some(2 | 4)

  _ = stamp(4)
  Disk.restart(each(0..4))
  expect stamped() == 4
}

test "an edit that a reader has seen survives a power cut, though its log's sync had failed" {
  start_with_two_pages()
  Fs.syncs_before_failure = 1  // The log's bytes are synced, and its name isn't.
  expect stamp(4) fails Unfinished { .. }
  Fs.syncs_before_failure = none
  expect stamped() == 4

  Disk.restart(0)
  expect stamped() == 4
}

test "wherever an edit is killed or fails, a power cut doesn't change what a reader then saw" {
  start_with_two_pages()
  changes = each(0..20)
  if each(false, true) {
    Fs.failing_changes = [changes]
    _ = stamp(4) catch _ { [] }
    Fs.failing_changes = []
  } else {
    Disk.power_loss_after = changes  // Nothing more is written, and nothing is lost yet.
    _ = stamp(4) catch _ { [] }
    Disk.power_loss_after = -1
    Disk.kill_process()
  }

  seen = stamped()
  Disk.restart(each(0..4))
  expect stamped() == seen
}

type Admitted = anyone | readers | nobody

// Who else could lock the camp right now.
fn admitted() -> Admitted {
  if can_lock(shared: false) {
    :anyone
  } else if can_lock(shared: true) {
    :readers
  } else {
    :nobody
  }
}

fn can_lock(shared: Bool) -> Bool {
  _ = io.lock("{camp}/", 0s, shared) catch io.Error { reason: :busy, .. } { return false }
  true
}

test "a reader keeps edits out for as long as it reads, but not other readers" {
  start_with_two_pages()
  if each(false, true) { interrupt_edit() }
  expect view(camp, (take _opened) => admitted()) == :readers
  expect admitted() == :anyone
}

test "an edit keeps everyone out, from finishing the one before it to giving its report" {
  start_with_two_pages()
  interrupt_edit()
  var while_telling = List<Admitted>()
  change(
    camp,
    (_, _) => while_telling.push(admitted()),
    (take opened) => {
      expect admitted() == :nobody
      var file = opened
      file.set_word(0, 0, 8)
      Entry { changes: file.changes(), report: "" }
    },
  )

  expect while_telling == [:nobody, :nobody] and admitted() == :anyone
}

data NobodyListens {}

// Leaves the log of an edit that changes the first word to 7, by failing to report it.
fn interrupt_edit() {
  change(
    camp,
    (_, _) => fail NobodyListens {},
    (take opened) => {
      var file = opened
      file.set_word(0, 0, 7)
      Entry { changes: file.changes(), report: "Ada gets attic." }
    },
  ) catch NobodyListens(_) {}
}

test "a report that couldn't be printed is given by the next edit" {
  start_with_two_pages()
  interrupt_edit()
  expect stamp(3) == [(:interrupted_run, "Ada gets attic."), (:this_run, "stamped 3")]
}

test "a damaged log is refused, and kept" (at: u16) {
  start_with_two_pages()
  interrupt_edit()
  size = Fs.files["camp/log"].size
  Fs.files["camp/log"][Int(at) % size] ^= 1
  expect stamped() fails Damaged { what: "the log can't be read" }
  expect stamp(3) fails Damaged { what: "the log can't be read" }
  expect Fs.files.has("camp/log")
}

test "a log that can't be opened isn't taken for a missing one" {
  start_with_two_pages()
  interrupt_edit()
  Fs.denied = ["camp/log"]
  expect stamped() fails io.Error { reason: :denied, .. }
  expect stamp(3) fails io.Error { reason: :denied, .. }

  Fs.denied = []
  expect stamp(3)[0] == (:interrupted_run, "Ada gets attic.")
}

test "a log isn't applied to a file that has lost pages, or to a new camp" {
  start_with_two_pages()
  interrupt_edit()
  Fs.files["camp/pages"].truncate(pages.page_size)
  expect stamp(3) fails Damaged { what: "the file is shorter than the log says" }

  io.remove(pages_path(camp))
  expect start_with_two_pages() fails FolderProblem.already_has_camp
}

test "pages that are copied in with the same size and time aren't written over" {
  start_with_two_pages()
  nines = List.filled(pages.body_size, u8(9))
  backup = pages.seal(0, nines) + pages.seal(1, nines)
  expect change(
    camp,
    (_, _) => {},
    (take opened) => {
      var file = opened
      file.set_word(0, 0, 7)
      io.open_to_write(pages_path(camp)).write_at(0, backup)
      file_details.set_times(pages_path(camp), file.found.modified, file.found.modified)
      expect io.stat(pages_path(camp)) == file.found
      Entry { changes: file.changes(), report: "" }
    },
  ) fails Replaced {}

  expect io.list_names(camp) == ["pages"] and Fs.files["camp/pages"] == backup
}

test "the pages may be a link to another file in the folder" {
  start_with_two_pages()
  io.rename("camp/pages", "camp/monday")
  file_details.make_symlink("monday", "camp/pages")
  expect stamp(3) == [(:this_run, "stamped 3")] and stamped() == 3
}
